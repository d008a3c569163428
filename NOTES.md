# Notes

## Open questions
SPEC.md is a short brief, so these are decisions that its owner may want to change.

- **How is a restart recognized?** Each report carries an attempt number, which has to be larger after a restart. Guessing from step numbers would take a late datagram for a restart.
- **What is a region?** It's whatever name the worker sends. A name has to mean the same part of the galaxy from step to step, or slowness can't be seen to follow it.
- **What if a machine and a region have only ever been slow together?** Neither is blamed. The waiting is listed as undecided, with both names.
- **Do incomplete steps count toward the totals?** No, because the missing worker may have been the slowest. The summary says how many steps it left out.
- **Who may send reports or read them?** Anyone who can reach the ports, since the brief has no accounts. The operator has to choose both addresses.
- **When is old data removed?** Never. The brief doesn't ask for it, and a command that deletes would need a sign-in. Start a new data folder instead.

## Rules that must always hold
1. A worker that is slow only in proportion to its load is never blamed on its machine.
2. A step with a missing report is labeled incomplete, and never counts toward blame or savings.
3. Steps that are repeated after a restart are kept apart from the abandoned attempt, and no step counts twice.
4. Each microsecond of reported waiting is counted exactly once.
5. The estimate for rebalancing never promises more than would be saved if all the workers finished together.
6. Datagrams that arrive twice or out of order don't change what I'm told.
7. Any report that I've been shown is still there after the collector crashes.

## Other rules
- A step number that was skipped, between a run's first step and its last, is incomplete.
- A step is never closed, so a late report can complete it at any time.
- An attempt begins at the lowest step that it has reported.
- Of two reports that disagree, the first is kept, and the step stays conflicting.
- A step is slow for a machine or a region if one of its workers is slow, and three quarters of them are at least 7% over their usual cost. `step` calls a worker that's over by that much, but isn't slow, `lagging`.
- A worker with less than the median load is only slow if it also takes 15% longer than the median load usually does.
- Slow steps are close together if each is within five complete steps of the one before.
- A summary uses only the steps that it was asked about as evidence, so a narrow range can be undecided where the whole run isn't.
- A summary lists at most 20 stragglers, and leaves out loads that caused under 0.5% of the waiting. Its totals by cause include them all.
- No saving is estimated for curing slowness that's undecided. An unconfirmed machine does count as one to replace.
- `steps` lists about 1,000 rows, and then says where to go on from. `step` lists ten workers.
- A malformed line is skipped, and the rest of its datagram is read.
- Reports are dropped if 200,000 are waiting to be saved, if saving fails four times, or if there's no room for their attempt. `status` counts them, from when the server started. It can't count datagrams that never reached the server.
- An unknown command, a line over 512 bytes or an hour of silence closes a reader's connection.
