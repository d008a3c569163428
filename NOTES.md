# Notes

## Open questions
None.

## Rules that must always hold
1. A worker that is slow only in proportion to its load is never blamed on its machine. If all of a machine's workers are like that, neither a summary nor `noise` names it, even as undecided.
2. A step with a missing report is labeled incomplete, and never counts toward blame or savings.
3. Steps that are repeated after a restart are kept apart from the abandoned attempt, and no step counts twice.
4. Each microsecond of reported waiting is counted exactly once. So before rounding, the rows of `noise`, with `the rest`, add up to exactly the summary's noise for the same steps.
5. The estimate for rebalancing never promises more than would be saved if all the workers finished together.
6. Datagrams that arrive twice or out of order don't change what I'm told.
7. Any report that I've been shown is still there after the collector crashes.
8. A region isn't listed as costly if each worker that it was slow on also had a spell with at least as many slow steps in regions that aren't found costly.
9. Blame is never confirmed on fewer than five steps of evidence beyond any one partner, and `noise` names no machine or region that had excess in fewer than five steps.
10. Each reply comes whole from one version of the saved reports. A step that couldn't be read is never taken for a missing one.
11. Once saving has caught up, `received` equals `saved` plus `dropped`.
12. Each rank in a `Missing ranks:` line is in exactly one of the lines after it, and only under a machine that it has reported from. No other rank is in any of those lines.

## Other rules
- A restart is recognized only by its larger attempt number, and never guessed from step numbers.
- A region is whatever name the worker sends, and has to mean the same part of the galaxy from step to step.
- If a machine and a region have only ever been slow together, the waiting is listed as undecided, with both names.
- A step number that was skipped, between a run's first step and its last, is incomplete.
- A step is never closed, so a late report can complete it at any time.
- An attempt begins at the lowest step that it has reported.
- Once two reports disagree, their step stays conflicting. `steps` then counts every rank that has reported, out of the largest WORKERS that any of them gave.
- A step is slow for a machine or a region if one of its workers is slow, and three quarters of them are at least 7% over their usual cost. `step` calls a worker that's over by that much, but isn't slow, `lagging`.
- A worker with less than the median load is only slow if it also takes 15% longer than the median load usually does.
- In fitting the line, two loads within 1% of each other count as equal, and so as showing time in proportion to load. Two within 5% can show an overhead, but not a cost that grows faster than load.
- The heaviest workers are those with at least half of the largest load, among the workers that n log n would put 7% over the median rate and that aren't slow even for that. Their median sets how much of n log n is usual. So a machine that holds all the heavy loads is only slow if it's 15% over n log n.
- Slow steps are close together if each is within five complete steps of the one before.
- One worker's slowness is its machine's once it has been slow with at least two regions that run normally elsewhere, at a time when it's still slow. If its regions were only ever on slow workers, or were slow whenever it was, the waiting is undecided.
- A worker's spell that nothing else explains is undecided, and never noise.
- A region whose slowness is partly a slow worker's needs five slow steps of its own to be costly. If both are steadily slow, the steps that they share are undecided.
- A region's typical report in a step is found among those that are behind: each machine's median, and then the median of those, taking the faster of a middle two. Another is slower than it only as far as it took longer both for its load and outright.
- How slow, or how uneven, a region got away from a machine is its fifth worst among the steps of its costly spells in which it wasn't slow on that machine. Reports are left out if a slow worker explains them, or if their machine's spell outlasts the region's.
- A costly region accounts for a slow report that's within 15% of it by those measures. For its machine, that report then counts as usual. If the region has had no five such steps, it only accounts for a report where its spell takes in other machines, and the machine's spell neither takes in other regions nor outlasts it.
- A region that would be costly is undecided instead, if each worker in its costly spells had at least as many slow steps, within one spell, with regions that aren't costly. That spell may be at any time in the steps that were asked about.
- To confirm a machine, either one of its workers is at fault, or in one spell at least five of its reports from regions that run normally elsewhere were behind, and those were three quarters of them. A region is only confirmed in the second way.
- The evidence in rule 9 is that worker's slow steps with regions that run normally elsewhere, or else those reports that were behind, from all such spells together. A step counts once, however many reports it has.
- "4 of 8 workers" counts the ranks that a machine had in the steps where it was blamed. One is slow if it was blamed on its own evidence, or was behind along with three quarters of the machine in at least half of those steps. Steps that its region accounts for don't count as behind.
- A summary uses only the steps that it was asked about as evidence, so a narrow range can be undecided where the whole run isn't.
- A summary lists at most 20 stragglers, and leaves out loads that caused under 0.5% of the waiting. "and 2 more" counts just the rows that the limit of 20 cut, and is absent if it cut none. The totals by cause include everything.
- In the estimate for rebalancing, a light worker that's slow and blamed is taken to be as slow for each particle with a full share. If it's paying an overhead too, the estimate is too low.
- No saving is estimated for curing slowness that's undecided. An unconfirmed machine does count as one to replace.
- When a machine or a region is left out of some reports, the four worst steps are chosen afresh from what remains.
- For a machine to be a suspect, the same reports have to stand out whichever region is left out: all of its own, or one and the same worker's. Its row then takes the excess of all its workers.
- A suspect that's too small to list, or is past the twentieth row, is still a suspect when reports are given to rows. Its own waiting is in `the rest`.
- Rows of `noise` that tie are in the ASCII order of the name that's shown, so `g10` is before `g8`. A machine is before a region of the same name.
- The summary's line about the noise comes after any "and 2 more".
- `steps` lists about 1,000 rows, and then says where to go on from. `step` lists ten workers of a complete step.
- A malformed line is skipped, and the rest of its datagram is read.
- Reports are dropped if 200,000 are waiting to be saved, if saving fails four times, if what's already saved of their own step stays unreadable, or if there's no room for their attempt. `status` counts them, from when the server started. It can't count datagrams that never reached the server.
- An unknown command, a line over 512 bytes or an hour of silence closes a reader's connection.
