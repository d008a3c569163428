# Notes

## Open questions
SPEC.md is a short brief, so these are decisions that its owner may want to change.

- **How is a restart recognized?** Each report carries an attempt number, which has to be larger after a restart. Guessing from step numbers would take a late datagram for a restart.
- **What is a region?** It's whatever name the worker sends. A name has to mean the same part of the galaxy from step to step, or slowness can't be seen to follow it.
- **What if a machine and a region have only ever been slow together?** Neither is blamed. The waiting is listed as undecided, with both names.
- **Do incomplete steps count toward the totals?** No, because the missing worker may have been the slowest. The summary says how many steps it left out.
- **Who may send reports or read them?** Anyone who can reach the ports, since the brief has no accounts. Both ports are on the loopback address unless the operator chooses another.

## Rules that must always hold
1. A worker that is slow only in proportion to its load is never blamed on its machine.
2. A step with a missing report is labeled incomplete, and never counts toward blame or savings.
3. Steps that are repeated after a restart are kept apart from the abandoned attempt, and no step counts twice.
4. Each microsecond of reported waiting is counted exactly once.
5. The estimate for rebalancing never promises more than would be saved if all the workers finished together.
6. Datagrams that arrive twice or out of order don't change what I'm told.
7. Whatever I've been shown is still there after the collector crashes.
