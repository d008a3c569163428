# Notes

## Open questions
None.

## Rules that must always hold
1. A worker that is slow only in proportion to its load is never blamed on its machine. If all of a machine's workers are like that, neither a summary nor `noise` names it, even as undecided.
2. A step with a missing report is labeled incomplete, and never counts toward blame or savings.
3. Steps that are repeated after a restart are kept apart from the abandoned attempt, and no step counts twice.
4. Each microsecond of reported waiting is counted exactly once. So before rounding, the rows of `noise`, with `the rest`, add up to exactly the summary's noise for the same steps.
5. The estimate for rebalancing never promises more than would be saved if all the workers finished together.
6. Datagrams that arrive twice or out of order don't change what I'm told.
7. Any report that I've been shown is still there after the collector crashes.
8. A region isn't listed as costly if each worker that it was slow on also had a spell with at least as many slow steps in regions that aren't found costly.
9. Blame is never confirmed on fewer than five steps of evidence beyond any one partner, and `noise` names no machine or region that had excess in fewer than five steps.
10. Each reply comes whole from one version of the saved reports. A step that couldn't be read is never taken for a missing one.
11. Once saving has caught up, `received` equals `saved` plus `dropped`.
12. Each rank in a `Missing ranks:` line is in exactly one of the lines after it, and only under a machine that it has reported from. No other rank is in any of those lines.

## Other rules
### Reports and steps
- A restart is recognized only by its larger attempt number, and never guessed from step numbers.
- A region is whatever name the worker sends, and has to mean the same part of the galaxy from step to step.
- A step number that was skipped, between a run's first step and its last, is incomplete.
- A step is never closed, so a late report can complete it at any time.
- An attempt begins at the lowest step that it has reported.
- Once two reports disagree, their step stays conflicting. `steps` then counts every rank that has reported, out of the largest WORKERS that any of them gave.
- A malformed line is skipped, and the rest of its datagram is read.
- Reports are dropped if 200,000 are waiting to be saved, if saving fails four times, if what's already saved of their own step stays unreadable, or if there's no room for their attempt. `status` counts them, from when the server started. It can't count datagrams that never reached the server. It does count repeats.

### The usual cost
- A step's usual cost is a line through its workers' times that's fitted by medians. A worker is always allowed the median time per particle. A summary shows the median of the steps' overheads, and the median of their slopes.
- The line can allow more than n log n, but only if most loads differ by over 5% and their times rise that steeply. Two loads within 1% of each other count as equal, and so as showing time in proportion to load. Two within 5% can show an overhead, but not a cost that grows faster than load.
- The heaviest workers are those with at least half of the largest load, among the workers that n log n would put 7% over the median rate and that aren't slow even for that. Their median sets how much of n log n is usual. So a machine that holds all the heavy loads is only slow if it's 15% over n log n.
- A worker with less than the median load is only slow if it also takes 15% longer than the median load usually does.
- A worker is behind if it's more than 7% over its usual cost. `step` calls one that's behind, but isn't slow, `lagging`.

### Blame
- While workers wait, their waiting is shared equally among those that are still computing. A machine or a region is only charged for what its workers caused after their usual cost.
- A summary uses only the steps that it was asked about as evidence, so a narrow range can be undecided where the whole run isn't.
- A step is slow for a machine or a region if one of its workers is slow, and three quarters of them are behind. So a machine may answer for a worker that only lags.
- Slow steps are close together if each is within five complete steps of the one before.
- If a machine and a region have only ever been slow together, the waiting is listed as undecided, with both names.
- A worker is one rank on one machine. Its slowness is its machine's once it has been slow with at least two regions that run normally elsewhere, at a time when it's still slow. Those regions aren't charged for it, and curing it counts as replacing the machine. If its regions were only ever on slow workers, or were slow whenever it was, the waiting is undecided.
- Where a worker and a region could each explain the slowness, the one that covers more slow steps wins, however slow they were.
- A worker's spell that nothing else explains is undecided, and never noise.
- A region whose slowness is partly a slow worker's needs five slow steps of its own to be costly. If both are steadily slow, the steps that they share are undecided.
- A region that rule 8 clears is undecided instead. Just the workers in its costly spells are looked at, and a worker's other spell may be at any time in the steps that were asked about. A region that was slow on just one worker isn't costly if that worker was slow as often with any other regions.
- A costly region doesn't answer for a worker that has a spell of taking 15% longer than the region's typical report in the same steps, or for a whole machine that has the region to itself and takes 15% longer than it did on other machines. That waiting is undecided, unless the region was as uneven, or as slow, for five steps on other machines.
- A region's typical report in a step is found among those that are behind: each machine's median, and then the median of those, taking the faster of a middle two. Another is slower than it only as far as it took longer both for its load and outright.
- How slow, or how uneven, a region got away from a machine is its fifth worst among the steps of its costly spells in which it wasn't slow on that machine. Reports are left out if a slow worker explains them, or if their machine's spell outlasts the region's.
- A costly region accounts for a slow report that's within 15% of it by those measures. For its machine, that report then counts as usual, so a dense core is found when it moves, even if it fills each machine that it visits. If the region has had no five such steps, it only accounts for a report where its spell takes in other machines, and the machine's spell neither takes in other regions nor outlasts it.
- To confirm a machine, either one of its workers is at fault, or in one spell at least five of its reports from regions that run normally elsewhere were behind, and those were three quarters of them. A region is only confirmed in the second way. The evidence in rule 9 is then that one worker's slow steps with regions that run normally elsewhere, or else those reports that were behind, from all such spells together. A step counts once, however many reports it has.
- If only some of a machine's workers are slow, its evidence says how many. "4 of 8 workers" counts the ranks that a machine had in the steps where it was blamed. One is slow if it was blamed on its own evidence, or was behind along with three quarters of the machine in at least half of those steps. Steps that its region accounts for don't count as behind.

### Savings
- An unconfirmed machine counts as one to replace. A worker whose slowness is undecided is taken to stay that slow with any work.
- In the estimate for rebalancing, a worker with less than the median load that isn't slow is taken to be paying a fixed overhead, up to the time that the median load takes. One that's slow and blamed is taken to be as slow for each particle with a full share, so if it's paying an overhead too, the estimate is too low.

### Noise
- A report's excess is its time over its usual cost, if it's behind and the summary puts that down to noise.
- Some reports stand out if their excess, less that of their four worst steps, is over three times as large a share of their COMPUTE as all other reports' excess is of theirs. With no other COMPUTE, they don't.
- A region is a suspect if its reports stand out, and still do whichever one machine is left out.
- A machine is a suspect if, leaving out suspect regions, its reports or one worker's stand out, and those same reports still do whichever one further region is left out. Its row then takes the excess of all its workers.
- Reports that are left out count among the others, and the four worst steps are chosen afresh from what remains.
- A report with excess goes to the row of its machine or its region, if just one is a suspect. It goes to an undecided row, such as `m1 or g8`, if both are, or if neither is but the reports that they share stand out.
- A row's waiting is what its reports caused after their usual cost, and its share is of all the waiting. Its saving is how much sooner the steps would have ended, had just those reports taken their usual cost. The last line cures all the listed rows together, or is `No suspect stands out.` if there are none.
- A step is bad if the row has excess in it, and at least a quarter as much as in its fifth worst, if it has five. `every` is the gap in step numbers between bad steps if over half of the gaps are the same, and is otherwise `-`.
- `noise` lists up to 20 rows that caused some waiting, and at least 0.5% of it, from the costliest. A suspect that isn't listed is still one when reports are given to rows, and its waiting is in `the rest`.
- Rows of `noise` that tie are in the ASCII order of the name that's shown, so `g10` is before `g8`. A machine is before a region of the same name.

### Replies
- A summary lists at most 20 stragglers, and leaves out loads that caused under 0.5% of the waiting. "and 2 more" counts just the rows that the limit of 20 cut, and is absent if it cut none. The totals by cause include everything.
- The summary's line about the noise names the first row of `noise` and its share. It comes after the stragglers and any "and 2 more".
- `steps` lists about 1,000 rows, and then says where to go on from. `step` lists ten workers of a complete step.
- A missing rank was last seen on the machine in its latest report from the 100 step numbers before. Incomplete steps count, but conflicting ones don't. Every such machine is listed, in the order of its lowest missing rank, and ranks that have none come last.
- After a restart, `step` looks back over the steps that still stand, even those of an earlier attempt. If an attempt is named, it looks at just that attempt's steps, abandoned or not.
- If a read fails, the reply starts again from the latest version of the saved reports, so a long summary can take several times as long. The pauses between its six tries come to about 3 s at most.
