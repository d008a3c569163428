# Reviews

## 2027-01-08, of 0ada4bd
I found five bugs, all in the analysis, and none in collecting, saving, labeling steps or the new `Last seen on` lines.

Each was seen on the built server. Unless said otherwise, a run has 256 workers, one attempt and steps 0-199. In step t, rank r is on machine m(r div 8) and holds region g((r + 8 × (t div 25)) mod 256). It has 1,000 particles, computes for 1 s, and waits until the slowest has finished.

### Bugs, worst first
1. **A machine that becomes 4x slow is never named, if it holds a mildly costly region.**
   - Input: rank r holds g((r div 16 + 1) mod 16) in steps 0-19, and g(r div 16) from then on. Whoever holds g0 takes 1.2x. From step 50, m0 takes 4x on top of that. So m0 takes 4.8 s, while m1 takes 1.2 s for the same load of the same region.
   - Right: m0 is named, at least as undecided. With m0 healthy, the waiting is 2.67 h, so the other 37.2 h come from its fault. Replacing it would save 9 min. Equal work would save about 2 min, since m0 would still take 4 s.
   - Got: one row, `g0 costly region 39.87 h 100.0% 200 2.55x usual time on 4 machines, confirmed`. Replacing saves `0 s`, and rebalancing `9.34 min 71.9%`. `noise` says `No suspect stands out.` The machine is also missed if both faults last all run and nothing moves.
2. **A slow machine with a heavy load passes for uneven load, if the other loads are nearly equal.**
   - Input: m1's workers have 300,000 particles and take 4.8 s, which is 16 us each. Every other rank has 100,000 + r particles and takes 1,000,000 + 20r us, which is 10 us each.
   - Right: m1 is a slow machine at 1.6x. README.md allows a heavy load up to n log n, which is 3.3 s here, and NOTES.md calls it slow at 15% over that. If the others have exactly 100,000 particles and the same times, m1 is confirmed, with 24.69 h.
   - Got: 99.9% uneven load, no slow machine, and no suspect in `noise`. `step` gives m1 a usual time of `5.00 s`, and the usual cost is `20.00 us per particle - 1.00 s`.
   - Ordinary jitter does it too. With 100,000 ± 100 particles and 1% random jitter, m1 got 17.1% of the waiting in 80 steps, against 48.2% in 200 steps with equal loads. And on 30 healthy runs with 100,000 ± 10 particles at 10 us each, 27 summaries gave the usual cost as about 20 us per particle less 1 s.
3. **Slow machines with heavy loads all vanish once they have just over a quarter of the workers.**
   - Input: ranks 0-71 have 2,000 particles and take 3 s. Ranks 72-95 have 2,000 particles and take 2 s.
   - Right: m0-m8 are slow machines at 1.5x. They are 28% of the workers, where README.md's limit is half. All the other workers take exactly 1 ms per particle, some of them with the same load.
   - Got: 100% uneven load, `0 s` from replacing, 44.0% from rebalancing, and no suspect in `noise`. If just ranks 0-63 are heavy and slow, all eight machines are listed.
4. **One lightly loaded worker can wipe out the estimate for rebalancing.**
   - Input: every worker takes 0.5 s plus 0.5 ms per particle. Rank 0 has 200 particles, and rank 9 has 1,800.
   - Right: about 1.33 min, or 28.6%. Moving 800 particles from rank 9 to rank 0 makes every step take 1 s in place of 1.4 s. If rank 0 has 1,000 particles, the estimate is 28.4%.
   - Got: `rebalancing the work 175.80 ms 0.1%`, in a summary that puts 99.6% of the waiting down to uneven load. With 1% random jitter, it's 0.4%.
5. **A summary's usual cost can be nearly twice what any worker took.**
   - Input: rank r has 1,000 + r particles. Steps 0-99 cost 1 s plus 0.1 ms per particle, and steps 100-199 cost just 1 ms per particle.
   - Right: a line near the times that were reported, which are all from 1 to 1.26 s.
   - Got: `Usual cost: 1.00 ms per particle + 1.00 s`, which is 2 s or more for every worker.

### Gaps for the owner to decide
README.md or NOTES.md allows each of these, but they could mislead.

- **A cost that grows faster than n log n is blamed on the machine.** Every worker takes n² us for n particles, and m0's have 3,000. Healthy m0 is a `confirmed` slow machine, and replacing it is said to save 66.7%.
- **One false start hides a run.** Attempt 1 does steps 0-199, attempt 2 sends one report for step 0, and attempt 3 goes on from step 200. The summary then calls 200 steps incomplete, and `step` says of step 100 that `None of its reports arrived`, though all did.
- **So does one stray report,** for step 0 with attempt 999. It also hides later restarts with smaller numbers, and can't be removed.
- **`Last seen on` can name the wrong node.** After a restart on new nodes, a node that was dead from the start had its ranks listed under the old attempt's node, with no sign of that. And when rank 8 moved to m9 in step 49, a conflict between two of rank 0's reports in that step made step 50 list it under m1.
- **Rebalancing can be promised a saving that it can't give, with no warning beside it.** It got 21.9% when loads were equal and half of the machines took 2x, and 48.4% when one of 32 workers took 2x and its region never moved. With most workers nearly idle, a 2x machine was all uneven load.
- **Some faults go unnamed.** That happened to a 1.2x machine with the only heavy load, to a machine that was 7% slow all run, and in `noise` to a machine that took 2x in every tenth step, beside one that took 20x as often.
- **A healthy machine can be listed, unconfirmed.** One worker that lagged by 8%, beside five in a costly region, was enough. And one step at 1.16x after a move gave a machine all 7.09 h of its old region's spell.

### What else I tried, and found sound
- 15,083 `step` replies with missing ranks matched a model of my own. The runs had restarts, conflicts, lost steps, odd names, numbers up to 10^15, and shuffled and repeated reports.
- On 1,500 runs with known slow machines, costly regions and uneven loads, nothing healthy was ever confirmed. Their costs were linear, with or without an overhead, or n log n. A machine that they missed led to bug 1.
- 600 runs with particles and times from 0 to 10^12 gave no panic or refusal. Malformed lines and questions were refused, and a datagram of 65,507 bytes was read.
- A summary of 200,000 steps took 3 s, and one of 149 steps of 10,000 workers with the longest names took 9 s. Eight summaries at once agreed, and none of the 187,500 datagrams that came meanwhile was lost.
- What had been shown survived a kill, and a restart through a link to the folder. SIGTERM during a summary lost nothing. A second server on the same port or folder was refused. Files that were cut short, before a start or while in use, never gave a wrong answer.
