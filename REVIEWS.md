# Reviews

## 2027-01-08, of 0ada4bd
I found five bugs, all in the analysis, and none in collecting, saving, labeling steps or the new `Last seen on` lines.

Each was seen on the built server. Unless said otherwise, a run has 256 workers, one attempt and steps 0-199. In step t, rank r is on machine m(r div 8) and holds region g((r + 8 × (t div 25)) mod 256). It has 1,000 particles, computes for 1 s, and waits until the slowest has finished.

### Bugs, worst first
1. **A machine that becomes 4x slow is never named, if it holds a mildly costly region.**
   - Input: rank r holds g((r div 16 + 1) mod 16) in steps 0-19, and g(r div 16) from then on. Whoever holds g0 takes 1.2x. From step 50, m0 takes 4x on top of that. So m0 takes 4.8 s, while m1 takes 1.2 s for the same load of the same region.
   - Right: m0 is named, at least as undecided. With m0 healthy, the waiting is 2.67 h, so the other 37.2 h come from its fault. Replacing it would save 9 min. Equal work would save about 2 min, since m0 would still take 4 s.
   - Got: one row, `g0 costly region 39.87 h 100.0% 200 2.55x usual time on 4 machines, confirmed`. Replacing saves `0 s`, and rebalancing `9.34 min 71.9%`. `noise` says `No suspect stands out.` The machine is also missed if both faults last all run and nothing moves.
2. **A slow machine with a heavy load passes for uneven load, if the other loads are nearly equal.**
   - Input: m1's workers have 300,000 particles and take 4.8 s, which is 16 us each. Every other rank has 100,000 + r particles and takes 1,000,000 + 20r us, which is 10 us each.
   - Right: m1 is a slow machine at 1.6x. README.md allows a heavy load up to n log n, which is 3.3 s here, and NOTES.md calls it slow at 15% over that. If the others have exactly 100,000 particles and the same times, m1 is confirmed, with 24.69 h.
   - Got: 99.9% uneven load, no slow machine, and no suspect in `noise`. `step` gives m1 a usual time of `5.00 s`, and the usual cost is `20.00 us per particle - 1.00 s`.
   - Ordinary jitter does it too. With 100,000 ± 100 particles and 1% random jitter, m1 got 17.1% of the waiting in 80 steps, against 48.2% in 200 steps with equal loads. And on 30 healthy runs with 100,000 ± 10 particles at 10 us each, 27 summaries gave the usual cost as about 20 us per particle less 1 s.
3. **Slow machines with heavy loads all vanish once they have just over a quarter of the workers.**
   - Input: ranks 0-71 have 2,000 particles and take 3 s. Ranks 72-95 have 2,000 particles and take 2 s.
   - Right: m0-m8 are slow machines at 1.5x. They are 28% of the workers, where README.md's limit is half. All the other workers take exactly 1 ms per particle, some of them with the same load.
   - Got: 100% uneven load, `0 s` from replacing, 44.0% from rebalancing, and no suspect in `noise`. If just ranks 0-63 are heavy and slow, all eight machines are listed.
4. **One lightly loaded worker can wipe out the estimate for rebalancing.**
   - Input: every worker takes 0.5 s plus 0.5 ms per particle. Rank 0 has 200 particles, and rank 9 has 1,800.
   - Right: about 1.33 min, or 28.6%. Moving 800 particles from rank 9 to rank 0 makes every step take 1 s in place of 1.4 s. If rank 0 has 1,000 particles, the estimate is 28.4%.
   - Got: `rebalancing the work 175.80 ms 0.1%`, in a summary that puts 99.6% of the waiting down to uneven load. With 1% random jitter, it's 0.4%.
5. **A summary's usual cost can be nearly twice what any worker took.**
   - Input: rank r has 1,000 + r particles. Steps 0-99 cost 1 s plus 0.1 ms per particle, and steps 100-199 cost just 1 ms per particle.
   - Right: a line near the times that were reported, which are all from 1 to 1.26 s.
   - Got: `Usual cost: 1.00 ms per particle + 1.00 s`, which is 2 s or more for every worker.

### Gaps for the owner to decide
README.md or NOTES.md allows each of these, but they could mislead.

- **A cost that grows faster than n log n is blamed on the machine.** Every worker takes n² us for n particles, and m0's have 3,000. Healthy m0 is a `confirmed` slow machine, and replacing it is said to save 66.7%.
- **One false start hides a run.** Attempt 1 does steps 0-199, attempt 2 sends one report for step 0, and attempt 3 goes on from step 200. The summary then calls 200 steps incomplete, and `step` says of step 100 that `None of its reports arrived`, though all did.
- **So does one stray report,** for step 0 with attempt 999. It also hides later restarts with smaller numbers, and can't be removed.
- **`Last seen on` can name the wrong node.** After a restart on new nodes, a node that was dead from the start had its ranks listed under the old attempt's node, with no sign of that. And when rank 8 moved to m9 in step 49, a conflict between two of rank 0's reports in that step made step 50 list it under m1.
- **Rebalancing can be promised a saving that it can't give, with no warning beside it.** It got 21.9% when loads were equal and half of the machines took 2x, and 48.4% when one of 32 workers took 2x and its region never moved. With most workers nearly idle, a 2x machine was all uneven load.
- **Some faults go unnamed.** That happened to a 1.2x machine with the only heavy load, to a machine that was 7% slow all run, and in `noise` to a machine that took 2x in every tenth step, beside one that took 20x as often.
- **A healthy machine can be listed, unconfirmed.** One worker that lagged by 8%, beside five in a costly region, was enough. And one step at 1.16x after a move gave a machine all 7.09 h of its old region's spell.

### What else I tried, and found sound
- 15,083 `step` replies with missing ranks matched a model of my own. The runs had restarts, conflicts, lost steps, odd names, numbers up to 10^15, and shuffled and repeated reports.
- On 1,500 runs with known slow machines, costly regions and uneven loads, nothing healthy was ever confirmed. Their costs were linear, with or without an overhead, or n log n. A machine that they missed led to bug 1.
- 600 runs with particles and times from 0 to 10^12 gave no panic or refusal. Malformed lines and questions were refused, and a datagram of 65,507 bytes was read.
- A summary of 200,000 steps took 3 s, and one of 149 steps of 10,000 workers with the longest names took 9 s. Eight summaries at once agreed, and none of the 187,500 datagrams that came meanwhile was lost.
- What had been shown survived a kill, and a restart through a link to the folder. SIGTERM during a summary lost nothing. A second server on the same port or folder was refused. Files that were cut short, before a start or while in use, never gave a wrong answer.

## 2027-01-08, of 9cecf13
This second review looked where the first didn't: at costly regions that sit side by side, at light and idle workers, and at collecting under strain. I found four more bugs, all in the analysis. The code hasn't changed, so the five above still stand, and the numbers go on from them.

Each was seen on the built server. Unless said otherwise, a run is as in the review above. Bugs 6 to 8 also show with 1% random jitter.

### Bugs, worst first
6. **A costly region's waiting is charged to each healthy machine that it visits, if its neighbors are mildly costly.**
   - Input: whoever holds g0-g5 takes 1.2 s. Whoever holds g6 takes 4 s in the even steps. No machine has a fault.
   - Right: g6 is the costliest straggler, and replacing saves nothing. The slowness followed g6 over eight machines for 100 slow steps, and each machine ran normally in all the 175 steps without these regions. README.md says that the explanation with more slow steps wins. It lets a healthy machine answer for a worker that only lags, but this one took 4x. If g5 is healthy, g6 is confirmed with 88.7%, and rebalancing saves 61.2%.
   - Got: the first eight rows are healthy machines, as in `m0 slow machine 2.60 h 11.5% 13 4.00x usual time on 7 of 8 workers in 1 region, unconfirmed`. Replacing them is promised `4.67 min 53.8%`. Costly regions get `0 s`, and so does rebalancing. `noise` has no suspect.
   - If g6 takes 5 s in every tenth step instead, the same eight machines get 66.5%, on two or three steps each. `noise` has no suspect, though it finds g6 if g5 is healthy.
7. **A dense core that fills a machine is never found, however often it moves.**
   - Input: whoever holds g0-g7 takes 2 s. No machine has a fault.
   - Right: g0-g7 are costly regions, and rebalancing saves 3.23 min, or 48.4%. They were slow in all 200 steps, on eight machines that were never slow without them. So the evidence doesn't point to both equally, which is README.md's meaning of undecided. With just g0-g5 costly, or with one name for all eight regions, the blame is right, and confirmed.
   - Got: 100% undecided, in 20 rows like `m0 or g0 undecided 12.92 min 1.6% 25`, `and 44 more`. Rebalancing saves `0 s`. It's still all undecided after 800 steps, when the core has been on all 32 machines.
   - It also happens with two costly regions of four workers each. With one worker on each machine, and two costly regions that move on by one rank every 25 steps, 87.5% is undecided and rebalancing saves `0 s`.
8. **Rebalancing is promised 42% where it makes the run 31% longer, if a slow machine has a light load.**
   - Input: m1 is 4x slow and has been given less to make up for it, so its workers have 250 particles and take 1 s. Rank 100 has 3,000 particles and takes 3 s.
   - Right: rebalancing saves nothing. README.md says that it gives each worker the same amount of work, which is 984 particles, and m1 takes 3.94 s over those. I sent that run too, and it took 13.12 min in place of 10.00 min. NOTES.md lets a light worker go unblamed, but gives no such limit for the estimate.
   - Got: `rebalancing the work 4.22 min 42.2%`. Neither the summary nor `noise` mentions m1.
9. **`noise` names a healthy machine for paying the same fixed overhead as the others.** This one is small.
   - Input: every worker takes exactly 0.5 s plus 0.5 ms per particle. m0's workers have 200 particles, and m1's have 600.
   - Right: no suspect. All the times are on one line, and README.md says that a fixed overhead isn't taken for slowness.
   - Got: `The noise hides suspects, led by m1 with 1.1% of the waiting. Ask noise.` There, m1 is a machine with 200 bad steps.

### Gaps for the owner to decide
README.md or NOTES.md allows each of these, or doesn't say, but they could mislead.

- **A healthy machine is `confirmed` when a core is costly for only part of a run.** Rank r holds g((r + 2 × (t div 25)) mod 256), and g0-g7 take 2 s in steps 100-149. m31 is confirmed with 75.0% of the waiting, though its regions only ran normally elsewhere before or after that time. Of 600 random runs with adjacent costly regions and no faulty machine, 67 confirmed a machine. The reports can't always settle this, but the owner pulls a node on that word.
- **Two confirmed slow machines can be worth `0 s` to replace.** m1 and m2 take 2x, and the regions move just once, by eight ranks, at step 100. Half of the waiting is undecided, and every estimate but the perfect balance is `0 s`. Replacing the two would halve the run.
- **Two slow machines that share one region pass for that region.** With m2 and m3 at 2x and rank r always in g(r div 16), g1 is an unconfirmed costly region, and rebalancing is promised 46.9%. README.md gives this limit for one worker only.
- **A rank that has no particles, such as one that writes the output, spoils the answers.** If rank 0 has none and takes 0.9 s, and rank 100 has 1,800 and takes 1.8 s, the waiting is all uneven load, yet rebalancing saves `0 s`. Sharing among the others would save 44%. If rank 0 takes 1.5 s and the others are equal, m0 is a confirmed slow machine.
- **A report that's cut short within WAIT is saved as it stands.** A line that ended in `8000000` was split over two datagrams after `80`, as a buffered sender might do. Its step was complete, with 80 us of waiting. Only a malformed line in `status` hints at it.

### What else I tried, and found sound
- On 600 random runs with adjacent slow workers and no costly region, no region was confirmed.
- Nothing was lost in 8 s of 5,000 one-worker steps a second, or of 500 steps a second from 256 workers, or when steps of 10,000 workers trickled in over 5 s each. SIGTERM with about 96,000 steps still to save lost none.
- With 100,000 attempts at one run, each question took under a second. Reports for further attempts were dropped, and counted.
- I flipped one bit in each of 24 places across the data folder. Each time the summary was unchanged or refused, or the server wouldn't start. When it did start, it went on collecting.
- While writes failed, reports were counted as dropped and never shown. Saving resumed by itself, and a restart listed the same runs.
- Summaries of 4 million reports took 4 to 8 s, even with 45% of them slow at random, or with new region names every six steps. `status` was answered within 50 ms meanwhile.
- Several questions at once on a half-closed connection, CRLF, lines of 512 and 513 bytes, the names `.` and `error:`, and a restart with half as many workers were all handled as README.md and NOTES.md say.
