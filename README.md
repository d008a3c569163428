# Simulation straggler finder

Collects per-step timings from a parallel simulation over UDP. It separates slow machines from uneven workloads, adds up the waiting that each causes, and estimates what rebalancing could save.

## Try it

    stet build
    tmp/main --reports 127.0.0.1:7700 --queries 127.0.0.1:7701 --data data

Then, in another terminal:

    demo/galaxy.py 127.0.0.1 7700            # sends a made-up run of 256 workers
    demo/ask.py 127.0.0.1 7701 summary m31

```
Run m31, steps 1-200: 198 complete, 2 incomplete. Only complete steps count below.
Steps abandoned by a restart, and left out: 20
Usual cost: 10.01 us per particle + 19.22 ms
The steps took 8.24 min. Between them, the workers waited 20.03 h, or 57.0% of their time.

straggler      cause          waiting  share  steps  evidence
bulge          uneven load     9.79 h  48.9%    198  2.21x mean particles
node07         slow machine    5.75 h  28.7%    198  1.80x usual time in 23 regions, confirmed
node07 or bar  undecided       1.92 h   9.6%     25  2.69x usual time, from either or both
bar            costly region   1.26 h   6.3%    173  1.50x usual time on 11 machines, confirmed

all waiting, by cause    waiting  share
slow machine              5.75 h  28.7%
uneven load              10.61 h  53.0%
costly region             1.26 h   6.3%
undecided                 1.92 h   9.6%
noise                  22.33 min   1.9%
communication           6.76 min   0.6%

estimated saving from                     run time  share
rebalancing the work                      1.47 min  17.8%
replacing the slow machines               27.76 ms   0.0%
doing both                                3.89 min  47.2%
a perfect balance, slow machines and all  4.67 min  56.7%
```

Both addresses are required. To collect from a cluster, give `--reports` an address that the workers can reach. There's no sign-in, so use only a network that you trust. SIGTERM stops the server.

## Sending reports
After each step, every worker sends this line in a UDP datagram. A datagram may hold several lines. Nothing is sent back, and it's safe to send a report twice.

    report RUN ATTEMPT STEP RANK WORKERS MACHINE REGION PARTICLES COMPUTE WAIT

For example, in bash:

    echo "report m33 1 0 0 256 node00 bulge 226517 2360000 8000" > /dev/udp/127.0.0.1/7700

| Field | Meaning |
|-|-|
| RUN, MACHINE, REGION | Names of 1 to 64 printable ASCII characters, without spaces. Several workers may share a machine or a region. |
| ATTEMPT | The same for all workers, and larger after each restart. The launch time in seconds will do. |
| STEP | Goes up by one with each step. It and ATTEMPT may be up to 10^15. |
| RANK, WORKERS | This worker's number, from 0, and how many take part in the step (up to 10,000). |
| PARTICLES | How many it worked on in this step (up to 10^12). |
| COMPUTE, WAIT | Whole microseconds (up to 10^12). |

## Asking questions
Connect by TCP, with `nc` or demo/ask.py, and send a line. Each reply ends with a line that holds only a period, and a refusal begins with `error:`.

    runs                                      every run and its attempts
    summary RUN [attempt N] [from N] [to N]   the costliest stragglers, and savings
    noise RUN [attempt N] [from N] [to N]     the suspects that hide in a summary's noise
    steps RUN [attempt N] [from N] [to N]     each step's label
    step RUN STEP [attempt N]                 one step's slowest workers
    status                                    how many reports were saved or lost
    help

Each reply comes whole from one version of the saved reports. If reading them fails, the server starts the reply again from the latest version, so a long summary can take several times as long. After six tries, with up to about 3 s of pauses in all, it replies `error: the saved reports couldn't be read`. The connection stays open, and the log says why. The server goes on collecting, but drops reports for a step that it can't read. If the log names a damaged file, restore it from a backup soon, since the store will in time refuse all writes.

A step is **complete**, **incomplete**, or **conflicting** if two of its reports disagree, as after a restart that kept its attempt number. A restart **abandons** what earlier attempts did from its first step on. Those steps are left out unless you name their attempt.

A report doesn't say where its attempt began. So if all the reports of a restart's first step are lost, the abandoned copy of that step counts. And if an attempt resumes from a checkpoint that an earlier restart had abandoned, the steps between are listed as having no reports.

## Finding missing ranks
If some of a step's reports are missing, `step` says where those ranks were last seen:

```
Step 150 of attempt 1 is incomplete.
Missing ranks: 3 8 9 24
Last seen on m1: 8 9
Last seen on m3: 24
Not seen lately: 3
```

A rank was **last seen** on the machine in its latest report from the 100 step numbers before this one. Incomplete steps count, but conflicting ones don't. Every such machine is listed, in the order of its lowest missing rank, and any ranks that have none come last.

These lines only tell where a rank last was. It may have moved since, or its datagram may just have been lost.

After a restart, `step` looks back over the steps that still stand, even those of an earlier attempt. If you name an attempt, it looks at just that attempt's steps, abandoned or not.

## Reading a summary
Each step gets its own **usual cost**, a line through the workers' times that's fitted by medians. A worker is always allowed the median time per particle. A heavy load is allowed more, up to n log n, as far as the heaviest workers take more. A lone heavy load gets that benefit too, so a 1.2x fault there can go unnoticed, and there's no flag to say that the cost is linear. The line itself can allow more than n log n, but only if most loads differ by over 5% and their times rise that steeply. Slow machines with heavy loads can pass for such a cost, if they have over a quarter of the workers. A worker is slow if it takes 15% longer than usual, and a machine or a region is only blamed after five slow steps close together.

While workers wait, their waiting is shared equally among those that are still computing, and put down to one of these:

| Cause | The worker that they waited for |
|-|-|
| uneven load | had more than the mean number of particles, and was within their usual cost |
| slow machine | was over its usual cost, and the slowness stayed with its machine, or with that worker |
| costly region | was over its usual cost, and the slowness followed its region |
| undecided | was over its usual cost, and the evidence points to both equally |
| noise | was late for no lasting reason |
| communication | None. The slowest had already finished. |

A worker is one rank on one machine. Slowness that stays on the same workers while their regions change is their machine's, however few they are, if those regions run normally elsewhere. The regions aren't charged for it, and curing it counts as replacing the machine. If only some of the workers are slow, the evidence says how many, as in `1.60x usual time on 4 of 8 workers in 16 regions, confirmed`.

If one worker is slow and its region has never moved, the reports can't settle which is at fault. Where the machine's other workers are healthy and the region is that worker's alone, it's listed as an unconfirmed costly region. Where it shares the region with healthy workers, it's undecided. Move the region to find out.

A healthy region can also be called costly if a worker is slow only while it holds that region, or if its workers' other slowness was with regions that are called costly too. Where a worker and a region could each explain the slowness, the one that covers more slow steps wins. That choice doesn't go by how slow the steps were, so one mildly slow step after a move can make a whole spell the machine's, though it can't confirm that.

A costly region doesn't answer for a worker that's slow even for that region. If a worker has a spell of taking 15% longer than its region's other workers in the same steps, that waiting is undecided, as in `m0 or g0`. So is a whole machine's, if it has a region to itself and takes 15% longer than the region did on other machines. This has limits:
- The region still gets the blame if it was as uneven, or as slow, for five steps on other machines. So two slow machines that only ever have it in turn can hide each other, as can slow machines that are over half of those that share it.
- It also gets the blame for a worker's slow steps that make no spell, so `noise` doesn't see those.
- A healthy machine is named, as undecided, if the region was at its costliest only while it was there.

Once a costly region has been as slow for five steps on other machines, its slowness is no evidence against the machine that it's on. So a dense core is found when it moves, even if it fills each machine that it visits. Two machines that are each slow just while they hold the same regions look like such a core. And a region that's only costly now and then can stay undecided, if its workers were slow as often with its neighbors.

A machine may answer for a worker that only lags, by 7% or more. So a healthy machine can be listed, if most of its other workers are behind for regions that haven't been shown to be costly.

Blame on a machine is **confirmed** once it has been slow in regions that ran normally elsewhere, and that evidence still covers five steps, whichever one region is left out of it. Where the evidence is a worker at fault, that worker's steps are counted alone. Likewise, the evidence that confirms a region must still cover five steps, whichever one machine is left out. Until then, an unconfirmed machine may just hold all of a dense core.

Waiting is added up over all the workers, but savings are in elapsed time. Rebalancing means giving each worker the same amount of work, with a costly region's particles counting for more. A perfect balance would also give slow machines less. A worker whose slowness is undecided is taken to stay that slow with any work, so the estimate can be too low until you've moved the work.

A worker with less than the median load, if it isn't slow, is taken to be paying a fixed overhead, up to the time that the median load takes. So it's expected to keep up once it has a full share. A slow machine that has been given less work to make up for it looks just the same. It isn't blamed, and rebalancing is then promised too much, and could even make the run longer.

Slowness is relative, so it can't be seen if half of the workers or more share it. Nor can it if most workers are nearly idle, since their overhead then sets the median time per particle. Either way its waiting goes to uneven load or noise, and rebalancing may be credited with too much.

Slowness that never makes a spell of five slow steps close together stays noise. So a large share of noise can hide a real fault, such as a machine that's slow in every tenth step, or on a different worker each time. If `noise` finds one, the summary says so after its stragglers, as in `The noise hides suspects, led by m1 with 37.5% of the waiting. Ask noise.`

## Looking into the noise
`noise` looks at the same steps as a summary, for the machines and regions that its noise gathers on. Here m1 took 4x in every tenth step:

```
Run m31, steps 0-199: 200 complete, 0 incomplete. Only complete steps count below.

suspect   kind       waiting   share  steps  first  last  every    saving
m1        machine  24.00 min  100.0%     20      0   190     10  1.00 min
the rest  -              0 s    0.0%

Curing every suspect would save 1.00 min, or 23.1% of the run time.
```

A report's **excess** is its time over its usual cost, if that's more than 7% and the summary puts it down to noise. Some reports **stand out** if their excess, less that of their four worst steps, is over three times as large a share of their COMPUTE as all other reports' excess is of theirs. With no other COMPUTE, they don't.

- A region is a suspect if its reports stand out, and still do whichever one machine is left out.
- A machine is a suspect if, leaving out suspect regions, its reports or one worker's stand out, and still do whichever one further region is left out.

Reports that are left out count among the others. A report with excess goes to the row of its machine or its region, if just one is a suspect. It goes to an undecided row, such as `m1 or g8`, if both are, or if neither is but the reports that they share stand out.

| Column | Meaning |
|-|-|
| kind | `machine`, `region` or `undecided` |
| waiting, share | What the row's reports caused after their usual cost, and its share of all the waiting |
| steps, first, last | How many bad steps it had, the first and the last. A step is bad if the row has excess in it, and at least a quarter as much as in its fifth worst, if it has five. |
| every | The gap in step numbers from one bad step to the next, if over half of the gaps are the same, or else `-` |
| saving | How much sooner the steps' slowest workers would have finished, had just the row's reports taken their usual cost |

It lists up to 20 rows that caused some waiting, and at least 0.5% of it, from the costliest. `the rest` is all the other noise. The last line cures all the listed rows together, which can save more than their sum, since one can hide another. With none listed, it's `No suspect stands out.`

Its limits:
- A suspect is a lead, and is never confirmed. A machine may just hold several regions that flare together. Move the work to find out.
- A worse suspect can hide a milder one, since its excess counts among the others. Equal ones hide each other too: a fault that about a third of the workers share can't stand out. Cure the worst, or narrow the steps, and ask again.
- A worker that's over its usual cost by 7% or less has no excess, however long that lasts. Four bad steps never make a suspect, however bad they were.

## Size
Reports are saved about 50 ms after they arrive, take about 25 bytes each on disk, and are never removed. A data folder holds up to 100,000 attempts. A summary reads about a million reports a second, so use `from` to look at the end of a long run. It also needs up to about 200 bytes of memory for each slow report. With 30 million reports from 10,000 workers, of which 44% were slow, it has taken 50 to 127 s, and 2.5 GB.

Looking for suspects makes a long summary take about a fifth longer, and `noise` takes about as long as a summary. Both need about 65 bytes for each report with excess, and for each time that a worker changes its region. With 30 million reports whose regions moved in every step, that came to 2 GB.

To find missing ranks, `step` reads up to 100 earlier steps. With 10,000 workers, that takes about a second.

A summary runs to its end even if its reader has left, and slows down the others meanwhile. So wait for a long one, since asking again only adds to the work.

While it wrote two summaries of that size, one after the other, the server lost none of 6.9 million datagrams that came 1,000 every 25 ms. slow/loss.py repeats that measurement. It was made over loopback.

The server asks for a 1 MB receive buffer, so set `net.core.rmem_max` to at least that. More doesn't help. The buffer held about 2,500 datagrams, and 10,000 sent at once overflowed it. With thousands of workers, put a machine's reports in one datagram, or spread them out.

## What's proved
These are about the figures behind a reply. Printing them is only tested. The proofs don't rule out a panic, and they trust the data folder, including its record of each attempt's first and last step. Every change is proved to keep that record right, but it isn't checked when a folder is opened.

- **A worker that's slow only in proportion to its load is never blamed on its machine.** That means a worker that has particles, and took no longer for each one than at least half of the workers with particles did.
  - If all of a machine's workers are like that in every step that counts, no row of a summary or of `noise` names the machine, even as undecided.
  - A slow machine is never charged for such a worker's share of the waiting, and replacing it is never credited with making such a worker faster.
  - For its other workers, it's charged only for the waiting that they caused after their usual cost. That is only tested, as are the allowances for a fixed overhead and for n log n.
- **A step is complete** exactly when every rank has reported and no reports disagree.
- **The right steps count, once each.** A question selects just the saved steps of its run and range that no restart has abandoned. If it names an attempt, it selects that attempt's instead, abandoned or not. No step number is selected twice. The waiting and savings are added up over all the complete steps among them, and no other step is used, even as evidence.
- **Waiting is counted once.** The totals by cause add up to exactly the waiting that was reported in those steps, and no worker's share is negative. That it goes to the right cause is only tested.
- **A summary's estimates stay within bounds.** None is negative, or more than the steps took. Each follows its formula in src/savings_rules.stet, but those depend on the usual cost and the blame, which are only tested. So an estimate can still be much too high or too low.
  - A perfect balance saves the time from each step's mean finish to its last.
  - Rebalancing never saves more than that. It saves all of that in a step where each worker took exactly its usual cost or was put down to a costly region.
  - Replacing saves nothing in a step where no machine is blamed, and doing both saves at least as much as replacing.
- **Order and repeats don't matter,** as long as no report is dropped. The same reports give the same attempts and steps, with the same labels, counts and missing ranks, and the same timings in complete steps.
- **No change to the saved data** removes a step, replaces a timing or clears a conflict.
- **A region isn't blamed for passing through slow workers.** A summary doesn't call it costly if each worker that it was slow on also had a spell with at least as many slow steps in regions that aren't found costly. A spell is five or more slow steps, each within five complete steps of the one before. Finding the slow reports, and filing them by worker and region, is only tested.
- **Confirming blame takes five steps of evidence,** whichever one region is left out of a machine's evidence, or one machine out of a region's. Only the counting of those steps is proved. Choosing the evidence, and that `confirmed` depends on the count, are only tested.
- **A suspect takes five steps.** Each machine or region that a row of `noise` names has excess on record in at least five different steps. Working out a report's excess, and filing it by its step, machine and region, are only tested.
- **Each missing rank is listed in just one place,** and no other rank is listed. It's under the machine that it was last seen on, which is one that it has reported from in this run, or under `Not seen lately` if there's none. Only the grouping is proved, and `step`'s use of it is tested.

## What's only tested
- That `step` groups the missing ranks of the step that was asked about, isn't refused for doing so, and prints each group once, in order. Its lines are compared with a slow, plain version of the rules.
- Which suspects `noise` finds, that it finds any, and all its figures. They're compared with a slow, plain version of its rules, on made-up runs. `the rest` is the summary's noise less the listed rows, so the table adds up to it by construction.
- That the right machine or region is blamed, that anything is blamed at all, and whether blame is confirmed. So are the count of slow workers, the usual cost, that a fixed overhead or an n log n cost isn't taken for slowness, and how large each share is. The tests use made-up runs, and no real simulation's, so nothing shows that an estimate would come true. Their faults range from 1.1x to 10x and start and stop at any step, with restarts and lost reports.
- That a costly region doesn't hide a slow machine, that costly regions which move together are found and get no healthy machine charged, and that a slow, heavy worker is found however little the other loads differ.
- That the estimate for rebalancing is close to what equal loads would take, in made-up runs with a fixed overhead. It can be a few percent low if the overhead is most of the time.
- That a region that was slow on just one worker isn't called costly, if that worker was slow as often with any other regions.
- That five slow steps close together on one worker are never all put down to noise.
- Parsing reports and questions, passing reports to the store and a question's selection to the analysis, counting a summary's incomplete and abandoned steps, listing steps that lost all of their reports, and printing the replies.
- That repeated or reordered reports give the same replies, word for word. `status` does count repeats.
- That a read that fails for a moment doesn't change a reply, and that a step that can't be read is never taken for a missing one.
- That `received` equals `saved` plus `dropped` in `status`, once saving has caught up.
- That a report that has been shown survives a crash or a power failure.
