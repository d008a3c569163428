# Simulation straggler finder

A parallel simulation advances only as fast as its slowest worker. This server collects each worker's timings after every step, and tells you whether the others are waiting for a slow machine or for uneven work. It adds up the waiting that each causes, and estimates what you'd save by pulling a node or by rebalancing.

## Try it
Build the server, and start it:

    stet build
    tmp/main --reports 127.0.0.1:7700 --queries 127.0.0.1:7701 --data data

In another terminal, send it a made-up run of 256 workers, and ask for a summary:

    demo/galaxy.py 127.0.0.1 7700
    sleep 1    # Reports take a moment to be saved.
    demo/ask.py 127.0.0.1 7701 summary m31

```
Run m31, steps 1-200: 198 complete, 2 incomplete. Only complete steps count below.
Steps abandoned by a restart, and left out: 20
Usual cost: 10.01 us per particle + 19.22 ms
The steps took 8.24 min. Between them, the workers waited 20.03 h, or 57.0% of their time.

straggler      cause          waiting  share  steps  evidence
bulge          uneven load     9.79 h  48.9%    198  2.21x mean particles
node07         slow machine    5.75 h  28.7%    198  1.80x usual time in 23 regions, confirmed
node07 or bar  undecided       1.92 h   9.6%     25  2.69x usual time, from either or both
bar            costly region   1.26 h   6.3%    173  1.50x usual time on 11 machines, confirmed

all waiting, by cause    waiting  share
slow machine              5.75 h  28.7%
uneven load              10.61 h  53.0%
costly region             1.26 h   6.3%
undecided                 1.92 h   9.6%
noise                  22.33 min   1.9%
communication           6.76 min   0.6%

estimated saving from                     run time  share
rebalancing the work                      1.47 min  17.8%
replacing the slow machines               27.76 ms   0.0%
doing both                                3.89 min  47.2%
a perfect balance, slow machines and all  4.67 min  56.7%
```

## Should I pull a node, or rebalance?
The server fits a **usual cost** to each step, which is how long a given number of particles should take. A worker is **slow** if it takes over 15% longer than that. Nothing is blamed until it has had a **spell** of five slow steps close together. The server then watches whether the slowness stays with the machine or follows the region.

First read the stragglers, which are listed from the costliest. Each cause has its own cure.

| Cause | What it means | What to do |
|-|-|-|
| slow machine | The slowness stayed with a machine, or with some of its workers. | Pull the node, if it's confirmed. |
| uneven load | A worker had more than the mean number of particles, and took its usual time over them. | Rebalance. |
| costly region | The slowness followed a region. | Rebalance, counting that region's particles for more. |
| undecided | The evidence fits both the machine and the region. | Move the region, and ask again. |
| noise | A worker was late for no lasting reason. | If its share is large, ask `noise`. |
| communication | The slowest worker had already finished. | Neither cure helps. |

Then look for the word **confirmed**. A machine is confirmed once it has been slow in regions that run normally elsewhere, for five steps beyond any one of them. A region is confirmed by its machines in the same way. An unconfirmed machine may just hold all of a dense core, so move the work before you pull it.

Last, compare the savings. They're in run time, whereas waiting is added up over all the workers. Rebalancing gives each worker the same amount of work, and a perfect balance would also give slow machines less. One straggler can hide another, so the savings don't add up.

In the example, node07 is a confirmed slow machine. But pulling it saves almost nothing, because the bulge's workers finish later still. Rebalancing saves 17.8%, and doing both saves 47.2%. So rebalance first, and then pull node07. Before you act on a real run, read [the limits](#limits).

### Looking into the noise
A fault that never makes a spell counts as noise. If the noise gathers on a machine or a region, the summary says `The noise hides suspects`, and `noise` lists them. In this run, m1 took four times as long in every tenth step:

```
Run m31, steps 0-199: 200 complete, 0 incomplete. Only complete steps count below.

suspect   kind       waiting   share  steps  first  last  every    saving
m1        machine  24.00 min  100.0%     20      0   190     10  1.00 min
the rest  -              0 s    0.0%

Curing every suspect would save 1.00 min, or 23.1% of the run time.
```

`steps`, `first` and `last` describe a suspect's bad steps, and `every` is the usual gap between them. `saving` is the run time that curing just that suspect would save. A suspect is only a lead, and is never confirmed.

## Running the server
`--reports` and `--queries` are both required, and `--data` names the folder for the saved reports, which is `data` by default. To collect from a cluster, give `--reports` an address that the workers can reach. There's no sign-in, so use only a network that you trust.

| Exit code | Meaning |
|-|-|
| 0 | SIGTERM stopped the server. |
| 1 | A port is in use, or something else failed. |
| 2 | An option is missing or wrong. |
| 3 | Another server is using the data folder. |
| 4 | The data folder is damaged. |
| 101, 102, 143 | The server panicked, ran out of memory, or was stopped partway through a write. |

## Sending reports
After each step, every worker sends this line in a UDP datagram. A datagram may hold several lines. Nothing is sent back, and it's safe to send a report twice.

    report RUN ATTEMPT STEP RANK WORKERS MACHINE REGION PARTICLES COMPUTE WAIT

For example, in bash:

    echo "report m33 1 0 0 256 node00 bulge 226517 2360000 8000" > /dev/udp/127.0.0.1/7700

| Field | Meaning |
|-|-|
| RUN, MACHINE, REGION | Names of 1 to 64 printable ASCII characters, without spaces. Several workers may share a machine or a region. |
| ATTEMPT | The same for all workers, and larger after each restart. The launch time in seconds will do. |
| STEP | Goes up by one with each step. It and ATTEMPT may be up to 10^15. |
| RANK, WORKERS | This worker's number, from 0, and how many take part in the step (up to 10,000). |
| PARTICLES | How many it worked on in this step (up to 10^12). |
| COMPUTE, WAIT | Whole microseconds (up to 10^12). |

## Asking questions
Connect by TCP, with `nc` or demo/ask.py, and send a line. Each reply ends with a line that holds only a period, and a refusal begins with `error:`.

    runs                                      every run and its attempts
    summary RUN [attempt N] [from N] [to N]   the costliest stragglers, and savings
    noise RUN [attempt N] [from N] [to N]     the suspects that hide in a summary's noise
    steps RUN [attempt N] [from N] [to N]     each step's label
    step RUN STEP [attempt N]                 one step's slowest workers
    status                                    how many reports were saved or lost
    help

A step is **complete**, **incomplete**, or **conflicting** if two of its reports disagree, as after a restart that kept its attempt number. Only complete steps are analyzed. A restart **abandons** what earlier attempts did from its first step on, and those steps are left out unless you name their attempt.

If some of a step's reports are missing, `step` says where those ranks were last seen in the 100 steps before it:

```
Step 150 of attempt 1 is incomplete.
Missing ranks: 3 8 9 24
Last seen on m1: 8 9
Last seen on m3: 24
Not seen lately: 3
```

If the saved reports can't be read after six tries, the reply is `error: the saved reports couldn't be read`. The connection stays open, and the log says why. If the log names a damaged file, restore it from a backup soon, since the store will in time refuse all writes.

An unknown command, a line over 512 bytes or an hour of silence closes the connection.

## Limits
### These could send you after the wrong cure
You could pull a healthy node:
- A healthy machine can be confirmed if it has the only heavy loads, and cost grows faster than n log n.
- A healthy machine can be confirmed if it has a rank with no particles that finishes well after the others.
- A healthy machine can be listed if most of its workers are behind for regions that haven't been shown to be costly. One mildly slow step after a move can also give it the whole of its old region's spell, though that can't confirm it.
- A healthy machine is named, as undecided, if a region was at its costliest only while it was there.
- `noise` can name a lightly loaded machine that's only paying a fixed overhead, or one that holds several regions that flare together.

You could keep a slow node, or rebalance in vain:
- Replacing confirmed machines can be said to save `0 s`, if undecided slowness ends the same steps. Curing undecided slowness never earns a saving, so the estimate for rebalancing can be too low as well.
- A slow machine that has been given less work looks as if it's paying a fixed overhead. It isn't blamed, and rebalancing is promised too much, and could even make the run longer.
- Slowness is relative, so it can't be seen if half of the workers or more share it, or if most workers are nearly idle. Slow machines with heavy loads can hide once they have over a quarter of the workers. The waiting then goes to uneven load or noise, and rebalancing may be promised too much.
- A heavy load is allowed up to n log n, so a 1.2x fault on the only heavy load can go unnoticed. There's no flag to say that the cost is linear.
- One slow worker whose region has never moved passes for an unconfirmed costly region, or is undecided if healthy workers share that region.
- Slow machines can pass for a costly region if they're over half of those that share it, or if each is slow just while it holds that region. A healthy region can also be called costly if a worker's other slowness was all with regions that are called costly.

### These could leave a fault unnamed
- A region that's only costly now and then can stay undecided among costly neighbors.
- A costly region is blamed for its workers' slow steps that make no spell of their own, so `noise` doesn't see those.
- In `noise`, a worse suspect can hide a milder one, and a fault that about a third of the workers share can't stand out. Cure the worst, or narrow the steps, and ask again.
- Four bad steps never make a suspect, and nor does a worker that's over its usual cost by 7% or less.

### These could misdescribe a run
- A summary's `Usual cost` line can mix two phases of a run, and fit neither. Blame doesn't use that line, since each step has its own.
- One stray report with a large attempt number can hide a run, unless you name the real attempt, as in `summary m31 attempt 1`.
- A line that's split across datagrams within WAIT is saved with the shorter number, so send each line whole.
- A report doesn't say where its attempt began. So if all the reports of a restart's first step are lost, the abandoned copy of that step counts. If an attempt resumes from a checkpoint that an earlier restart had abandoned, the steps between are listed as having no reports.
- A missing rank may have moved since it was last seen, or its datagram may just have been lost.

### Size and speed
- Reports are saved about 50 ms after they arrive, take about 25 bytes each on disk, and are never removed. A data folder holds up to 100,000 attempts.
- A summary or `noise` reads up to about a million reports a second, so use `from` to look at the end of a long run. It needs up to about 200 bytes of memory for each slow report, and about 65 for each that's late as noise or has a new region. With 30 million reports, of which 44% were slow, it has taken one to three minutes, and up to 2.8 GB.
- A summary runs to its end even if its reader has left, and slows down the others meanwhile. So wait for a long one, and don't ask again. The server goes on collecting, which slow/loss.py checks over loopback.
- With 10,000 workers, `step` takes about a second to find missing ranks.
- The server asks for a 1 MB receive buffer, so set `net.core.rmem_max` to at least that. It holds about 2,500 datagrams. With thousands of workers, put a machine's reports in one datagram, or spread them out.

## What's proved
The proofs are about the figures behind a reply, and not about printing them. They don't rule out a panic, and they trust the data folder, including its record of each attempt's first and last step. Every change is proved to keep that record right, but it isn't checked when a folder is opened.

- **A worker that's slow only in proportion to its load is never blamed on its machine.** That means a worker that has particles, and took no longer for each one than at least half of the workers with particles did. Its machine is never charged for its share of the waiting, and replacing the machine is never credited with making it faster. If all of a machine's workers are like that in every step that counts, no row of a summary or of `noise` names the machine.
- **A step is complete** exactly when every rank has reported and no reports disagree.
- **The right steps count, once each.** A question selects just the saved steps of its run and range that no restart has abandoned, or else those of the attempt that it names. Waiting and savings are added up over all the complete ones, and no other step is used, even as evidence.
- **Waiting is counted once.** The totals by cause add up to exactly the waiting that was reported in those steps, and no worker's share is negative.
- **A summary's estimates stay within bounds.** None is negative, or more than the steps took, and each follows its formula in src/savings_rules.stet. Those use the usual cost and the blame, which are only tested, so an estimate can still be much too high or too low.
  - A perfect balance saves the time from each step's mean finish to its last, and rebalancing never saves more. It saves all of that in a step where each worker took exactly its usual cost or was put down to a costly region.
  - Replacing saves nothing in a step where no machine is blamed, and doing both saves at least as much as replacing.
- **Order and repeats don't matter,** as long as no report is dropped. The same reports give the same attempts and steps, with the same labels, counts and missing ranks, and the same timings in complete steps.
- **No change to the saved data** removes a step, replaces a timing or clears a conflict.
- **A region isn't blamed for passing through slow workers.** A summary doesn't call it costly if each worker that it was slow on also had a spell with at least as many slow steps in regions that aren't found costly. Finding and filing the slow reports is only tested.
- **Evidence is only enough to confirm blame if it covers five steps,** whichever one of a machine's regions, or of a region's machines, is left out. Choosing the evidence, and that `confirmed` depends on this count, are only tested.
- **A suspect takes five steps.** Each machine or region that `noise` names is on record as late in at least five different steps. Working out and filing how late it was are only tested.
- **Each missing rank is grouped in just one place,** and no other rank is. It's under the machine that it was last seen on, which is one that it has reported from in this run, or under `Not seen lately` if there's none.

## What's only tested
The tests use made-up runs, and no real simulation's, so nothing shows that an estimate would come true.

- Tests check that the right machine or region is blamed, that anything is blamed at all, and whether it's confirmed. Their faults range from 1.1x to 10x, and start and stop at any step, with restarts and lost reports. They include costly regions that move together or share a slow machine, and a spell is never all put down to noise.
- They check the usual cost and its allowances for an overhead and for n log n, each cause's share of the waiting, and the count of a machine's slow workers.
- They compare the estimate for rebalancing with what equal loads would take. It can be a few percent low if a fixed overhead is most of the time.
- They compare all of `noise`, and the lines about missing ranks, with slow, plain versions of their rules.
- They check parsing, passing reports to the store and a question to the analysis, counting incomplete and abandoned steps, printing the replies, and the exit codes from 0 to 3.
- They check that repeated or reordered reports give the same replies, word for word, and that `status` accounts for every report that was received.
- They check that a report that has been shown survives a crash or a power failure, that a read that fails for a moment doesn't change a reply, and that a step that can't be read is never taken for a missing one.

## Changing it
NOTES.md has the exact rules. The top of src/evidence.stet lists the stages in which blame is decided, and src/made_up.tests makes up the runs for the tests. .ci/run runs all the proofs and tests.
