import random
import ./fit { Fit }
import ./made_up { Fault, Run, plain, reports_of, slow, state_with }
import ./replies { Reply, summary_of, whole_run }
import ./report { Report }

fn straggler_rows(run: Run) -> List<Text> { summary_of(run.reports()).rows() }

const slow_m5: List<Fault> = [Fault { name: "m5", percent: 150 }]

// In each step, 11 workers wait 50 ms for m5.
test "a summary names a slow machine, and the waiting that it caused" {
  expect summary_of(Run { ..plain, moves_every: 10, faults: slow_m5 }.reports()).lines == [
    "Run m31, steps 0-39: 40 complete, 0 incomplete. Only complete steps count below.",
    "Usual cost: 10.00 us per particle + 0 s",
    "The steps took 6.00 s. Between them, the workers waited 22.00 s, or 30.6% of their time.",
    "",
    "straggler cause waiting share steps evidence",
    "m5 slow machine 22.00 s 100.0% 40 1.50x usual time in 4 regions, confirmed",
    "",
    "all waiting, by cause waiting share",
    "slow machine 22.00 s 100.0%",
    "uneven load 0 s 0.0%",
    "costly region 0 s 0.0%",
    "undecided 0 s 0.0%",
    "noise 0 s 0.0%",
    "communication 0 s 0.0%",
    "",
    "estimated saving from run time share",
    "rebalancing the work 0 s 0.0%",
    "replacing the slow machines 2.00 s 33.3%",
    "doing both 2.00 s 33.3%",
    "a perfect balance, slow machines and all 1.83 s 30.6%",
  ]
}

test "each kind of straggler has its own evidence" {
  expect straggler_rows(Run { ..plain, heavy: ["g3"] })
    == ["g3 uneven load 1.47 min 100.0% 40 2.57x mean particles"]
  expect straggler_rows(Run {
    ..plain,
    moves_every: 10,
    faults: [Fault { name: "g5", percent: 150 }],
  }) == ["g5 costly region 22.00 s 100.0% 40 1.50x usual time on 4 machines, confirmed"]

  expect straggler_rows(Run { ..plain, faults: slow_m5 })
    == ["m5 or g5 undecided 22.00 s 100.0% 40 1.50x usual time, from either or both"]
  expect straggler_rows(Run { ..plain, workers_per_machine: 2, faults: slow_m5 })
    == ["m5 slow machine 44.00 s 100.0% 40 1.50x usual time in 2 regions, unconfirmed"]
}

// Machine m1 hosts g2 and g3. In each step, 22 workers wait 40 ms for both, and then 23 wait for g3
// alone: 160 ms for its load, and 120 ms for its machine.
test "an overloaded worker on a slow machine is charged to both, costliest first" {
  faults = [Fault { name: "m1", percent: 140 }]
  expect straggler_rows(Run { ..plain, workers_per_machine: 2, heavy: ["g3"], faults }) == [
    "g3 uneven load 2.75 min 56.3% 40 2.77x mean particles",
    "m1 slow machine 2.13 min 43.7% 40 1.40x usual time in 2 regions, unconfirmed",
  ]
}

fn with_heavy_regions(count: Size) -> Run {
  Run { ..plain, steps: 1, machines: 500, heavy: List.filled_by(count, i => "g{i}") }
}

test "the list leaves out trifling loads, and stops at twenty" {
  expect summary_of(with_heavy_regions(201).reports()).lines.has("No straggler stands out.")

  rows = straggler_rows(with_heavy_regions(22))
  expect rows.size == 21 and rows[20] == "and 2 more"
}

test "an incomplete or conflicting step adds nothing, however slow its workers were" {
  good = Run { ..plain, steps: 10 }.reports()
  spoiled = Run { ..plain, steps: 20, moves_every: 1, faults: slow_m5 }.reports(first_step: 11)
  contradictions =
    spoiled.filter(each => each.key.2 >= 21).map(each => Report { ..each, workers: 13 })
  reply =
    summary_of(good + spoiled.filter(each => each.key.2 >= 21 or each.rank != 0) + contradictions)
  expect reply.lines[0].starts_with(
    "Run m31, steps 0-30: 10 complete, 11 incomplete, 10 conflicting."
  )
  expect reply.lines[1..] == summary_of(good).lines[1..]
  expect summary_of(good[..1]).lines[1] == "There's no complete step to analyze."
}

test "an abandoned attempt's stragglers are only shown to someone who asks for it" {
  faults = [Fault { name: "m5", percent: 150, from: 20 }]
  reports = Run { ..plain, moves_every: 5, faults }.reports()
    + Run { ..plain, steps: 5 }.reports(attempt: 2, first_step: 20)
  reply = summary_of(reports)
  expect reply.lines[0].starts_with("Run m31, steps 0-24: 25 complete, 0 incomplete.")
  expect reply.lines[1] == "Steps abandoned by a restart, and left out: 20"
    and reply.lines.has("No straggler stands out.")

  abandoned = summary_of(reports, Scope { ..whole_run, attempt: 1 }).lines
  expect abandoned[1] == "Steps abandoned by a restart, and included: 20"
  expect abandoned.any(line => line.starts_with("m5 slow machine 11.00 s"))
}

test "the order of the reports, and repeats of them, make no difference" (seed: u32) {
  run = Run {
    ..plain,
    steps: 8,
    machines: 6,
    moves_every: 2,
    faults: slow_m5,
    jitter: :whole(9),
    seed,
  }

  reports = run.reports() + run.reports(attempt: 2, first_step: 5)
  var rng = random.new(seed), jumbled = reports + reports[..30]
  rng.shuffle(edit jumbled)
  expect summarize(state_with(jumbled, batch_size: 1), whole_run)
    == summarize(state_with(reports, batch_size: 1), whole_run)
}

test "any timings can be summarized, and the causes add up to all the waiting" (
  timings: List<report.Timing>,
) {
  if timings.is_empty() { return }
  reports = reports_of(List.filled(6, timings))
  state = state_with(reports)
  expect summarize(state, whole_run).starts_with("Run m31, steps 0-5: 6 complete")
  totals = analyze(state, selection.select(state, whole_run)).ledger
  expect totals.charges.values().sum(charge => charge.waiting) + totals.noise + totals.other
    == reports.sum(each => i128(each.timing.wait))
}

test "a machine is to blame if only some of its workers are slow, however often regions move" {
  reply =
    summary_of(Run { faults: slow(["w8", "w9", "w10", "w11"]), moves_every: each(10, 2) }.reports())
  expect reply.rows() == [
    "m1 slow machine 11.20 min 100.0% 40 1.60x usual time on 4 of 8 workers in 16 regions, confirmed",
  ]
  expect reply.lines.has("rebalancing the work 0 s 0.0%")
  expect reply.lines.has("replacing the slow machines 24.00 s 37.5%")
}

test "a machine is to blame for one slow worker" {
  reply = summary_of(Run { faults: slow(["w8"]) }.reports())
  expect reply.rows() == [
    "m1 slow machine 12.40 min 100.0% 40 1.60x usual time on 1 of 8 workers in 4 regions, confirmed",
  ]
  expect reply.lines.has("rebalancing the work 0 s 0.0%")
  expect reply.lines.has("replacing the slow machines 24.00 s 37.5%")
}

test "a costly region that visits a slow worker's machine doesn't add to its slow workers" {
  expect summary_of(Run { faults: slow(["w8", "g20"]) }.reports()).rows() == [
    "m1 slow machine 6.00 min 50.0% 40 1.60x usual time on 1 of 8 workers in 4 regions, confirmed",
    "g20 costly region 6.00 min 50.0% 40 1.60x usual time on 4 machines, confirmed",
  ]
}

test "a slow worker's machine is named even after a restart has replaced it" {
  before = Run { faults: slow(["w8"]) }.reports().filter(each => each.key.2 < 20)
  var after = Run {}.reports().filter(each => each.key.2 >= 20)
  for edit each in after {
    each.key.1 = 2
    if each.timing.machine == "m1" { each.timing.machine = "m4" }
  }

  reply = summary_of(before + after)
  expect reply.rows() == [
    "m1 slow machine 6.20 min 100.0% 20 1.60x usual time on 1 of 8 workers in 2 regions, confirmed",
  ]
  expect reply.lines.has("replacing the slow machines 12.00 s 23.1%")
}

test "slowness that moves from worker to worker with a region is the region's" {
  reply = summary_of(Run { faults: slow(["g8"]) }.reports())
  expect reply.rows()
    == ["g8 costly region 12.40 min 100.0% 40 1.60x usual time on 4 machines, confirmed"]
  expect reply.lines.has("rebalancing the work 23.25 s 36.3%")
}

test "a worker that's always overloaded isn't blamed on its machine" {
  reply = summary_of(Run { heavy: ["w8"], heavy_percent: 160 }.reports())
  expect reply.rows()
    == [8, 16, 24, 0].map(region => "g{region} uneven load 3.10 min 25.0% 10 1.57x mean particles")
  expect reply.lines.has("slow machine 0 s 0.0%")
}

test "a slow worker whose region has never moved passes for an unconfirmed costly region" {
  expect summary_of(Run { faults: slow(["w8"]), moves_every: 40 }.reports()).rows()
    == ["g8 costly region 12.40 min 100.0% 40 1.60x usual time on 1 machine, unconfirmed"]
}

// Returns the evidence against m1, which has the workers w8 to w15.
fn evidence_against_m1(run: Run) -> Text {
  rows = straggler_rows(Run { ..run, machines: 6, workers_per_machine: 8 })
  row = rows.first_where(each => each.starts_with("m1 slow machine")) else panic("m1 isn't listed")
  row.cut_text("usual time ").1 else panic("the row has no evidence")
}

fn slow_workers_of_m1(count: Size) -> List<Fault> {
  List.filled_by(count, at => Fault { name: "w{8 + at}", percent: 160 })
}

test "the count of slow workers leaves out one that only lags now and then" {
  count = each(1..8)
  faults = slow_workers_of_m1(count) + [Fault { name: "w15", percent: 110, period: 4 }]

  // Its lagging is charged to the machine too, when that makes six workers that are behind.
  regions = if count >= 5 { 4 * count + 4 } else { 4 * count }
  expect evidence_against_m1(Run { ..plain, moves_every: 10, faults })
    == "on {count} of 8 workers in {regions} regions, confirmed"
}

test "slow workers are counted even if nothing moves, when they're most of their machine" {
  expect evidence_against_m1(Run { ..plain, faults: slow_workers_of_m1(7) })
    == "on 7 of 8 workers in 7 regions, unconfirmed"
}

test "a wholly slow machine has no count, even if a costly region hides one of its workers" {
  faults = [Fault { name: "m1", percent: 160, from: 20 }, Fault { name: "g8", percent: 200 }]
  expect evidence_against_m1(Run { ..plain, faults }) == "in 7 regions, unconfirmed"
}

test "a machine's healthy workers can confirm that another is slow" {
  faults = [Fault { name: "w12", percent: 160 }]
  expect evidence_against_m1(Run { ..plain, moves_every: 10, moves_by: 1, faults })
    == "on 1 of 8 workers in 4 regions, confirmed"
}

test "slow workers are found when several workers share a region" {
  (workers_per_region, regions) = each((2, 8), (4, 4), (8, 4))
  expect evidence_against_m1(Run {
    ..plain,
    workers_per_region,
    moves_every: 10,
    faults: slow_workers_of_m1(4),
  }) == "on 4 of 8 workers in {regions} regions, confirmed"
}

// Each step takes 310 ms, and its savings are as in savings.tests.
test "each total and each estimate is printed in its own row" {
  faults = [Fault { name: "m0", percent: 150 }]
  var reports = Run { ..plain, machines: 10, moves_every: 10, faults, heavy: ["g5"] }.reports()
  for edit each in reports { each.timing.wait += 10_000 }

  reply = summary_of(reports)
  expect reply.lines[2].starts_with(
    "The steps took 12.40 s. Between them, the workers waited 1.23 min"
  )
  expect reply.lines.last_items(12) == [
    "slow machine 8.00 s 10.8%",
    "uneven load 1.03 min 83.8%",
    "costly region 0 s 0.0%",
    "undecided 0 s 0.0%",
    "noise 0 s 0.0%",
    "communication 4.00 s 5.4%",
    "",
    "estimated saving from run time share",
    "rebalancing the work 4.80 s 38.7%",
    "replacing the slow machines 0 s 0.0%",
    "doing both 7.20 s 58.1%",
    "a perfect balance, slow machines and all 7.00 s 56.5%",
  ]
}

test "a worker with just the mean load isn't an uneven load" {
  sent = ["0 3 m0 light 100 1000 2000", "1 3 m1 mean 200 2000 1000", "2 3 m2 heavy 300 3000 0"]
  reply = summary_of(sent.map(fields => report.parse("report m31 1 0 {fields}")))
  expect reply.rows() == ["heavy uneven load 2.50 ms 83.3% 1 1.50x mean particles"]
  expect reply.lines.has("noise 500.00 us 16.7%")
}

test "incomplete steps don't break up a spell" {
  reports = Run { ..plain, moves_every: 10, faults: slow_m5 }.reports()
  expect summary_of(reports.filter(each => each.key.2 % 8 == 0 or each.rank != 0)).rows()
    == ["m5 slow machine 2.75 s 100.0% 5 1.50x usual time in 4 regions, unconfirmed"]
}

test "a rank that moves to another machine is another worker" {
  var reports =
    Run { faults: slow(["w8"]), moves_every: 1 }.reports().filter(each => each.key.2 < 8)
  expect summary_of(reports).rows()[0].starts_with("m1 slow machine")

  for edit each in reports {
    if each.key.2 >= 4 and each.timing.machine == "m1" { each.timing.machine = "m4" }
  }

  expect summary_of(reports).lines.has("No straggler stands out.")
}

// m5 has ten times the particles, and the logarithm of 100,000 is 1.25 times that of 10,000.
test "a heavy load whose cost grows as n log n isn't blamed on its machine" {
  var reports = Run { ..plain, moves_every: 10 }.reports()
  for edit each in reports {
    if each.timing.machine == "m5" {
      each.timing.particles = 100_000
      each.timing.compute = 1_250_000
    } else {
      each.timing.wait = 1_150_000
    }
  }

  reply = summary_of(reports)
  expect reply.lines.has("slow machine 0 s 0.0%") and reply.lines.has("uneven load 8.43 min 100.0%")
  expect reply.lines.has("replacing the slow machines 0 s 0.0%")
  expect reply.lines.has("rebalancing the work 42.17 s 84.3%")
}

// The region g0 has the workers w0 to w23, and m1 has w8 to w15.
test "a slow worker is listed even if it shares a region that has never moved" {
  run = Run {
    ..plain,
    machines: 6,
    workers_per_machine: 8,
    workers_per_region: 24,
    faults: slow_workers_of_m1(1),
  }

  expect straggler_rows(run)
    == ["m1 or g0 undecided 1.88 min 100.0% 40 1.60x usual time, from either or both"]
}

// m1 has a dense core on seven of its workers, and w15 shares a healthy region with m2.
test "a healthy worker that lags once doesn't confirm the blame on its machine" {
  lag = Fault { name: "w15", percent: 108, from: 20, to: 20 }
  run = Run { ..plain, machines: 6, workers_per_machine: 8, faults: slow_workers_of_m1(7) + [lag] }
  var reports = run.reports()
  for edit each in reports {
    if 15 <= each.rank < 24 { each.timing.region = "disk" }
  }

  row = summary_of(reports).rows()[0]
  expect row.starts_with("m1 slow machine") and row.ends_with(", unconfirmed")
}

// The region g0 has all of m0 and m1, which are slow, and the first two workers of m2.
test "nor does it confirm the blame on its region" {
  lag = Fault { name: "w17", percent: 108, from: 20, to: 20 }
  faults = [Fault { name: "m0", percent: 160 }, Fault { name: "m1", percent: 160 }, lag]
  rows = straggler_rows(Run {
    ..plain,
    machines: 6,
    workers_per_machine: 8,
    workers_per_region: 18,
    faults,
  })

  expect rows[0].starts_with("g0 costly region") and rows[0].ends_with(", unconfirmed")
}

// Most of m1 is slow in regions that never run anywhere else, so those may be the cause. Its other
// workers are healthy, with jitter and a hiccup. With the names swapped, the same goes for a
// region.
test "blame isn't confirmed while the slowness has never left its first partners" (seed: u32) {
  var rng = random.new(seed)
  count = 6 + rng.below(2)
  from = rng.below(40)
  hiccup = Fault { name: "w15", percent: 105 + rng.below(200), from, to: from + rng.below(5) - 1 }
  var reports = Run {
    ..plain,
    machines: 6,
    workers_per_machine: 8,
    workers_per_region: 1 + rng.below(12),
    moves_every: 1 + rng.below(40),
    faults: slow_workers_of_m1(count) + [hiccup],
    jitter: :whole(rng.below(10)),
    seed,
  }.reports()

  is_swapped = each(false, true)
  for edit each in reports {
    if 8 <= each.rank < 8 + count { each.timing.region = "core{each.rank}" }
    if is_swapped { swap(edit each.timing.machine, edit each.timing.region) }
  }

  rows = summary_of(reports).rows()
  expect rows[0].words().has("m1") and not rows.any(row => row.ends_with(", confirmed"))

  // With six slow workers of eight, it may be undecided.
  expect count == 6 or rows[0].ends_with(", unconfirmed")
}

// w8 is slow, and w9 has three times the particles, in every step.
test "a slow machine doesn't pay for another of its workers' load" {
  var reports = Run { faults: slow(["w8"]) }.reports()
  for edit each in reports {
    if each.rank == 9 {
      each.timing.particles = 3000
      each.timing.compute = 3_000_000
    }

    each.timing.wait = 3_000_000 - each.timing.compute
  }

  // For 0.6 s 30 workers wait for both, and then for 1.4 s 31 wait for w9.
  reply = summary_of(reports)
  expect reply.lines.has("slow machine 6.00 min 14.7%")
    and reply.lines.has("uneven load 34.93 min 85.3%")
}

// At step 100, rank 8 hands g8 to rank 0, and takes g16.
fn with_one_move(faults: List<Fault>) -> Run {
  Run {
    steps: 200,
    moves_every: 100,
    faults: [Fault { name: "w8", percent: 300, to: 99 }] + faults,
  }
}

fn after_the_move(rank: Int, steps: Int) -> Fault {
  Fault { name: "w{rank}", percent: 120, from: 100, to: 99 + steps }
}

fn stray_step(rank: Int) -> Fault { Fault { name: "w{rank}", percent: 120, from: 101, to: 101 } }

test "one stray step doesn't confirm a machine" {
  reply = summary_of(with_one_move([stray_step(8)]).reports())
  expect reply.rows() == [
    "m1 slow machine 1.72 h 100.0% 101 2.98x usual time on 1 of 8 workers in 2 regions, unconfirmed",
  ]
  expect reply.lines.has("replacing the slow machines 3.34 min 50.0%")
}

test "nor does a stray step on each of two workers, or on a machine's only worker" {
  two = with_one_move([stray_step(8), Fault { name: "w9", percent: 300, to: 99 }, stray_step(9)])
  expect summary_of(two.reports()).only_row()
    == "m1 slow machine 1.67 h 100.0% 101 2.98x usual time on 2 of 8 workers in 4 regions, unconfirmed"

  alone = Run {
    ..with_one_move([stray_step(8)]),
    machines: 32,
    workers_per_machine: 1,
    moves_by: 8,
  }

  expect summary_of(alone.reports()).only_row()
    == "m8 slow machine 1.72 h 100.0% 101 2.98x usual time in 2 regions, unconfirmed"
}

test "one stray step doesn't confirm a region" {
  expect summary_of(with_one_move([stray_step(0)]).reports()).only_row()
    == "g8 costly region 1.72 h 100.0% 101 2.98x usual time on 2 machines, unconfirmed"
}

test "five steps with a second partner confirm blame, and four don't" {
  (rank, culprit) = each((8, "m1 slow machine"), (0, "g8 costly region"))
  (steps, certainty) = each((4, ", unconfirmed"), (5, ", confirmed"))
  row = summary_of(with_one_move([after_the_move(rank, steps)]).reports()).only_row()
  expect row.starts_with(culprit) and row.ends_with(certainty)
}

test "a machine can be confirmed though no region has five of its slow steps" {
  expect summary_of(Run { steps: 8, moves_every: 1, faults: slow(["w8"]) }.reports()).only_row()
    == "m1 slow machine 2.48 min 100.0% 8 1.60x usual time on 1 of 8 workers in 4 regions, confirmed"
}

// The fewest steps in which a machine or a region was behind, with any one partner left out.
fn steps_beyond_any_partner(run: Run, name: Str) -> Int {
  var behind = List<(Int, Text)>()
  for step, timings in run.timings() {
    fit = Fit.of(timings)
    for each in timings {
      if fit.pace(each) is :usual { continue }
      if each.machine == name { behind.push((step, each.region)) }
      if each.region == name { behind.push((step, each.machine)) }
    }
  }

  left = Set.of(behind.map(each => each.1))
    .map(partner => Set.of(behind.filter(each => each.1 != partner).map(each => each.0)).size)
  left.min() else 0
}

// A worker, a machine or a region that's slow for a while, which often ends just after a move.
fn draw_brief_fault(edit rng: random.Rng) -> Fault {
  from = rng.below(15)
  Fault {
    name: "{["w", "m", "g"][rng.below(3)]}{rng.below(4)}",
    percent: [120, 160, 300][rng.below(3)],
    from,
    to: from + 4 + rng.below(10),
  }
}

test "a lone fault is confirmed just if it has five steps beyond any one partner" (seed: u32) {
  var rng = random.new(seed)
  workers_per_machine = [1, 2, 8][rng.below(3)]
  run = Run {
    ..plain,
    steps: 45,
    machines: 6,
    workers_per_machine,
    workers_per_region: [1, workers_per_machine][rng.below(2)],
    moves_every: 1 + rng.below(12),
    faults: [draw_brief_fault(edit rng)],
  }

  name = run.faults[0].name
  rank = name.strip_prefix("w")?.to_int()
  culprit = if rank is some(at) { "m{at / workers_per_machine}" } else { name }
  confirmed = straggler_rows(run).filter(row => row.ends_with(", confirmed"))
  expect confirmed.all(row => row.starts_with("{culprit} "))
  expect confirmed.is_empty() == (steps_beyond_any_partner(run, culprit) < 5)
}

test "whatever goes wrong, nothing is confirmed on fewer steps than that" (seed: u32) {
  var rng = random.new(seed)
  run = Run {
    ..plain,
    steps: 30,
    machines: 8,
    workers_per_machine: [1, 2, 6][rng.below(3)],
    workers_per_region: [1, 2, 6][rng.below(3)],
    moves_every: 1 + rng.below(20),
    moves_by: 1 + rng.below(6),
    faults: List.filled_by(1 + rng.below(3), _ => draw_brief_fault(edit rng)),
    jitter: :whole(rng.below(10)),
    seed,
  }

  for row in straggler_rows(run) {
    if row.ends_with(", confirmed") { expect steps_beyond_any_partner(run, row.cut(' ').0) >= 5 }
  }
}

test "two workers' steps aren't added up to confirm their machine" {
  faults = [after_the_move(8, 3), Fault { name: "w9", percent: 300, from: 97 }]
  expect summary_of(with_one_move(faults).reports())
    .only_row()
    .ends_with("2 of 8 workers in 4 regions, unconfirmed")
}

test "a region is confirmed by a spell on each of two machines, however far apart" {
  later = Fault { name: "w0", percent: 300, from: 150, to: 154 }
  expect summary_of(with_one_move([later]).reports()).only_row()
    == "g8 costly region 1.81 h 100.0% 105 3.00x usual time on 2 machines, confirmed"
}

// The first fifty slow steps were with a partner that may be slow itself, for all anyone knows.
test "a partner that has never run elsewhere doesn't help a stray step to confirm blame" {
  (rank, culprit) = each((8, "slow machine"), (0, "costly region"))
  (machines, workers_per_machine) = each((4, 8), (32, 1))
  var reports = Run {
    ..with_one_move([stray_step(rank)]),
    machines,
    workers_per_machine,
    moves_by: 8,
  }.reports()

  for edit each in reports {
    if each.rank != 8 or each.key.2 >= 50 { continue }
    if rank == 8 { each.timing.region = "core" } else { each.timing.machine = "spare" }
  }

  row = summary_of(reports).only_row()
  expect row.contains(culprit) and row.ends_with(", unconfirmed")
}

test "loads that are too small to list aren't counted as more stragglers" {
  trifling = Run { steps: 200, moves_every: 100, heavy: ["w31"], heavy_percent: 101 }
  one = Run { ..trifling, faults: slow(["m1"], 200) }
  expect summary_of(one.reports()).only_row().starts_with("m1 slow machine")
}

test "nor do they add to the count of the rows that were cut" {
  faults = List.filled_by(22, at => Fault { name: "w{3 * at}", percent: 200 })
  many = Run {
    steps: 200,
    machines: 8,
    moves_every: 200,
    heavy: ["w31"],
    heavy_percent: 101,
    faults,
  }

  expect summary_of(many.reports()).rows()[20..] == ["and 2 more"]
}

type Several = Int where 1 <= it <= 25

// A trifling load is 0.1% over the others.
test "each straggler is either listed or counted as more, and nothing else is" (
  costly: Several,
  trifling: Several,
) {
  run = Run {
    ..plain,
    steps: 5,
    machines: 30,
    workers_per_machine: 4,
    faults: List.filled_by(costly, at => Fault { name: "g{4 * at}", percent: 300 }),
  }

  var reports = run.reports()
  for edit each in reports {
    if each.rank % 4 != 2 or each.rank / 4 >= trifling { continue }
    each.timing.particles += 10
    each.timing.compute += 100
    each.timing.wait -= 100
  }

  rows = summary_of(reports).rows()
  expect rows.count(row => row.contains("costly region")) == min(costly, 20)
  expect if costly > 20 { rows[20..] == ["and {costly - 20} more"] } else { rows.size == costly }
}
