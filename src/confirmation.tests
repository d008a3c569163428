// When a summary calls its blame confirmed.
import random
import ./fit { Fit }
import ./made_up { Fault, Run, plain, slow, slow_workers_of_m1 }
import ./replies { summary_of }

// m1 has a dense core on seven of its workers, and w15 shares a healthy region with m2.
test "a healthy worker that lags once doesn't confirm the blame on its machine" {
  lag = Fault { name: "w15", percent: 108, from: 20, to: 20 }
  run = Run { ..plain, machines: 6, workers_per_machine: 8, faults: slow_workers_of_m1(7) + [lag] }
  var reports = run.reports()
  for edit each in reports {
    if 15 <= each.rank < 24 { each.timing.region = "disk" }
  }

  row = summary_of(reports).rows()[0]
  expect row.starts_with("m1 slow machine") and row.ends_with(", unconfirmed")
}

// The region g0 has all of m0 and m1, which are slow, and the first two workers of m2.
test "a healthy worker that lags once doesn't confirm the blame on its region" {
  lag = Fault { name: "w17", percent: 108, from: 20, to: 20 }
  faults = [Fault { name: "m0", percent: 160 }, Fault { name: "m1", percent: 160 }, lag]
  rows = summary_of(
    Run { ..plain, machines: 6, workers_per_machine: 8, workers_per_region: 18, faults }.reports()
  ).rows()

  expect rows[0].starts_with("g0 costly region") and rows[0].ends_with(", unconfirmed")
}

// Most of m1 is slow in regions that never run anywhere else, so those may be the cause. Its other
// workers are healthy, with jitter and a hiccup. With the names swapped, the same goes for a
// region.
test "blame isn't confirmed while the slowness has never left its first partners" (seed: u32) {
  var rng = random.new(seed)
  count = 6 + rng.below(2)
  from = rng.below(40)
  hiccup = Fault { name: "w15", percent: 105 + rng.below(200), from, to: from + rng.below(5) - 1 }
  var reports = Run {
    ..plain,
    machines: 6,
    workers_per_machine: 8,
    workers_per_region: 1 + rng.below(12),
    moves_every: 1 + rng.below(40),
    faults: slow_workers_of_m1(count) + [hiccup],
    jitter: :whole(rng.below(10)),
    seed,
  }.reports()

  is_swapped = each(false, true)
  for edit each in reports {
    if 8 <= each.rank < 8 + count { each.timing.region = "core{each.rank}" }
    if is_swapped { swap(edit each.timing.machine, edit each.timing.region) }
  }

  rows = summary_of(reports).rows()
  expect rows[0].words().has("m1") and not rows.any(row => row.ends_with(", confirmed"))

  // With six slow workers of eight, it may be undecided.
  expect count == 6 or rows[0].ends_with(", unconfirmed")
}

// At step 100, rank 8 hands g8 to rank 0, and takes g16.
fn with_one_move(faults: List<Fault>) -> Run {
  Run {
    steps: 200,
    moves_every: 100,
    faults: [Fault { name: "w8", percent: 300, to: 99 }] + faults,
  }
}

fn after_the_move(rank: Int, steps: Int) -> Fault {
  Fault { name: "w{rank}", percent: 120, from: 100, to: 99 + steps }
}

fn stray_step(rank: Int) -> Fault { Fault { name: "w{rank}", percent: 120, from: 101, to: 101 } }

test "one stray step doesn't confirm a machine" {
  reply = summary_of(with_one_move([stray_step(8)]).reports())
  expect reply.rows() == [
    "m1 slow machine 1.72 h 100.0% 101 2.98x usual time on 1 of 8 workers in 2 regions, unconfirmed",
  ]
  expect reply.lines.has("replacing the slow machines 3.34 min 50.0%")
}

test "a stray step on each of two workers, or on its only worker, doesn't confirm a machine" {
  two = with_one_move([stray_step(8), Fault { name: "w9", percent: 300, to: 99 }, stray_step(9)])
  expect summary_of(two.reports()).only_row()
    == "m1 slow machine 1.67 h 100.0% 101 2.98x usual time on 2 of 8 workers in 4 regions, unconfirmed"

  alone = Run {
    ..with_one_move([stray_step(8)]),
    machines: 32,
    workers_per_machine: 1,
    moves_by: 8,
  }

  expect summary_of(alone.reports()).only_row()
    == "m8 slow machine 1.72 h 100.0% 101 2.98x usual time in 2 regions, unconfirmed"
}

test "one stray step doesn't confirm a region" {
  expect summary_of(with_one_move([stray_step(0)]).reports()).only_row()
    == "g8 costly region 1.72 h 100.0% 101 2.98x usual time on 2 machines, unconfirmed"
}

test "five steps with a second partner confirm blame, and four don't" {
  (rank, culprit) = each((8, "m1 slow machine"), (0, "g8 costly region"))
  (steps, certainty) = each((4, ", unconfirmed"), (5, ", confirmed"))
  row = summary_of(with_one_move([after_the_move(rank, steps)]).reports()).only_row()
  expect row.starts_with(culprit) and row.ends_with(certainty)
}

test "a machine can be confirmed though no region has five of its slow steps" {
  expect summary_of(Run { steps: 8, moves_every: 1, faults: slow(["w8"]) }.reports()).only_row()
    == "m1 slow machine 2.48 min 100.0% 8 1.60x usual time on 1 of 8 workers in 4 regions, confirmed"
}

test "two workers' steps aren't added up to confirm their machine" {
  faults = [after_the_move(8, 3), Fault { name: "w9", percent: 300, from: 97 }]
  expect summary_of(with_one_move(faults).reports())
    .only_row()
    .ends_with("2 of 8 workers in 4 regions, unconfirmed")
}

test "a region is confirmed by a spell on each of two machines, however far apart" {
  later = Fault { name: "w0", percent: 300, from: 150, to: 154 }
  expect summary_of(with_one_move([later]).reports()).only_row()
    == "g8 costly region 1.81 h 100.0% 105 3.00x usual time on 2 machines, confirmed"
}

// The first fifty slow steps were with a partner that may be slow itself, for all anyone knows.
test "a partner that has never run elsewhere doesn't help a stray step to confirm blame" {
  (rank, culprit) = each((8, "slow machine"), (0, "costly region"))
  (machines, workers_per_machine) = each((4, 8), (32, 1))
  var reports = Run {
    ..with_one_move([stray_step(rank)]),
    machines,
    workers_per_machine,
    moves_by: 8,
  }.reports()

  for edit each in reports {
    if each.rank != 8 or each.key.2 >= 50 { continue }
    if rank == 8 { each.timing.region = "core" } else { each.timing.machine = "spare" }
  }

  row = summary_of(reports).only_row()
  expect row.contains(culprit) and row.ends_with(", unconfirmed")
}

// The fewest steps in which a machine or a region was behind, with any one partner left out.
fn steps_beyond_any_partner(run: Run, name: Str) -> Int {
  var behind = List<(Int, Text)>()
  for step, timings in run.timings() {
    fit = Fit.of(timings)
    for each in timings {
      if fit.pace(each) is :usual { continue }
      if each.machine == name { behind.push((step, each.region)) }
      if each.region == name { behind.push((step, each.machine)) }
    }
  }

  left = Set.of(behind.map(each => each.1))
    .map(partner => Set.of(behind.filter(each => each.1 != partner).map(each => each.0)).size)
  left.min() else 0
}

// A worker, a machine or a region that's slow for a while, which often ends just after a move.
fn draw_brief_fault(edit rng: random.Rng) -> Fault {
  from = rng.below(15)
  Fault {
    name: "{["w", "m", "g"][rng.below(3)]}{rng.below(4)}",
    percent: [120, 160, 300][rng.below(3)],
    from,
    to: from + 4 + rng.below(10),
  }
}

test "a lone fault is confirmed just if it has five steps beyond any one partner" (seed: u32) {
  var rng = random.new(seed)
  workers_per_machine = [1, 2, 8][rng.below(3)]
  run = Run {
    ..plain,
    steps: 45,
    machines: 6,
    workers_per_machine,
    workers_per_region: [1, workers_per_machine][rng.below(2)],
    moves_every: 1 + rng.below(12),
    faults: [draw_brief_fault(edit rng)],
  }

  name = run.faults[0].name
  rank = name.strip_prefix("w")?.to_int()
  culprit = if rank is some(at) { "m{at / workers_per_machine}" } else { name }
  confirmed = summary_of(run.reports()).rows().filter(row => row.ends_with(", confirmed"))
  expect confirmed.all(row => row.starts_with("{culprit} "))
  expect confirmed.is_empty() == (steps_beyond_any_partner(run, culprit) < 5)
}

test "whatever goes wrong, nothing is confirmed on under five steps beyond any one partner" (
  seed: u32,
) {
  var rng = random.new(seed)
  run = Run {
    ..plain,
    steps: 30,
    machines: 8,
    workers_per_machine: [1, 2, 6][rng.below(3)],
    workers_per_region: [1, 2, 6][rng.below(3)],
    moves_every: 1 + rng.below(20),
    moves_by: 1 + rng.below(6),
    faults: List.filled_by(1 + rng.below(3), _ => draw_brief_fault(edit rng)),
    jitter: :whole(rng.below(10)),
    seed,
  }

  for row in summary_of(run.reports()).rows() {
    if row.ends_with(", confirmed") { expect steps_beyond_any_partner(run, row.cut(' ').0) >= 5 }
  }
}
