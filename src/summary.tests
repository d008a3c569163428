// What a summary prints, which steps it counts, and how many stragglers it lists.
import random
import ./listings
import ./made_up { Fault, Job, Run, plain, reports_of, slow, state_with }
import ./replies { Reply, noise_of, summary_of, summary_with, whole_run }
import ./report { Report }

const slow_m5: List<Fault> = [Fault { name: "m5", percent: 150 }]

// In each step, 11 workers wait 50 ms for m5.
test "a summary names a slow machine, and the waiting that it caused" {
  expect summary_of(Run { ..plain, moves_every: 10, faults: slow_m5 }.reports()).lines == [
    "Run m31, steps 0-39: 40 complete, 0 incomplete. Only complete steps count below.",
    "Usual cost: 10.00 us per particle + 0 s",
    "The steps took 6.00 s. Between them, the workers waited 22.00 s, or 30.6% of their time.",
    "",
    "straggler cause waiting share steps evidence",
    "m5 slow machine 22.00 s 100.0% 40 1.50x usual time in 4 regions, confirmed",
    "",
    "all waiting, by cause waiting share",
    "slow machine 22.00 s 100.0%",
    "uneven load 0 s 0.0%",
    "costly region 0 s 0.0%",
    "undecided 0 s 0.0%",
    "noise 0 s 0.0%",
    "communication 0 s 0.0%",
    "",
    "estimated saving from run time share",
    "rebalancing the work 0 s 0.0%",
    "replacing the slow machines 2.00 s 33.3%",
    "doing both 2.00 s 33.3%",
    "a perfect balance, slow machines and all 1.83 s 30.6%",
  ]
}

test "each kind of straggler has its own evidence" {
  expect summary_of(Run { ..plain, heavy: ["g3"] }.reports()).rows()
    == ["g3 uneven load 1.47 min 100.0% 40 2.57x mean particles"]
  expect summary_of(
    Run { ..plain, moves_every: 10, faults: [Fault { name: "g5", percent: 150 }] }.reports()
  ).rows() == ["g5 costly region 22.00 s 100.0% 40 1.50x usual time on 4 machines, confirmed"]

  expect summary_of(Run { ..plain, faults: slow_m5 }.reports()).rows()
    == ["m5 or g5 undecided 22.00 s 100.0% 40 1.50x usual time, from either or both"]
  expect summary_of(Run { ..plain, workers_per_machine: 2, faults: slow_m5 }.reports()).rows()
    == ["m5 slow machine 44.00 s 100.0% 40 1.50x usual time in 2 regions, unconfirmed"]
}

// Each step takes 310 ms, and its savings are as in savings.tests.
test "each total and each estimate is printed in its own row" {
  faults = [Fault { name: "m0", percent: 150 }]
  var reports = Run { ..plain, machines: 10, moves_every: 10, faults, heavy: ["g5"] }.reports()
  for edit each in reports { each.timing.wait += 10_000 }

  reply = summary_of(reports)
  expect reply.lines[2].starts_with(
    "The steps took 12.40 s. Between them, the workers waited 1.23 min"
  )
  expect reply.lines.last_items(12) == [
    "slow machine 8.00 s 10.8%",
    "uneven load 1.03 min 83.8%",
    "costly region 0 s 0.0%",
    "undecided 0 s 0.0%",
    "noise 0 s 0.0%",
    "communication 4.00 s 5.4%",
    "",
    "estimated saving from run time share",
    "rebalancing the work 4.80 s 38.7%",
    "replacing the slow machines 0 s 0.0%",
    "doing both 7.20 s 58.1%",
    "a perfect balance, slow machines and all 7.00 s 56.5%",
  ]
}

test "a run that takes no time has no shares, and no suspect" {
  reports = Run { steps: 6, machines: 1, workers_per_machine: 4, particles: 0 }.reports()
  reply = summary_of(reports)
  expect reply.lines[2]
    == "The steps took 0 s. Between them, the workers waited 0 s, or - of their time."
  (causes, estimates) = (reply.section(2), reply.section(3))
  expect causes.size == 7 and estimates.size == 5
  expect (causes[1..] + estimates[1..]).all(row => row.ends_with(" 0 s -"))

  suspects = noise_of(reports)
  expect suspects.rows() == ["the rest - 0 s -"]
    and suspects.section(2) == ["No suspect stands out."]
}

test "a machine is over its usual time by no ratio, if the usual time is nothing" {
  run = Run {}
  reply = summary_with(run, (step, rank) => Job {
    region: run.region_of(step, rank),
    particles: 0,
    micros: if 8 <= rank < 16 { 1_000_000 } else { 0 },
  })

  expect reply.rows()
    == ["m1 slow machine 16.00 min 100.0% 40 over usual time in 32 regions, confirmed"]
}

test "an incomplete or conflicting step adds nothing, however slow its workers were" {
  good = Run { ..plain, steps: 10 }.reports()
  spoiled = Run { ..plain, steps: 20, moves_every: 1, faults: slow_m5 }.reports(first_step: 11)
  contradictions =
    spoiled.filter(each => each.key.2 >= 21).map(each => Report { ..each, workers: 13 })
  reply =
    summary_of(good + spoiled.filter(each => each.key.2 >= 21 or each.rank != 0) + contradictions)
  expect reply.lines[0].starts_with(
    "Run m31, steps 0-30: 10 complete, 11 incomplete, 10 conflicting."
  )
  expect reply.lines[1..] == summary_of(good).lines[1..]
  expect summary_of(good[..1]).lines[1] == "There's no complete step to analyze."
}

test "incomplete steps don't break up a spell" {
  reports = Run { ..plain, moves_every: 10, faults: slow_m5 }.reports()
  expect summary_of(reports.filter(each => each.key.2 % 8 == 0 or each.rank != 0)).rows()
    == ["m5 slow machine 2.75 s 100.0% 5 1.50x usual time in 4 regions, unconfirmed"]
}

test "an abandoned attempt's stragglers are only shown to someone who asks for it" {
  faults = [Fault { name: "m5", percent: 150, from: 20 }]
  reports = Run { ..plain, moves_every: 5, faults }.reports()
    + Run { ..plain, steps: 5 }.reports(attempt: 2, first_step: 20)
  reply = summary_of(reports)
  expect reply.lines[0].starts_with("Run m31, steps 0-24: 25 complete, 0 incomplete.")
  expect reply.lines[1] == "Steps abandoned by a restart, and left out: 20"
    and reply.lines.has("No straggler stands out.")

  abandoned = summary_of(reports, Scope { ..whole_run, attempt: 1 }).lines
  expect abandoned[1] == "Steps abandoned by a restart, and included: 20"
  expect abandoned.any(line => line.starts_with("m5 slow machine 11.00 s"))
}

test "only the steps that were asked about are evidence" {
  reports = Run { faults: slow(["m1"], 200) }.reports()
  four_steps = summary_of(reports, Scope { ..whole_run, to: 3 }).lines
  expect four_steps.has("No straggler stands out.") and four_steps.has("noise 1.60 min 100.0%")
  expect summary_of(reports, Scope { ..whole_run, to: 4 }).rows()
    == ["m1 slow machine 2.00 min 100.0% 5 2.00x usual time in 8 regions, unconfirmed"]
  expect summary_of(reports, Scope { ..whole_run, from: 5, to: 14 }).rows()
    == ["m1 slow machine 4.00 min 100.0% 10 2.00x usual time in 16 regions, confirmed"]
}

test "a slow machine is followed across a restart with twice as many workers" {
  run = Run { faults: slow(["m1"], 200) }
  repeated = Run { ..run, machines: 8 }.reports(attempt: 2).filter(each => each.key.2 >= 20)
  reports = run.reports() + repeated
  reply = summary_of(reports)
  expect reply.lines[0].starts_with("Run m31, steps 0-39: 40 complete, 0 incomplete.")
  expect reply.lines[1] == "Steps abandoned by a restart, and left out: 20"
  expect reply.rows()
    == ["m1 slow machine 26.67 min 100.0% 40 2.00x usual time in 32 regions, confirmed"]
  expect reply.lines.has("replacing the slow machines 40.00 s 50.0%")

  around_restart = listings.steps(state_with(reports), Scope { ..whole_run, from: 19, to: 20 })
  expect Reply.of(around_restart).lines[1..] == ["19 1 32/32 complete", "20 2 64/64 complete"]
}

test "the order of the reports, and repeats of them, make no difference" (seed: u32) {
  run = Run {
    ..plain,
    steps: 8,
    machines: 6,
    moves_every: 2,
    faults: slow_m5,
    jitter: :whole(9),
    seed,
  }

  reports = run.reports() + run.reports(attempt: 2, first_step: 5)
  var rng = random.new(seed), jumbled = reports + reports[..30]
  rng.shuffle(edit jumbled)
  expect summarize(state_with(jumbled, batch_size: 1), whole_run)
    == summarize(state_with(reports, batch_size: 1), whole_run)
}

test "any timings can be summarized, and the causes add up to all the waiting" (
  timings: List<report.Timing>,
) {
  if timings.is_empty() { return }
  reports = reports_of(List.filled(6, timings))
  state = state_with(reports)
  expect summarize(state, whole_run).starts_with("Run m31, steps 0-5: 6 complete")
  totals = analyze(state, selection.select(state, whole_run)).ledger
  expect totals.charges.values().sum(charge => charge.waiting) + totals.noise + totals.communication
    == reports.sum(each => i128(each.timing.wait))
}

fn with_heavy_regions(count: Size) -> Run {
  Run { ..plain, steps: 1, machines: 500, heavy: List.filled_by(count, i => "g{i}") }
}

test "the list of stragglers leaves out trifling loads, and stops at twenty" {
  expect summary_of(with_heavy_regions(201).reports()).lines.has("No straggler stands out.")

  rows = summary_of(with_heavy_regions(22).reports()).rows()
  expect rows.size == 21 and rows[20] == "and 2 more"
}

test "loads that are too small to list aren't counted as more stragglers" {
  trifling = Run { steps: 200, moves_every: 100, heavy: ["w31"], heavy_percent: 101 }
  one = Run { ..trifling, faults: slow(["m1"], 200) }
  expect summary_of(one.reports()).only_row().starts_with("m1 slow machine")
}

test "loads that are too small to list don't add to the count of the rows that were cut" {
  faults = List.filled_by(22, at => Fault { name: "w{3 * at}", percent: 200 })
  many = Run {
    steps: 200,
    machines: 8,
    moves_every: 200,
    heavy: ["w31"],
    heavy_percent: 101,
    faults,
  }

  expect summary_of(many.reports()).rows()[20..] == ["and 2 more"]
}

type Several = Int where 1 <= it <= 25

// A trifling load is 0.1% over the others.
test "each straggler is either listed or counted as more, and nothing else is" (
  costly: Several,
  trifling: Several,
) {
  run = Run {
    ..plain,
    steps: 5,
    machines: 30,
    workers_per_machine: 4,
    faults: List.filled_by(costly, at => Fault { name: "g{4 * at}", percent: 300 }),
  }

  var reports = run.reports()
  for edit each in reports {
    if each.rank % 4 != 2 or each.rank / 4 >= trifling { continue }
    each.timing.particles += 10
    each.timing.compute += 100
    each.timing.wait -= 100
  }

  rows = summary_of(reports).rows()
  expect rows.count(row => row.contains("costly region")) == min(costly, 20)
  expect if costly > 20 { rows[20..] == ["and {costly - 20} more"] } else { rows.size == costly }
}
