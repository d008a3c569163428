// Whether a summary tells a costly region from the machines that it runs on.
import random
import ./made_up { Job, Run, large, pick, slow }
import ./replies { Reply, noise_of, percent_in, regions_from, summary_of, summary_with }
import ./report { Report }

test "slowness that moves from worker to worker with a region is the region's" {
  reply = summary_of(Run { faults: slow(["g8"]) }.reports())
  expect reply.rows()
    == ["g8 costly region 12.40 min 100.0% 40 1.60x usual time on 4 machines, confirmed"]
  expect reply.lines.has("rebalancing the work 23.25 s 36.3%")
}

// g0 costs 1.2x, and is on m0 and m1 from the step `arrival` on. m0 takes 4x from `failure` on.
fn shared_region(step: Int, rank: Int, arrival: Int, failure: Int) -> Job {
  region = (rank / 16 + (if step < arrival { 1 } else { 0 })) % 16
  usual = if region == 0 { 1_200_000 } else { 1_000_000 }
  Job { region, micros: if rank < 8 and step >= failure { 4 * usual } else { usual } }
}

test "a machine that's 4x slow is named, though it shares a costly region" {
  (arrival, failure) = each((20, 50), (0, 0))
  run = Run { ..large, jitter: :smooth(each(0, 1)) }
  reply = summary_with(run, (step, rank) => shared_region(step, rank, arrival, failure))
  expect reply.machines().keys() == ["m0"]
  expect reply.rows()[0].starts_with("m0 or g0 undecided") and percent_in(reply.rows()[0]) >= 93.0
  expect reply.share("rebalancing") <= 17.0
}

test "a costly region that healthy machines share has all of the waiting" {
  rows = summary_with(large, (step, rank) => shared_region(step, rank, 20, 200)).rows()
  expect rows == ["g0 costly region 2.67 h 100.0% 200 1.20x usual time on 4 machines, confirmed"]
}

// g0 has `width` workers, and ends up on the first ranks. Some or all of m0's workers turn slow.
fn expect_slow_machine_named(seed: u32) {
  var rng = random.new(seed)
  width = pick(edit rng, [8, 12, 16, 24])
  cost = pick(edit rng, [110, 120, 200, 500])
  slowdown = pick(edit rng, [125, 200, 400, 1000])
  slow_workers = pick(edit rng, [1, 3, 6, 8, 8])

  // A region that fits on m0 has to have run elsewhere, or nothing shows what it costs.
  arrival = if width == 8 { 6 + rng.below(10) } else { rng.below(2) * 10 }
  failure = rng.below(2) * rng.below(30)
  run = Run { machines: 12, jitter: :smooth(rng.below(2)), seed }
  reply = summary_with(run, (step, rank) => {
    region = (rank + (if step < arrival { 48 } else { 0 })) % 96 / width
    usual = 10_000 * (if region == 0 { cost } else { 100 })
    is_slow = rank < slow_workers and step >= failure
    Job { region, micros: if is_slow { usual * slowdown / 100 } else { usual } }
  })

  expect reply.machines().keys() == ["m0"]

  // With equal work, each step would shrink as g0's cost does to the mean.
  mean_cost = F64(width * cost + (96 - width) * 100) / 96.0
  expect reply.share("rebalancing") <= 100.0 * (1.0 - mean_cost / F64(cost)) + 1.0
}

test "whatever its region costs, a slow machine is named, and rebalancing isn't said to cure it" (
  seed: u32,
) {
  expect_slow_machine_named(seed)
}

test "a slow machine's healthy workers don't make a region look slow on another machine" {
  expect_slow_machine_named(1_399_245_905)
}

// With an overhead, a light load takes longer for each particle than a heavy one.
test "no machine is named for a region's own ups and downs, or for its uneven loads" (seed: u32) {
  var rng = random.new(seed)
  width = pick(edit rng, [12, 16, 24])
  arrival = rng.below(2) * 10
  costs = List.filled_by(4, _ => pick(edit rng, [200, 300, 500]))
  loads = List.filled_by(3, _ => pick(edit rng, [600, 1000, 1000, 1400]))
  overhead = pick(edit rng, [0, 200_000])
  run = Run { machines: 12, jitter: :smooth(1), seed }
  reply = summary_with(run, (step, rank) => {
    place = (rank + (if step < arrival { 48 } else { 0 })) % 96
    (particles, cost) = if place < width {
      (loads[place / 8], costs[step / 10])
    } else {
      (1000, 100)
    }

    Job { region: place / width, particles, micros: (overhead + 500 * particles) * cost / 100 }
  })

  expect reply.machines().is_empty() and reply.share("g0 costly region") > 50.0
}

// g0 to g5 cost 1.2x, and g6 takes `ms` in every `period`th step.
fn flaring_beside_costly(jitter: Int, period: Int, ms: Int) -> List<Report> {
  Run { ..large, jitter: :smooth(jitter) }.reports_with((step, rank) => {
    region = large.region_of(step, rank)
    cost = match region {
      0..6 => 1200
      6 if step % period == 0 => ms
      else => 1000
    }

    Job { region, micros: 1000 * cost }
  })
}

test "healthy machines aren't charged for a region that visits them with costly neighbors" {
  jitter = each(0, 1)
  reply = summary_of(flaring_beside_costly(jitter, 2, 4000))
  expect reply.machines().is_empty() and reply.confirmed_regions() == regions_from(0, 7)
  expect reply.lines.has("replacing the slow machines 0 s 0.0%")
  if jitter == 0 {
    expect reply.rows()[0].starts_with("g6 costly region 20.03 h 88.6%")
    expect reply.share("rebalancing") == 61.1
  } else {
    expect 85.0 < reply.share("g6") < 90.0 and 59.0 < reply.share("rebalancing") < 62.0
  }
}

test "noise finds a region with costly neighbors, if its flares are too rare for a spell" {
  jitter = each(0, 1)
  reports = flaring_beside_costly(jitter, 10, 5000)
  reply = summary_of(reports)
  expect reply.machines().is_empty() and reply.confirmed_regions() == regions_from(0, 6)

  suspects = noise_of(reports).rows()
  expect suspects.size == 2 and suspects[0].starts_with("g6 region")
  expect if jitter == 0 {
    percent_in(suspects[0]) == 66.5
  } else {
    63.0 < percent_in(suspects[0]) < 68.0
  }
}

// Neighboring costly regions tour healthy machines. Each has its own cost, which some only pay in
// every few steps. Returns the summary, and for each region whether it was slow in more steps than
// any worker.
fn draw_touring_core(seed: u32) -> (Reply, List<Bool>) {
  var rng = random.new(seed)
  workers_per_machine = pick(edit rng, [1, 4, 8, 8])
  run = Run {
    steps: 60,
    machines: 96 / workers_per_machine,
    workers_per_machine,
    jitter: :smooth(rng.below(2)),
    seed,
  }

  width = pick(edit rng, [1, 1, 2, 4])
  costs = List.filled_by(1 + rng.below(12 / width), _ => pick(edit rng, [1200, 1200, 2000, 4000]))
  periods = costs.map(_ => pick(edit rng, [1, 1, 1, 1, 2, 3]))
  stay = pick(edit rng, [1, 6, 12])
  shift = pick(edit rng, [5, 8, 8, 11, 16])
  var slow_steps = List.filled(run.workers(), 0)
  reply = summary_with(run, (step, rank) => {
    region = (rank + shift * (step / stay)) % 96 / width
    is_costly = region < costs.size and step % periods[region] == 0
    if is_costly { slow_steps[rank] += 1 }
    Job { region, micros: 1000 * (if is_costly { costs[region] } else { 1000 }) }
  })

  (reply, periods.map(period => slow_steps.all(steps => steps < run.steps / period)))
}

// With the seed 79, a worker has three of the regions in turn, and is slow more often than one is.
test "whichever costly regions tour together, no healthy machine is charged" (seed: u32) {
  (reply, _) = draw_touring_core(each(seed, 79))
  expect reply.lines.has("slow machine 0 s 0.0%")
  expect reply.lines.has("replacing the slow machines 0 s 0.0%")
}

// g0 has all of m0 and most of m1. Rank 14 lags, or is slow too seldom for a spell.
test "a healthy machine isn't charged for a costly region that mostly fills it, and never leaves" {
  (ms, period) = each((1080, 1), (5000, 10))
  run = Run { machines: 8, steps: 60, jitter: :smooth(each(0, 1)) }
  reply = summary_with(run, (step, rank) => {
    if rank < 14 { return Job { region: 0, micros: 2_000_000 } }
    Job { region: rank, micros: 1000 * (if rank == 14 and step % period == 0 { ms } else { 1000 }) }
  })

  expect reply.machines().is_empty() and reply.rows()[0].starts_with("g0 costly region")
}

test "any core that tours healthy machines is confirmed, and rebalancing is said to cure it" (
  seed: u32,
) {
  (reply, outlasts_workers) = draw_touring_core(seed)
  confirmed = reply.confirmed_regions()
  for region, is_clear in outlasts_workers { expect not is_clear or confirmed.has("g{region}") }

  // A region may be undecided if its workers were slow just as often.
  if outlasts_workers.has(false) { return }
  expect reply.machines().is_empty() and confirmed.size == outlasts_workers.size
  expect reply.share("rebalancing") >= reply.share("a perfect balance") - 1.5
}

// The core has eight workers, in regions of `width` each, and moves on after `stay` steps.
fn dense_core(jitter: Int, width: Int, stay: Int) -> Reply {
  summary_with(Run { ..large, jitter: :smooth(jitter) }, (step, rank) => {
    place = (rank + 8 * (step / stay)) % 256
    Job { region: place / width, micros: if place < 8 { 2_000_000 } else { 1_000_000 } }
  })
}

test "a dense core that fills a machine is found once it has moved" {
  (jitter, width) = (each(0, 1), each(1, 4))
  reply = dense_core(jitter, width, each(25, 100))
  expect reply.rows().size == 8 / width and reply.confirmed_regions() == regions_from(0, 8 / width)
  if jitter == 0 {
    expect reply.rows().all(row => percent_in(row) == 12.5 * F64(width))
    expect reply.lines.has("rebalancing the work 3.23 min 48.4%")
  } else {
    expect 47.0 < reply.share("rebalancing") < 49.0
  }
}

test "a dense core that has never moved passes for an unconfirmed slow machine" {
  expect dense_core(0, 1, 200).rows()
    == ["m0 slow machine 13.78 h 100.0% 200 2.00x usual time in 8 regions, unconfirmed"]
}

test "two slow machines that hand their regions on don't pass for a dense core" {
  run = Run { ..large, jitter: :smooth(each(0, 1)) }
  reply = summary_with(run, (step, rank) => Job {
    region: run.region_of(step, rank),
    micros: if 8 <= rank < 24 { 2_000_000 } else { 1_000_000 },
  })

  expect reply.rows().size == 2 and reply.machines().keys().sorted() == ["m1", "m2"]
  expect reply.rows().all(row => row.contains("slow machine") and row.ends_with(", confirmed"))
  expect (reply.share("replacing") - 50.0).abs() < 0.15
}
