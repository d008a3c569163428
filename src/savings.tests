import random
import ./made_up { Fault, Job, Run, large, pick, plain, verdicts_on }
import ./replies { summary_with }

// Returns the savings in the run's last step, in which a usual worker takes 100 ms.
fn savings_in(run: Run) -> Savings {
  steps = run.timings()
  last = steps.size - 1
  estimate(steps[last], verdicts_on(steps)[last])
}

fn ten_workers(faults: List<Fault>, heavy: List<Text> = []) -> Run {
  Run { ..plain, machines: 10, moves_every: 10, faults, heavy }
}

test "rebalancing cures a heavy load or a costly region" {
  cured = Savings { rebalancing: 180_000, replacing: 0, both: 180_000, limit: 180_000 }
  expect savings_in(ten_workers([], heavy: ["g0"])) == cured
  expect savings_in(ten_workers([Fault { name: "g0", percent: 300 }])) == cured
}

test "even work doesn't cure a slow machine, and replacing it does" {
  expect savings_in(ten_workers([Fault { name: "m0", percent: 150 }]))
    == Savings { rebalancing: 0, replacing: 50_000, both: 50_000, limit: 45_000 }
}

// After rebalancing, everyone has 120 ms of work, which takes the slow machine 180 ms.
test "a slow machine that's hidden behind a heavy load limits what rebalancing saves" {
  expect savings_in(ten_workers([Fault { name: "m0", percent: 150 }], heavy: ["g0"]))
    == Savings { rebalancing: 120_000, replacing: 0, both: 180_000, limit: 175_000 }
}

test "nothing is promised for slowness that's undecided, or for noise" (seed: u32) {
  undecided = Run { ..plain, faults: [Fault { name: "m0", percent: 150 }] }
  found = savings_in(each(undecided, Run { ..plain, jitter: :whole(3), seed }))
  expect found.rebalancing == 0 and found.replacing == 0 and found.both == 0
}

test "if time is in exact proportion to load, rebalancing brings the step down to the mean" (
  loads: List<u16>,
  micros_each: u8,
) {
  heaviest = Int(loads.max() else return)
  timings = loads.map(load => Timing {
    machine: "n",
    region: "r",
    particles: load,
    compute: Int(load) * micros_each,
    wait: 0,
  })

  mean = (loads.sum(load => Int(load)) * micros_each).ceil_div(loads.size)
  saved = heaviest * micros_each - mean
  expect estimate(timings, verdicts_on([timings])[0])
    == Savings { rebalancing: saved, replacing: 0, both: saved, limit: saved }
}

test "a light worker's overhead doesn't wipe out the estimate for rebalancing" {
  run = Run { ..large, jitter: :smooth(each(0, 1)) }
  reply = summary_with(run, (step, rank) => {
    particles = match rank {
      0 => 200
      9 => 1800
      else => 1000
    }

    Job { region: run.region_of(step, rank), particles, micros: 500_000 + 500 * particles }
  })

  expect 26.0 <= reply.share("rebalancing") <= reply.share("a perfect balance")
}

// A few workers have light loads, or none, and a few have heavy ones. A typical load takes 1 s.
test "whatever the overhead, rebalancing is said to save about what equal loads would" (seed: u32) {
  var rng = random.new(seed)
  micros_each = 100 + rng.below(901)
  overhead = 1000 * (1000 - micros_each)
  spread = pick(edit rng, [1, 5, 40, 300])
  var loads = List.filled_by(128, _ => 1000 + rng.below(spread))
  for _ in 0..=rng.below(12) { loads[rng.below(128)] = max(rng.below(1100) - 100, 0) }
  for _ in 0..=rng.below(3) { loads[rng.below(128)] = 1500 + rng.below(3000) }

  run = Run { machines: 16, steps: 10, jitter: :smooth(rng.below(2)), seed }
  reply = summary_with(run, (_, rank) => Job {
    region: rank,
    particles: loads[rank],
    micros: overhead + micros_each * loads[rank],
  })

  before = overhead + micros_each * (loads.max() else panic("there are workers"))
  after = overhead + micros_each * loads.sum() / 128
  saved = 100.0 * F64(before - after) / F64(before)

  // A heavy load is always allowed time in proportion, so its work counts for more than it is.
  median = loads.filter(load => load > 0).sorted()[loads.count(load => load > 0) / 2]
  padding = loads.sum(load => overhead * max(load - median, 0) / median) / 128
  expect saved - 2.0 - 100.0 * F64(padding) / F64(before) < reply.share("rebalancing") < saved + 0.1
}
