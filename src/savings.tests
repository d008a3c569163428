import ./made_up { Fault, Run, plain, verdicts_on }

// Returns the savings in the run's last step, in which a usual worker takes 100 ms.
fn savings_in(run: Run) -> Savings {
  steps = run.timings()
  last = steps.size - 1
  estimate(steps[last], verdicts_on(steps)[last])
}

fn ten_workers(faults: List<Fault>, heavy: List<Text> = []) -> Run {
  Run { ..plain, machines: 10, moves_every: 10, faults, heavy }
}

test "rebalancing cures a heavy load or a costly region" {
  cured = Savings { rebalancing: 180_000, replacing: 0, both: 180_000, limit: 180_000 }
  expect savings_in(ten_workers([], heavy: ["g0"])) == cured
  expect savings_in(ten_workers([Fault { name: "g0", percent: 300 }])) == cured
}

test "even work doesn't cure a slow machine, and replacing it does" {
  expect savings_in(ten_workers([Fault { name: "m0", percent: 150 }]))
    == Savings { rebalancing: 0, replacing: 50_000, both: 50_000, limit: 45_000 }
}

// After rebalancing, everyone has 120 ms of work, which takes the slow machine 180 ms.
test "a slow machine that's hidden behind a heavy load limits what rebalancing saves" {
  expect savings_in(ten_workers([Fault { name: "m0", percent: 150 }], heavy: ["g0"]))
    == Savings { rebalancing: 120_000, replacing: 0, both: 180_000, limit: 175_000 }
}

test "nothing is promised for slowness that's undecided, or for noise" (seed: u32) {
  undecided = Run { ..plain, faults: [Fault { name: "m0", percent: 150 }] }
  found = savings_in(each(undecided, Run { ..plain, jitter: :whole(3), seed }))
  expect found.rebalancing == 0 and found.replacing == 0 and found.both == 0
}

test "if time is in exact proportion to load, rebalancing brings the step down to the mean" (
  loads: List<u16>,
  micros_each: u8,
) {
  heaviest = Int(loads.max() else return)
  timings = loads.map(load => Timing {
    machine: "n",
    region: "r",
    particles: load,
    compute: Int(load) * micros_each,
    wait: 0,
  })

  mean = (loads.sum(load => Int(load)) * micros_each).ceil_div(loads.size)
  saved = heaviest * micros_each - mean
  expect estimate(timings, verdicts_on([timings])[0])
    == Savings { rebalancing: saved, replacing: 0, both: saved, limit: saved }
}
