// Each worker is its particles, its time computing and its time waiting.
fn split_of(workers: [(Int, Int, Int)]) -> Split {
  timings = workers.map(((particles, compute, wait)) => Timing {
    machine: "n",
    region: "r",
    particles,
    compute,
    wait,
  })

  split(timings, Fit.of(timings))
}

fn shares_of(workers: [(Int, Int, Int)]) -> List<(Int, Int)> {
  split_of(workers).shares.map(share => (share.load, share.overrun))
}

// The last worker is overloaded, then slow, and then both.
expect shares_of([(10, 100, 200), (10, 100, 200), (30, 300, 0)]) == [(0, 0), (0, 0), (400, 0)]
expect shares_of([(10, 100, 200), (10, 100, 200), (10, 300, 0)]) == [(0, 0), (0, 0), (0, 400)]
expect shares_of([(10, 100, 200), (10, 100, 200), (15, 300, 0)]) == [(0, 0), (0, 0), (100, 300)]

// Two stragglers share the time until the first of them finishes.
expect shares_of([(10, 100, 300), (20, 200, 200), (40, 400, 0)]) == [(0, 0), (50, 0), (450, 0)]

test "waiting that goes on after the slowest worker has finished is nobody's" {
  result = split_of([(10, 100, 230), (10, 100, 50), (10, 300, 30)])
  expect result.shares[2].overrun == 250 and result.communication == 60
}

test "all the waiting is counted once, for any timings" (timings: List<Timing>) {
  if timings.is_empty() { return }
  result = split(timings, Fit.of(timings))
  expect result.shares.all(share => share.load >= 0 and share.overrun >= 0)
    and result.communication >= 0
  expect result.shares.sum(share => share.load + share.overrun) + result.communication
    == timings.sum(each => Int(each.wait))
}

test "the shares match a count that's made one millisecond at a time" (finishes: List<u8>) {
  set_time_limit(120s)
  slowest = Int(finishes.max() else return)
  result = split_of(finishes.map(ms => (1, Int(ms) * 1000, (slowest - ms) * 1000)))
  for at, finish in finishes {
    var expected = 0.0
    for ms in 0..finish {
      idle = finishes.count(other => other <= ms)
      expected += 1000.0 * F64(idle) / F64(finishes.size - idle)
    }

    // The meter rounds up by under a microsecond at each finish.
    share = result.shares[at]
    expect (F64(share.load + share.overrun) - expected).abs() <= F64(finishes.size * finishes.size)
  }
}
