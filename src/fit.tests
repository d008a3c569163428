import random

// Each worker is a number of particles, and the microseconds that they took.
fn timings_of(workers: [(Int, Int)]) -> List<Timing> {
  workers.map(((particles, compute)) => Timing {
    machine: "n",
    region: "r",
    particles,
    compute,
    wait: 0,
  })
}

fn paces(workers: [(Int, Int)]) -> List<Pace> {
  timings = timings_of(workers)
  fit = Fit.of(timings)
  timings.map(each => fit.pace(each))
}

test "the fit finds the overhead and the cost of a particle, despite a slow worker" {
  var workers = List.filled_by(20, i => (1_000 + 100 * i, 500 + 3 * (1_000 + 100 * i)))
  workers[each(0..20)].1 *= 5
  fit = Fit.of(timings_of(workers))
  expect fit.base == 500 and fit.slope == 3 * picos_per_micro
}

expect paces([(100, 1000)]) == [:usual]
expect paces([(100, 1000), (100, 1000), (100, 1070)]) == [:usual, :usual, :usual]
expect paces([(100, 1000), (100, 1000), (100, 1071)]) == [:usual, :usual, :lagging]
expect paces([(100, 1000), (100, 1000), (100, 1150)]) == [:usual, :usual, :lagging]
expect paces([(100, 1000), (100, 1000), (100, 1151)]) == [:usual, :usual, :slow]

// The heaviest worker can't bend the line up to itself.
expect paces([(100, 100), (200, 200), (300, 300), (400, 600)]) == [:usual, :usual, :usual, :slow]
expect paces([(100, 100), (100, 100), (150, 200)]) == [:usual, :usual, :slow]

// Workers with nothing to do say nothing about the cost of a particle.
expect paces([(0, 0), (0, 0), (0, 0), (100, 900)]) == [:usual, :usual, :usual, :usual]
expect paces([(0, 10), (0, 10), (0, 90)]) == [:usual, :usual, :slow]

test "time in exact proportion to load is usual, whatever the loads" (
  loads: List<u32>,
  micros_each: u8,
) {
  if loads.is_empty() { return }
  workers = loads.map(load => (Int(load / 2), Int(load / 2) * micros_each))
  expect paces(workers).all(pace => pace is :usual)
}

test "nobody is slow in a noisy step whose cost has an overhead, or grows as n log n" (seed: u32) {
  var rng = random.new(seed)
  overhead = each(0.0, 2e5, 2e6)
  spread = each(1, 1_000, 90_000)
  var loads = List.filled_by(60, _ => 100_000 + rng.below(spread))
  loads.extend([0, 5_000, 20_000, 300_000, 400_000])
  workers = loads.map(load => {
    cost = overhead + F64(load) * F64(load + 1).ln()
    (load, (cost * (0.99 + 0.02 * rng.float())).to_int() else panic("it's finite"))
  })

  expect not paces(workers).has(:slow)
}

type Doublings = Int where 0 <= it <= 12

// Most workers have about the same load, and the others have up to 4,096 times more or less.
test "nobody is slow if all pay the same overhead and n log n, however uneven the loads" (
  others: List<(Doublings, Bool)>,
  size: Doublings,
  seed: u32,
) {
  var rng = random.new(seed)
  typical = 10 << size
  spread = each(1, typical)
  var loads = List.filled_by(60, _ => typical + rng.below(spread))
  for (doublings, is_heavy) in others {
    load = typical + rng.below(typical)
    loads.push(if is_heavy { load << doublings } else { load >> doublings })
  }

  overhead = each(0.0, 1.0, 10.0) * F64(typical)
  per_particle = each(0.0, 10.0)
  workers = loads.map(load => {
    cost = 90.0 * (overhead + F64(load) * (per_particle + F64(load + 1).ln()))
    (load, (cost * (0.99 + 0.02 * rng.float())).to_int() else panic("it's finite"))
  })

  expect not paces(workers).has(:slow)
}

// At ten times the median load, n log n would take 25% longer for each particle.
test "a heavy worker is slow if others with its load are faster, or n log n can't explain it" {
  light = List.filled(9, (10_000, 10_000))
  healthy = List.filled(2, (100_000, 100_000))
  expect paces(light + healthy + [(100_000, 116_000)]).last() == :slow
  expect paces(light + [(100_000, 144_000)]).last() == :slow
  expect paces(light + [(100_000, 143_000)]).last() == :lagging
}

// The other loads differ by anything from nothing to a half, and the times have 1% of jitter.
test "a heavy worker that's far over n log n is slow, however little the other loads differ" (
  seed: u32,
) {
  var rng = random.new(seed)
  spread = 1 + rng.below(50_000 >> rng.below(16))
  heavy = 200_000 + rng.below(800_000)
  n_log_n = F64(heavy) * F64(heavy).ln() / F64(100_000).ln()
  loads = List.filled_by(each(60, 248), _ => 100_000 + rng.below(spread))
  workers = (loads + List.filled(8, heavy)).map(load => {
    cost = 10.0 * (if load == heavy { 1.4 * n_log_n } else { F64(load) })
    (load, (cost * (0.99 + 0.02 * rng.float())).to_int() else panic("it's finite"))
  })

  expect paces(workers) == List.filled(loads.size, Pace.usual) + List.filled(8, Pace.slow)
}
