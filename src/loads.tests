// Whether a summary tells a heavy load from a slow machine.
import random
import ./made_up { Fault, Job, Run, large, plain, slow }
import ./replies { percent_in, summary_of, summary_with }
import ./report

test "a worker that's always overloaded isn't blamed on its machine" {
  reply = summary_of(Run { heavy: ["w8"], heavy_percent: 160 }.reports())
  expect reply.rows()
    == [8, 16, 24, 0].map(region => "g{region} uneven load 3.10 min 25.0% 10 1.57x mean particles")
  expect reply.lines.has("slow machine 0 s 0.0%")
}

test "a worker with just the mean load isn't an uneven load" {
  sent = ["0 3 m0 light 100 1000 2000", "1 3 m1 mean 200 2000 1000", "2 3 m2 heavy 300 3000 0"]
  reply = summary_of(sent.map(fields => report.parse("report m31 1 0 {fields}")))
  expect reply.rows() == ["heavy uneven load 2.50 ms 83.3% 1 1.50x mean particles"]
  expect reply.lines.has("noise 500.00 us 16.7%")
}

// Machine m1 hosts g2 and g3. In each step, 22 workers wait 40 ms for both, and then 23 wait for g3
// alone: 160 ms for its load, and 120 ms for its machine.
test "an overloaded worker on a slow machine is charged to both, costliest first" {
  faults = [Fault { name: "m1", percent: 140 }]
  expect summary_of(Run { ..plain, workers_per_machine: 2, heavy: ["g3"], faults }.reports()).rows()
    == [
      "g3 uneven load 2.75 min 56.3% 40 2.77x mean particles",
      "m1 slow machine 2.13 min 43.7% 40 1.40x usual time in 2 regions, unconfirmed",
    ]
}

// w8 is slow, and w9 has three times the particles, in every step.
test "a slow machine doesn't pay for another of its workers' load" {
  var reports = Run { faults: slow(["w8"]) }.reports()
  for edit each in reports {
    if each.rank == 9 {
      each.timing.particles = 3000
      each.timing.compute = 3_000_000
    }

    each.timing.wait = 3_000_000 - each.timing.compute
  }

  // For 0.6 s 30 workers wait for both, and then for 1.4 s 31 wait for w9.
  reply = summary_of(reports)
  expect reply.lines.has("slow machine 6.00 min 14.7%")
    and reply.lines.has("uneven load 34.93 min 85.3%")
}

// m5 has ten times the particles, and the logarithm of 100,000 is 1.25 times that of 10,000.
test "a heavy load whose cost grows as n log n isn't blamed on its machine" {
  var reports = Run { ..plain, moves_every: 10 }.reports()
  for edit each in reports {
    if each.timing.machine == "m5" {
      each.timing.particles = 100_000
      each.timing.compute = 1_250_000
    } else {
      each.timing.wait = 1_150_000
    }
  }

  reply = summary_of(reports)
  expect reply.lines.has("slow machine 0 s 0.0%") and reply.lines.has("uneven load 8.43 min 100.0%")
  expect reply.lines.has("replacing the slow machines 0 s 0.0%")
  expect reply.lines.has("rebalancing the work 42.17 s 84.3%")
}

test "a cost that follows the loads up faster than n log n is still just uneven load" {
  run = Run { ..large, jitter: :smooth(each(0, 1)) }
  reply = summary_with(run, (step, rank) => {
    particles = 1000 + 4 * rank
    micros = (1e6 * (F64(particles) / 1000.0).pow(1.5)).to_int() else panic("it's finite")
    Job { region: run.region_of(step, rank), particles, micros }
  })

  expect reply.rows().all(row => row.contains("uneven load") or row.starts_with("and "))
  expect ["slow machine", "costly region", "undecided"].all(
    cause => reply.lines.has("{cause} 0 s 0.0%")
  )
}

test "a slow machine with a heavy load is confirmed, though the other loads aren't quite equal" {
  var rng = random.new(5)
  is_drawn = each(false, true)
  run = Run { ..large, jitter: :smooth(if is_drawn { 1 } else { 0 }) }
  reply = summary_with(run, (step, rank) => {
    region = run.region_of(step, rank)
    if 8 <= rank < 16 { return Job { region, particles: 300_000, micros: 4_800_000 } }
    spread = if is_drawn { rng.below(201) - 100 } else { rank }
    micros = 1_000_000 + spread * (if is_drawn { 10 } else { 20 })
    Job { region, particles: 100_000 + spread, micros }
  })

  first = reply.rows()[0]
  expect first.starts_with("m1 slow machine") and first.ends_with(", confirmed")
  expect first.contains("% 200 ") and 39.0 <= percent_in(first) <= 49.0
}
