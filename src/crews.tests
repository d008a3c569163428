// What a summary says of a machine that has only some slow workers.
import ./made_up { Fault, Job, Run, plain, slow, slow_workers_of_m1 }
import ./replies { Reply, regions_from, summary_of, summary_with }

test "a machine is to blame if only some of its workers are slow, however often regions move" {
  reply =
    summary_of(Run { faults: slow(["w8", "w9", "w10", "w11"]), moves_every: each(10, 2) }.reports())
  expect reply.rows() == [
    "m1 slow machine 11.20 min 100.0% 40 1.60x usual time on 4 of 8 workers in 16 regions, confirmed",
  ]
  expect reply.lines.has("rebalancing the work 0 s 0.0%")
  expect reply.lines.has("replacing the slow machines 24.00 s 37.5%")
}

test "a machine is to blame for one slow worker" {
  reply = summary_of(Run { faults: slow(["w8"]) }.reports())
  expect reply.rows() == [
    "m1 slow machine 12.40 min 100.0% 40 1.60x usual time on 1 of 8 workers in 4 regions, confirmed",
  ]
  expect reply.lines.has("rebalancing the work 0 s 0.0%")
  expect reply.lines.has("replacing the slow machines 24.00 s 37.5%")
}

test "a costly region that visits a slow worker's machine doesn't add to its slow workers" {
  expect summary_of(Run { faults: slow(["w8", "g20"]) }.reports()).rows() == [
    "m1 slow machine 6.00 min 50.0% 40 1.60x usual time on 1 of 8 workers in 4 regions, confirmed",
    "g20 costly region 6.00 min 50.0% 40 1.60x usual time on 4 machines, confirmed",
  ]
}

test "a slow worker's machine is named even after a restart has replaced it" {
  before = Run { faults: slow(["w8"]) }.reports().filter(each => each.key.2 < 20)
  var after = Run {}.reports().filter(each => each.key.2 >= 20)
  for edit each in after {
    each.key.1 = 2
    if each.timing.machine == "m1" { each.timing.machine = "m4" }
  }

  reply = summary_of(before + after)
  expect reply.rows() == [
    "m1 slow machine 6.20 min 100.0% 20 1.60x usual time on 1 of 8 workers in 2 regions, confirmed",
  ]
  expect reply.lines.has("replacing the slow machines 12.00 s 23.1%")
}

test "a rank that moves to another machine is another worker" {
  var reports =
    Run { faults: slow(["w8"]), moves_every: 1 }.reports().filter(each => each.key.2 < 8)
  expect summary_of(reports).rows()[0].starts_with("m1 slow machine")

  for edit each in reports {
    if each.key.2 >= 4 and each.timing.machine == "m1" { each.timing.machine = "m4" }
  }

  expect summary_of(reports).lines.has("No straggler stands out.")
}

test "a slow worker whose region has never moved passes for an unconfirmed costly region" {
  expect summary_of(Run { faults: slow(["w8"]), moves_every: 40 }.reports()).rows()
    == ["g8 costly region 12.40 min 100.0% 40 1.60x usual time on 1 machine, unconfirmed"]
}

// Returns the evidence against m1, which has the workers w8 to w15.
fn evidence_against_m1(run: Run) -> Text {
  rows = summary_of(Run { ..run, machines: 6, workers_per_machine: 8 }.reports()).rows()
  row = rows.first_where(each => each.starts_with("m1 slow machine")) else panic("m1 isn't listed")
  row.cut_text("usual time ").1 else panic("the row has no evidence")
}

test "the count of slow workers leaves out one that only lags now and then" {
  count = each(1..8)
  faults = slow_workers_of_m1(count) + [Fault { name: "w15", percent: 110, period: 4 }]

  // Its lagging is charged to the machine too, when that makes six workers that are behind.
  regions = if count >= 5 { 4 * count + 4 } else { 4 * count }
  expect evidence_against_m1(Run { ..plain, moves_every: 10, faults })
    == "on {count} of 8 workers in {regions} regions, confirmed"
}

test "slow workers are counted even if nothing moves, when they're most of their machine" {
  expect evidence_against_m1(Run { ..plain, faults: slow_workers_of_m1(7) })
    == "on 7 of 8 workers in 7 regions, unconfirmed"
}

test "a wholly slow machine has no count, even if a costly region hides one of its workers" {
  faults = [Fault { name: "m1", percent: 160, from: 20 }, Fault { name: "g8", percent: 200 }]
  expect evidence_against_m1(Run { ..plain, faults }) == "in 7 regions, unconfirmed"
}

test "a machine's healthy workers can confirm that another is slow" {
  faults = [Fault { name: "w12", percent: 160 }]
  expect evidence_against_m1(Run { ..plain, moves_every: 10, moves_by: 1, faults })
    == "on 1 of 8 workers in 4 regions, confirmed"
}

test "slow workers are found when several workers share a region" {
  (workers_per_region, regions) = each((2, 8), (4, 4), (8, 4))
  expect evidence_against_m1(Run {
    ..plain,
    workers_per_region,
    moves_every: 10,
    faults: slow_workers_of_m1(4),
  }) == "on 4 of 8 workers in {regions} regions, confirmed"
}

// The region g0 has the workers w0 to w23, and m1 has w8 to w15.
test "a slow worker is listed even if it shares a region that has never moved" {
  run = Run {
    ..plain,
    machines: 6,
    workers_per_machine: 8,
    workers_per_region: 24,
    faults: slow_workers_of_m1(1),
  }

  expect summary_of(run.reports()).rows()
    == ["m1 or g0 undecided 1.88 min 100.0% 40 1.60x usual time, from either or both"]
}

// Six regions take 2 s, and begin on m1, whose rank 14 always takes `ms`.
fn one_beside_six_costly(jitter: Int, ms: Int) -> Reply {
  run = Run { jitter: :smooth(jitter) }
  summary_with(run, (step, rank) => {
    region = run.region_of(step, rank)
    Job {
      region,
      micros: 1000 * (if rank == 14 { ms } else if 8 <= region < 14 { 2000 } else { 1000 }),
    }
  })
}

test "workers in costly regions don't count as a machine's slow workers" {
  jitter = each(0, 1)
  lagging = one_beside_six_costly(jitter, 1080)
  expect lagging.machines().is_empty() and lagging.confirmed_regions() == regions_from(8, 6)

  slow = one_beside_six_costly(jitter, 1500)
  expect slow.machines().keys() == ["m1"] and slow.confirmed_regions() == regions_from(8, 6)
  expect slow.rows()
    .any(row => row.starts_with("m1 slow machine") and row.contains("on 1 of 8 workers"))
}
