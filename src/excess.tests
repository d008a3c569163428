import ./blame { Cause }
import ./fit { Fit }

// In each step, the first workers take the given microseconds, and as many more take the usual 100,
// with one to spare.
fn log_of(steps: [List<Int>], cause: Cause = :noise) -> ExcessLog {
  var log = ExcessLog()
  for number, times in steps {
    slowest = times.max() else panic("a step has workers")
    timings = List.filled_by(2 * times.size + 1, rank => {
      compute = times.get(rank) else 100
      Timing {
        machine: "m{rank}",
        region: "g{rank}",
        particles: 100,
        compute,
        wait: slowest - compute,
      }
    })

    verdict = Verdict { fit: Fit.of(timings), causes: timings.map(_ => cause) }
    log.add_step(number, timings, verdict, waiting.split(timings, verdict.fit).shares)
  }

  log
}

test "a report has excess if it's slow or lagging, and was put down to noise" {
  (compute, amount) = each((100, 0), (107, 0), (108, 8), (400, 300))
  expect log_of([[compute]]).total.excess == amount
  expect log_of([[compute]], each(:machine, :region, :undecided)).total.excess == 0
}

test "every report's computing is kept, and a series with no excess takes just one entry" {
  log = log_of([[105], [100], [400], [400], [100]])
  expect log.total == Tally { compute: 2105, excess: 600 }
  expect log.regions.value_at(0) == Tally { compute: 1105, excess: 600 }
  expect log.machines.value_at(0).entries
      .map(each => (Int(each.position), each.compute, Int(each.excess), each.waiting))
    == [(0, 205, 0, 0), (2, 400, 300, 600), (3, 400, 300, 600), (4, 100, 0, 0)]
}

test "excess is added up within each step" {
  log = log_of([[400, 200, 150], [100, 100, 150], [100, 120, 100]])
  entries = log.machines.value_at(0).entries + log.machines.value_at(1).entries
  expect by_step(entries).into_list() == [(0, 400), (2, 20)]
}

test "a cure only saves the time until the next worker would finish" {
  log = log_of([[400, 300, 105], [100, 200, 100]])
  expect log.saving_from_curing(_ => false) == 0
  expect log.saving_from_curing(each => each.rank == 0) == 100
  expect log.saving_from_curing(each => each.rank == 1) == 100
  expect log.saving_from_curing(each => each.rank <= 1) == 395
  expect log.saving_from_curing(_ => true) == 395
}
