import ./blame { Cause }
import ./fit { Fit }

// In each step, the first workers take the given microseconds, and as many more take the usual 100,
// with one to spare. Nothing moves, so each worker's place is at the position of its rank.
fn log_of(steps: [List<Int>], cause: Cause = :noise) -> ExcessLog {
  var log = ExcessLog()
  for number, times in steps {
    slowest = times.max() else panic("a step has workers")
    timings = List.filled_by(2 * times.size + 1, rank => {
      compute = times.get(rank) else 100
      Timing {
        machine: "m{rank}",
        region: "g{rank}",
        particles: 100,
        compute,
        wait: slowest - compute,
      }
    })

    verdict = Verdict { fit: Fit.of(timings), causes: timings.map(_ => cause) }
    log.add_step(number, timings, verdict, waiting.split(timings, verdict.fit).shares)
  }

  log
}

test "a report has excess if it's slow or lagging, and was put down to noise" {
  (compute, amount) = each((100, 0), (107, 0), (108, 8), (400, 300))
  expect log_of([[compute]]).excess == amount
  expect log_of([[compute]], each(:machine, :region, :undecided)).excess == 0
}

test "every report counts toward its place's computing, and only some toward its excess" {
  log = log_of([[105], [400]])
  expect log.computing == 905
  expect log.places.value_at(0) == Reports {
    computing: 505,
    excesses: [Excess { position: 1, amount: 300, compute: 400, waiting: 600 }],
  }
}

test "excess is added up within each step" {
  log = log_of([[400, 200, 150], [100, 100, 150], [100, 120, 100]])
  expect log.excess_by_step([0, 1]).into_list() == [(0, 400), (2, 20)]
}

test "a cure only saves the time until the next worker would finish" {
  log = log_of([[400, 300, 105], [100, 200, 100]])
  expect log.saving_from_curing([]) == 0
  expect log.saving_from_curing([0]) == 100 and log.saving_from_curing([1]) == 100
  expect log.saving_from_curing([0, 1]) == 395 and log.saving_from_curing([0, 1, 2]) == 395
}
