// Makes up runs with round numbers, whose summaries can be worked out by hand.
import ./report { Report, Timing }

// This rank takes `ms` milliseconds in every `period`th step from `from` to `to`, including both.
pub data Late { rank: Int, ms: Int, from: Int = 0, to: Int = 1_000_000, period: Int = 1 }

fn Late.applies(self, step: Int) -> Bool { @from <= step <= @to and (step - @from) % @period == 0 }

// With eight workers to a machine, m1 has ranks 8 to 15. The regions move along by eight ranks at a
// time. A worker takes 1 s, or 1.6 s if it's slow or in the costly region. The heavy one takes 1 ms
// for each particle, as the others do.
pub data Cluster {
  steps: Int = 40,
  workers: Int = 32,
  workers_per_machine: Int = 8,
  moves_every: Int = 10,
  slow_ranks: List<Int> = [],
  costly_region: Int? = none,
  heavy_rank: Int? = none,
  heavy_load: Int = 1600,
  late: List<Late> = [],
}

fn Cluster.timing(self, step: Int, rank: Int) -> Timing {
  region = (rank + 8 * (step / @moves_every)) % @workers
  particles = if @heavy_rank == rank { @heavy_load } else { 1000 }
  usual_ms = if @slow_ranks.has(rank) or @costly_region == region { 1600 } else { particles }
  late = @late.first_where(each => each.rank == rank and each.applies(step))
  Timing {
    machine: "m{rank / @workers_per_machine}",
    region: "g{region}",
    particles,
    compute: 1000 * (late?.ms else usual_ms),
    wait: 0,
  }
}

pub fn Cluster.reports(self) -> List<Report> {
  var reports = List<Report>()
  for step in 0..@steps {
    timings = List.filled_by(@workers, rank => @timing(step, rank))
    slowest = timings.map(each => each.compute).max() else panic("there are workers")
    for rank, each in timings {
      timing = Timing { ..each, wait: slowest - each.compute }
      reports.push(Report { key: ("m31", 1, step), rank, workers: @workers, timing })
    }
  }

  reports
}
