// Keeps the overruns that a summary puts down to noise, by where they happened, so that suspects
// can be found without reading the steps again. All times are in microseconds.
import ./blame { Verdict }
import ./report { Name, Number, Timing }
import ./waiting { Share }

// A report that was slow or lagging, and was put down to noise.
pub data Excess {
  position: Int,
  amount: Size,  // its time over its usual cost
  compute: Int,
  waiting: Int,  // what it caused in that time
}

// One worker with one region. The names are kept as positions in the log's `machines` and
// `regions`, since there can be a place for each report.
pub data Place { machine: u32, rank: u32, region: u32 }

// All the reports from one place.
pub data Reports { computing: i128 = 0, excesses: List<Excess> = [] }

// When a step's slowest worker finished, and when it would have if no report had any excess.
pub data Finish { number: Number, actual: Int, cured: Int }

pub type ExcessLog {
  pub readonly machines: Set<Name> = Set(),
  pub readonly regions: Set<Name> = Set(),
  pub readonly places: Map<Place, Reports> = Map(),
  pub readonly steps: List<Finish> = [],  // by position
  // These two are totals over all the reports.
  pub readonly computing: i128 = 0,
  pub readonly excess: i128 = 0,
}

// Positions in a log's `places`.
pub type Places = List<Int>

pub fn ExcessLog.new() -> ExcessLog { ExcessLog {} }

pub fn ExcessLog.add_step(
  edit self,
  number: Number,
  timings: [Timing],
  verdict: Verdict,
  shares: [Share],
) {
  position = @steps.size
  var finish = Finish { number, actual: 0, cured: 0 }
  for rank, timing in timings {
    place = Place {
      machine: position_of(timing.machine, edit @machines),
      rank: u32(rank),
      region: position_of(timing.region, edit @regions),
    }

    amount = excess_of(rank, timing, verdict)
    edit reports = @places.get_or_insert_by(place, () => Reports {})
    reports.computing += timing.compute
    if amount > 0 {
      waiting = shares[rank].overrun
      reports.excesses.push(Excess { position, amount, compute: timing.compute, waiting })
    }

    @computing += timing.compute
    @excess += amount
    finish.actual = max(finish.actual, timing.compute)
    finish.cured = max(finish.cured, timing.compute - amount)
  }

  @steps.push(finish)
}

fn excess_of(rank: Int, timing: Timing, verdict: Verdict) -> Size {
  if verdict.causes[rank] is not :noise or verdict.fit.pace(timing) is :usual { return 0 }
  Int(timing.compute - verdict.fit.usual_cost(timing.particles))
}

// Adds the name if it's new.
fn position_of(name: Name, edit names: Set<Name>) -> u32 {
  if names.position(name) is some(at) { return u32(at) }
  names.add(name)
  u32(names.size - 1)
}

// Returns the excess in each step that has any, by its position.
pub fn ExcessLog.excess_by_step(self, places: [Int]) -> Map<Int, Size> {
  var by_step = Map<Int, Size>()
  for at in places {
    for each in @places.value_at(at).excesses {
      by_step.get_or_insert(each.position, 0) += each.amount
    }
  }

  by_step
}

// How much sooner the steps would have ended, had just these places had no excess.
pub fn ExcessLog.saving_from_curing(self, places: [Int]) -> i128 {
  var is_cured = List.filled(@places.size, false)
  for at in places { is_cured[at] = true }

  var ends = @steps.map(step => step.cured)
  for at in 0..@places.size {
    if is_cured[at] { continue }
    for each in @places.value_at(at).excesses {
      ends[each.position] = max(ends[each.position], each.compute)
    }
  }

  @steps.sum(step => i128(step.actual)) - ends.sum(end => i128(end))
}
