// The reports of one step of one attempt.
import server/store
import ./report { Rank, Report, Timing, WorkerCount }

// Only a complete step is analyzed. A step is conflicting if two reports contradict each other,
// which is what a restart looks like when it wasn't given a new attempt number.
pub type Label = complete | incomplete | conflicting

pub type Step {
  pub readonly workers: WorkerCount,
  pub readonly timings: Map<Rank, Timing> = Map(),
  pub readonly has_conflict: Bool = false,
}

pub Step is store.Row

pub fn Step.new(workers: WorkerCount) -> Step { Step { workers } }

pub fn Step.add(edit self, report: Report) {
  if report.workers != @workers {
    @has_conflict = true
  } else if @timings.get(report.rank) is some(earlier) {
    if earlier != report.timing { @has_conflict = true }
  } else {
    @timings[report.rank] = report.timing
  }
}

pub fn Step.label(self) -> Label {
  if @has_conflict {
    :conflicting
  } else if @timings.size < @workers {
    :incomplete
  } else {
    :complete
  }
}

pub fn Step.missing_ranks(self) -> List<Int> {
  List.filled_by(@workers, rank => rank).filter(rank => not @timings.has(rank))
}

// Returns the timings in the order of their ranks, or none unless the step is complete.
pub fn Step.complete_timings(self) -> List<Timing>? {
  if @label() is not :complete { return none }
  List.filled_by(@workers, rank => @timings.get(rank) else panic("every rank has reported"))
}
