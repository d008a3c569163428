// The reports of one step of one attempt.
import server/store
import ./report { Rank, Report, Timing, WorkerCount }

// Only a complete step is analyzed. A step is conflicting if two reports contradict each other,
// which is what a restart looks like when it wasn't given a new attempt number.
pub type Label = complete | incomplete | conflicting

pub type Step {
  pub readonly workers: WorkerCount,
  pub readonly timings: Map<Rank, Timing> = Map(),
  pub readonly has_conflict: Bool = false,
}
  claim every rank, _ in @timings { rank < @workers }

pub Step is store.Row

pub fn Step.new(workers: WorkerCount) -> Step { Step { workers } }

pub fn Step.add(edit self, report: Report) {
  // A report is never replaced, and never stands in for another rank's.
  claim @workers == max(old @workers, report.workers)
  claim every rank: Rank {
    if rank == report.rank and not (old @timings).has(rank) {
      @timings.get(rank) == report.timing
    } else {
      @timings.get(rank) == (old @timings).get(rank)
    }
  }

  // A step has a conflict unless all that it was told is what it holds.
  claim @has_conflict
    == (old @has_conflict
      or report.workers != old @workers
      or @timings.get(report.rank) != report.timing)

  // A report that disagrees still counts, or the counts would depend on which one came first.
  if report.workers != @workers { @has_conflict = true }
  @workers = max(@workers, report.workers)

  if @timings.get(report.rank) is some(earlier) {
    if earlier != report.timing { @has_conflict = true }
  } else {
    @timings[report.rank] = report.timing
  }
}

pub spec fn Step.keeps_reports_of(self, earlier: Step) -> Bool {
  (@has_conflict or not earlier.has_conflict)
    and every rank, timing in earlier.timings { @timings.get(rank) == timing }
}

pub fn Step.label(self) -> Label {
  claim (result is :conflicting) == @has_conflict
  claim (result is :complete)
    == (not @has_conflict and every rank in 0..@workers { @timings.has(rank) })

  proof pigeonhole_in_range(@timings.keys(), rank => rank, 0, @workers)
  prove if every rank in 0..@workers { @timings.has(rank) } { @timings.size >= @workers } by {
    pigeonhole(range_list(0, @workers), rank => rank, @timings.keys().map(rank => Int(rank)))
  }

  if @has_conflict {
    :conflicting
  } else if @timings.size < @workers {
    :incomplete
  } else {
    :complete
  }
}

pub fn Step.missing_ranks(self) -> List<Int> {
  List.filled_by(@workers, rank => rank).filter(rank => not @timings.has(rank))
}

// Returns the timings in the order of their ranks, or none unless the step is complete.
pub fn Step.complete_timings(self) -> List<Timing>? {
  claim (result is not none) == (@label() is :complete)
  claim if result is some(found) {
    found.size == @workers and every rank, timing in found { @timings.get(rank) == timing }
  }

  if @label() is not :complete { return none }
  List.filled_by(@workers, rank => @timings.get(rank) else panic("every rank has reported"))
}
