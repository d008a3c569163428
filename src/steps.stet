// The reports of one step of one attempt.
import server/store
import ./report { Name, Rank, Report, StepKey, Timing, WorkerCount }

// Only a complete step is analyzed. A step is conflicting if two reports contradict each other,
// which is what a restart looks like when it wasn't given a new attempt number.
pub type Label = complete | incomplete | conflicting

// Which of two conflicting timings is kept depends on their order, so `timings` is private, and
// nothing in a timing is given out if the step has a conflict.
pub type Step {
  pub readonly workers: WorkerCount,
  timings: Map<Rank, Timing> = Map(),
  pub readonly has_conflict: Bool = false,
}
  claim every rank, _ in @timings { rank < @workers }

pub Step is store.Row

pub fn Step.new(workers: WorkerCount) -> Step { Step { workers } }

pub fn Step.add(edit self, report: Report) {
  // A report is never replaced, and never stands in for another rank's.
  claim @workers == max(old @workers, report.workers)
  claim every rank: Rank {
    if rank == report.rank and not (old @timings).has(rank) {
      @timings.get(rank) == report.timing
    } else {
      @timings.get(rank) == (old @timings).get(rank)
    }
  }

  // A step has a conflict unless all that it was told is what it holds.
  claim @has_conflict
    == (old @has_conflict
      or report.workers != old @workers
      or @timings.get(report.rank) != report.timing)

  // A report that disagrees still counts, or the counts would depend on which one came first.
  if report.workers != @workers { @has_conflict = true }
  @workers = max(@workers, report.workers)

  if @timings.get(report.rank) is some(earlier) {
    if earlier != report.timing { @has_conflict = true }
  } else {
    @timings[report.rank] = report.timing
  }
}

pub spec fn Step.keeps_reports_of(self, earlier: Step) -> Bool {
  (@has_conflict or not earlier.has_conflict)
    and every rank, timing in earlier.timings { @timings.get(rank) == timing }
}

pub fn Step.label(self) -> Label {
  claim (result is :conflicting) == @has_conflict
  claim (result is :complete) == @is_complete()

  proof pigeonhole_in_range(@timings.keys(), rank => rank, 0, @workers)
  prove if every rank in 0..@workers { @timings.has(rank) } { @timings.size >= @workers } by {
    pigeonhole(range_list(0, @workers), rank => rank, @timings.keys().map(rank => Int(rank)))
  }

  if @has_conflict {
    :conflicting
  } else if @timings.size < @workers {
    :incomplete
  } else {
    :complete
  }
}

pub fn Step.reported_count(self) -> Size { @timings.size }

pub fn Step.missing_ranks(self) -> List<Rank> {
  claim result == range_list(0, @workers).filter(rank => not @timings.has(rank))

  List.filled_by(@workers, rank => Rank(rank)).filter(rank => not @timings.has(rank))
}

pub fn Step.machine_of(self, rank: Rank) -> Name? {
  claim (result is none) == (@has_conflict or not @timings.has(rank))

  if @has_conflict { none } else { @timings.get(rank)?.machine }
}

pub spec fn Step.is_complete(self) -> Bool {
  not @has_conflict and every rank in 0..@workers { @timings.has(rank) }
}

pub spec fn Step.timings_by_rank(self) -> [Timing] {
  range_list(0, @workers)
    .filter_map(rank => if 0 <= rank < @workers { @timings.get(rank) } else { none })
}

// Returns the timings in the order of their ranks, or none unless the step is complete.
pub fn Step.complete_timings(self) -> List<Timing>? {
  claim (result is not none) == @is_complete()
  claim if result is some(found) { found == @timings_by_rank() }
  claim if result is some(found) {
    found.size == @workers and every rank, timing in found { @timings.get(rank) == timing }
  }

  if @label() is not :complete { return none }
  List.filled_by(@workers, rank => @timings.get(rank) else panic("every rank has reported"))
}

spec fn disagree(one: Report, other: Report) -> Bool {
  one.workers != other.workers or (one.rank == other.rank and one.timing != other.timing)
}

// Whether this is what those of `reports` that are for the step `key` add up to. It only asks which
// reports there are, and never in what order or how often.
pub spec fn Step.is_made_of(self, key: StepKey, reports: [Report]) -> Bool {
  has_them_all = every each in reports {
    if each.key == key { each.workers <= @workers and @timings.has(each.rank) }
  }

  has_no_others = every rank, timing in @timings {
    any each in reports {
      each.key == key and each.rank == rank and each.timing == timing
    }
  }

  has_their_size = any each in reports { each.key == key and each.workers == @workers }
  two_disagree = any one in reports {
    any other in reports { one.key == key and other.key == key and disagree(one, other) }
  }

  has_them_all and has_no_others and has_their_size and @has_conflict == two_disagree
}

// Returns the step with `reports` added. `saved` is none if they're its first.
pub fn with_reports(take saved: Step?, key: StepKey, reports: [Report]) -> Step {
  require not reports.is_empty(), reports.all(each => each.key == key)
  claim if old saved is some(earlier) { result.keeps_reports_of(earlier) }
  claim every earlier: List<Report> {
    if is_saved_for(old saved, key, earlier) { result.is_made_of(key, earlier + reports) }
  }

  spec before = saved
  var step = saved else Step(reports[0].workers)
  spec start = step
  for at, each in reports {
    invariant step.keeps_reports_of(start)
    invariant if at == 0 { identical(step, start) }
    invariant every earlier: List<Report> {
      if at > 0 and is_saved_for(before, key, earlier) {
        step.is_made_of(key, earlier + reports[..at])
      }
    }

    step.add(each)
  }

  step
}

// Whether this is what should be saved for the step `key`, after `reports`.
pub spec fn is_saved_for(saved: Step?, key: StepKey, reports: [Report]) -> Bool {
  if saved is some(step) {
    step.is_made_of(key, reports)
  } else {
    every each in reports { each.key != key }
  }
}

// **Order and repeats don't change a step.** These are all that other modules can ask of one.
pub proof fn same_reports_give_same_step(
  one: Step,
  other: Step,
  key: StepKey,
  reports: [Report],
  jumbled: [Report],
) {
  require one.is_made_of(key, reports), other.is_made_of(key, jumbled)
  require every each in reports { jumbled.has(each) }
  require every each in jumbled { reports.has(each) }
  claim one.workers == other.workers and one.has_conflict == other.has_conflict
  claim one.label() == other.label()
  claim one.reported_count() == other.reported_count()
  claim one.missing_ranks() == other.missing_ranks()
  claim every rank: Rank { one.machine_of(rank) == other.machine_of(rank) }
  claim one.complete_timings() == other.complete_timings()

  prove every rank: Rank { one.timings.has(rank) == other.timings.has(rank) }
  prove one.has_conflict or every rank: Rank { one.timings.get(rank) == other.timings.get(rank) }
}
