// The saved data.
import server/saved_state
import server/store
import ./history { Attempt, Span }
import ./report { Name, Number, Report, StepKey }
import ./steps { Step }

const max_attempts = 100_000  // for all runs together

pub type State {
  pub readonly attempts: store.Table<(Name, Number), Span> = store.Table(max_rows: max_attempts),
  pub readonly steps: store.Table<StepKey, Step, store.OnDisk> = store.Table(),
}

pub State is store.Tables

pub State is saved_state.Stored {
  fn rules(before: State, after: State, edit _tx: saved_state.Tx) {
    // These are proved of every change. They aren't checked as well, which would read each step
    // from the disk again.
    proved require if before.has_exact_spans() { after.has_exact_spans() }
    proved require after.keeps_reports_of(before)
  }
}

// Whether each attempt's span runs from the lowest step that's saved for it to the highest.
pub spec fn State.has_exact_spans(self) -> Bool {
  covers_steps = every key: StepKey {
    if @steps.row(key) is not none {
      @attempts.row((key.0, key.1)) is some(span) and span.first <= key.2 <= span.last
    }
  }

  covers_steps and every key: (Name, Number) {
    if @attempts.row(key) is some(span) {
      @steps.row((key.0, key.1, span.first)) is not none
        and @steps.row((key.0, key.1, span.last)) is not none
    }
  }
}

pub proof fn new_state_has_exact_spans() { claim State().has_exact_spans() }

spec fn State.keeps_reports_of(self, before: State) -> Bool {
  every key: StepKey {
    if before.steps.row(key) is some(earlier) {
      @steps.row(key) is some(step) and step.keeps_reports_of(earlier)
    }
  }
}

pub const database = saved_state.Database<State>.new()

pub fn State.new() -> State { State {} }

// Returns a run's attempts, from the earliest to the latest.
pub fn State.attempts_at(self, run: Name) -> List<Attempt> {
  claim every attempt in result { @attempts.row((run, attempt.number)) == attempt.span }
  claim every number: Number {
    @attempts.row((run, number)) is none or any attempt in result { attempt.number == number }
  }

  claim every attempt in result { attempt.abandoned_from <= attempt.span.last + 1 }
  claim every later in 0..result.size {
    every at in 0..later {
      result[at].number < result[later].number
        and result[at].abandoned_from <= result[later].span.first
    }
  }

  claim if @has_exact_spans() {
    every attempt in result {
      every step: Number {
        if attempt.span.first <= step <= attempt.span.last {
          attempt.has_abandoned(step) == @is_abandoned((run, attempt.number, step))
        }
      }
    }
  }

  history.settle(@spans_at(run))
}

fn State.spans_at(self, run: Name) -> List<(Number, Span)> {
  claim every (number, span) in result { @attempts.row((run, number)) == span }
  claim every number: Number {
    @attempts.row((run, number)) is none or any each in result { each.0 == number }
  }

  claim every later in 0..result.size {
    every at in 0..later { result[at].0 < result[later].0 }
  }

  @attempts.all().under(run).to_list().map(((key, span)) => (key.1, span))
}

// Returns one attempt's saved steps from `first` through `last`, in order.
pub fn State.steps_of(
  self,
  run: Name,
  attempt: Number,
  first: Number,
  last: Number,
) -> store.Iter<StepKey, Step, store.OnDisk> {
  from self
  claim not result.has_started and identical(result.rows_left(), result.plan.rows)
  claim result.plan.is_exact and not result.plan.is_reversed and not result.plan.is_limited
  claim every key: StepKey {
    if key.0 == run and key.1 == attempt and first <= key.2 <= last {
      identical(result.plan.rows.get(key), @steps.row(key))
    } else {
      not result.plan.rows.has(key)
    }
  }

  // The bounds alone would do, but the prover can't compare the names in them.
  @steps.all()
    .under((run, attempt))
    .from(bound_at((run, attempt, first)))
    .through(bound_at((run, attempt, last)))
}

// Within one attempt, the store orders keys by their step numbers.
fn bound_at(bound: StepKey) -> store.Prefix<StepKey> {
  claim every key: StepKey {
    if key.0 == bound.0 and key.1 == bound.1 {
      result.follows(key) == (key.2 < bound.2) and result.covers(key) == (key.2 == bound.2)
    }
  }

  prefix: store.Prefix<StepKey> = bound
  prove every key: StepKey {
    if key.0 == bound.0 and key.1 == bound.1 { prefix.follows(key) == (key.2 < bound.2) }
  } by {
    last_part_decides((bound.0, bound.1, bound.2), (key.0, key.1, key.2))
  }

  prefix
}

// The prover only finds this proof for a key whose parts have no `where`.
type PlainKey = (Text, Int, Int)

spec fn as_prefix(key: PlainKey) -> store.Prefix<PlainKey> { key }

proof fn last_part_decides(bound: PlainKey, key: PlainKey) {
  claim if key.0 == bound.0 and key.1 == bound.1 {
    as_prefix(bound).follows(key) == (key.2 < bound.2)
  }
}

// Whether a later attempt at the same run has reported this step, or one before it.
pub spec fn State.is_abandoned(self, key: StepKey) -> Bool {
  any later: StepKey {
    @steps.row(later) is not none and later.0 == key.0 and later.1 > key.1 and later.2 <= key.2
  }
}

// Records reports that are all for the step `key`. Returns false if they begin an attempt, and
// there's no room for another.
pub fn State.record(edit self, key: StepKey, reports: [Report]) -> Bool {
  require not reports.is_empty(), reports.all(each => each.key == key)
  claim if (old self).has_exact_spans() { @has_exact_spans() }
  claim @keeps_reports_of(old self)
  claim every earlier: List<Report> {
    if result and (old self).is_made_of(earlier) { @is_made_of(earlier + reports) }
  }

  claim result
    == ((old @attempts).row((key.0, key.1)) is not none
      or (old @attempts).count_in(:all) < max_attempts)
  claim result or identical(self, old self)

  (run, attempt, number) = key
  known = @attempts.get((run, attempt))
  if known is none and @attempts.size() >= max_attempts { return false }

  span = known else Span { first: number, last: number }
  @attempts.put((run, attempt), Span {
    first: min(span.first, number),
    last: max(span.last, number),
  })

  @steps.put(key, steps.with_reports(@steps.get(key), key, reports))
  true
}

// Whether the saved steps are just what `reports` add up to.
pub spec fn State.is_made_of(self, reports: [Report]) -> Bool {
  every key: StepKey { steps.is_saved_for(@steps.row(key), key, reports) }
}

pub proof fn new_state_has_no_reports() { claim State().is_made_of([]) }

// **Order and repeats don't change which attempts and steps there are.**
pub proof fn same_reports_give_same_history(
  one: State,
  other: State,
  reports: [Report],
  jumbled: [Report],
) {
  require one.is_made_of(reports), other.is_made_of(jumbled)
  require one.has_exact_spans(), other.has_exact_spans()
  require every each in reports { jumbled.has(each) }
  require every each in jumbled { reports.has(each) }
  claim every key: StepKey {
    (one.steps.row(key) is none) == (other.steps.row(key) is none)
  }

  claim every key: (Name, Number) { one.attempts.row(key) == other.attempts.row(key) }
}
