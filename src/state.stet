// The saved data.
import server/saved_state
import server/store
import ./history { Attempt, Span }
import ./report { Name, Number, Report, StepKey }
import ./steps { Step }

const max_attempts = 100_000  // for all runs together

pub type State {
  pub readonly attempts: store.Table<(Name, Number), Span> = store.Table(max_rows: max_attempts),
  pub readonly steps: store.Table<StepKey, Step, store.OnDisk> = store.Table(),
}

pub State is store.Tables

pub State is saved_state.Stored {
  fn rules(_before: State, _after: State, edit _tx: saved_state.Tx) {}
}

pub const database = saved_state.Database<State>.new()

pub fn State.new() -> State { State {} }

// Returns a run's attempts, from the earliest to the latest.
pub fn State.attempts_at(self, run: Name) -> List<Attempt> {
  history.settle(@attempts.all().under(run).map(row => (row.key().1, row.value())))
}

// Records reports that are all for the step `key`. Returns false if they begin an attempt, and
// there's no room for another.
pub fn State.record(edit self, key: StepKey, reports: [Report]) -> Bool {
  require not reports.is_empty(), reports.all(each => each.key == key)

  (run, attempt, number) = key
  known = @attempts.get((run, attempt))
  if known is none and @attempts.size() >= max_attempts { return false }

  span = known else Span { first: number, last: number }
  @attempts.put((run, attempt), Span {
    first: min(span.first, number),
    last: max(span.last, number),
  })

  var step = @steps.get(key) else Step(reports[0].workers)
  for each in reports { step.add(each) }
  @steps.put(key, step)
  true
}
