// The saved data.
import server/saved_state
import server/store
import ./report { Name, Number, Report }

const max_attempts = 100_000  // for all runs together

// The lowest and the highest step that an attempt has reported.
pub data Span { first: Number, last: Number } where first <= last

pub type State {
  pub readonly attempts: store.Table<(Name, Number), Span> = store.Table(max_rows: max_attempts),
}

pub State is store.Tables

pub State is saved_state.Stored {
  fn rules(_before: State, _after: State, edit _tx: saved_state.Tx) {}
}

pub const database = saved_state.Database<State>.new()

// Returns false if the report begins an attempt, and there's no room for another.
pub fn State.record(edit self, report: Report) -> Bool {
  (run, attempt, step) = report.key
  known = @attempts.get((run, attempt))
  if known is none and @attempts.size() >= max_attempts { return false }

  span = known else Span { first: step, last: step }
  @attempts.put((run, attempt), Span { first: min(span.first, step), last: max(span.last, step) })
  true
}
