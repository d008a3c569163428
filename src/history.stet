// Which attempt each step of a run belongs to. A restart goes back to a checkpoint, so it abandons
// whatever earlier attempts did from its first step on, even the steps that it hasn't reached yet.
import ./report { Number }

// The lowest and the highest step that an attempt has reported.
pub data Span { first: Number, last: Number } where first <= last

// The steps before `abandoned_from` still stand. It's one past the last step if they all do.
pub data Attempt { number: Number, span: Span, abandoned_from: Int }

pub fn Attempt.has_abandoned(self, step: Int) -> Bool { step >= @abandoned_from }

// `reported` has a run's attempts from the earliest to the latest, and so does the result.
pub fn settle(reported: [(Number, Span)]) -> List<Attempt> {
  var attempts =
    reported.map(((number, span)) => Attempt { number, span, abandoned_from: span.last + 1 })
  var restart = Int.max_value()  // the lowest step that a later attempt began at
  for at in reverse 0..attempts.size {
    attempts[at].abandoned_from = min(attempts[at].abandoned_from, restart)
    restart = min(restart, attempts[at].span.first)
  }

  attempts
}
