// Which attempt each step of a run belongs to. A restart goes back to a checkpoint, so it abandons
// whatever earlier attempts did from its first step on, even the steps that it hasn't reached yet.
import ./report { Number }

// The lowest and the highest step that an attempt has reported.
pub data Span { first: Number, last: Number } where first <= last

// The steps before `abandoned_from` still stand. It's one past the last step if they all do.
pub data Attempt { number: Number, span: Span, abandoned_from: Int }

pub fn Attempt.has_abandoned(self, step: Int) -> Bool { step >= @abandoned_from }

// `reported` has a run's attempts from the earliest to the latest, and so does the result.
pub fn settle(reported: [(Number, Span)]) -> List<Attempt> {
  claim result.size == reported.size
  claim every at, attempt in result {
    attempt.number == reported[at].0 and attempt.span == reported[at].1
  }

  claim every attempt in result { attempt.abandoned_from <= attempt.span.last + 1 }

  // A step is abandoned exactly if a later attempt began at it or before it.
  claim every at, attempt in result {
    every step in attempt.span.first..=attempt.span.last {
      attempt.has_abandoned(step)
        == any later in at + 1..reported.size { reported[later].1.first <= step }
    }
  }

  // No step counts twice: all that stands of one attempt comes before all of any later one.
  claim every at, attempt in result {
    every later in at + 1..result.size { attempt.abandoned_from <= result[later].span.first }
  }

  var attempts =
    reported.map(((number, span)) => Attempt { number, span, abandoned_from: span.last + 1 })
  var restart = Int.max_value()  // the lowest step that a later attempt began at
  for at in reverse 0..attempts.size {
    invariant restart == lowest_start(reported, at)

    attempts[at].abandoned_from = min(attempts[at].abandoned_from, restart)
    restart = min(restart, attempts[at].span.first)
  }

  attempts
}

// The lowest step that an attempt from the position `from` on began at.
spec fn lowest_start(reported: [(Number, Span)], from: Int) -> Int {
  require from >= 0
  decreases reported.size - from
  claim every at in from..reported.size { result <= reported[at].1.first }
  claim result == Int.max_value()
    or any at in from..reported.size { result == reported[at].1.first }

  if from >= reported.size { return Int.max_value() }
  min(reported[from].1.first, lowest_start(reported, from + 1))
}
