// Finds the saved steps that a question is about.
part walk

import server/store
import ./history { Attempt }
import ./questions { NotFound, Scope }
import ./report { Name, Number, StepKey }
import ./state { State }
import ./steps { Step }

// Consecutive steps, including both ends. It's empty if `last` is less than `first`.
pub data Range { first: Int, last: Int }

pub fn Range.size(self) -> Int { max(@last - @first + 1, 0) }

pub fn Range.text(self) -> Text {
  if @size() == 0 { "-" } else if @size() == 1 { "{@first}" } else { "{@first}-{@last}" }
}

fn Range.narrowed_to(self, scope: Scope) -> Range {
  Range { first: max(@first, scope.from else @first), last: min(@last, scope.to else @last) }
}

pub fn kept_steps(attempt: Attempt) -> Range {
  Range { first: attempt.span.first, last: attempt.abandoned_from - 1 }
}

pub fn abandoned_steps(attempt: Attempt) -> Range {
  Range { first: max(attempt.span.first, attempt.abandoned_from), last: attempt.span.last }
}

data Part { attempt: Attempt, range: Range }

pub type Selection {
  pub readonly run: Name,
  pub readonly range: Range,  // A step in here that wasn't saved has lost all of its reports.
  // How many of the steps that were asked about a restart has abandoned. They're among the parts
  // only if their attempt was asked for.
  pub readonly abandoned: i128,
  parts: List<Part>,
}
  claim are_in_order(@parts)
  claim every part in @parts {
    part.attempt.span.first <= part.range.first and part.range.last <= part.attempt.span.last
  }
  claim every part in @parts {
    @range.first <= part.range.first <= part.range.last <= @range.last
  }

// Whether each part has a later attempt and later steps than those before it.
spec fn are_in_order(parts: [Part]) -> Bool {
  every later in 0..parts.size {
    every at in 0..later {
      parts[at].attempt.number < parts[later].attempt.number
        and parts[at].range.last < parts[later].range.first
    }
  }
}

// Whether a question is about this step. It doesn't rely on spans, or on `history`.
pub spec fn is_asked_about(state: State, scope: Scope, key: StepKey) -> Bool {
  (run, attempt, number) = key
  run == scope.run
    and (scope.from else number) <= number <= (scope.to else number)
    and if scope.attempt is some(named) { attempt == named } else { not state.is_abandoned(key) }
}

spec fn Part.covers(self, key: StepKey) -> Bool {
  @attempt.number == key.1 and @range.first <= key.2 <= @range.last
}

pub spec fn Selection.covers(self, key: StepKey) -> Bool {
  key.0 == @run and any part in @parts { part.covers(key) }
}

pub fn select(state: State, scope: Scope) -> Selection fails NotFound {
  // **A question gets just the saved steps that it's about,** and is only refused if there are
  // none.
  claim if state.has_exact_spans() {
    every key: StepKey {
      if state.steps.row(key) is not none {
        is_asked_about(state, scope, key) == (succeeds and result.covers(key))
      }
    }
  }

  attempts = state.attempts_at(scope.run)
  if attempts.is_empty() { fail :run }

  asked_about = attempts.filter(each => scope.attempt is none or scope.attempt == each.number)
  if asked_about.is_empty() { fail :attempt }

  // There's always one of these, since nothing has abandoned the latest attempt.
  whole_parts =
    asked_about.map(each => whole_part(each, scope)).filter(part => part.range.size() > 0)
  whole = Range {
    first: whole_parts[0].range.first,
    last: whole_parts[whole_parts.size - 1].range.last,
  }

  parts = whole_parts
    .map(part => Part { ..part, range: part.range.narrowed_to(scope) })
    .filter(part => part.range.size() > 0)

  prove are_in_order(whole_parts)
  prove every part in whole_parts {
    whole.first <= part.range.first and part.range.last <= whole.last
  }

  prove every key: StepKey {
    if state.has_exact_spans()
        and state.steps.row(key) is not none
        and is_asked_about(state, scope, key) {
      any part in parts { part.covers(key) }
    }
  } by {
    prove state.attempts.row((scope.run, key.1)) is not none
    if attempts.first_where(each => each.number == key.1) is some(attempt) {
      prove asked_about.has(attempt)
      prove attempt.span.first <= key.2 <= attempt.span.last
      prove whole_part(attempt, scope).covers(key)
      prove whole_parts.has(whole_part(attempt, scope))
    }
  }

  abandoned = asked_about.sum(each => i128(abandoned_steps(each).narrowed_to(scope).size()))
  Selection { run: scope.run, range: whole.narrowed_to(scope), abandoned, parts }
}

// An attempt that's asked for by name includes its abandoned steps.
fn whole_part(attempt: Attempt, scope: Scope) -> Part {
  all_steps = Range { first: attempt.span.first, last: attempt.span.last }
  Part { attempt, range: if scope.attempt is none { kept_steps(attempt) } else { all_steps } }
}

spec fn Selection.has(self, state: State, key: StepKey) -> Bool {
  @covers(key) and state.steps.row(key) is not none
}

pub spec fn Selection.saved_steps(self, state: State) -> [(StepKey, Step)] {
  opaque

  // **No step counts twice,** even if several attempts have reported it.
  claim every later in 0..result.size {
    every at in 0..later { result[at].0.2 < result[later].0.2 }
  }

  claim every row in result {
    @has(state, row.0) and identical(state.steps.row(row.0), some(row.1))
  }

  claim every key: StepKey {
    if @has(state, key) {
      any row in result { row.0 == key }
    }
  }

  state.steps.entries().filter(row => @covers(row.0))
}
