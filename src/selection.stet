// Finds the saved steps that a question is about.
import ./history { Attempt }
import ./questions { NotFound, Scope }
import ./report { Name, Number }
import ./state { State }
import ./steps { Step }

// Consecutive steps, including both ends. It's empty if `last` is less than `first`.
pub data Range { first: Int, last: Int }

pub fn Range.size(self) -> Int { max(@last - @first + 1, 0) }

pub fn Range.text(self) -> Text {
  if @size() == 0 { "-" } else if @size() == 1 { "{@first}" } else { "{@first}-{@last}" }
}

fn Range.narrowed_to(self, scope: Scope) -> Range {
  Range { first: max(@first, scope.from else @first), last: min(@last, scope.to else @last) }
}

pub fn kept_steps(attempt: Attempt) -> Range {
  Range { first: attempt.span.first, last: attempt.abandoned_from - 1 }
}

pub fn abandoned_steps(attempt: Attempt) -> Range {
  Range { first: max(attempt.span.first, attempt.abandoned_from), last: attempt.span.last }
}

data Part { attempt: Attempt, range: Range }

pub type Selection {
  pub readonly run: Name,
  pub readonly range: Range,  // A step in here that wasn't saved has lost all of its reports.
  // How many of the steps that were asked about a restart has abandoned. They're among the parts
  // only if their attempt was asked for.
  pub readonly abandoned: i128,
  parts: List<Part>,
}

pub fn select(state: State, scope: Scope) -> Selection fails NotFound {
  attempts = state.attempts_at(scope.run)
  if attempts.is_empty() { fail :run }

  var parts = List<Part>()
  if scope.attempt is some(number) {
    attempt = attempts.first_where(each => each.number == number) else fail :attempt
    parts.push(Part {
      attempt,
      range: Range { first: attempt.span.first, last: attempt.span.last },
    })
  } else {
    parts = attempts.map(attempt => Part { attempt, range: kept_steps(attempt) })
    parts.retain(part => part.range.size() > 0)
  }

  // There's always a part, since nothing has abandoned the latest attempt.
  whole = Range { first: parts[0].range.first, last: parts[parts.size - 1].range.last }
  for edit part in parts { part.range = part.range.narrowed_to(scope) }
  parts.retain(part => part.range.size() > 0)

  asked_about = attempts.filter(each => scope.attempt is none or scope.attempt == each.number)
  abandoned = asked_about.sum(each => i128(abandoned_steps(each).narrowed_to(scope).size()))
  Selection { run: scope.run, range: whole.narrowed_to(scope), abandoned, parts }
}

// Visits the saved steps in order, until `visit` returns false.
pub fn Selection.walk(self, state: State, visit: fn(Attempt, Number, Step) -> Bool) {
  for part in @parts {
    first = (@run, part.attempt.number, Number(part.range.first))
    last = (@run, part.attempt.number, Number(part.range.last))
    for row in state.steps.all().from(first).through(last) {
      if not visit(part.attempt, row.key().2, row.value()) { return }
    }
  }
}
