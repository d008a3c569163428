// The replies that list what has been reported.
import unicode
import ./questions { NotFound, Scope }
import ./state { State }

const max_listed_steps = 1_000

pub fn runs(state: State) -> Text {
  var rows: List<List<Text>> = [["run", "attempt", "steps"]]
  for ((run, attempt), span) in state.attempts.all().to_list() {
    rows.push([run, "{attempt}", range(span.first, span.last)])
  }

  unicode.format_table(rows, [])
}

pub fn steps(state: State, scope: Scope) -> Text fails NotFound {
  attempt = scope.attempt else fail :attempt
  span = state.attempts.get((scope.run, attempt)) else fail :attempt
  var next: Int = max(span.first, scope.from else span.first)
  last = min(span.last, scope.to else span.last)

  var rows: List<List<Text>> = [["step", "attempt", "reports", "label"]]
  for row in state.steps.all()
      .under((scope.run, attempt))
      .from((scope.run, attempt, next))
      .through((scope.run, attempt, last)) {
    number = row.key().2
    if rows.size > max_listed_steps { return "{unicode.format_table(rows, [])}more from {next}\n" }
    if next < number {
      rows.push([range(next, number - 1), "{attempt}", "none", "incomplete"])
    }

    step = row.value()
    rows.push(["{number}", "{attempt}", "{step.timings.size}/{step.workers}", step.label().name])
    next = number + 1
  }

  if next <= last {
    rows.push([range(next, last), "{attempt}", "none", "incomplete"])
  }

  unicode.format_table(rows, [])
}

fn range(first: Int, last: Int) -> Text {
  if first == last { "{first}" } else { "{first}-{last}" }
}
