// The replies that list what has been reported.
import unicode
import ./history { Attempt }
import ./questions { NotFound, Scope }
import ./report { Number }
import ./selection { abandoned_steps, kept_steps, Range }
import ./state { State }
import ./steps { Step }

const max_listed_steps = 1_000

pub fn runs(state: State) -> Text {
  var names = state.attempts.all().map(row => row.key().0)
  names.dedup()

  var rows: List<List<Text>> = [["run", "attempt", "kept", "abandoned"]]
  for run in names {
    for attempt in state.attempts_at(run) {
      rows.push([
        run,
        "{attempt.number}",
        kept_steps(attempt).text(),
        abandoned_steps(attempt).text(),
      ])
    }
  }

  unicode.format_table(rows, [])
}

pub fn steps(state: State, scope: Scope) -> Text fails NotFound {
  selected = selection.select(state, scope)
  var rows: List<List<Text>> = [["step", "attempt", "reports", "label"]]
  var rest = copy selected.range, is_full = false
  selected.walk(state, (attempt, number, step) => {
    is_full = rows.size > max_listed_steps
    if is_full { return false }

    add_lost_steps(edit rows, Range { first: rest.first, last: number - 1 })
    reports = "{step.timings.size}/{step.workers}"
    rows.push(["{number}", "{attempt.number}", reports, label(attempt, number, step)])
    rest.first = number + 1
    true
  })

  if is_full {
    return "{unicode.format_table(rows, [])}There are more, from {rest.first}.\n"
  }

  add_lost_steps(edit rows, rest)
  unicode.format_table(rows, [])
}

fn add_lost_steps(edit rows: List<List<Text>>, lost: Range) {
  if lost.size() > 0 { rows.push([lost.text(), "-", "none", "incomplete"]) }
}

fn label(attempt: Attempt, number: Number, step: Step) -> Text {
  "{step.label().name}{if attempt.has_abandoned(number) { ", abandoned" } else { "" }}"
}
