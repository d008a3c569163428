// The reply that names the suspects that hide in a summary's noise.
import unicode
import ./analysis { Analysis }
import ./questions { NotFound, Scope }
import ./state { State }
import ./summary
import ./units { micros, percent }

pub fn explain(state: State, scope: Scope) -> Text fails NotFound {
  summary.reply_about(state, scope, found => "\n{suspect_table(found)}\nNo suspect stands out.\n")
}

fn suspect_table(found: Analysis) -> Text {
  var rows: List<List<Text>> = [
    ["suspect", "kind", "waiting", "share", "steps", "first", "last", "every", "saving"],
  ]
  rest = found.ledger.noise
  rows.push(["the rest", "-", micros(rest), percent(rest, found.waiting)])
  unicode.format_table(rows, [:left, :left, :right, :right, :right, :right, :right, :right, :right])
}
