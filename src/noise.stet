// The reply that names the suspects that hide in a summary's noise.
import sorted
import unicode
import ./analysis { Analysis }
import ./contrast { forgiven_steps }
import ./excess { ExcessLog }
import ./questions { NotFound, Scope }
import ./state { State }
import ./summary
import ./suspects { Row }
import ./units { micros, percent }

pub fn explain(state: State, scope: Scope) -> Text fails NotFound {
  summary.reply_about(state, scope, found => {
    rows = found.suspects()
    "\n{suspect_table(found, rows)}\n{conclusion(found, rows)}\n"
  })
}

fn suspect_table(found: Analysis, rows: [Row]) -> Text {
  var lines: List<List<Text>> = [
    ["suspect", "kind", "waiting", "share", "steps", "first", "last", "every", "saving"],
  ]
  for at, row in rows {
    bad = bad_steps(found.excesses, row)
    lines.push([
      row.suspect.title(),
      row.suspect.kind().name,
      micros(row.waiting),
      percent(row.waiting, found.waiting),
      "{bad.size}",
      "{bad[0]}",
      "{bad[bad.size - 1]}",
      if usual_gap(bad) is some(gap) { "{gap}" } else { "-" },
      micros(saving_from_curing(rows[at..at + 1], found.excesses)),
    ])
  }

  rest = the_rest(found, rows)
  lines.push(["the rest", "-", micros(rest), percent(rest, found.waiting)])
  unicode.format_table(lines, [
    :left,
    :left,
    :right,
    :right,
    :right,
    :right,
    :right,
    :right,
    :right,
  ])
}

fn the_rest(found: Analysis, rows: [Row]) -> i128 {
  found.ledger.noise - rows.sum(row => row.waiting)
}

// Returns their numbers, in order. Steps with little excess are left out, or else jitter would hide
// when the trouble began and how often it comes.
fn bad_steps(log: ExcessLog, row: Row) -> List<Int> {
  by_step = excess.by_step(row.reports)
  worst = sorted.smallest(by_step.values(), forgiven_steps + 1, (a, b) => a > b)
  by_step
    .filter((_, amount) => worst.size <= forgiven_steps or 4 * amount >= worst[forgiven_steps])
    .map((position, _) => Int(log.steps[position].number))
    .sorted()
}

// Returns the gap that over half of the steps have from the one before.
fn usual_gap(steps: [Int]) -> Int? {
  gaps = List.filled_by(steps.size - 1, at => steps[at + 1] - steps[at]).sorted()
  median = try gaps.get(gaps.size / 2)
  if 2 * gaps.count(gap => gap == median) > gaps.size { median } else { none }
}

expect usual_gap([7]) == none
expect usual_gap([7, 10]) == 3
expect usual_gap([0, 10, 20, 21]) == 10
expect usual_gap([0, 10, 20, 21, 23]) == none

// The excess that a machine and a region share is all in one row.
fn saving_from_curing(rows: [Row], log: ExcessLog) -> i128 {
  var pairs = Set<(u32, u32)>()
  for row in rows {
    for each in row.reports { pairs.add((each.machine, each.region)) }
  }

  log.saving_from_curing(each => pairs.has((each.machine, each.region)))
}

fn conclusion(found: Analysis, rows: [Row]) -> Text {
  if rows.is_empty() { return "No suspect stands out." }

  saving = saving_from_curing(rows, found.excesses)
  "Curing every suspect would save {micros(saving)}, or {percent(saving, found.elapsed)} of the run time."
}
