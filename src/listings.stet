// The replies that list what has been reported.
import unicode
import ./fit { Fit }
import ./history { Attempt }
import ./questions { NotFound, Scope }
import ./report { Number, Rank }
import ./selection { abandoned_steps, kept_steps, Range, Visit }
import ./sightings
import ./state { State }
import ./steps { Step }
import ./units
import ./waiting

const max_listed_steps = 1_000
const max_listed_workers = 10

pub fn runs(state: State) -> Text {
  var names = state.attempts.all().map(row => row.key().0)
  names.dedup()

  var rows: List<List<Text>> = [["run", "attempt", "kept", "abandoned"]]
  for run in names {
    for attempt in state.attempts_at(run) {
      rows.push([
        run,
        "{attempt.number}",
        kept_steps(attempt).text(),
        abandoned_steps(attempt).text(),
      ])
    }
  }

  unicode.format_table(rows, [])
}

pub fn steps(state: State, scope: Scope) -> Text fails NotFound {
  selected = selection.select(state, scope)
  var rows: List<List<Text>> = [["step", "attempt", "reports", "label"]]
  var rest = copy selected.range
  for Visit { attempt, number, step } in selected.walk(state) {
    if rows.size > max_listed_steps {
      return "{unicode.format_table(rows, [])}There are more, from {rest.first}.\n"
    }

    add_lost_steps(edit rows, Range { first: rest.first, last: number - 1 })
    reports = "{step.reported_count()}/{step.workers}"
    rows.push(["{number}", "{attempt.number}", reports, label(attempt, number, step)])
    rest.first = number + 1
  }

  add_lost_steps(edit rows, rest)
  unicode.format_table(rows, [])
}

fn add_lost_steps(edit rows: List<List<Text>>, lost: Range) {
  if lost.size() > 0 { rows.push([lost.text(), "-", "none", "incomplete"]) }
}

fn label(attempt: Attempt, number: Number, step: Step) -> Text {
  "{step.label().name}{if attempt.has_abandoned(number) { ", abandoned" } else { "" }}"
}

// `scope` covers just one step.
pub fn step(state: State, scope: Scope) -> Text fails NotFound {
  selected = selection.select(state, scope)
  if selected.range.size() == 0 { fail :step }

  Visit { attempt, number, step } = selected.walk(state).first()
    else return "Step {selected.range.text()} is incomplete. None of its reports arrived.\n"
  heading = "Step {number} of attempt {attempt.number} is {label(attempt, number, step)}.\n"
  heading + details(state, scope, number, step)
}

fn details(state: State, scope: Scope, number: Number, saved: Step) -> Text fails NotFound {
  if saved.has_conflict {
    return "Its reports disagree. Was the run restarted with the same attempt number?\n"
  }

  timings =
    saved.complete_timings() else return missing_lines(state, scope, number, saved.missing_ranks())

  fitted = Fit.of(timings)
  shares = waiting.split(timings, fitted).shares
  var ranks = List.filled_by(timings.size, rank => rank)
  ranks.sort_by_int(rank => -timings[rank].compute)

  var rows: List<List<Text>> = [
    ["rank", "machine", "region", "particles", "computed", "usual", "caused", "pace"],
  ]
  for rank in ranks.first_items(max_listed_workers) {
    timing = timings[rank]
    rows.push([
      "{rank}",
      timing.machine,
      timing.region,
      "{timing.particles}",
      units.micros(timing.compute),
      units.micros(fitted.usual_cost(timing.particles)),
      units.micros(shares[rank].load + shares[rank].overrun),
      fitted.pace(timing).name,
    ])
  }

  workers = unicode.format_table(rows, [:left, :left, :left, :right, :right, :right, :right])
  "Usual cost: {units.cost_line(fitted.base, fitted.slope)}\n{workers}"
}

fn missing_lines(state: State, scope: Scope, number: Number, missing: [Rank]) -> Text
    fails NotFound {
  groups = sightings.group_by_machine(state, scope, number, missing)
  var lines = ranks_line("Missing ranks", missing)
  for place, ranks in groups {
    if place is some(machine) { lines += ranks_line("Last seen on {machine}", ranks) }
  }

  if groups.get(none) is some(ranks) { lines += ranks_line("Not seen lately", ranks) }
  lines
}

fn ranks_line(title: Str, ranks: [Rank]) -> Text {
  "{title}: {ranks.map(rank => "{rank}").join(" ")}\n"
}
