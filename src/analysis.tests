import ./questions { Scope }
import ./report { Report }

type Small = Int where 0 <= it <= 4

// What arrives of a step that has two workers.
type Arrival = both | one | contradiction

data Sent { is_other_run: Bool, attempt: Small, step: Small, arrival: Arrival }

// Each step waits for a different power of two, so a total shows just which ones were counted.
fn Sent.wait(self) -> Int {
  (1 << (5 * @attempt + @step)) * (if @is_other_run { 3 } else { 1 })
}

fn Sent.reports(self) -> List<Report> {
  timing = Timing { machine: "n1", region: "core", particles: 100, compute: 900, wait: @wait() }
  run: Name = if @is_other_run { "m310" } else { "m31" }
  first = Report { key: (run, @attempt, @step), rank: 0, workers: 2, timing }
  second = Report { ..first, rank: 1, timing: Timing { ..timing, wait: 0 } }
  match @arrival {
    :both => [first, second]
    :one => [first]
    :contradiction => [first, second, Report { ..second, rank: 0 }]
  }
}

fn is_wanted(step: Sent, scope: Scope, same_run: [Sent]) -> Bool {
  if step.step < (scope.from else 0) or step.step > (scope.to else 4) { return false }
  if scope.attempt is some(attempt) { return step.attempt == attempt }
  not same_run.any(other => other.attempt > step.attempt and other.step <= step.step)
}

// This includes the steps that an attempt skipped.
fn count_abandoned(scope: Scope, same_run: [Sent]) -> Int {
  var count = 0
  for attempt in (scope.attempt else 0)..=(scope.attempt else 4) {
    own = same_run.filter(each => each.attempt == attempt)
    for step in (scope.from else 0)..=(scope.to else 4) {
      was_taken = own.any(each => each.step <= step) and own.any(each => each.step >= step)
      if was_taken and same_run.any(each => each.attempt > attempt and each.step <= step) {
        count += 1
      }
    }
  }

  count
}

fn waits_of(steps: [Sent], arrival: Arrival) -> Set<Int> {
  Set.of(steps.filter(each => each.arrival == arrival).map(each => each.wait()))
}

test "an analysis counts the same steps as a plain list of what was sent" (
  sent: List<Sent>,
  attempt: Small,
  from: Small,
  to: Small,
) {
  var state = State()
  for reports in sent.map(each => each.reports()) { expect state.record(reports[0].key, reports) }

  same_run = sent.filter(each => not each.is_other_run)
  whole = Scope { run: "m31" }
  narrow = Scope { ..whole, from: min(from, to), to: max(from, to) }
  for scope in [whole, narrow, Scope { ..whole, attempt }, Scope { ..narrow, attempt }] {
    wanted = same_run.filter(each => is_wanted(each, scope, same_run))
    selected = selection.select(state, scope) catch _ {
      expect wanted.is_empty()
      continue
    }

    expect selected.abandoned == count_abandoned(scope, same_run)

    conflicting = waits_of(wanted, :contradiction)
    complete = waits_of(wanted, :both).difference(conflicting)
    found = analyze(state, selected)
    expect found.complete == complete.size and found.conflicting == conflicting.size
    expect found.waiting == complete.keys().sum()
  }
}
