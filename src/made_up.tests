// Turns made-up steps into what the program works on.
import ./blame { Evidence, Observations, Verdict }
import ./report { Report, Timing }
import ./state { State }

pub fn step_reports(step: Int, timings: [Timing], attempt: Int = 1) -> List<Report> {
  List.filled_by(timings.size, rank => Report {
    key: ("m31", attempt, step),
    rank,
    workers: timings.size,
    timing: timings[rank],
  })
}

pub fn reports_of(steps: [List<Timing>], attempt: Int = 1, first_step: Int = 0) -> List<Report> {
  var reports = List<Report>()
  for at, timings in steps {
    reports.append(step_reports(first_step + at, timings, attempt))
  }

  reports
}

// Saves the reports as the server would if they came `batch_size` at a time, or else all at once.
pub fn state_with(reports: [Report], batch_size: Int? = none) -> State {
  var state = State()
  for batch in reports.chunks(batch_size else max(reports.size, 1)) {
    for key, together in batch.group_by(each => each.key) { expect state.record(key, together) }
  }

  state
}

// Judges each step by the evidence from all of them.
pub fn verdicts_on(steps: [List<Timing>]) -> List<Verdict> {
  var observed = Observations()
  for position, timings in steps { observed.observe(position, timings) }

  evidence = Evidence.of(observed)
  List.filled_by(steps.size, position => evidence.judge(position, steps[position]))
}
