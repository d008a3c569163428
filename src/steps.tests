fn report_from(rank: Rank, workers: WorkerCount = 3, compute: report.Micros = 900) -> Report {
  timing = Timing { machine: "n1", region: "core", particles: 100, compute, wait: 5 }
  Report { key: ("m31", 1, 7), rank, workers, timing }
}

test "a step is complete once every rank has reported, in any order and however often" (
  ranks: List<Rank>,
) {
  var step = Step(3)
  for rank in ranks { step.add(report_from(rank % 3)) }

  has_all = [0, 1, 2].all(wanted => ranks.any(rank => rank % 3 == wanted))
  expect step.label() == if has_all { :complete } else { :incomplete }
}

test "reports that contradict each other spoil the step for good" {
  var step = Step(3)
  step.add(report_from(0))
  step.add(
    each(report_from(0, compute: 901), report_from(1, workers: 2), report_from(3, workers: 4))
  )
  expect step.label() == :conflicting

  for rank in 0..3 { step.add(report_from(rank)) }
  expect step.label() == :conflicting
}
