// Tries blame on whole runs, whose faults have any size, and start and stop at any time.
import random
import ./analysis
import ./fit { Fit }
import ./made_up { Fault, Run, plain, step_reports, verdicts_on }
import ./replies { whole_run }
import ./report { Name, Timing }
import ./selection
import ./state { State }

const step_count = 60
const worker_count = 32

// Neighboring workers, or neighboring regions. Each may have its own size and times.
fn draw_patch(edit rng: random.Rng, prefix: Str) -> List<Fault> {
  first = rng.below(12)
  are_alike = rng.below(2) == 0
  var fault = draw_fault(edit rng)
  List.filled_by(1 + rng.below(4), at => {
    if not are_alike { fault = draw_fault(edit rng) }
    Fault { ..fault, name: "{prefix}{first + at}" }
  })
}

fn draw_fault(edit rng: random.Rng) -> Fault {
  start = max(rng.below(step_count) - 15, 0)
  percent = [110, 114, 116, 118, 125, 160, 300, 1000][rng.below(8)]
  to = start + rng.below(step_count)
  period = [1, 1, 1, 2, 3][rng.below(5)]
  Fault { name: "", percent, from: start.round_up(period), to, period }
}

// What was sent, and the steps of it that should count.
data Trial { run: Run, state: State, counted: List<List<Timing>> }

fn Trial.draw(seed: u32, take faults: List<Fault> = []) -> Trial {
  var rng = random.new(seed)
  faults += draw_patch(edit rng, "w")
  for prefix in ["w", "g"] {
    if rng.below(2) == 0 { faults += draw_patch(edit rng, prefix) }
  }

  run = Run {
    ..plain,
    steps: step_count,
    machines: worker_count / 8,
    workers_per_machine: 8,
    workers_per_region: [1, 1, 2][rng.below(3)],
    moves_every: 1 + rng.below(15),
    moves_by: [1, 1, 2, 3, 8][rng.below(5)],
    faults,
    heavy: ["g0"],
    jitter: :whole(rng.below(4)),
    seed,
  }

  var trial = Trial { run, state: State(), counted: [] }
  restart = rng.below(step_count)
  lost_percent = [0, 10, 40][rng.below(3)]
  for step, timings in run.timings() {
    lost_rank = if rng.below(100) < lost_percent { some(rng.below(worker_count)) } else { none }
    trial.send(if step < restart { 1 } else { 2 }, step, timings, lost_rank)
    if lost_rank is none { trial.counted.push(timings) }
  }

  // One region is only costly in the steps that the restart abandons.
  abandoned = Run { ..run, steps: rng.below(10), faults: [Fault { name: "g15", percent: 200 }] }

  for at, timings in abandoned.timings() { trial.send(1, restart + at, timings, none) }

  trial
}

fn Trial.send(edit self, attempt: Int, step: Int, timings: [Timing], lost_rank: Int?) {
  reports = step_reports(step, timings, attempt)
  expect @state.record(reports[0].key, reports.filter(each => lost_rank != Int(each.rank)))
}

fn Trial.called_costly(self) -> List<Name> {
  found = analysis.analyze(@state, selection.select(@state, whole_run))
  expect found.complete == @counted.size
  found.ledger.charges.keys()
    .filter_map(culprit => if culprit is :region(name) { some(name) } else { none })
}

// Returns the position and the region of each slow report, by rank.
fn slow_steps(steps: [List<Timing>]) -> List<List<(Int, Name)>> {
  var found = List.filled(worker_count, List<(Int, Name)>())
  for position, timings in steps {
    fit = Fit.of(timings)
    for rank, timing in timings {
      if fit.pace(timing) is :slow { found[rank].push((position, timing.region)) }
    }
  }

  found
}

// Whether one of a worker's spells has this many steps with regions that aren't called costly.
fn has_spell_outside(slow: [(Int, Name)], costly: [Name], steps: Int) -> Bool {
  for first in 0..slow.size {
    for last in first + 1..slow.size {
      if slow[last].0 - slow[last - 1].0 > 5 { break }
      spell = slow[first..last + 1]
      if spell.size >= 5 and spell.count(each => not costly.has(each.1)) >= steps { return true }
    }
  }

  false
}

fn expect_no_passing_region_costly(trial: Trial) {
  costly = trial.called_costly()
  by_rank = slow_steps(trial.counted)
  for region in costly {
    hosts = by_rank.filter(slow => slow.any(each => each.1 == region))
    expect hosts.any(
      slow => not has_spell_outside(slow, costly, slow.count(each => each.1 == region))
    )

    // With just one worker, any of its other slow steps count, however scattered they are.
    if hosts is [only] { expect 2 * only.count(each => each.1 == region) > only.size }
  }
}

test "a region isn't costly if its workers were just as slow without it, whatever goes wrong" (
  seed: u32,
) {
  expect_no_passing_region_costly(Trial.draw(seed))
}

test "a region isn't costly for passing through slow workers, in the runs where one used to be" {
  expect_no_passing_region_costly(Trial.draw(each(448, 1737, 13_820, 17_279, 19_339, 29_673)))
}

test "a region that's slow wherever it goes is costly, whatever else goes wrong" (seed: u32) {
  always_slow = Fault { name: "g14", percent: [130, 160, 1000][seed % 3] }
  expect Trial.draw(seed, [always_slow]).called_costly().has("g14")
}

// Any number of workers may share a machine or a region, and the regions may never move.
fn draw_layout(seed: u32) -> Run {
  var rng = random.new(seed)
  workers_per_machine = [1, 2, 8][rng.below(3)]
  Run {
    ..plain,
    steps: step_count,
    machines: worker_count / workers_per_machine,
    workers_per_machine,
    workers_per_region: [1, 2, 4, 16, 32][rng.below(5)],
    moves_every: [1, 4, 15, step_count][rng.below(4)],
    moves_by: [1, 3, 8][rng.below(3)],
    faults: draw_patch(edit rng, "w") + draw_patch(edit rng, ["w", "g", "m"][rng.below(3)]),
    jitter: :whole(rng.below(6)),
    seed,
  }
}

test "no worker has five slow steps close together that are all put down to noise" (seed: u32) {
  steps = draw_layout(seed).timings()
  verdicts = verdicts_on(steps)
  for rank, slow in slow_steps(steps) {
    unexplained = slow.filter(each => verdicts[each.0].causes[rank] is :noise)
    expect not has_spell_outside(unexplained, [], 5)
  }
}
