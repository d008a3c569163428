// Makes up runs in which the truth is known. Machines are named m0, m1 and so on, regions g0, g1,
// and the workers w0, w1 by their ranks.
//
// Some tests pin a seed that once showed a bug. So a change here has to leave each seed's run as it
// is, down to the order in which numbers are drawn.
import random
import ./blame { Verdict }
import ./evidence { Evidence, Observations }
import ./report { Report, Timing }
import ./state { State }

// More steps than any run has.
pub const whole_time = 1_000_000

// A machine, a region or a worker that takes `percent` of its time in the step `from`, and in every
// `period`th after it, up to and including `to`. Faults that meet multiply.
pub data Fault { name: Text, percent: Int, from: Int = 0, to: Int = whole_time, period: Int = 1 }

fn Fault.applies(self, step: Int) -> Bool { @from <= step <= @to and (step - @from) % @period == 0 }

pub fn slow(names: [Str], percent: Int = 160, from: Int = 0, period: Int = 1) -> List<Fault> {
  names.map(name => Fault { name, percent, from, period })
}

// This is for eight workers to a machine.
pub fn slow_workers_of_m1(count: Size) -> List<Fault> {
  List.filled_by(count, at => Fault { name: "w{8 + at}", percent: 160 })
}

pub fn pick(edit rng: random.Rng, choices: [Int]) -> Int { choices[rng.below(choices.size)] }

// Each time is off by up to this many percent. Whole percents often tie, or land right on a limit.
pub type Jitter = smooth(Int) | whole(Int)

fn Jitter.apply(self, micros: Int, edit rng: random.Rng) -> Int {
  match self {
    :smooth(percent) => {
      reach = micros * percent / 100
      micros - reach + rng.below(2 * reach + 1)
    }
    :whole(percent) => micros * (100 - percent + rng.below(2 * percent + 1)) / 100
  }
}

// What a worker does in one step, before jitter and faults.
pub data Job { region: Int, micros: Int, particles: Int = 1000 }

// By default there are 32 workers, m1 has ranks 8 to 15, and a step takes 1 s.
pub data Run {
  steps: Int = 40,
  machines: Int = 4,
  workers_per_machine: Int = 8,
  workers_per_region: Int = 1,
  moves_every: Int = 10,  // After this many steps, all the work moves along.
  moves_by: Int? = none,  // how many ranks, or none for one machine
  particles: Int = 1000,
  micros_per_particle: Int = 1000,
  heavy: List<Text> = [],  // These regions or workers have `heavy_percent` of the particles.
  heavy_percent: Int = 300,
  faults: List<Fault> = [],
  jitter: Jitter = :smooth(0),
  seed: u32 = 0,
}

// Each of twelve machines has one worker and one region, nothing moves, and a step takes 100 ms.
pub const plain: Run = Run {
  machines: 12,
  workers_per_machine: 1,
  moves_every: whole_time,
  particles: 10_000,
  micros_per_particle: 10,
}

// There are 256 workers, and each region visits eight machines.
pub const large: Run = Run { steps: 200, machines: 32, moves_every: 25 }

pub fn Run.workers(self) -> Int { @machines * @workers_per_machine }

pub fn Run.region_of(self, step: Int, rank: Int) -> Int {
  shift = step / @moves_every * (@moves_by else @workers_per_machine)
  (rank + shift) % @workers() / @workers_per_region
}

fn Run.usual_job(self, step: Int, rank: Int) -> Job {
  region = @region_of(step, rank)
  is_heavy = @heavy.any(name => name == "g{region}" or name == "w{rank}")
  particles = if is_heavy { @particles * @heavy_percent / 100 } else { @particles }
  Job { region, particles, micros: particles * @micros_per_particle }
}

// Returns each step's timings, in which every worker waits until the slowest has finished.
pub fn Run.timings(self) -> List<List<Timing>> {
  @timings_of((step, rank) => @usual_job(step, rank))
}

pub fn Run.reports(self, attempt: Int = 1, first_step: Int = 0) -> List<Report> {
  reports_of(@timings(), attempt, first_step)
}

// This is for work that the fields can't describe. `job` is given a step and a rank.
pub fn Run.reports_with(self, job: fn(Int, Int) -> Job) -> List<Report> {
  reports_of(@timings_of(job))
}

fn Run.timings_of(self, job: fn(Int, Int) -> Job) -> List<List<Timing>> {
  var rng = random.new(@seed)
  List.filled_by(@steps, step => {
    faults = @faults.filter(fault => fault.applies(step))
    var timings = List.filled_by(@workers(), rank => {
      work = job(step, rank)
      (machine, region, worker) = ("m{rank / @workers_per_machine}", "g{work.region}", "w{rank}")
      var compute = @jitter.apply(work.micros, edit rng)
      for fault in faults {
        if fault.name == machine or fault.name == region or fault.name == worker {
          compute = compute * fault.percent / 100
        }
      }

      Timing { machine, region, particles: work.particles, compute, wait: 0 }
    })

    slowest = timings.map(each => each.compute).max() else panic("there are workers")
    for edit timing in timings { timing.wait = slowest - timing.compute }
    timings
  })
}

pub fn step_reports(step: Int, timings: [Timing], attempt: Int = 1) -> List<Report> {
  List.filled_by(timings.size, rank => Report {
    key: ("m31", attempt, step),
    rank,
    workers: timings.size,
    timing: timings[rank],
  })
}

pub fn reports_of(steps: [List<Timing>], attempt: Int = 1, first_step: Int = 0) -> List<Report> {
  var reports = List<Report>()
  for at, timings in steps {
    reports.append(step_reports(first_step + at, timings, attempt))
  }

  reports
}

// Saves the reports as the server would if they came `batch_size` at a time, or else all at once.
pub fn state_with(reports: [Report], batch_size: Int? = none) -> State {
  var state = State()
  for batch in reports.chunks(batch_size else max(reports.size, 1)) {
    for key, together in batch.group_by(each => each.key) { expect state.record(key, together) }
  }

  state
}

// Judges each step by the evidence from all of them.
pub fn verdicts_on(steps: [List<Timing>]) -> List<Verdict> {
  var observed = Observations()
  for position, timings in steps { observed.observe(position, timings) }

  evidence = Evidence.of(observed)
  List.filled_by(steps.size, position => blame.judge(evidence, position, steps[position]))
}
