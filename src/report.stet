// What a worker says after each step, and how that's written in a datagram.

pub const max_workers = 10_000
const max_name_size = 64
const name_bytes = ascii_set_where(c => c is '!'..='~')

// Names are printed on a terminal, so they hold no spaces or control characters.
pub type Name = Text where 1 <= it.size <= max_name_size and it.bytes.skip(0, name_bytes) == it.size

// An attempt's number, or a step's.
pub type Number = Int where 0 <= it <= 1_000_000_000_000_000
pub type Rank = Int where 0 <= it < max_workers
pub type WorkerCount = Int where 1 <= it <= max_workers
pub type Particles = Int where 0 <= it <= 1_000_000_000_000

// Microseconds, up to about 11 days.
pub type Micros = Int where 0 <= it <= 1_000_000_000_000

// A run, an attempt at it, and a step of that attempt.
pub type StepKey = (Name, Number, Number)

pub data Timing { machine: Name, region: Name, particles: Particles, compute: Micros, wait: Micros }

pub data Report { key: StepKey, rank: Rank, workers: WorkerCount, timing: Timing }
  where rank < workers

// What's wrong with a line that isn't a report.
pub type Flaw = shape | run | attempt | step | rank | workers | machine | region | particles | time

pub fn Flaw.explanation(self) -> Str {
  match self {
    :shape => "it isn't the word report and ten fields"
    :run => "bad RUN"
    :attempt => "bad ATTEMPT"
    :step => "bad STEP"
    :rank => "bad RANK, which has to be less than WORKERS"
    :workers => "bad WORKERS"
    :machine => "bad MACHINE"
    :region => "bad REGION"
    :particles => "bad PARTICLES"
    :time => "bad COMPUTE or WAIT, which are whole microseconds"
  }
}

pub fn parse_name(word: [u8]) -> Name? { Name.of(try word.utf8()) }

pub fn parse_number(word: [u8]) -> Number? { Number.of(try word.parse_digits(10)) }

fn parse_micros(word: [u8]) -> Micros? { Micros.of(try word.parse_digits(10)) }

pub fn parse(line: [u8]) -> Report fails Flaw {
  [verb, run, attempt, step, rank, workers, machine, region, particles, compute, wait] =
    line.words().list()[..] else fail :shape
  if verb != "report" { fail :shape }

  key: StepKey = (
    parse_name(run) else fail :run,
    parse_number(attempt) else fail :attempt,
    parse_number(step) else fail :step,
  )
  count = WorkerCount.of(parse_number(workers) else fail :workers) else fail :workers
  position = parse_number(rank) else fail :rank
  if position >= count { fail :rank }

  timing = Timing {
    machine: parse_name(machine) else fail :machine,
    region: parse_name(region) else fail :region,
    particles: Particles.of(parse_number(particles) else fail :particles) else fail :particles,
    compute: parse_micros(compute) else fail :time,
    wait: parse_micros(wait) else fail :time,
  }

  Report { key, rank: position, workers: count, timing }
}
