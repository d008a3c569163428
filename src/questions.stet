// What a reader can ask.
import ./report { Name, Number, parse_name, parse_number }

pub const help = """
  runs                                      every run and its attempts
  summary RUN [attempt N] [from N] [to N]   the costliest stragglers, and savings
  noise RUN [attempt N] [from N] [to N]     the suspects that hide in a summary's noise
  steps RUN [attempt N] [from N] [to N]     each step's label
  step RUN STEP [attempt N]                 one step's slowest workers
  status                                    how many reports were saved or lost

  """

// The steps that a question is about. Both ends are included. With no attempt, they're the steps
// that still stand, and with one they're all of that attempt's, abandoned or not.
pub data Scope { run: Name, attempt: Number? = none, from: Number? = none, to: Number? = none }

pub type Question =
  | help
  | status
  | runs
  | summary(Scope)
  | noise(Scope)
  | steps(Scope)
  | step(Scope)

pub type Mistake = unknown_command | bad_arguments

// What a question asked for that has never been reported.
pub type NotFound = run | attempt | step

pub fn Mistake.explanation(self) -> Str {
  match self {
    :unknown_command => "unknown command (help lists them)"
    :bad_arguments => "bad arguments (help lists them)"
  }
}

pub fn parse(line: [u8]) -> Question fails Mistake {
  words = (line.utf8() else fail :unknown_command).words().list()
  match words {
    ["help"] => :help
    ["status"] => :status
    ["runs"] => :runs
    ["summary", run, ..] => :summary(parse_scope(run, words[2..]) else fail :bad_arguments)
    ["noise", run, ..] => :noise(parse_scope(run, words[2..]) else fail :bad_arguments)
    ["steps", run, ..] => :steps(parse_scope(run, words[2..]) else fail :bad_arguments)
    ["step", run, number, ..] => {
      only_that_step: List<Str> = ["from", number, "to", number]
      :step(parse_scope(run, only_that_step + words[3..]) else fail :bad_arguments)
    }
    ["help" | "status" | "runs" | "summary" | "noise" | "steps" | "step", ..] => fail :bad_arguments
    else => fail :unknown_command
  }
}

fn parse_scope(run: Str, options: [Str]) -> Scope? {
  var scope = Scope { run: try parse_name(run) }
  for option in options.chunks(2) {
    match option {
      ["attempt", n] if scope.attempt is none => scope.attempt = try parse_number(n)
      ["from", n] if scope.from is none => scope.from = try parse_number(n)
      ["to", n] if scope.to is none => scope.to = try parse_number(n)
      else => return none
    }
  }

  if scope.from is some(from) and scope.to is some(to) and from > to { return none }
  scope
}

expect parse("steps m31 to 9 attempt 2") == :steps(Scope { run: "m31", attempt: 2, to: 9 })
expect parse("steps") fails :bad_arguments
expect parse("steps m31 from") fails :bad_arguments
expect parse("steps m31 from 1 from 2") fails :bad_arguments
expect parse("steps m31 from 2 to 1") fails :bad_arguments
expect parse("GET / HTTP/1.1") fails :unknown_command
