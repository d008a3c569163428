import random
import ./listings
import ./made_up { Run, state_with }
import ./questions
import ./replies { whole_run }
import ./report { Report }
import ./summary

// Steps 0-199 of 32 workers. Both functions are given a step and a rank.
fn run_on(machine: fn(Int, Int) -> Text, is_lost: fn(Int, Int) -> Bool) -> State {
  var reports = Run { steps: 200, moves_every: 200 }.reports()
  reports.retain(each => not is_lost(each.key.2, each.rank))
  for edit each in reports { each.timing.machine = machine(each.key.2, each.rank) }

  state_with(reports)
}

fn run_without(is_lost: fn(Int, Int) -> Bool) -> State {
  run_on((_, rank) => "m{rank / 8}", is_lost)
}

fn ask(state: State, question: Str) -> List<Text> {
  :step(scope) = questions.parse(question) else panic("it asks about one step")
  listings.step(state, scope).lines().map(line => Text(line))
}

test "the machine that died is named, and only for the step that lacks it" {
  state = run_without((step, rank) => step == 199 and 8 <= rank <= 15)
  for question in ["step m31 199", "step m31 199 attempt 1"] {
    expect ask(state, question) == [
      "Step 199 of attempt 1 is incomplete.",
      "Missing ranks: 8 9 10 11 12 13 14 15",
      "Last seen on m1: 8 9 10 11 12 13 14 15",
    ]
  }

  expect ask(state, "step m31 198").size == 13
  expect not listings.steps(state, whole_run).contains("seen")
  expect not summary.summarize(state, whole_run).contains("seen")
}

test "machines are in the order of their lowest missing rank" {
  state = run_on(
    (_, rank) => if rank % 2 == 0 { "zeta" } else { "alpha" },
    (step, rank) => step == 50 and rank is 2 | 3 | 9 | 10,
  )
  expect ask(state, "step m31 50")[2..] == ["Last seen on zeta: 2 10", "Last seen on alpha: 3 9"]
}

fn run_with_move(moved_at: Int) -> State {
  run_on(
    (step, rank) => if rank == 8 and step >= moved_at { "m9" } else { "m{rank / 8}" },
    (step, rank) => (step, rank) is (49, 0) | (50, 8) | (50, 9),
  )
}

test "a rank was last seen in its latest report, even if that step is incomplete" {
  expect ask(run_with_move(49), "step m31 50")[2..] == ["Last seen on m9: 8", "Last seen on m1: 9"]
}

test "later steps don't change where a rank was last seen" {
  expect ask(run_with_move(51), "step m31 50")[2..] == ["Last seen on m1: 8 9"]
}

test "a rank is seen for 100 steps, and then comes after the machines" {
  state = run_without((step, rank) => (rank == 8 and step >= 50) or (step, rank) == (150, 24))
  expect ask(state, "step m31 149")[2..] == ["Last seen on m1: 8"]
  expect ask(state, "step m31 150")[2..] == ["Last seen on m3: 24", "Not seen lately: 8"]
}

test "nothing was seen before step 0" {
  state = run_without((step, rank) => (step, rank) == (0, 8))
  expect ask(state, "step m31 0")[2..] == ["Not seen lately: 8"]
}

test "the search for a missing rank passes over steps that lost all of their reports" {
  state = run_without((step, rank) => (step, rank) is (48 | 49, _) | (50, 8))
  expect ask(state, "step m31 50")[2..] == ["Last seen on m1: 8"]
  expect ask(state, "step m31 49") == ["Step 49 is incomplete. None of its reports arrived."]
}

test "every machine that a missing rank was last seen on is listed" {
  state = run_on((_, rank) => "n{rank}", (step, rank) => step == 50 and rank < 31)
  expect ask(state, "step m31 50")[2..]
    == List.filled_by(31, rank => "Last seen on n{rank}: {rank}")
}

fn sent(attempt: Int, step: Int, rank: Int, machine: Str, workers: Int = 2) -> Report {
  report.parse("report m31 {attempt} {step} {rank} {workers} {machine} core 100 900 5")
}

test "a missing rank is sought in 100 step numbers, however few were reported" {
  last = each(101, 1_000_000_000_000_000)
  state =
    state_with([sent(1, last - 101, 1, "a"), sent(1, last - 1, 0, "b"), sent(1, last, 0, "b")])
  expect ask(state, "step m31 {last - 101}")[2..] == ["Not seen lately: 0"]
  expect ask(state, "step m31 {last - 1}")[2..] == ["Last seen on a: 1"]
  expect ask(state, "step m31 {last}")[2..] == ["Not seen lately: 1"]
}

test "a conflicting step is passed over, whichever of its reports came first" {
  (first, second) = each(("b", "c"), ("c", "b"))
  state = state_with([
    sent(1, 0, 1, "a"),
    sent(1, 1, 1, first),
    sent(1, 1, 1, second),
    sent(1, 2, 0, "d"),
  ])
  expect ask(state, "step m31 2")[2..] == ["Last seen on a: 1"]
}

test "a step that a restart abandoned only counts if its attempt is named" {
  state = state_with([
    sent(1, 0, 1, "kept"),
    sent(1, 1, 1, "abandoned"),
    sent(1, 2, 0, "other"),
    sent(2, 1, 0, "other"),
    sent(2, 2, 0, "other"),
  ])
  expect ask(state, "step m31 2")[2..] == ["Last seen on kept: 1"]
  expect ask(state, "step m31 2 attempt 1")[2..] == ["Last seen on abandoned: 1"]
  expect ask(state, "step m31 2 attempt 2")[2..] == ["Not seen lately: 1"]
}

// A slow, plain version of the rules, which reads the reports and not what was saved of them.
fn plain_title(reports: [Report], named: Int?, number: Int, rank: Int) -> Text {
  usable = reports.filter(one => {
    (_, attempt, step) = one.key
    is_abandoned = reports.any(other => other.key.1 > attempt and other.key.2 <= step)
    counts = if named is none { not is_abandoned } else { named == attempt }
    together = reports.filter(other => other.key == one.key)
    all_agree =
      together.all(a => together.all(b => a.workers == b.workers and (a.rank != b.rank or a == b)))
    one.rank == rank and 1 <= number - step <= 100 and counts and all_agree
  })

  latest = usable.max_by(one => one.key.2) else return "Not seen lately:"
  "Last seen on {latest.timing.machine}:"
}

fn plain_lines(reports: [Report], named: Int?, number: Int, missing: [Int]) -> List<Text> {
  var lines = List<Text>()
  for rank in missing.sorted() {
    title = plain_title(reports, named, number, rank)
    if lines.find_where(line => line.starts_with(title)) is some(at) {
      lines[at] += " {rank}"
    } else {
      lines.push("{title} {rank}")
    }
  }

  lines.sorted_by(line => line.starts_with("Not seen"))
}

const drawn_steps: List<Int> = [0, 1, 2, 100, 101, 102]

test "where ranks were last seen matches a plain version, with moves, restarts and conflicts" (
  seed: u32,
) {
  var rng = random.new(seed), reports = List<Report>()
  for attempt in 0..3 {
    for step in drawn_steps[rng.below(drawn_steps.size)..] {
      workers = 4 + rng.below(3)
      for _ in 0..=rng.below(4) {
        reports.push(sent(attempt, step, rng.below(workers), "n{rng.below(3)}", workers))
      }
    }
  }

  rng.shuffle(edit reports)
  state = state_with(reports)
  attempts: List<Number?> = [none, 0, 1, 2]
  for attempt in attempts {
    for number in drawn_steps {
      scope = Scope { run: "m31", attempt, from: number, to: number }
      reply = listings.step(state, scope) catch :step { continue }
      lines = reply.lines().map(line => Text(line))
      if lines.size > 1 and lines[1].strip_prefix("Missing ranks: ") is some(listed) {
        missing = listed.words().map(word => word.to_int() else panic("it's a rank"))
        expect lines[2..] == plain_lines(reports, attempt, number, missing)
      } else {
        expect not reply.contains("seen")
      }
    }
  }
}
