import ./cluster { Cluster }
import ./listings
import ./questions
import ./report { Report }
import ./summary

fn state_with(reports: [Report]) -> State {
  var state = State()
  for key, together in reports.group_by(each => each.key) { expect state.record(key, together) }

  state
}

// Steps 0-199 of 32 workers. Both functions are given a step and a rank.
fn run_on(machine: fn(Int, Int) -> Text, is_lost: fn(Int, Int) -> Bool) -> State {
  var reports = Cluster { steps: 200, moves_every: 200 }.reports()
  reports.retain(each => not is_lost(each.key.2, each.rank))
  for edit each in reports { each.timing.machine = machine(each.key.2, each.rank) }

  state_with(reports)
}

fn run_without(is_lost: fn(Int, Int) -> Bool) -> State {
  run_on((_, rank) => "m{rank / 8}", is_lost)
}

fn ask(state: State, question: Str) -> List<Text> {
  :step(scope) = questions.parse(question) else panic("it asks about one step")
  listings.step(state, scope).lines().map(line => Text(line))
}

test "the machine that died is named, and only for the step that lacks it" {
  state = run_without((step, rank) => step == 199 and 8 <= rank <= 15)
  for question in ["step m31 199", "step m31 199 attempt 1"] {
    expect ask(state, question) == [
      "Step 199 of attempt 1 is incomplete.",
      "Missing ranks: 8 9 10 11 12 13 14 15",
      "Last seen on m1: 8 9 10 11 12 13 14 15",
    ]
  }

  expect ask(state, "step m31 198").size == 13
  whole_run = Scope { run: "m31" }
  expect not listings.steps(state, whole_run).contains("seen")
  expect not summary.summarize(state, whole_run).contains("seen")
}

test "machines are in the order of their lowest missing rank" {
  state = run_on(
    (_, rank) => if rank % 2 == 0 { "zeta" } else { "alpha" },
    (step, rank) => step == 50 and rank is 2 | 3 | 9 | 10,
  )
  expect ask(state, "step m31 50")[2..] == ["Last seen on zeta: 2 10", "Last seen on alpha: 3 9"]
}

fn run_with_move(moved_at: Int) -> State {
  run_on(
    (step, rank) => if rank == 8 and step >= moved_at { "m9" } else { "m{rank / 8}" },
    (step, rank) => (step, rank) is (49, 0) | (50, 8) | (50, 9),
  )
}

test "the latest report counts, even in an incomplete step" {
  expect ask(run_with_move(49), "step m31 50")[2..] == ["Last seen on m9: 8", "Last seen on m1: 9"]
}

test "later steps don't count" {
  expect ask(run_with_move(51), "step m31 50")[2..] == ["Last seen on m1: 8 9"]
}

test "a rank is seen for 100 steps, and then comes after the machines" {
  state = run_without((step, rank) => (rank == 8 and step >= 50) or (step, rank) == (150, 24))
  expect ask(state, "step m31 149")[2..] == ["Last seen on m1: 8"]
  expect ask(state, "step m31 150")[2..] == ["Last seen on m3: 24", "Not seen lately: 8"]
}

test "nothing was seen before step 0" {
  state = run_without((step, rank) => (step, rank) == (0, 8))
  expect ask(state, "step m31 0")[2..] == ["Not seen lately: 8"]
}

test "steps that lost all of their reports are passed over" {
  state = run_without((step, rank) => (step, rank) is (48 | 49, _) | (50, 8))
  expect ask(state, "step m31 50")[2..] == ["Last seen on m1: 8"]
  expect ask(state, "step m31 49") == ["Step 49 is incomplete. None of its reports arrived."]
}

test "every machine is listed" {
  state = run_on((_, rank) => "n{rank}", (step, rank) => step == 50 and rank < 31)
  expect ask(state, "step m31 50")[2..]
    == List.filled_by(31, rank => "Last seen on n{rank}: {rank}")
}
