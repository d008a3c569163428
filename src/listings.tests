import ./report

type Small = Int where 0 <= it <= 5

fn add_step(edit state: State, attempt: Int, step: Int) {
  sent = report.parse("report m31 {attempt} {step} 0 1 n1 core 100 900 5")
  expect state.record(sent.key, [sent])
}

fn listed(state: State, from: Number? = none) -> List<Text> {
  steps(state, Scope { run: "m31", from }).lines()[1..].map(line => line.words().list().join(" "))
}

test "the steps that stand are those that no later attempt went back before" (
  sent: List<(Small, Small)>,
) {
  if sent.is_empty() { return }
  var state = State()
  for (attempt, step) in sent { add_step(edit state, attempt, step) }

  var standing =
    sent.filter(((attempt, step)) => not sent.any(other => other.0 > attempt and other.1 <= step))
  standing.sort()
  standing.dedup()
  expect listed(state).filter(line => not line.contains("none"))
    == standing.map(((attempt, step)) => "{step} {attempt} 1/1 complete")
}

test "steps that were lost between two attempts are incomplete" {
  var state = State()
  add_step(edit state, 1, 1)
  add_step(edit state, 2, 1_000_000_000_000_000)
  expect listed(state)[1] == "2-999999999999999 - none incomplete"
}

test "a long list says where to go on from" {
  var state = State()
  for step in 0..=max_listed_steps { add_step(edit state, 1, step) }

  expect listed(state)[max_listed_steps - 1..]
    == ["999 1 1/1 complete", "There are more, from 1000."]
  expect listed(state, from: 1000) == ["1000 1 1/1 complete"]
}
