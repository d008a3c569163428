import random
import ./made_up { Fault, Run, state_with }
import ./replies { Reply }
import ./report { Report, Timing }
import ./summary

type Small = Int where 0 <= it <= 5

fn add_step(edit state: State, attempt: Int, step: Int) {
  sent = report.parse("report m31 {attempt} {step} 0 1 n1 core 100 900 5")
  expect state.record(sent.key, [sent])
}

fn listed(state: State, from: Number? = none) -> List<Text> {
  copy Reply.of(steps(state, Scope { run: "m31", from })).lines[1..]
}

test "the steps that stand are those that no later attempt went back before" (
  sent: List<(Small, Small)>,
) {
  if sent.is_empty() { return }
  var state = State()
  for (attempt, step) in sent { add_step(edit state, attempt, step) }

  var standing =
    sent.filter(((attempt, step)) => not sent.any(other => other.0 > attempt and other.1 <= step))
  standing.sort()
  standing.dedup()
  expect listed(state).filter(line => not line.contains("none"))
    == standing.map(((attempt, step)) => "{step} {attempt} 1/1 complete")
}

test "steps that were lost between two attempts are incomplete" {
  var state = State()
  add_step(edit state, 1, 1)
  add_step(edit state, 2, 1_000_000_000_000_000)
  expect listed(state)[1] == "2-999999999999999 - none incomplete"
}

test "a long list says where to go on from" {
  var state = State()
  for step in 0..=max_listed_steps { add_step(edit state, 1, step) }

  expect listed(state)[max_listed_steps - 1..]
    == ["999 1 1/1 complete", "There are more, from 1000."]
  expect listed(state, from: 1000) == ["1000 1 1/1 complete"]
}

test "reports that disagree about the number of workers are listed alike in either order" {
  one = report.parse("report m31 1 0 0 2 m0 g0 10 10 0")
  other = report.parse("report m31 1 0 1 3 m0 g1 10 10 0")
  state = state_with(each([one, other], [other, one]), batch_size: 1)
  expect listed(state) == ["0 1 2/3 conflicting"]
}

test "a step lists its ten slowest workers with their paces, and ties by rank" {
  faults = [
    Fault { name: "w20", percent: 116 },
    Fault { name: "w21", percent: 115 },
    Fault { name: "w22", percent: 107 },
  ]
  state = state_with(Run { steps: 1, faults }.reports())
  rows = Reply.of(step(state, Scope { run: "m31", from: 0, to: 0 })).lines[3..]
  expect rows.map(row => row.cut(' ').0) == ["20", "21", "22", "0", "1", "2", "3", "4", "5", "6"]
  expect rows[0].ends_with(" slow") and rows[1].ends_with(" lagging")
  expect rows[2..].all(row => row.ends_with(" usual"))
}

type Tiny = Int where 0 <= it <= 2

// There are so few of these that they often repeat, complete or contradict one another.
data Sent { attempt: Tiny, step: Tiny, rank: Tiny, last_rank: Tiny, is_late: Bool }

fn Sent.report(self) -> Report {
  compute = if @is_late { 900 } else { 500 }
  Report {
    key: ("m31", @attempt, @step),
    rank: @rank,
    workers: max(@rank, @last_rank) + 1,
    timing: Timing { machine: "n{@rank}", region: "core", particles: 100, compute, wait: 5 },
  }
}

fn every_reply(state: State) -> List<Text> {
  var replies: List<Text> = [runs(state)]
  attempts: List<Number?> = [none, 0, 1, 2]
  for attempt in attempts {
    scope = Scope { run: "m31", attempt }
    replies.push(steps(state, scope) catch missing { Text(missing.name) })
    replies.push(summary.summarize(state, scope) catch missing { Text(missing.name) })
    for number in 0..=2 {
      one_step = Scope { ..scope, from: number, to: number }
      replies.push(step(state, one_step) catch missing { Text(missing.name) })
    }
  }

  replies
}

test "no reply depends on how reports were ordered, repeated or batched, even if they disagree" (
  sent: List<Sent>,
  seed: u32,
) {
  reports = sent.map(each => each.report())
  var rng = random.new(seed)
  var jumbled = reports + reports.filter(_ => rng.below(2) == 0)
  rng.shuffle(edit jumbled)

  expect every_reply(state_with(jumbled, batch_size: 1 + rng.below(8)))
    == every_reply(state_with(reports, batch_size: 1))
}
