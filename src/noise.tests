import ./cluster { Cluster, Late }
import ./report { Report }

const whole_run: Scope = Scope { run: "m31" }

// At step 100, rank 8 hands g8 to rank 0, and takes g16.
fn with_late(late: List<Late>) -> Cluster { Cluster { steps: 200, moves_every: 100, late } }

fn flare(rank: Int) -> Late { Late { rank, ms: 4000, period: 10 } }

// The same for this rank and the next seven.
fn whole_machine(first: Late) -> List<Late> {
  List.filled_by(8, at => Late { ..first, rank: first.rank + at })
}

fn state_with(reports: [Report]) -> State {
  var state = State()
  for key, together in reports.group_by(each => each.key) { expect state.record(key, together) }

  state
}

// Leaves one space between columns.
fn lines_of(reply: Str) -> List<Text> { reply.lines().map(line => line.words().list().join(" ")) }

// Returns the rows of the table, and then the last line.
fn rows_of(reports: [Report], scope: Scope = whole_run) -> List<Text> {
  lines = lines_of(explain(state_with(reports), scope))
  sections = lines.split_where(line => line.is_empty()).list()
  sections[1][1..] + sections[2]
}

test "a machine that flares in every tenth step is a suspect" {
  expect explain(state_with(with_late(whole_machine(flare(8))).reports()), whole_run) == """
    Run m31, steps 0-199: 200 complete, 0 incomplete. Only complete steps count below.

    suspect   kind       waiting   share  steps  first  last  every    saving
    m1        machine  24.00 min  100.0%     20      0   190     10  1.00 min
    the rest  -              0 s    0.0%

    Curing every suspect would save 1.00 min, or 23.1% of the run time.

    """
}

test "five flares make a suspect, and four don't" {
  reports = with_late(whole_machine(flare(8))).reports()
  expect rows_of(reports, Scope { ..whole_run, to: 39 })
    == ["the rest - 4.80 min 100.0%", "No suspect stands out."]
  expect rows_of(reports, Scope { ..whole_run, to: 40 })[..2]
    == ["m1 machine 6.00 min 100.0% 5 0 40 10 15.00 s", "the rest - 0 s 0.0%"]
}

test "a machine that steadily lags is a suspect, and one that's only 7% over isn't" {
  expect rows_of(with_late(whole_machine(Late { rank: 8, ms: 1120, from: 50 })).reports())[..2]
    == ["m1 machine 7.20 min 100.0% 150 50 199 1 18.00 s", "the rest - 0 s 0.0%"]
  expect rows_of(with_late(whole_machine(Late { rank: 8, ms: 1070, from: 50 })).reports())
    == ["the rest - 4.20 min 100.0%", "No suspect stands out."]
}

test "one worker's flares are its machine's, or are undecided if its region never moves" {
  expect rows_of(with_late([flare(8)]).reports())[..2]
    == ["m1 machine 31.00 min 100.0% 20 0 190 10 1.00 min", "the rest - 0 s 0.0%"]
  expect rows_of(Cluster { ..with_late([flare(8)]), moves_every: 200 }.reports())[..2]
    == ["m1 or g8 undecided 31.00 min 100.0% 20 0 190 10 1.00 min", "the rest - 0 s 0.0%"]
}

fn region_flares(region: Int) -> List<Late> {
  [Late { ..flare(region), to: 99 }, Late { ..flare(region - 8), from: 100 }]
}

test "flares that follow two regions are theirs, and only curing both saves time" {
  expect rows_of(with_late(region_flares(8) + region_flares(9)).reports()) == [
    "g8 region 15.00 min 50.0% 20 0 190 10 0 s",
    "g9 region 15.00 min 50.0% 20 0 190 10 0 s",
    "the rest - 0 s 0.0%",
    "Curing every suspect would save 1.00 min, or 23.1% of the run time.",
  ]
}

test "a machine whose load flares with its time isn't a suspect" {
  var reports = with_late(whole_machine(flare(8))).reports()
  for edit each in reports { each.timing.particles = each.timing.compute / 1000 }

  expect rows_of(reports) == ["the rest - 0 s 0.0%", "No suspect stands out."]
}

test "nor is any machine, if they all flare in turn" {
  late = [0, 1, 2, 3].flat_map(k => whole_machine(Late {
    rank: 8 * k,
    ms: 4000,
    from: 2 * k,
    period: 8,
  }))

  expect rows_of(with_late(late).reports())
    == ["the rest - 2.00 h 100.0%", "No suspect stands out."]
}

test "incomplete and abandoned steps don't count" {
  first =
    with_late(whole_machine(flare(8))).reports().filter(each => each.key.2 != 50 or each.rank != 0)
  var second = with_late([]).reports().filter(each => each.key.2 >= 150)
  for edit each in second { each.key.1 = 2 }

  expect lines_of(explain(state_with(first + second), whole_run))[..2] == [
    "Run m31, steps 0-199: 199 complete, 1 incomplete. Only complete steps count below.",
    "Steps abandoned by a restart, and left out: 50",
  ]
  expect rows_of(first + second)[0] == "m1 machine 16.80 min 100.0% 14 0 140 10 42.00 s"
  expect rows_of(first + second, Scope { ..whole_run, attempt: 1 })[0]
    == "m1 machine 22.80 min 100.0% 19 0 190 10 57.00 s"
}

fn summary_of(reports: [Report], scope: Scope = whole_run) -> List<Text> {
  lines_of(summary.summarize(state_with(reports), scope))
}

test "a summary with no straggler points to the first suspect instead, if there is one" {
  reports = with_late(whole_machine(flare(8))).reports()
  lines = summary_of(reports)
  expect lines[3..6]
    == ["", "The noise hides suspects, led by m1 with 100.0% of the waiting. Ask noise.", ""]
  expect lines.has("noise 24.00 min 100.0%")
  expect summary_of(reports, Scope { ..whole_run, to: 39 })[3..6]
    == ["", "No straggler stands out.", ""]
}

test "a machine can be a straggler for its spell, and a suspect for its flares" {
  spell = whole_machine(Late { rank: 8, ms: 2000, to: 49 })
  reports = with_late(spell + whole_machine(Late { ..flare(8), from: 100 })).reports()
  lines = summary_of(reports)
  expect lines[5].starts_with("m1 slow machine 20.00 min ")
  expect lines[6..8]
    == ["The noise hides suspects, led by m1 with 37.5% of the waiting. Ask noise.", ""]
  expect rows_of(reports)[..2]
    == ["m1 machine 12.00 min 37.5% 10 100 190 10 30.00 s", "the rest - 0 s 0.0%"]
}

test "the line about the noise follows the count of the stragglers that were cut" {
  late = List.filled_by(22, at => Late { rank: 3 * at, ms: 2000 }) + [flare(1)]
  expect summary_of(Cluster { steps: 50, workers: 64, moves_every: 50, late }.reports())[25..28]
    == [
      "and 2 more",
      "The noise hides suspects, led by m0 or g1 with 23.4% of the waiting. Ask noise.",
      "",
    ]
}
