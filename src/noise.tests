import random
import ./made_up { Fault, Job, Run, plain, state_with, step_reports }
import ./noise_model
import ./replies { noise_of, summary_of, whole_run }
import ./report { Report, Timing }

// At step 100, rank 8 hands g8 to rank 0, and takes g16.
fn with_one_move(faults: List<Fault>) -> Run { Run { steps: 200, moves_every: 100, faults } }

fn flare(name: Str) -> Fault { Fault { name, percent: 400, period: 10 } }

// Returns the rows of the table, and then the last line.
fn rows_of(reports: [Report], scope: Scope = whole_run) -> List<Text> {
  reply = noise_of(reports, scope)
  reply.rows() + reply.section(2)
}

test "a machine that flares in every tenth step is a suspect" {
  expect explain(state_with(with_one_move([flare("m1")]).reports()), whole_run) == """
    Run m31, steps 0-199: 200 complete, 0 incomplete. Only complete steps count below.

    suspect   kind       waiting   share  steps  first  last  every    saving
    m1        machine  24.00 min  100.0%     20      0   190     10  1.00 min
    the rest  -              0 s    0.0%

    Curing every suspect would save 1.00 min, or 23.1% of the run time.

    """
}

test "five flares make a suspect, and four don't" {
  reports = with_one_move([flare("m1")]).reports()
  expect rows_of(reports, Scope { ..whole_run, to: 39 })
    == ["the rest - 4.80 min 100.0%", "No suspect stands out."]
  expect rows_of(reports, Scope { ..whole_run, to: 40 })[..2]
    == ["m1 machine 6.00 min 100.0% 5 0 40 10 15.00 s", "the rest - 0 s 0.0%"]
}

test "a machine that steadily lags is a suspect, and one that's only 7% over isn't" {
  expect rows_of(with_one_move([Fault { name: "m1", percent: 112, from: 50 }]).reports())[..2]
    == ["m1 machine 7.20 min 100.0% 150 50 199 1 18.00 s", "the rest - 0 s 0.0%"]
  expect rows_of(with_one_move([Fault { name: "m1", percent: 107, from: 50 }]).reports())
    == ["the rest - 4.20 min 100.0%", "No suspect stands out."]
}

test "one worker's flares are its machine's, or are undecided if its region never moves" {
  expect rows_of(with_one_move([flare("w8")]).reports())[..2]
    == ["m1 machine 31.00 min 100.0% 20 0 190 10 1.00 min", "the rest - 0 s 0.0%"]
  expect rows_of(Run { ..with_one_move([flare("w8")]), moves_every: 200 }.reports())[..2]
    == ["m1 or g8 undecided 31.00 min 100.0% 20 0 190 10 1.00 min", "the rest - 0 s 0.0%"]
}

test "flares that follow two regions are theirs, and only curing both saves time" {
  expect rows_of(with_one_move([flare("g8"), flare("g9")]).reports()) == [
    "g8 region 15.00 min 50.0% 20 0 190 10 0 s",
    "g9 region 15.00 min 50.0% 20 0 190 10 0 s",
    "the rest - 0 s 0.0%",
    "Curing every suspect would save 1.00 min, or 23.1% of the run time.",
  ]
}

test "a machine whose load flares with its time isn't a suspect" {
  var reports = with_one_move([flare("m1")]).reports()
  for edit each in reports { each.timing.particles = each.timing.compute / 1000 }

  expect rows_of(reports) == ["the rest - 0 s 0.0%", "No suspect stands out."]
}

test "no machine is a suspect if they all flare in turn" {
  faults = [0, 1, 2, 3].map(at => Fault { name: "m{at}", percent: 400, from: 2 * at, period: 8 })
  expect rows_of(with_one_move(faults).reports())
    == ["the rest - 2.00 h 100.0%", "No suspect stands out."]
}

test "incomplete and abandoned steps don't count toward a suspect" {
  first = with_one_move([flare("m1")]).reports().filter(each => each.key.2 != 50 or each.rank != 0)
  var second = with_one_move([]).reports().filter(each => each.key.2 >= 150)
  for edit each in second { each.key.1 = 2 }

  expect noise_of(first + second).lines[..2] == [
    "Run m31, steps 0-199: 199 complete, 1 incomplete. Only complete steps count below.",
    "Steps abandoned by a restart, and left out: 50",
  ]
  expect rows_of(first + second)[0] == "m1 machine 16.80 min 100.0% 14 0 140 10 42.00 s"
  expect rows_of(first + second, Scope { ..whole_run, attempt: 1 })[0]
    == "m1 machine 22.80 min 100.0% 19 0 190 10 57.00 s"
}

test "a summary with no straggler points to the first suspect instead, if there is one" {
  reports = with_one_move([flare("m1")]).reports()
  lines = summary_of(reports).lines
  expect lines[3..6]
    == ["", "The noise hides suspects, led by m1 with 100.0% of the waiting. Ask noise.", ""]
  expect lines.has("noise 24.00 min 100.0%")
  expect summary_of(reports, Scope { ..whole_run, to: 39 }).lines[3..6]
    == ["", "No straggler stands out.", ""]
}

test "a machine can be a straggler for its spell, and a suspect for its flares" {
  spell = [Fault { name: "m1", percent: 200, to: 49 }]
  reports = with_one_move(spell + [Fault { ..flare("m1"), from: 100 }]).reports()
  lines = summary_of(reports).lines
  expect lines[5].starts_with("m1 slow machine 20.00 min ")
  expect lines[6..8]
    == ["The noise hides suspects, led by m1 with 37.5% of the waiting. Ask noise.", ""]
  expect rows_of(reports)[..2]
    == ["m1 machine 12.00 min 37.5% 10 100 190 10 30.00 s", "the rest - 0 s 0.0%"]
}

test "the line about the noise follows the count of the stragglers that were cut" {
  faults = List.filled_by(22, at => Fault { name: "w{3 * at}", percent: 200 }) + [flare("w1")]
  expect summary_of(Run { steps: 50, machines: 8, moves_every: 50, faults }.reports()).lines[25..28]
    == [
      "and 2 more",
      "The noise hides suspects, led by m0 or g1 with 23.4% of the waiting. Ask noise.",
      "",
    ]
}

// A worker, a machine or a region that's slow now and then, or only a little.
fn draw_fault(edit rng: random.Rng) -> Fault {
  name = "{["w", "m", "g"][rng.below(3)]}{rng.below(3)}"
  percent = [112, 150, 300, 400][rng.below(4)]
  start = rng.below(20)
  period = [1, 6, 6, 7, 8][rng.below(5)]
  Fault { name, percent, from: start.round_up(period), period }
}

// Returns the steps that weren't lost, each with its number.
fn draw_run(seed: u32) -> List<(Int, List<Timing>)> {
  var rng = random.new(seed), steps = List<(Int, List<Timing>)>()
  run = Run {
    ..plain,
    steps: 60 + rng.below(140),
    machines: 4 + rng.below(20),
    workers_per_machine: 1 + rng.below(3),
    workers_per_region: 1 + rng.below(2),
    moves_every: [1, 5, 20, 50, 1000][rng.below(5)],
    moves_by: 1 + rng.below(3),
    faults: List.filled_by(1 + rng.below(6), _ => draw_fault(edit rng)),
    heavy: ["g{rng.below(20)}"],
    jitter: :whole(rng.below(11)),
    seed,
  }

  replaced_from = rng.below(200)
  for number, timings in run.timings() {
    if rng.below(20) == 0 { continue }
    steps.push(
      (
        number,
        timings.map(each => {
          if number >= replaced_from and each.machine == "m1" {
            Timing { ..each, machine: "spare" }
          } else {
            each
          }
        }),
      )
    )
  }

  steps
}

test "any run gets the plain version's rows, and each name in them had excess in five steps" (
  seed: u32,
) {
  set_time_limit(120s)
  steps = draw_run(seed)
  reports = steps.flat_map(((number, timings)) => step_reports(number, timings))
  judged = noise_model.judge(steps)
  rows = rows_of(reports)
  expect rows == noise_model.expected_rows(judged)

  for name in Set.of(
    judged.map(each => each.timing.machine) + judged.map(each => each.timing.region)
  ) {
    if not rows.any(row => row.words().has(name)) { continue }
    own = judged.filter(
      each => each.excess > 0 and (each.timing.machine == name or each.timing.region == name)
    )
    expect Set.of(own.map(each => each.step)).size >= 5
  }
}

test "twenty rows are listed, with ties by name, and the others stay uncured in the rest" {
  faults = List.filled_by(22, rank => flare("w{rank}"))
  run = Run { steps: 200, machines: 110, workers_per_machine: 1, moves_every: 200, faults }
  rows = rows_of(run.reports())
  expect rows[..3].map(row => row.cut(' ').0) == ["m0", "m1", "m10"]
  expect rows[19..] == [
    "m7 or g7 undecided 4.00 min 4.5% 20 0 190 10 0 s",
    "the rest - 8.00 min 9.1%",
    "Curing every suspect would save 0 s, or 0.0% of the run time.",
  ]
}

// Rank 8 causes 31 min of waiting.
test "a row is only listed if it caused some waiting, and at least 0.5% of it" {
  var reports = with_one_move([flare("w8")]).reports()
  reports[0].timing.wait += 199 * 31 * 60_000_000
  expect rows_of(reports)[0].starts_with("m1 machine 31.00 min 0.5% ")

  reports[0].timing.wait += 1
  expect rows_of(reports) == ["the rest - 31.00 min 0.5%", "No suspect stands out."]
  expect summary_of(reports).lines.has("No straggler stands out.")

  for edit each in reports { each.timing.wait = 0 }

  expect rows_of(reports) == ["the rest - 0 s -", "No suspect stands out."]
}

test "a machine is listed before a region that ties with it, even in name" {
  var reports = with_one_move([flare("g8"), flare("w24")]).reports()
  for edit each in reports {
    if each.timing.region == "g8" { each.timing.region = "m3" }
  }

  expect rows_of(reports)[..2]
    == ["m3 machine 15.00 min 50.0% 20 0 190 10 0 s", "m3 region 15.00 min 50.0% 20 0 190 10 0 s"]
}

// Rank 8 has g8 in every fortieth step.
test "what a suspect machine shares with a suspect region is undecided" {
  following_g8 =
    [1, 2, 3].map(turn => Fault { name: "g8", percent: 400, from: 10 * turn, period: 40 })
  expect rows_of(Run { steps: 160, faults: following_g8 + [flare("w8")] }.reports())[..4] == [
    "g8 region 9.00 min 37.2% 12 10 150 10 0 s",
    "m1 machine 9.00 min 37.2% 12 10 150 10 0 s",
    "m1 or g8 undecided 6.20 min 25.6% 4 0 120 40 12.00 s",
    "the rest - 0 s 0.0%",
  ]
}

test "a step is bad if it has a quarter of the fifth worst's excess, however bad the first four are" {
  (ms, columns) = each((1750, " 21 0 197 10 "), (1749, " 20 0 190 10 "))
  run = Run {
    steps: 200,
    faults: [Fault { ..flare("w8"), percent: 9000, to: 30 }, Fault { ..flare("w8"), from: 40 }],
  }

  reports = run.reports_with((step, rank) => Job {
    region: run.region_of(step, rank),
    micros: 1000 * (if (step, rank) == (197, 8) { ms } else { 1000 }),
  })

  expect rows_of(reports)[0].contains(columns)
}
