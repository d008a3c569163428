import ./made_up { Fault, Run, plain, slow, verdicts_on }

// Returns everything that's blamed in any step.
fn blamed(run: Run) -> List<Text> {
  steps = run.timings()
  verdicts = verdicts_on(steps)
  var found = Set<Text>()
  for position, timings in steps {
    for at, cause in verdicts[position].causes {
      match cause {
        :machine => found.add(timings[at].machine)
        :region => found.add(timings[at].region)
        :undecided => found.add("{timings[at].machine} or {timings[at].region}")
        :noise => {}
      }
    }
  }

  found.keys().sorted()
}

// Every arrangement in which work moves between machines.
fn moving(faults: List<Fault>, seed: u32 = 0) -> Run {
  Run {
    ..plain,
    workers_per_machine: each(1, 4),
    workers_per_region: each(1, 2, 8),
    moves_every: each(1, 3, 10),
    machines: 24,
    faults,
    heavy: ["g0"],
    jitter: :whole(2),
    seed,
  }
}

test "a heavy load alone is blamed on nothing" {
  expect blamed(moving([])) == []
  expect blamed(Run { ..plain, heavy: ["g3"] }) == []
}

test "slowness that stays on a machine is the machine's" {
  expect blamed(moving([Fault { name: "m5", percent: 150 }])) == ["m5"]
}

test "slowness that moves with a region is the region's" {
  expect blamed(moving([Fault { name: "g1", percent: 150 }])) == ["g1"]
}

test "a machine that turns slow partway through is found" {
  expect blamed(moving([Fault { name: "m5", percent: 150, from: 10, to: 29 }])) == ["m5"]
}

test "slowness that has never moved is undecided" {
  expect blamed(Run { ..plain, faults: [Fault { name: each("m5", "g5"), percent: 150 }] })
    == ["m5 or g5"]
}

test "even if nothing moves, workers that share a machine or a region tell the two apart" {
  machine = Fault { name: "m5", percent: 150, period: each(1, 5) }
  region = Fault { name: "g1", percent: 200, period: each(1, 5) }
  run = Run {
    ..plain,
    workers_per_machine: 4,
    workers_per_region: each(1, 8),
    faults: [machine, region],
  }

  expect blamed(run) == ["g1", "m5"]
}

test "a costly region that passes over a slow machine is undecided only while it's there" {
  faults = [Fault { name: "m5", percent: 150 }, Fault { name: "g7", percent: 150 }]
  expect blamed(Run { ..plain, moves_every: 10, faults }) == ["g7", "m5", "m5 or g7"]
}

test "a machine that turns slow doesn't take the blame for a region that already was" {
  faults = [Fault { name: "m0", percent: 150, from: 20 }, Fault { name: "g1", percent: 200 }]
  expect blamed(Run { ..plain, workers_per_machine: 4, faults }) == ["g1", "m0", "m0 or g1"]
}

test "costly regions that keep coming back to a machine don't implicate it" {
  faults = [Fault { name: "g0", percent: 150 }, Fault { name: "g4", percent: 150 }]
  expect blamed(Run { ..plain, machines: 8, moves_every: 1, faults }) == ["g0", "g4"]
}

test "a machine that hovers around the limit doesn't pass for a few slow regions" (seed: u32) {
  faults = [Fault { name: "m5", percent: 113 }]
  found = blamed(Run { ..plain, workers_per_machine: 8, faults, jitter: :whole(3), seed })
  expect found == ["m5"] or found == []
}

test "a hiccup is noise" {
  brief = Fault { name: "m5", percent: 900, from: 10, to: 13 }
  rare = Fault { name: "m5", percent: 900, period: 6 }
  expect blamed(Run { ..plain, workers_per_machine: each(1, 4), faults: [each(brief, rare)] }) == []
}

type Index = Int where 0 <= it < 48
type Few = Int where 1 <= it <= 4
type Stay = Int where 1 <= it <= 15
type Shift = Int where 1 <= it <= 8

// Neighboring workers, or neighboring regions, that are slow in every `period`th step.
data Patch { first: Index, size: Few, period: Few }

type Patches = List<Patch> where it.size <= 2

// Six machines of eight workers. Under half of the workers are ever slow, and all the work moves.
data Trouble { workers: Patches, regions: Patches, moves_every: Stay, moves_by: Shift, seed: u32 }

fn faults_in(patches: [Patch], prefix: Str) -> List<Fault> {
  patches.flat_map(patch => List.filled_by(patch.size, at => Fault {
    name: "{prefix}{(patch.first + at) % 48}",
    percent: 160,
    period: patch.period,
  }))
}

fn Trouble.run(self) -> Run {
  Run {
    ..plain,
    steps: 90,
    machines: 6,
    workers_per_machine: 8,
    moves_every: @moves_every,
    moves_by: @moves_by,
    faults: faults_in(@workers, "w") + faults_in(@regions, "g"),
    heavy: ["g0"],
    jitter: :whole(2),
    seed: @seed,
  }
}

fn Run.has_fault(self, name: Str) -> Bool { @faults.any(fault => fault.name == name) }

fn expect_nothing_healthy_blamed(trouble: Trouble) {
  run = trouble.run()
  steps = run.timings()
  verdicts = verdicts_on(steps)
  for position, timings in steps {
    verdict = verdicts[position]
    for rank, cause in verdict.causes {
      if cause is :machine and not run.has_fault("w{rank}") {
        // A machine answers for all of its workers when three quarters of them are behind.
        neighbors = timings.filter(each => each.machine == timings[rank].machine)
        expect neighbors.count(each => verdict.fit.pace(each) is not :usual) >= 6
        expect List.filled_by(8, at => "w{rank / 8 * 8 + at}").any(name => run.has_fault(name))
      }

      expect cause is not :region or run.has_fault(timings[rank].region)
    }
  }
}

test "whichever workers and regions are slow, no healthy one is blamed" (trouble: Trouble) {
  expect_nothing_healthy_blamed(trouble)
}

test "costly regions and slow workers can together make up most of a machine" {
  expect_nothing_healthy_blamed(Trouble {
    workers: [Patch { first: 0, size: 4, period: 1 }],
    regions: [Patch { first: 0, size: 1, period: 2 }, Patch { first: 1, size: 3, period: 1 }],
    moves_every: 1,
    moves_by: 1,
    seed: 0,
  })
}

// Whether one of the regions that a worker was slow with kept the usual pace while it was slow.
fn has_control(steps: [List<Timing>], paces: [List<fit.Pace>], rank: Int) -> Bool {
  slow_steps = List.filled_by(steps.size, step => step).filter(step => paces[step][rank] is :slow)
  regions = Set.of(slow_steps.map(step => steps[step][rank].region))
  for step in slow_steps {
    for other, timing in steps[step] {
      if paces[step][other] is :usual and regions.has(timing.region) { return true }
    }
  }

  false
}

test "a worker's slowness is its machine's, if its regions run normally elsewhere" (
  trouble: Trouble,
) {
  steps = Trouble { ..trouble, regions: [] }.run().timings()
  verdicts = verdicts_on(steps)
  paces = List.filled_by(steps.size, step => steps[step].map(each => verdicts[step].fit.pace(each)))
  for rank in 0..48 {
    if not has_control(steps, paces, rank) { continue }
    for step, verdict in verdicts {
      expect (verdict.causes[rank] is :machine) == (paces[step][rank] is :slow)
    }
  }
}

// Machine m1 has the workers w8 to w15.
fn eight_to_a_machine(faults: List<Fault>, moves_by: Int = 8, moves_every: Int = 10) -> Run {
  Run { ..plain, machines: 6, workers_per_machine: 8, moves_every, moves_by, faults }
}

test "a region that goes from one slow worker or machine to another isn't costly" {
  expect blamed(eight_to_a_machine(slow(["w8", "w9", "w10", "w11"]), moves_by: 1)) == ["m1"]
  expect blamed(eight_to_a_machine(slow(["w8", each("w16", "m2")]))) == ["m1", "m2"]
}

test "a worker that's given one costly region after another isn't slow" {
  from = each(0, 5)
  expect blamed(eight_to_a_machine(slow(["g8", "g16"], from: from))) == ["g16", "g8"]
  expect blamed(eight_to_a_machine(slow(["g4", "g5", "g6", "g7"], from: from), moves_by: 1))
    == ["g4", "g5", "g6", "g7"]
}

test "a costly region that passes over a slow worker is undecided only while it's there" {
  expect blamed(eight_to_a_machine(slow(["w8", "g16"]))) == ["g16", "m1", "m1 or g16"]
}

// g0 has all of m0 and m1.
test "a slow machine doesn't show what a region costs on another" {
  faults = [
    Fault { name: "m0", percent: 400, from: 15, to: 46 },
    Fault { name: "m1", percent: 200, to: 35, period: 2 },
  ]
  run = eight_to_a_machine(faults, moves_by: 1, moves_every: 40)
  expect blamed(Run { ..run, steps: 80, workers_per_region: 16 }) == ["m0", "m1", "m1 or g0"]
}

test "a healthy region isn't costly for passing through slow workers between two costly ones" {
  faults = slow(["w0", "w1"], period: 2) + slow(["g0", "g2"])
  found = blamed(Run { ..eight_to_a_machine(faults, moves_by: 1, moves_every: 5), steps: 90 })
  expect found == ["g0", "g2", "m0", "m0 or g1"]
}

test "a healthy region isn't costly where costly ones hide most of a worker's slowness" {
  faults = slow(["w0", "w1"], period: 3) + slow(["g1", "g2"], period: 2) + slow(["g4", "g5", "g6"])
  found = blamed(Run { ..eight_to_a_machine(faults, moves_by: 1, moves_every: 12), steps: 90 })
  expect found.filter(name => name.starts_with("g")) == ["g1", "g2", "g4", "g5", "g6"]
}

test "a region isn't costly if each worker that it was slow on was slow just as often" {
  faults = slow(["w3", "w4", "w5"], period: 2) + slow(["g3", "g4", "g5", "g8", "g9"])
  found = blamed(Run { ..eight_to_a_machine(faults, moves_by: 1, moves_every: 15), steps: 90 })
  expect found.filter(name => name.starts_with("g")) == ["g3", "g4", "g5", "g8", "g9"]
}

test "steps that one slow worker explains don't help a region to outweigh the others" {
  faults = slow(["w0", "w1", "w2"], period: 3)
    + slow(["w0"], period: 2)
    + slow(["g0", "g1", "g2", "g3", "g4", "g5"])
  found = blamed(Run { ..eight_to_a_machine(faults, moves_by: 1, moves_every: 12), steps: 90 })
  expect not found.has("g6")
}

test "a worker takes five slow steps to blame, however they fall among its regions" {
  lasting = Fault { name: "w8", percent: 160, from: each(0, 6), to: each(10, 19) }
  expect blamed(eight_to_a_machine([lasting])) == ["m1"]

  brief = Fault { name: "w8", percent: 900, from: 8, to: 11 }
  rare = Fault { name: "w8", percent: 900, period: 6 }
  slight = Fault { name: "w8", percent: 115 }
  expect blamed(eight_to_a_machine([each(brief, rare, slight)])) == []
  expect blamed(eight_to_a_machine([rare, slight])) == []
}

test "a worker that turns slow again with another region is to blame" {
  faults = [0, 20].map(from => Fault { name: "w8", percent: 160, from, to: from + 9 })
  expect blamed(eight_to_a_machine(faults)) == ["m1"]
}

test "a hiccup just after a move doesn't change who is blamed" {
  hiccups = ["w0", "w8"].map(name => Fault { name, percent: 160, from: 10, to: 11 })
  expect blamed(eight_to_a_machine(slow(["w8"]) + hiccups)) == ["m1"]
  expect blamed(eight_to_a_machine(slow(["g8"]) + hiccups)) == ["g8"]
}

test "regions that only ever move among slow workers are undecided" {
  expect blamed(eight_to_a_machine(slow(["w0", "w24"], from: each(0, 10)), moves_by: 24))
    == ["m0 or g0", "m0 or g24", "m3 or g0", "m3 or g24"]
}

// Whenever w24 is slow it has g0 or g24, and the other one is on w0.
test "a worker is undecided if its regions were slow whenever it was" {
  faults = slow(["w0"]) + slow(["w24"], period: 4)
  expect blamed(eight_to_a_machine(faults, moves_by: 6, moves_every: 1))
    == ["m0", "m3 or g0", "m3 or g24"]
}

test "one slow worker doesn't settle a doubt about another on its machine" {
  faults = slow(["w0"]) + slow(["g1", "g25"], period: 3)
  expect blamed(eight_to_a_machine(faults, moves_every: 1))
    == ["m0", "m0 or g1", "m0 or g25", "m3 or g1", "m3 or g25"]
}

test "a costly region's pauses don't show that its worker is at fault" {
  (others, moves_every) = each(
    (slow(["g3", "g4"]) + slow(["g0", "g1", "g2"], period: 2), 14),
    (slow(["w4"]) + slow(["g4", "g5"], period: 2) + slow(["g2", "g3"], period: 3), 13),
  )
  faults = slow(["w1", "w2", "w3"]) + others
  steps =
    Run { ..eight_to_a_machine(faults, moves_by: 1, moves_every: moves_every), steps: 90 }.timings()
  for verdict in verdicts_on(steps) {
    expect verdict.causes[0] is not :machine and not verdict.causes[5..].has(:machine)
  }
}

test "workers that hover around the limit don't pass for costly regions" (seed: u32) {
  run = eight_to_a_machine(slow(["w8", "w9"], percent: 116), moves_by: each(1, 8))
  found = blamed(Run { ..run, steps: 60, jitter: :whole(3), seed })
  expect found.all(name => name.starts_with("m1"))
}

// g3 is on w3 for ten steps, and then on w1. Later w3 is slow for ten more, or only for nine.
test "a region isn't costly for passing through a worker that's just as slow again later" {
  early = Fault { name: "w3", percent: 160, to: 9 }
  (to, expected) = each((35, "m0 or g3"), (34, "g3"))
  later = Fault { name: "w3", percent: 160, from: 26, to }
  hiccup = Fault { name: "g3", percent: each(100, 160), from: 39 }
  faults = slow(["w1"], from: 12, period: 3) + [early, later, hiccup]
  expect blamed(eight_to_a_machine(faults, moves_by: 2)).filter(name => name.ends_with("g3"))
    == [expected]
}

test "a costly region is still found in a long run in which every worker has bad spells" {
  var faults = slow(["g0"])
  for spell in 0..36 {
    faults.push(Fault { name: "w{spell % 12}", percent: 160, from: 4 * spell, to: 4 * spell + 5 })
  }

  expect blamed(Run { ..plain, steps: 150, moves_every: 1, faults }).has("g0")
}
