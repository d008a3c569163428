import ./galaxy { Fault, Galaxy }

fn evidence_from(steps: [List<Timing>]) -> Evidence {
  var evidence = Evidence()
  for position, timings in steps { evidence.observe(position, timings) }

  evidence
}

// Returns everything that's blamed in any step.
fn blamed(galaxy: Galaxy) -> List<Text> {
  steps = galaxy.run()
  evidence = evidence_from(steps)
  var found = Set<Text>()
  for position, timings in steps {
    for at, cause in evidence.judge(position, timings).causes {
      match cause {
        :machine => found.add(timings[at].machine)
        :region => found.add(timings[at].region)
        :undecided => found.add("{timings[at].machine} or {timings[at].region}")
        :noise => {}
      }
    }
  }

  found.keys().sorted()
}

// Every arrangement in which work moves between machines.
fn moving(faults: List<Fault>, seed: u32 = 0) -> Galaxy {
  Galaxy {
    workers_per_machine: each(1, 4),
    workers_per_region: each(1, 2, 8),
    moves_every: each(1, 3, 10),
    machines: 24,
    faults,
    heavy_regions: ["r0"],
    noise_percent: 2,
    seed,
  }
}

test "a heavy load alone is blamed on nothing" {
  expect blamed(moving([])) == []
  expect blamed(Galaxy { heavy_regions: ["r3"] }) == []
}

test "slowness that stays on a machine is the machine's" {
  expect blamed(moving([Fault { name: "n5", percent: 150 }])) == ["n5"]
}

test "slowness that moves with a region is the region's" {
  expect blamed(moving([Fault { name: "r1", percent: 150 }])) == ["r1"]
}

test "a machine that turns slow partway through is found" {
  expect blamed(moving([Fault { name: "n5", percent: 150, from: 10, until: 30 }])) == ["n5"]
}

test "slowness that has never moved is undecided" {
  expect blamed(Galaxy { faults: [Fault { name: each("n5", "r5"), percent: 150 }] }) == ["n5 or r5"]
}

test "even if nothing moves, workers that share a machine or a region tell the two apart" {
  machine = Fault { name: "n5", percent: 150, period: each(1, 5) }
  region = Fault { name: "r1", percent: 200, period: each(1, 5) }
  galaxy = Galaxy {
    workers_per_machine: 4,
    workers_per_region: each(1, 8),
    faults: [machine, region],
  }

  expect blamed(galaxy) == ["n5", "r1"]
}

test "a costly region that passes over a slow machine is undecided only while it's there" {
  faults = [Fault { name: "n5", percent: 150 }, Fault { name: "r7", percent: 150 }]
  expect blamed(Galaxy { moves_every: 10, faults }) == ["n5", "n5 or r7", "r7"]
}

test "a machine that turns slow doesn't take the blame for a region that already was" {
  faults = [Fault { name: "n0", percent: 150, from: 20 }, Fault { name: "r1", percent: 200 }]
  expect blamed(Galaxy { workers_per_machine: 4, faults }) == ["n0", "n0 or r1", "r1"]
}

test "costly regions that keep coming back to a machine don't implicate it" {
  faults = [Fault { name: "r0", percent: 150 }, Fault { name: "r4", percent: 150 }]
  expect blamed(Galaxy { machines: 8, moves_every: 1, faults }) == ["r0", "r4"]
}

test "a machine that hovers around the limit doesn't pass for a few slow regions" (seed: u32) {
  faults = [Fault { name: "n5", percent: 113 }]
  found = blamed(Galaxy { workers_per_machine: 8, faults, noise_percent: 3, seed })
  expect found == ["n5"] or found == []
}

test "a hiccup is noise" {
  brief = Fault { name: "n5", percent: 900, from: 10, until: 14 }
  rare = Fault { name: "n5", percent: 900, period: 6 }
  expect blamed(Galaxy { workers_per_machine: each(1, 4), faults: [each(brief, rare)] }) == []
}

type Index = Int where 0 <= it < 48
type Few = Int where 1 <= it <= 4
type Stay = Int where 1 <= it <= 15
type Shift = Int where 1 <= it <= 8

// Neighboring workers, or neighboring regions, that are slow in every `period`th step.
data Patch { first: Index, size: Few, period: Few }

type Patches = List<Patch> where it.size <= 2

// Six machines of eight workers. Under half of the workers are ever slow, and all the work moves.
data Trouble { workers: Patches, regions: Patches, moves_every: Stay, moves_by: Shift, seed: u32 }

fn faults_in(patches: [Patch], prefix: Str) -> List<Fault> {
  patches.flat_map(patch => List.filled_by(patch.size, at => Fault {
    name: "{prefix}{(patch.first + at) % 48}",
    percent: 160,
    period: patch.period,
  }))
}

fn Trouble.galaxy(self) -> Galaxy {
  Galaxy {
    steps: 90,
    machines: 6,
    workers_per_machine: 8,
    moves_every: @moves_every,
    moves_by: @moves_by,
    faults: faults_in(@workers, "w") + faults_in(@regions, "r"),
    heavy_regions: ["r0"],
    noise_percent: 2,
    seed: @seed,
  }
}

fn Galaxy.has_fault(self, name: Str) -> Bool { @faults.any(fault => fault.name == name) }

test "whichever workers and regions are slow, no healthy one is blamed" (trouble: Trouble) {
  galaxy = trouble.galaxy()
  steps = galaxy.run()
  evidence = evidence_from(steps)
  for position, timings in steps {
    for rank, cause in evidence.judge(position, timings).causes {
      expect cause is not :machine or galaxy.has_fault("w{rank}")
      expect cause is not :region or galaxy.has_fault(timings[rank].region)
    }
  }
}

test "a worker's slowness is its machine's, if its regions run normally elsewhere" (
  trouble: Trouble,
) {
  galaxy = Trouble { ..trouble, regions: [] }.galaxy()
  steps = galaxy.run()
  is_slow = List.filled_by(48, rank => galaxy.has_fault("w{rank}"))
  var seen_elsewhere = Set<Name>()
  for timings in steps {
    for rank, timing in timings {
      if not is_slow[rank] { seen_elsewhere.add(timing.region) }
    }
  }

  evidence = evidence_from(steps)
  for position, timings in steps {
    verdict = evidence.judge(position, timings)
    for rank, timing in timings {
      if verdict.fit.pace(timing) is :slow
          and steps.any(step => seen_elsewhere.has(step[rank].region)) {
        expect verdict.causes[rank] is :machine
      }
    }
  }
}
