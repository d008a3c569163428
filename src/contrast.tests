import random
import ./blame { Verdict }
import ./excess { ExcessLog }
import ./fit { Fit }
import ./report { Timing }
import ./waiting { Share }

// A report that took `excess` microseconds over its usual cost.
data Sent { region: Int = 0, usual: Int = 100, excess: Int = 0 }

fn log_of(steps: [List<Sent>]) -> ExcessLog {
  one_micro_each = Fit { base: 0, slope: 1_000_000, median_rate: 1_000_000, median_load: 1 }
  var log = ExcessLog()
  for number, step in steps {
    timings = step.map(each => Timing {
      machine: "m0",
      region: "g{each.region}",
      particles: each.usual,
      compute: each.usual + each.excess,
      wait: 0,
    })

    verdict = Verdict { fit: one_micro_each, causes: step.map(_ => blame.Cause.noise) }
    log.add_step(number, timings, verdict, step.map(_ => Share { load: 0, overrun: 0 }))
  }

  log
}

fn first_worker(log: ExcessLog) -> List<Entry> {
  log.machines.value_at(0).entries.filter(each => each.rank == 0)
}

fn first_stands_out(steps: [List<Sent>]) -> Bool {
  log = log_of(steps)
  stand_out(first_worker(log), log.total)
}

test "five steps with excess can stand out, and four can't, however bad" {
  expect first_stands_out(List.filled(5, [Sent { excess: 8 }, Sent {}]))
  expect not first_stands_out(List.filled(4, [Sent { excess: 9000 }, Sent {}]))
}

// Half of the first worker's steps count, which is 30% of its computing. The other's share is 10%.
test "to stand out, reports need over three times the others' share of excess" {
  other = Sent { usual: 900, excess: 100 }
  expect not first_stands_out(List.filled(8, [Sent { usual: 400, excess: 600 }, other]))
  expect first_stands_out(List.filled(8, [Sent { usual: 399, excess: 600 }, other]))
}

test "with no other computing, nothing stands out" {
  expect not first_stands_out(List.filled(9, [Sent { excess: 300 }, Sent { usual: 0 }]))
}

// The rule as README.md words it, for the first worker of two.
fn stands_out_without(region: Int?, steps: [List<Sent>]) -> Bool {
  firsts = steps.map(step => step[0])
  own = firsts.filter(each => region != each.region)
  others = firsts.filter(each => region == each.region) + steps.map(step => step[1])
  amounts = own.map(each => each.excess).sorted()
  (amounts.sum() - amounts.last_items(4).sum()) * others.sum(each => each.usual + each.excess)
    > 3 * others.sum(each => each.excess) * own.sum(each => each.usual + each.excess)
}

test "leaving out each partner gives the same answer as counting afresh without it" (seed: u32) {
  var rng = random.new(seed)
  regions = 1 + rng.below(12)
  steps = List.filled_by(5 + rng.below(25), _ => {
    step: List<Sent> = [
      Sent { region: rng.below(regions), excess: [0, 10, 50, 90, 400][rng.below(5)] },
      Sent { usual: 1000, excess: if rng.below(6) == 0 { 200 } else { 0 } },
    ]
    step
  })

  log = log_of(steps)
  expect stand_out(first_worker(log), log.total) == stands_out_without(none, steps)
  expect stand_out_beyond_any(first_worker(log), log.total, place => place.region)
    == (stands_out_without(none, steps)
      and steps.all(step => stands_out_without(step[0].region, steps)))
}

test "totals whose product is too large for an i128 can still be compared" {
  huge = i128(1_000_000_000_000) * 1_000_000_000_000
  total = Tally { compute: 18 * huge, excess: 4 * huge }
  expect not might_stand_out(Tally { compute: 9 * huge, excess: 3 * huge }, total)
  expect might_stand_out(Tally { compute: 9 * huge, excess: 3 * huge + 1 }, total)
}
