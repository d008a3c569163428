// Estimates how much sooner a step would have ended. A step lasts as long as its slowest worker, so
// each estimate works out every worker's new time, and takes the longest.
import ./blame { Cause, Verdict }
import ./fit { Fit }
import ./report { Timing }

// Microseconds of elapsed time. Each is for one remedy by itself, so they don't add up.
pub data Savings {
  rebalancing: i128 = 0,  // if the work were spread evenly over the same machines
  replacing: i128 = 0,    // if the slow machines kept the usual pace
  limit: i128 = 0,        // if the same computing were shared so that all finished together
}

pub fn Savings.add(edit self, step: Savings) {
  @rebalancing += step.rebalancing
  @replacing += step.replacing
  @limit += step.limit
}

pub fn estimate(timings: [Timing], verdict: Verdict) -> Savings {
  require not timings.is_empty(), verdict.causes.size == timings.size

  var slowest = i128(0), computing = i128(0), all_work = i128(0)
  for at, timing in timings {
    slowest = max(slowest, timing.compute)
    computing += timing.compute
    all_work += work(timing, verdict.causes[at], verdict.fit)
  }

  fair_share = all_work / timings.size
  var rebalanced = i128(0), replaced = i128(0)
  for at, timing in timings {
    cause = verdict.causes[at]
    own_work = work(timing, cause, verdict.fit)
    rebalanced = max(rebalanced, time_for(fair_share, own_work, timing.compute, cause))
    replaced = max(replaced, if cause is :machine { own_work } else { timing.compute })
  }

  // Rebalancing only moves work around, so it's never credited with beating the mean. Nor would
  // anyone keep a remedy that made the step longer.
  limit = (slowest * timings.size - computing) / timings.size
  Savings {
    rebalancing: min(max(slowest - rebalanced, 0), limit),
    replacing: max(slowest - replaced, 0),
    limit,
  }
}

// Returns the time that would move to other workers along with this one's particles.
fn work(timing: Timing, cause: Cause, fit: Fit) -> i128 {
  if cause is :region { return timing.compute }

  // The usual cost errs on the high side, so it isn't believed if the worker beat it by much.
  min(fit.usual_cost(timing.particles), timing.compute + timing.compute / 8)
}

// Returns how long a worker would take over `new_work`, given that it took `time` over `old_work`.
// A slow machine stretches whatever it's given, and so might an undecided one.
fn time_for(new_work: i128, old_work: i128, time: i128, cause: Cause) -> i128 {
  if cause is :machine | :undecided and old_work > 0 { return new_work * time / old_work }
  time - old_work + new_work
}
