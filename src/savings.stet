// Estimates how much sooner a step would have ended. A step lasts as long as its slowest worker, so
// each estimate works out every worker's new time, and takes the longest.
part savings_rules

import ./blame { Cause, Verdict }
import ./fit { Fit, is_in_proportion }
import ./report { Timing }

// Microseconds of elapsed time. One straggler can hide another, so they don't add up.
pub data Savings {
  rebalancing: i128 = 0,  // if the work were spread evenly over the same machines
  replacing: i128 = 0,    // if the slow machines kept the usual pace
  both: i128 = 0,
  limit: i128 = 0,  // if the same computing were shared so that all finished together
}

pub fn Savings.add(edit self, step: Savings) {
  @rebalancing += step.rebalancing
  @replacing += step.replacing
  @both += step.both
  @limit += step.limit
}

pub fn estimate(timings: [Timing], verdict: Verdict) -> Savings {
  require not timings.is_empty(), verdict.causes.size == timings.size

  proved require verdict.is_fair_to(timings)
  spec end = slowest_time(timings)

  // However the work is spread, a step can't end before the workers' mean time.
  claim result.rebalancing >= 0
  claim any slowest in timings {
    (slowest.compute - result.rebalancing) * timings.size >= timings.sum(each => each.compute)
  }

  claim result.limit == end - mean_time(timings)
  claim result.rebalancing <= result.limit and 0 <= result.replacing <= result.both <= end

  // **Replacing machines never speeds up a worker that's slow only in proportion to its load.**
  claim end - result.replacing >= slowest_in_proportion(timings)
  claim if not verdict.causes.has(:machine) {
    result.replacing == 0 and result.both == result.rebalancing
  }

  // **If only the work is uneven, rebalancing is credited with all that there is to save.**
  claim if is_only_uneven(timings, verdict) { result.rebalancing == result.limit }

  // Each estimate is just what its rule gives.
  claim result.replacing == end - end_after_replacing(timings, verdict)
  claim result.rebalancing == end - end_after_rebalancing(timings, verdict, false)
  claim result.both == end - end_after_rebalancing(timings, verdict, true)

  proof replacing_is_bounded(timings, verdict)
  proof uneven_work_ends_at_mean(timings, verdict)
  proof mean_is_bounded(timings)

  works = movable_works(timings, verdict)
  actual = ends_of(timings, verdict, works, is_replaced: false)
  replaced = ends_of(timings, verdict, works, is_replaced: true)
  Savings {
    rebalancing: actual.slowest - actual.rebalanced,
    replacing: actual.slowest - replaced.slowest,
    both: actual.slowest - replaced.rebalanced,
    limit: actual.slowest - actual.mean,
  }
}

// When a step's slowest worker finishes, when they'd all finish together, and when the slowest
// would if each had a fair share of the work.
data Ends { slowest: i128, mean: i128, rebalanced: i128 }

fn ends_of(timings: [Timing], verdict: Verdict, works: [i128], is_replaced: Bool) -> Ends {
  proved require not timings.is_empty() and are_movable_works(works, timings, verdict)
  claim result.slowest == longest(times(timings, verdict, is_replaced))
  claim result.mean == mean_of(times(timings, verdict, is_replaced))
  claim result.rebalanced == end_after_rebalancing(timings, verdict, is_replaced)

  fair_share = works.sum() / works.size
  spec before = times(timings, verdict, is_replaced)
  spec after = times_with(even_share(timings, verdict), timings, verdict, is_replaced)
  prove fair_share == even_share(timings, verdict)
  var computing = i128(0), slowest = i128(0), slowest_after = i128(0)
  for rank, timing in timings {
    invariant computing == before[..rank].sum()
    invariant slowest == longest(before[..rank]) and slowest_after == longest(after[..rank])

    cause = verdict.causes[rank]
    is_cured = is_replaced and cause is :machine
    time = if is_cured { verdict.fit.usual_cost(timing.particles) } else { i128(timing.compute) }
    computing += time
    slowest = max(slowest, time)
    slowest_after = max(slowest_after, time_for(fair_share, works[rank], time, cause))
  }

  // Rebalancing only moves work around, so it's never credited with beating the mean. Nor would
  // anyone keep it if it made the step longer.
  mean = (computing + timings.size - 1) / timings.size
  Ends { slowest, mean, rebalanced: min(max(slowest_after, mean), slowest) }
}

fn movable_works(timings: [Timing], verdict: Verdict) -> List<i128> {
  claim are_movable_works(result, timings, verdict)

  List.filled_by(timings.size, rank => work(timings[rank], verdict.causes[rank], verdict.fit))
}

// Returns the part of a worker's time that rebalancing would swap for a fair share.
fn work(timing: Timing, cause: Cause, fit: Fit) -> i128 {
  if cause is :region { return timing.compute }

  // The usual cost errs on the high side, so it isn't believed if the worker beat it by much.
  usual = min(fit.usual_cost(timing.particles), timing.compute + timing.compute / 8)
  if timing.particles >= fit.median_load or fit.pace(timing) is :slow { return usual }

  // A light worker may be paying an overhead that the line has missed. The usual cost of a typical
  // load has that in it already, so the worker wouldn't pay it again on top of its share.
  max(usual, min(timing.compute, fit.usual_cost(fit.median_load)))
}

// Returns how long a worker would take over `new_work`, given that it took `time` over `old_work`.
// A slow machine stretches whatever it's given, and so might an undecided one.
fn time_for(new_work: i128, old_work: i128, time: i128, cause: Cause) -> i128 {
  if cause is :machine | :undecided and old_work > 0 { return new_work * time / old_work }
  time - old_work + new_work
}
