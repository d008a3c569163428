// Estimates how much sooner a step would have ended. A step lasts as long as its slowest worker, so
// each estimate works out every worker's new time, and takes the longest.
part savings_rules

import ./blame { Cause, Verdict }
import ./fit { Fit, is_in_proportion }
import ./report { Timing }

// Microseconds of elapsed time. One straggler can hide another, so they don't add up.
pub data Savings {
  rebalancing: i128 = 0,  // if the work were spread evenly over the same machines
  replacing: i128 = 0,    // if the slow machines kept the usual pace
  both: i128 = 0,
  limit: i128 = 0,  // if the same computing were shared so that all finished together
}

pub fn Savings.add(edit self, step: Savings) {
  @rebalancing += step.rebalancing
  @replacing += step.replacing
  @both += step.both
  @limit += step.limit
}

pub fn estimate(timings: [Timing], verdict: Verdict) -> Savings {
  require not timings.is_empty(), verdict.causes.size == timings.size

  proved require verdict.is_fair_to(timings)
  spec end = slowest_time(timings)

  // However the work is spread, a step can't end before the workers' mean time.
  claim result.rebalancing >= 0
  claim any slowest in timings {
    (slowest.compute - result.rebalancing) * timings.size >= timings.sum(each => each.compute)
  }

  claim result.limit == end - mean_time(timings)
  claim result.rebalancing <= result.limit and 0 <= result.replacing <= result.both <= end

  // **Replacing machines never speeds up a worker that's slow only in proportion to its load.**
  claim end - result.replacing >= slowest_in_proportion(timings)
  claim if not verdict.causes.has(:machine) {
    result.replacing == 0 and result.both == result.rebalancing
  }

  // **If only the work is uneven, rebalancing is credited with all that there is to save.**
  claim if is_only_uneven(timings, verdict) { result.rebalancing == result.limit }

  // Each estimate is just what its rule gives.
  claim result.replacing == end - end_after_replacing(timings, verdict)
  claim result.rebalancing == end - end_after_rebalancing(timings, verdict, false)
  claim result.both == end - end_after_rebalancing(timings, verdict, true)

  var slowest = i128(0), computing = i128(0), all_work = i128(0)
  for at, timing in timings {
    invariant computing == timings[..at].sum(each => each.compute) and computing <= slowest * at
    invariant if at == 0 {
      slowest == 0
    } else {
      timings[..at].any(each => each.compute == slowest)
    }

    invariant every each in timings[..at] { each.compute <= slowest }
    invariant all_work == range_list(0, at).sum(rank => movable_work(timings, verdict, rank))

    slowest = max(slowest, timing.compute)
    computing += timing.compute
    all_work += work(timing, verdict.causes[at], verdict.fit)
  }

  fair_share = all_work / timings.size
  var repaired_computing = i128(0)
  var rebalanced = i128(0), replaced = i128(0), with_both = i128(0)
  spec share = even_share(timings, verdict)
  spec repaired_times = times(timings, verdict, true)
  spec rebalanced_times = times_with(share, timings, verdict, false)
  spec times_with_both = times_with(share, timings, verdict, true)
  prove fair_share == share and slowest == slowest_time(timings)
  for at, timing in timings {
    invariant repaired_computing == repaired_times[..at].sum()
    invariant replaced == longest(repaired_times[..at])
    invariant rebalanced == longest(rebalanced_times[..at])
    invariant with_both == longest(times_with_both[..at])

    cause = verdict.causes[at]
    own_work = work(timing, cause, verdict.fit)
    rebalanced = max(rebalanced, time_for(fair_share, own_work, timing.compute, cause))
    repaired = if cause is :machine {
      verdict.fit.usual_cost(timing.particles)
    } else {
      i128(timing.compute)
    }

    replaced = max(replaced, repaired)
    with_both = max(with_both, time_for(fair_share, own_work, repaired, cause))
    repaired_computing += repaired
  }

  // Rebalancing only moves work around, so it's never credited with beating the mean. Nor would
  // anyone keep it if it made the step longer.
  mean = (computing + timings.size - 1) / timings.size
  repaired_mean = (repaired_computing + timings.size - 1) / timings.size
  proof replacing_is_bounded(timings, verdict)
  proof uneven_work_ends_at_mean(timings, verdict)
  Savings {
    rebalancing: slowest - min(max(rebalanced, mean), slowest),
    replacing: slowest - replaced,
    both: slowest - min(max(with_both, repaired_mean), replaced),
    limit: slowest - mean,
  }
}

// Returns the part of a worker's time that rebalancing would swap for a fair share.
fn work(timing: Timing, cause: Cause, fit: Fit) -> i128 {
  if cause is :region { return timing.compute }

  // The usual cost errs on the high side, so it isn't believed if the worker beat it by much.
  usual = min(fit.usual_cost(timing.particles), timing.compute + timing.compute / 8)
  if timing.particles >= fit.median_load or fit.pace(timing) is :slow { return usual }

  // A light worker may be paying an overhead that the line has missed. The usual cost of a typical
  // load has that in it already, so the worker wouldn't pay it again on top of its share.
  max(usual, min(timing.compute, fit.usual_cost(fit.median_load)))
}

// Returns how long a worker would take over `new_work`, given that it took `time` over `old_work`.
// A slow machine stretches whatever it's given, and so might an undecided one.
fn time_for(new_work: i128, old_work: i128, time: i128, cause: Cause) -> i128 {
  if cause is :machine | :undecided and old_work > 0 { return new_work * time / old_work }
  time - old_work + new_work
}
