// What each estimate has to come to, for the claims on `estimate`.
part of savings

pub spec fn longest(times: [Int]) -> Int {
  claim result >= 0 and every time in times { time <= result }
  claim result == 0 or times.has(result)

  last = times.last() else return 0
  max(longest(times[..times.size - 1]), last)
}

// This rounds up.
spec fn mean_of(times: [Int]) -> Int {
  if times.size == 0 { 0 } else { (times.sum() + times.size - 1) / times.size }
}

pub spec fn slowest_time(timings: [Timing]) -> Int {
  longest(timings.map(each => Int(each.compute)))
}

pub spec fn mean_time(timings: [Timing]) -> Int { mean_of(timings.map(each => Int(each.compute))) }

// When the last of the workers that are slow only in proportion to their load finished.
pub spec fn slowest_in_proportion(timings: [Timing]) -> Int {
  slowest_time(timings.filter(each => is_in_proportion(each, timings)))
}

pub spec fn Savings.is_total_for(self, steps: [(List<Timing>, Verdict)]) -> Bool {
  @replacing == steps.sum(step => slowest_time(step.0) - end_after_replacing(step.0, step.1))
    and @rebalancing
      == steps.sum(step => slowest_time(step.0) - end_after_rebalancing(step.0, step.1, false))
    and @both
      == steps.sum(step => slowest_time(step.0) - end_after_rebalancing(step.0, step.1, true))
}

// Whether each worker either took just its usual cost, or had a costly region.
pub spec fn is_only_uneven(timings: [Timing], verdict: Verdict) -> Bool {
  every rank, worker in timings {
    verdict.causes.get(rank) == :region or worker.compute == verdict.fit.allowance(worker.particles)
  }
}

spec fn end_after_replacing(timings: [Timing], verdict: Verdict) -> Int {
  longest(times(timings, verdict, true))
}

// It's no sooner than the mean time, and no later than it would have been.
spec fn end_after_rebalancing(timings: [Timing], verdict: Verdict, is_replaced: Bool) -> Int {
  before = times(timings, verdict, is_replaced)
  after = times_with(even_share(timings, verdict), timings, verdict, is_replaced)
  min(max(longest(after), mean_of(before)), longest(before))
}

spec fn times(timings: [Timing], verdict: Verdict, is_replaced: Bool) -> [Int] {
  range_list(0, timings.size).map(rank => time_of(timings, verdict, rank, is_replaced))
}

// A worker on a machine that's replaced takes its usual cost.
spec fn time_of(timings: [Timing], verdict: Verdict, rank: Int, is_replaced: Bool) -> Int {
  worker = timings.get(rank) else return 0
  is_cured = is_replaced and verdict.causes.get(rank) == :machine
  if is_cured { verdict.fit.allowance(worker.particles) } else { worker.compute }
}

spec fn movable_work(timings: [Timing], verdict: Verdict, rank: Int) -> Int {
  worker = timings.get(rank) else return 0
  if verdict.causes.get(rank) == :region { return worker.compute }
  usual = min(verdict.fit.allowance(worker.particles), worker.compute * 9 / 8)
  has_overhead =
    worker.particles < verdict.fit.median_load and verdict.fit.pace(worker) is not :slow
  with_overhead = min(worker.compute, verdict.fit.allowance(verdict.fit.median_load))
  if has_overhead { max(usual, with_overhead) } else { usual }
}

spec fn are_movable_works(works: [i128], timings: [Timing], verdict: Verdict) -> Bool {
  works.map(each => Int(each))
    == range_list(0, timings.size).map(rank => movable_work(timings, verdict, rank))
}

spec fn even_share(timings: [Timing], verdict: Verdict) -> Int {
  if timings.size == 0 { return 0 }
  range_list(0, timings.size).sum(rank => movable_work(timings, verdict, rank)) / timings.size
}

// Each worker's time if it had `share` in place of its own work.
spec fn times_with(share: Int, timings: [Timing], verdict: Verdict, is_replaced: Bool) -> [Int] {
  range_list(0, timings.size).map(rank => time_with(share, timings, verdict, rank, is_replaced))
}

spec fn time_with(
  share: Int,
  timings: [Timing],
  verdict: Verdict,
  rank: Int,
  is_replaced: Bool,
) -> Int {
  (time, own_work) =
    (time_of(timings, verdict, rank, is_replaced), movable_work(timings, verdict, rank))
  may_stretch = verdict.causes.get(rank) is some(:machine | :undecided)
  if may_stretch and own_work > 0 { share * time / own_work } else { time - own_work + share }
}

proof fn mean_is_bounded(timings: [Timing]) {
  require timings.size > 0
  claim mean_time(timings) <= slowest_time(timings)
  claim mean_time(timings) * timings.size >= timings.sum(each => each.compute)
  claim any each in timings { each.compute == slowest_time(timings) }
}

proof fn replacing_is_bounded(timings: [Timing], verdict: Verdict) {
  require verdict.is_fair_to(timings)
  claim times(timings, verdict, false) == timings.map(each => Int(each.compute))
  claim if not verdict.causes.has(:machine) {
    times(timings, verdict, true) == times(timings, verdict, false)
      and times_with(even_share(timings, verdict), timings, verdict, true)
        == times_with(even_share(timings, verdict), timings, verdict, false)
  }

  claim end_after_replacing(timings, verdict) <= slowest_time(timings)
  claim every worker in timings {
    if is_in_proportion(worker, timings) { end_after_replacing(timings, verdict) >= worker.compute }
  }

  claim end_after_replacing(timings, verdict) >= slowest_in_proportion(timings)

  prove every rank, worker in timings {
    times(timings, verdict, true)[rank] <= times(timings, verdict, false)[rank]
      and if is_in_proportion(worker, timings) {
        times(timings, verdict, true)[rank] == worker.compute
      }
  }
}

proof fn uneven_work_ends_at_mean(timings: [Timing], verdict: Verdict) {
  require verdict.is_fair_to(timings), timings.size > 0
  claim if is_only_uneven(timings, verdict) {
    longest(times_with(even_share(timings, verdict), timings, verdict, false)) <= mean_time(timings)
  }

  if is_only_uneven(timings, verdict) {
    prove every rank, worker in timings { movable_work(timings, verdict, rank) == worker.compute }
    prove range_list(0, timings.size).sum(rank => movable_work(timings, verdict, rank))
      == timings.sum(each => each.compute)
    prove 0 <= even_share(timings, verdict) <= mean_time(timings)
  }
}
