// The usual cost of a workload, and how each worker compares with it. Each step has its own fit,
// because some steps cost everyone more. It's made of medians, so a few slow workers don't move it.
import sorted
import ./report { Name, Particles, Timing }

const picos_per_micro = 1_000_000

// How far over its usual cost a worker has to be, in percent.
const lagging_margin = 7
const slow_margin = 15

// How little two loads have to differ, in percent, for jitter to set the slope between them, and
// for it to tilt that slope enough to excuse a heavy worker.
const equal_load_margin = 1
const close_load_margin = 5

// Only a slow worker raises suspicion. One that's lagging can support it.
pub type Pace = usual | lagging | slow

pub data Fit {
  // A line through the workers' times, in microseconds and in picoseconds per particle. `base` is
  // negative if cost grows faster than load.
  base: i128,
  slope: i128,
  // These two are among the workers that have particles. The rate is in picoseconds per particle.
  median_rate: i128,
  median_load: Particles,
  // How much of the extra cost of n log n the heaviest workers show. The line falls short of that
  // cost far from the median load.
  growth: Percent = 0,
}

pub type Percent = Int where 0 <= it <= 100

// Whether a worker is slow only in proportion to its load: at least half of the workers that have
// particles take as long as it does for each one, or longer.
pub spec fn is_in_proportion(worker: Timing, timings: [Timing]) -> Bool {
  no_faster = timings.count(
    other => other.particles > 0
      and other.compute * worker.particles >= worker.compute * other.particles
  )
  worker.particles > 0 and 2 * no_faster >= timings.count(other => other.particles > 0)
}

// Whether any of a machine's workers isn't.
pub spec fn is_out_of_proportion(machine: Name, timings: [Timing]) -> Bool {
  any worker in timings {
    worker.machine == machine and not is_in_proportion(worker, timings)
  }
}

pub fn Fit.of(timings: [Timing]) -> Fit {
  require not timings.is_empty()
  claim result.median_rate >= 0
  claim every worker in timings {
    if is_in_proportion(worker, timings) {
      worker.compute * picos_per_micro <= result.median_rate * worker.particles
    }
  }

  median_rate = i128(median_rate_of(timings))
  loads = timings.map(each => i128(each.particles)).filter(load => load > 0)

  // Whatever the workers show, the slope is held between flat and quadratic.
  slope = median_slope(timings, median_rate).clamp(0, 2 * median_rate)
  straight = Fit {
    base: upper_median(timings.map(each => each.compute - cost_at(slope, each.particles))),
    slope,
    median_rate,
    median_load: if loads.is_empty() { 0 } else { Int(upper_median(loads)) },
  }

  Fit { ..straight, growth: straight.growth_among(timings) }
}

// A worker is only evidence if n log n would make it lag, and if it isn't slow even for that.
fn Fit.growth_among(self, timings: [Timing]) -> Percent {
  heavy = timings.filter(each => {
    limit = @median_rate + @log_surcharge(each.particles)
    exceeds(limit, @median_rate, lagging_margin) and not exceeds(rate(each), limit, slow_margin)
  })

  top = heavy.map(each => each.particles).max() else return 0

  shown = heavy
    .filter(each => 2 * each.particles >= top)
    .map(each => 100 * (rate(each) - @median_rate) / @log_surcharge(each.particles))
  Int(upper_median(shown).clamp(0, 100))
}

// The picoseconds that each particle would cost beyond the median rate, if cost grew as n log n.
fn Fit.log_surcharge(self, particles: Particles) -> i128 {
  claim if @median_rate >= 0 { result >= 0 }

  if particles <= @median_load { return 0 }

  ratio = F64(particles + 1).ln() / F64(@median_load + 1).ln()
  thousandths: Size = (1000.0 * (ratio - 1.0)).ceil().to_int() else panic("the median load isn't 0")
  @median_rate * thousandths / 1000
}

// The picoseconds that each particle of such a load is allowed.
fn Fit.rate_at(self, particles: Particles) -> i128 {
  claim if @median_rate >= 0 { result >= @median_rate }

  if @growth == 0 { return @median_rate }
  @median_rate + @log_surcharge(particles) * @growth / 100
}

// Returns microseconds. However the line came out, a worker is allowed at least time in proportion
// to its load.
pub fn Fit.usual_cost(self, particles: Particles) -> i128 {
  claim result == @allowance(particles)

  max(@base + cost_at(@slope, particles), cost_at(@rate_at(particles), particles))
}

// The usual cost, for claims.
pub spec fn Fit.allowance(self, particles: Particles) -> Int {
  opaque

  claim if @median_rate >= 0 { result >= 0 }

  on_line = @base + (@slope * particles + 999_999) / 1_000_000
  max(on_line, (@rate_at(particles) * particles + 999_999) / 1_000_000)
}

pub fn Fit.pace(self, timing: Timing) -> Pace {
  claim if timing.compute * picos_per_micro <= @median_rate * timing.particles { result is :usual }
  claim if @median_rate >= 0 and timing.compute <= @allowance(timing.particles) { result is :usual }

  usual = @usual_cost(timing.particles)
  if not exceeds(timing.compute, usual, lagging_margin) { return :usual }

  // A lightly loaded worker may only be paying a fixed overhead that the line has missed, so it's
  // allowed as long as a typical load takes.
  allowed = @usual_cost(max(timing.particles, @median_load))
  if exceeds(timing.compute, allowed, slow_margin) { :slow } else { :lagging }
}

// Whether one ratio of times is as far over another as a slow worker is over its usual cost.
pub fn is_slow_beside(ratio: F32, other: F32) -> Bool {
  ratio * 100.0 > other * F32(100 + slow_margin)
}

fn exceeds(time: i128, limit: i128, percent: Int) -> Bool { time * 100 > limit * (100 + percent) }

// This rounds up, as `rate` does, so that rounding never counts against a worker.
fn cost_at(picos_each: i128, particles: Particles) -> i128 {
  (picos_each * particles + picos_per_micro - 1) / picos_per_micro
}

fn rate(timing: Timing) -> Int {
  (timing.compute * picos_per_micro).ceil_div(timing.particles)
}

// Returns 0 if no worker has particles. This sorts, since `select_nth` promises a proof no order.
fn median_rate_of(timings: [Timing]) -> Int {
  claim result >= 0
  claim every worker in timings {
    if is_in_proportion(worker, timings) {
      worker.compute * picos_per_micro <= result * worker.particles
    }
  }

  rates = timings.filter(each => each.particles > 0).map(each => rate(each))
  if rates.is_empty() { return 0 }
  ordered = rates.sorted()
  median = ordered[ordered.size / 2]

  // Fewer than half of the rates are above the median, so one of the workers that are no faster
  // than a given one has a rate that's at most the median.
  proof few_are_above_the_middle(ordered)
  prove 2 * timings.count(each => each.particles > 0 and rate(each) > median)
    < timings.count(each => each.particles > 0)
  prove every worker in timings {
    if is_in_proportion(worker, timings) {
      worker.compute * picos_per_micro <= median * worker.particles
    }
  } by {
    within_a_rate_that_few_exceed(worker, timings, median)
  }

  median
}

proof fn few_are_above_the_middle(ordered: [Int]) {
  require ordered.size > 0, ordered.is_sorted()
  claim 2 * ordered.count(each => each > ordered[ordered.size / 2]) < ordered.size
}

proof fn within_a_rate_that_few_exceed(worker: Timing, timings: [Timing], limit: Int) {
  require 2 * timings.count(each => each.particles > 0 and rate(each) > limit)
    < timings.count(each => each.particles > 0)
  claim if is_in_proportion(worker, timings) {
    worker.compute * picos_per_micro <= limit * worker.particles
  }

  if worker.particles > 0 and worker.compute * picos_per_micro > limit * worker.particles {
    prove every other in timings {
      if other.particles > 0
          and other.compute * worker.particles >= worker.compute * other.particles {
        rate(other) > limit
      }
    }
  }
}

// Theil's estimate, which pairs each of the lighter workers with one of the heavier. A pair with
// equal loads counts as `proportional`, or else one odd worker among equals would set the slope.
fn median_slope(timings: [Timing], proportional: i128) -> i128 {
  var points = timings.map(each => (Int(each.particles), Int(each.compute)))
  points.sort()

  half = points.size / 2
  slopes = List.filled_by(points.size - half, at => {
    (light, heavy) = (points[at], points[at + half])
    if not exceeds(heavy.0, light.0, equal_load_margin) { return proportional }
    slope = i128(heavy.1 - light.1) * picos_per_micro / (heavy.0 - light.0)
    if exceeds(heavy.0, light.0, close_load_margin) { slope } else { min(slope, proportional) }
  })

  lower_middle = (slopes.size - 1) / 2
  nth_least(slopes, lower_middle)
}

pub fn upper_median(take values: List<i128>) -> i128 {
  require not values.is_empty()

  middle = values.size / 2
  nth_least(values, middle)
}

fn nth_least(take values: List<i128>, n: Int) -> i128 {
  require 0 <= n < values.size

  sorted.select_nth(edit values, n, (a, b) => a < b)
  values[n]
}
