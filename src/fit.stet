// The usual cost of a workload, and how each worker compares with it. Each step has its own fit,
// because some steps cost everyone more. It's made of medians, so a few slow workers don't move it.
import sorted
import ./report { Particles, Timing }

const picos_per_micro = 1_000_000

// How far over its usual cost a worker has to be, in percent.
const lagging_margin = 7
const slow_margin = 15

// Only a slow worker raises suspicion. One that's lagging can support it.
pub type Pace = usual | lagging | slow

pub data Fit {
  // A line through the workers' times, in microseconds and in picoseconds per particle. `base` is
  // negative if cost grows faster than load.
  base: i128,
  slope: i128,
  // These two are among the workers that have particles. The rate is in picoseconds per particle.
  median_rate: i128,
  median_load: Particles,
}

pub fn Fit.of(timings: [Timing]) -> Fit {
  require not timings.is_empty()

  var rates = List<i128>(), loads = List<i128>()
  for timing in timings {
    if timing.particles == 0 { continue }
    rates.push(rate(timing))
    loads.push(timing.particles)
  }

  median_rate = if rates.is_empty() { i128(0) } else { upper_median(rates) }

  // Among nearly equal loads a slope is mostly noise, so it's held between flat and quadratic.
  slope = median_slope(timings, median_rate).clamp(0, 2 * median_rate)
  Fit {
    base: upper_median(timings.map(each => each.compute - cost_at(slope, each.particles))),
    slope,
    median_rate,
    median_load: if loads.is_empty() { 0 } else { Int(upper_median(loads)) },
  }
}

// Returns microseconds. However the line came out, a worker is allowed time in proportion to its
// load.
pub fn Fit.usual_cost(self, particles: Particles) -> i128 {
  max(@base + cost_at(@slope, particles), cost_at(@median_rate, particles))
}

pub fn Fit.pace(self, timing: Timing) -> Pace {
  usual = @usual_cost(timing.particles)
  if not exceeds(timing.compute, usual, lagging_margin) { return :usual }

  // A lightly loaded worker may only be paying a fixed overhead that the line has missed, so it's
  // allowed as long as a typical load takes.
  allowed = @usual_cost(max(timing.particles, @median_load))
  if exceeds(timing.compute, allowed, slow_margin) { :slow } else { :lagging }
}

fn exceeds(time: i128, limit: i128, percent: Int) -> Bool { time * 100 > limit * (100 + percent) }

// These two round up, so that rounding never counts against a worker.
fn rate(timing: Timing) -> i128 {
  (timing.compute * picos_per_micro).ceil_div(timing.particles)
}

fn cost_at(picos_each: i128, particles: Particles) -> i128 {
  (picos_each * particles + picos_per_micro - 1) / picos_per_micro
}

// Theil's estimate, which pairs each of the lighter workers with one of the heavier. A pair with
// equal loads counts as `proportional`, or else one odd worker among equals would set the slope.
fn median_slope(timings: [Timing], proportional: i128) -> i128 {
  var points = timings.map(each => (Int(each.particles), Int(each.compute)))
  points.sort()

  half = points.size / 2
  slopes = List.filled_by(points.size - half, at => {
    (light, heavy) = (points[at], points[at + half])
    if heavy.0 == light.0 { return proportional }
    i128(heavy.1 - light.1) * picos_per_micro / (heavy.0 - light.0)
  })

  lower_middle = (slopes.size - 1) / 2
  nth_least(slopes, lower_middle)
}

pub fn upper_median(take values: List<i128>) -> i128 {
  require not values.is_empty()

  middle = values.size / 2
  nth_least(values, middle)
}

fn nth_least(take values: List<i128>, n: Int) -> i128 {
  require 0 <= n < values.size

  sorted.select_nth(edit values, n, (a, b) => a < b)
  values[n]
}
