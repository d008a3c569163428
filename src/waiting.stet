// Who caused a step's waiting. At any moment, the waiting of the workers that have finished is
// shared equally among those that are still computing.
import ./fit { Fit }
import ./report { Timing }

// The waiting that one worker caused, in microseconds. `load` is the part from before it had used
// up the usual cost of its particles, and `overrun` is the part from after.
pub data Share { load: Int, overrun: Int }

// `shares` is in the order of the timings. `communication` is the waiting that's beyond any
// worker's lateness.
pub data Split { shares: List<Share>, communication: Int }

pub fn split(timings: [Timing], fit: Fit) -> Split {
  require not timings.is_empty()
  claim result.shares.size == timings.size
  claim result.communication >= 0
    and every share in result.shares { share.load >= 0 and share.overrun >= 0 }
  claim result.shares.sum(share => share.load + share.overrun) + result.communication
    == timings.sum(each => each.wait)

  var finishes = timings.map(each => Int(each.compute))
  finishes.sort()
  slowest = finishes[finishes.size - 1]

  // A worker can't have waited for a straggler for longer than it says that it waited.
  caused = timings.sum(each => min(each.wait, slowest - each.compute))
  communication = timings.sum(each => Int(each.wait)) - caused
  if caused == 0 {
    return Split { shares: timings.map(_ => Share { load: 0, overrun: 0 }), communication }
  }

  meter = Meter.new(finishes)
  weights = timings.map(each => meter.reading_at(each.compute))
  amounts = apportion(caused, weights)
  shares = List.filled_by(timings.size, at => {
    timing = timings[at]
    usual_finish = Int(min(fit.usual_cost(timing.particles), timing.compute))
    divide(amounts[at], meter.reading_at(usual_finish), weights[at])
  })

  Split { shares, communication }
}

// Gives `load` the fraction `part / whole` of an amount.
fn divide(amount: Int, part: Size, whole: Size) -> Share {
  require amount >= 0, part <= whole
  claim result.load >= 0 and result.overrun >= 0 and result.load + result.overrun == amount

  load = if part == whole { amount } else { Int(i128(amount) * part / whole) }
  Share { load, overrun: amount - load }
}

// Divides an amount in proportion to the weights. What rounding takes from one part goes to a later
// one.
fn apportion(amount: Int, weights: [Size]) -> List<Int> {
  require amount >= 0, weights.any(weight => weight > 0)
  claim result.size == weights.size and result.sum() == amount
  claim every part in result { part >= 0 }

  whole = weights.sum(weight => i128(weight))
  var parts = List<Int>(), remainder = i128(0)
  for at, weight in weights {
    invariant 0 <= remainder < whole
    invariant parts.sum() * whole + remainder == amount * weights[..at].sum()

    owed = i128(amount) * weight + remainder
    parts.push(Int(owed / whole))
    remainder = owed % whole
  }

  parts
}

// Measures the idle time that a worker has caused by computing until some moment.
type Meter {
  finishes: List<Int>,   // when each worker finished, from the earliest
  readings: List<Size>,  // the reading at each of those moments
}

fn Meter.new(take finishes: List<Int>) -> Meter {
  var meter = Meter { finishes, readings: [0] }
  for idle in 1..meter.finishes.size {
    meter.readings.push(meter.reading_with(idle, meter.finishes[idle]))
  }

  meter
}

// `moment` can't be after the last finish.
fn Meter.reading_at(self, moment: Int) -> Size {
  idle = @finishes.partition_point(finish => finish < moment)
  if idle == 0 { 0 } else { @reading_with(idle, moment) }
}

// Returns the reading at a moment when just `idle` workers have finished. It rounds up, so that the
// slowest worker has some weight whenever anyone waited for it.
fn Meter.reading_with(self, idle: Int, moment: Int) -> Size {
  busy = @finishes.size - idle
  @readings[idle - 1] + (idle * (moment - @finishes[idle - 1])).ceil_div(busy)
}
