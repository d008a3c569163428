// Whether some reports stand out from all the others by their excess. `total` covers them both.
import sorted
import ./excess { Entry, Tally, steps_with_excess }

// Anything can have a few hiccups, so this many of the worst steps don't count against it.
pub const forgiven_steps = 4

const min_contrast = 3

fn tally(entries: [Entry]) -> Tally {
  var sum = Tally {}
  for each in entries { sum.add(each) }

  sum
}

// Whether they would if no step were forgiven. That quickly rules out most reports.
pub fn might_stand_out(own: Tally, total: Tally) -> Bool { is_far_above_others(own, 0, total) }

pub fn stand_out(entries: [Entry], total: Tally) -> Bool {
  claim if result { steps_with_excess(entries).size >= 5 }

  own = tally(entries)
  if entries.size <= forgiven_steps or not might_stand_out(own, total) { return false }

  steps = excess.by_step(entries)
  proof pigeonhole(steps.keys(), step => step, steps_with_excess(entries))
  steps.size > forgiven_steps and is_far_above_others(own, forgiven(steps.values()), total)
}

// Whether they stand out, and still do whichever one partner's reports are left out.
pub fn stand_out_beyond_any(entries: [Entry], total: Tally, partner: fn(Entry) -> u32) -> Bool {
  claim if result { steps_with_excess(entries).size >= 5 }

  if not stand_out(entries, total) { return false }

  own = tally(entries)
  worst_first = excess.by_step(entries).entry_list().sorted_by(step => -step.value)
  entries.group_by(partner).all((_, left_out) => {
    lost = excess.by_step(left_out)

    // This many steps include four that lose nothing, so no later one can become one of the worst.
    // Going through them all for each partner would take far too long.
    contenders = worst_first.first_items(lost.size + forgiven_steps)
      .map(step => Size(step.value - (lost.get(step.key) else 0)))
    is_far_above_others(own.without(tally(left_out)), forgiven(contenders), total)
  })
}

fn forgiven(excess_by_step: [Size]) -> Int {
  sorted.smallest(excess_by_step, forgiven_steps, (a, b) => a > b).sum()
}

fn is_far_above_others(own: Tally, forgiven_excess: Int, total: Tally) -> Bool {
  others = total.without(own)
  if others.compute == 0 { return false }

  // Multiplying two totals could overflow. Rounding down doesn't change the comparison.
  limit = (min_contrast * own.compute).mul_div(others.excess, others.compute, :floor)
    else panic("the others' excess is part of their computing")
  own.excess - forgiven_excess > limit
}
