// Whether some reports stand out from all the others by their excess.
import sorted
import ./excess { ExcessLog, Place }

// Anything can have a few hiccups, so this many of the worst steps don't count against it.
pub const forgiven_steps = 4

const min_contrast = 3

// What some reports add up to.
data Tally { computing: i128, excess: i128, by_step: Map<Int, Size> }

fn Tally.of(log: ExcessLog, places: [Int]) -> Tally {
  by_step = log.excess_by_step(places)
  Tally {
    computing: places.sum(at => log.places.value_at(at).computing),
    excess: by_step.values().sum(amount => i128(amount)),
    by_step,
  }
}

pub fn stand_out(log: ExcessLog, places: [Int]) -> Bool {
  tally = Tally.of(log, places)
  is_far_above_others(log, tally.computing, tally.excess, tally.by_step.values())
}

// Whether they stand out, and still do whichever one partner's reports are left out.
pub fn stand_out_beyond_any(log: ExcessLog, places: [Int], partner: fn(Place) -> u32) -> Bool {
  if not stand_out(log, places) { return false }

  whole = Tally.of(log, places)
  worst_first = whole.by_step.entry_list().sorted_by(step => -step.value)
  places.group_by(at => partner(log.places.key_at(at))).all((_, with_partner) => {
    left_out = Tally.of(log, with_partner)

    // This many steps include four that lose nothing, so no later one can become one of the worst.
    // Going through them all for each partner would take far too long.
    contenders = worst_first.first_items(left_out.by_step.size + forgiven_steps)
      .map(step => Size(step.value - (left_out.by_step.get(step.key) else 0)))
    is_far_above_others(
      log,
      whole.computing - left_out.computing,
      whole.excess - left_out.excess,
      contenders,
    )
  })
}

// `steps` has the excess of each step that may be among the worst.
fn is_far_above_others(log: ExcessLog, computing: i128, excess: i128, steps: [Size]) -> Bool {
  others_computing = log.computing - computing
  if others_computing == 0 { return false }

  // Multiplying two totals could overflow. Rounding down doesn't change the comparison.
  limit = (min_contrast * computing).mul_div(log.excess - excess, others_computing, :floor)
    else panic("the others' excess is part of their computing")
  forgiven = sorted.smallest(steps, forgiven_steps, (a, b) => a > b).sum()
  excess - forgiven > limit
}
