// Whether there's enough evidence to confirm blame. Any one partner may be the real cause, so the
// evidence has to stand without it.
import ./spells { min_steps }

// A report that counts against a machine or a region. There can be one for each report that was
// behind, so it's kept small.
pub data Witness { position: u32, partner: u32 }

// The steps that have a witness with any other partner, each one once.
spec fn steps_without(left_out: u32?, witnesses: [Witness]) -> [u32] {
  claim result.all_distinct(step => step)
  claim every step: u32 {
    result.has(step) == any each in witnesses { each.position == step and left_out != each.partner }
  }

  last = witnesses.last() else return []
  earlier = steps_without(left_out, witnesses[..witnesses.size - 1])
  if left_out == last.partner or earlier.has(last.position) { return earlier }
  earlier + [last.position]
}

pub fn are_enough(witnesses: [Witness]) -> Bool {
  // **They have to cover five steps, whichever one partner is left out.**
  claim result == every partner: u32 { steps_without(partner, witnesses).size >= 5 }

  sample = first_steps(witnesses, none)

  // Only the sample's partners need trying, since leaving out any other leaves the whole sample.
  prove every partner: u32 {
    if not sample.any(each => each.partner == partner) {
      sample.size <= steps_without(partner, witnesses).size
    }
  } by {
    pigeonhole(sample, each => each.position, steps_without(partner, witnesses))
  }

  proof pigeonhole(steps_without(0, witnesses), step => step, steps_without(none, witnesses))
  sample.size == min_steps
    and sample.all(each => first_steps(witnesses, each.partner).size == min_steps)
}

// Returns one witness for each step, up to `min_steps` of them.
fn first_steps(witnesses: [Witness], left_out: u32?) -> List<Witness> {
  claim result.size == min(steps_without(left_out, witnesses).size, min_steps)
  claim result.all_distinct(each => each.position) and every each in result { witnesses.has(each) }

  spec steps = steps_without(left_out, witnesses)
  var found = List<Witness>()
  for at, each in witnesses {
    invariant every seen in witnesses[..at] {
      left_out == seen.partner or found.any(other => other.position == seen.position)
    }

    if left_out == each.partner or found.any(other => other.position == each.position) { continue }
    found.push(each)
    if found.size == min_steps { break }
  }

  proof pigeonhole(found, each => each.position, steps)
  prove if found.size < min_steps { steps.size <= found.size } by {
    pigeonhole(steps, step => step, found.map(each => each.position))
  }

  found
}
