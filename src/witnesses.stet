// Whether there's enough evidence to confirm blame. Any one partner may be the real cause, so the
// evidence has to stand without it.
import ./spells { min_steps }

// A report that counts against a machine or a region. There can be one for each report that was
// behind, so it's kept small.
pub data Witness { position: u32, partner: u32 }

// Whether they cover `min_steps` steps, whichever one partner is left out.
pub fn are_enough(witnesses: [Witness]) -> Bool {
  sample = first_steps(witnesses, none)

  // Leaving out any other partner would leave the whole sample.
  sample.size == min_steps
    and sample.all(each => first_steps(witnesses, each.partner).size == min_steps)
}

// Returns one witness for each step, up to `min_steps` of them.
fn first_steps(witnesses: [Witness], left_out: u32?) -> List<Witness> {
  var found = List<Witness>()
  for each in witnesses {
    if left_out == each.partner or found.any(other => other.position == each.position) { continue }
    found.push(each)
    if found.size == min_steps { break }
  }

  found
}
