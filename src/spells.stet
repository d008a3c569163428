// A spell is slowness that lasts, and nothing is blamed without one. It's at least `min_steps` slow
// steps, each within `max_gap` positions of the one before. A *position* numbers just the steps
// that are analyzed, so an incomplete step doesn't break up a spell.
pub const min_steps = 5
pub const max_gap = 5

// Returns the spells among some slow items, which are in order of time. Several may share a step.
pub fn spells_in<T: Copy>(items: [T], time: fn(T) -> Int) -> List<List<T>> {
  var found = List<List<T>>(), start = 0, steps = 0
  for at, each in items {
    gap = items.get(at + 1).map(next => time(next) - time(each))
    if gap != 0 { steps += 1 }
    if gap is some(size) and size <= max_gap { continue }
    if steps >= min_steps { found.push(copy items[start..at + 1]) }
    start = at + 1
    steps = 0
  }

  found
}

expect spells_in([0, 5, 10, 15, 20, 26], step => step) == [[0, 5, 10, 15, 20]]
expect spells_in([0, 1, 2, 3, 3, 9], step => step).is_empty()

// Three quarters, so that a few dense regions on a machine don't implicate the whole of it.
pub fn is_most(part: Int, whole: Int) -> Bool { 4 * part >= 3 * whole }
