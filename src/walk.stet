// Reads a selection's saved steps in order, so that only one is in memory at a time.
part of selection

pub fn Selection.walk(self, state: State) -> Walk {
  claim result.visited == 0 and identical(result.all(), @saved_steps(state))

  Walk { selected: self, state }
}

pub data Visit { attempt: Attempt, number: Number, step: Step }

pub type Walk {
  selected: read Selection,
  state: read State,
  opened: Int = 0,                                        // how many parts it has begun to read
  rows: store.Iter<StepKey, Step, store.OnDisk>? = none,  // what's left of the last of those
  pub readonly visited: ProofOnly<Int> = proof_only(0),
  reached: ProofOnly<Int> = proof_only(0),  // Every step before this one has been visited.
}
  claim 0 <= @opened <= @selected.parts.size
    and @selected.end_of(@opened - 1) <= @reached <= @selected.end_of(@opened)
  claim @visited <= @reached
  claim is_split(@selected.saved_steps(@state), @visited, @reached)
  claim if @rows is some(rows) {
    gives_in_order(rows, @state)
  } else {
    @opened == 0 and @reached == 0
  }
  claim every key: StepKey {
    if @rows is some(rows) {
      rows.rows_left().has(key)
        == (@selected.has(@state, key) and @reached <= key.2 < @selected.end_of(@opened))
    }
  }

pub spec fn Walk.all(self) -> [(StepKey, Step)] { @selected.saved_steps(@state) }

// The step after the first `count` parts.
spec fn Selection.end_of(self, count: Int) -> Int {
  if 0 < count <= @parts.size { @parts[count - 1].range.last + 1 } else { 0 }
}

spec fn gives_in_order(rows: store.Iter<StepKey, Step, store.OnDisk>, state: State) -> Bool {
  rows.plan.is_exact
    and not rows.plan.is_reversed
    and not rows.plan.is_limited
    and every key: StepKey {
      if rows.plan.rows.has(key) { identical(rows.plan.rows.get(key), state.steps.row(key)) }
    }
}

pub Walk is Iterator {
  fn next(edit self) -> Visit? {
    // **A walk gives each of the selected steps once,** as it was saved.
    claim identical(@all(), (old self).all())
    claim (result is none) == (old @visited == @all().size)
    claim @visited == old @visited + (if result is none { 0 } else { 1 })
    claim if result is some(visit) {
      @all().get(old @visited) is some((key, step))
        and key.1 == visit.attempt.number
        and key.2 == visit.number
        and identical(step, visit.step)
    }

    loop {
      invariant identical(@selected, old @selected)
        and identical(@state, old @state)
        and @visited == old @visited

      if @next_in_part() is some(visit) { return visit }
      if @opened == @selected.parts.size { return none }

      @open_part()
    }
  }
}

fn Walk.open_part(edit self) {
  proved require @opened < @selected.parts.size and @reached == @selected.end_of(@opened)
  claim identical(@selected, old @selected)
    and identical(@state, old @state)
    and @visited == old @visited

  part = @selected.parts[@opened]
  rows = @state.steps_of(@selected.run, part.attempt.number, part.range.first, part.range.last)

  @rows = rows
  @opened += 1
}

fn Walk.next_in_part(edit self) -> Visit? {
  claim identical(@selected, old @selected) and identical(@state, old @state)
  claim if result is some(visit) {
    @visited == old @visited + 1
      and @all().get(old @visited) is some((key, step))
      and key.1 == visit.attempt.number
      and key.2 == visit.number
      and identical(step, visit.step)
  } else {
    @visited == old @visited and @reached == @selected.end_of(@opened)
  }

  edit rows = @rows else return none
  row = rows.next() else {
    @reached = proof_only(@selected.end_of(@opened))
    return none
  }

  key = row.key()
  prove @selected.has(@state, key) and @reached <= key.2 < @selected.end_of(@opened)
  proof lowest_comes_next(@selected, @state, @visited, @reached, key)
  @visited = proof_only(@visited + 1)
  @reached = proof_only(key.2 + 1)
  Visit { attempt: @selected.parts[@opened - 1].attempt, number: key.2, step: row.value() }
}

// Whether the steps before `number` are just the first `count` of them.
spec fn is_split(saved: [(StepKey, Step)], count: Int, number: Int) -> Bool {
  0 <= count <= saved.size and every at, each in saved { (at < count) == (each.0.2 < number) }
}

proof fn lowest_comes_next(selected: Selection, state: State, count: Int, next: Int, key: StepKey) {
  spec saved = selected.saved_steps(state)

  require is_split(saved, count, next), selected.has(state, key), next <= key.2
  require every other: StepKey { not (selected.has(state, other) and next <= other.2 < key.2) }

  claim count < saved.size and saved[count].0 == key and is_split(saved, count + 1, key.2 + 1)
}
