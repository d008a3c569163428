// Finds the machines that a step's missing ranks were last seen on.
import ./questions { NotFound, Scope }
import ./report { Name, Number, Rank, Report, StepKey }
import ./selection
import ./state { State }
import ./steps { Step }

const recent_steps = 100  // These are step numbers, whether or not they were reported.

// Groups `ranks` by the machine that each was last seen on before the step `number`, or under none
// if it wasn't seen lately. The groups are in the order of their first ranks. Only the run and the
// attempt of `scope` matter.
pub fn group_by_machine(
  state: State,
  scope: Scope,
  number: Number,
  ranks: [Rank],
) -> Map<Name?, List<Rank>> fails NotFound {
  // **Each rank is in exactly one group,** which is that of the machine it was last seen on.
  claim if succeeds {
    every rank in ranks {
      any _, group in result { group.has(rank) }
    }
  }

  claim if succeeds {
    every machine, group in result {
      every rank in group {
        ranks.has(rank)
          and every other, others in result { other == machine or not others.has(rank) }
      }
    }
  }

  claim if succeeds and state.has_exact_spans() {
    every machine, group in result {
      every rank in group { was_last_seen(state, scope, number, rank, machine) }
    }
  }

  machines = last_machines(state, scope, number, ranks)
  ranks.group_by(rank => machines.get(rank))
}

fn last_machines(state: State, scope: Scope, number: Number, ranks: [Rank]) -> Map<Rank, Name>
    fails NotFound {
  claim if succeeds and state.has_exact_spans() {
    every rank in ranks { was_last_seen(state, scope, number, rank, result.get(rank)) }
  }

  var machines = Map<Rank, Name>()
  if number == 0 { return machines }

  recent = Scope { ..scope, from: max(number - recent_steps, 0), to: number - 1 }
  selected = selection.select(state, recent)
  spec saved = selected.saved_steps(state)
  for visit in selected.walk(state) {
    invariant every rank in ranks {
      machines.get(rank) == last_so_far(saved, _rest.visited, rank)
    }

    add_machines(edit machines, visit.step, ranks)
  }

  prove every rank in ranks {
    if state.has_exact_spans() {
      was_last_seen(state, scope, number, rank, machines.get(rank))
    }
  } by {
    if state.has_exact_spans() { last_is_latest(state, scope, number, rank, selected) }
  }

  machines
}

fn add_machines(edit machines: Map<Rank, Name>, step: Step, ranks: [Rank]) {
  claim every rank in ranks {
    machines.get(rank) == (step.machine_of(rank) else (old machines).get(rank))
  }

  for at, rank in ranks {
    invariant every each: Rank {
      if ranks[..at].has(each) and step.machine_of(each) is some(machine) {
        machines.get(each) == machine
      } else {
        machines.get(each) == (old machines).get(each)
      }
    }

    if step.machine_of(rank) is some(machine) { machines[rank] = machine }
  }
}

// This follows a walk, which has visited the first `count` steps.
spec fn last_so_far(saved: [(StepKey, Step)], count: Int, rank: Rank) -> Name? {
  decreases count
  claim if 0 <= count <= saved.size {
    if result is none {
      every at in 0..count { saved[at].1.machine_of(rank) is none }
    } else {
      any at in 0..count {
        saved[at].1.machine_of(rank) == result
          and every later in at + 1..count { saved[later].1.machine_of(rank) is none }
      }
    }
  }

  if not (0 < count <= saved.size) { return none }
  saved[count - 1].1.machine_of(rank) else last_so_far(saved, count - 1, rank)
}

// Whether the step `key` is one of those to look at for the step `number`.
spec fn is_recent(state: State, scope: Scope, number: Number, key: StepKey) -> Bool {
  1 <= number - key.2 <= 100
    and selection.is_asked_about(state, Scope { run: scope.run, attempt: scope.attempt }, key)
}

spec fn sighting(state: State, scope: Scope, number: Number, rank: Rank, key: StepKey) -> Name? {
  step = state.steps.row(key) else return none
  if is_recent(state, scope, number, key) { step.machine_of(rank) } else { none }
}

spec fn was_last_seen(
  state: State,
  scope: Scope,
  number: Number,
  rank: Rank,
  machine: Name?,
) -> Bool {
  if machine is none {
    every key: StepKey { sighting(state, scope, number, rank, key) is none }
  } else {
    any key: StepKey {
      sighting(state, scope, number, rank, key) == machine and every later: StepKey {
        later.2 <= key.2 or sighting(state, scope, number, rank, later) is none
      }
    }
  }
}

proof fn last_is_latest(
  state: State,
  scope: Scope,
  number: Number,
  rank: Rank,
  selected: selection.Selection,
) {
  spec saved = selected.saved_steps(state)

  require every key: StepKey {
    if state.steps.row(key) is not none {
      selected.covers(key) == is_recent(state, scope, number, key)
    }
  }

  claim was_last_seen(state, scope, number, rank, last_so_far(saved, saved.size, rank))

  if saved.find_last_where(row => row.1.machine_of(rank) is not none) is some(at) {
    prove every later: StepKey {
      later.2 <= saved[at].0.2 or sighting(state, scope, number, rank, later) is none
    }
  }
}

// **A rank is only listed under a machine that it has reported from.**
pub proof fn has_reported_from(
  state: State,
  reports: [Report],
  scope: Scope,
  number: Number,
  rank: Rank,
  machine: Name,
) {
  require state.is_made_of(reports), was_last_seen(state, scope, number, rank, machine)
  claim any each in reports {
    each.key.0 == scope.run and each.rank == rank and each.timing.machine == machine
  }
}
