// Finds the machines that a step's missing ranks were last seen on.
import ./questions { NotFound, Scope }
import ./report { Name, Number }
import ./selection
import ./state { State }

const recent_steps = 100  // These are step numbers, whether or not they were reported.

// Groups `ranks` by the machine that each was last seen on before the step `number`, or under none
// if it wasn't seen lately. The groups are in the order of their first ranks. Only the run and the
// attempt of `scope` matter.
pub fn group_by_machine(
  state: State,
  scope: Scope,
  number: Number,
  ranks: [Int],
) -> Map<Name?, List<Int>> fails NotFound {
  machines = last_machines(state, scope, number, ranks)
  ranks.group_by(rank => machines.get(rank))
}

fn last_machines(state: State, scope: Scope, number: Number, ranks: [Int]) -> Map<Int, Name>
    fails NotFound {
  var machines = Map<Int, Name>()
  if number == 0 { return machines }

  recent = Scope { ..scope, from: max(number - recent_steps, 0), to: number - 1 }
  for visit in selection.select(state, recent).walk(state) {
    for rank in ranks {
      if visit.step.machine_of(rank) is some(machine) { machines[rank] = machine }
    }
  }

  machines
}
