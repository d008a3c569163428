// Counts how many of a slow machine's workers are slow, over the steps in which it was blamed.
import ./blame { Verdict }
import ./evidence { Evidence }
import ./report { Name, Rank, Timing }

data Member {
  is_at_fault: Bool = false,  // It was blamed on its own evidence.
  steps: Int = 0,
  shared_steps: Int = 0,  // those in which it was behind along with most of its machine
}

// Half, so that a healthy worker that lags now and then isn't counted.
fn Member.is_slow(self) -> Bool { @is_at_fault or 2 * @shared_steps >= @steps }

pub type Crew { members: Map<Rank, Member> = Map() }

pub fn Crew.size(self) -> Int { @members.size }

pub fn Crew.slow_count(self) -> Int { @members.count((_, member) => member.is_slow()) }

pub fn Crew.is_partly_slow(self) -> Bool { @slow_count() < @size() }

pub type Crews { by_machine: Map<Name, Crew> = Map() }

pub fn Crews.new() -> Crews { Crews {} }

pub fn Crews.add_step(
  edit self,
  position: Int,
  timings: [Timing],
  verdict: Verdict,
  evidence: Evidence,
) {
  var blamed = Set<Name>()
  for rank, timing in timings {
    if verdict.causes[rank] is :machine { blamed.add(timing.machine) }
  }

  for rank, timing in timings {
    if not blamed.has(timing.machine) { continue }
    cause = verdict.causes[rank]
    edit crew = @by_machine.get_or_insert_by(timing.machine, () => Crew {})
    edit member = crew.members.get_or_insert(rank, Member {})
    member.steps += 1
    if cause is :noise { continue }

    clues = evidence.clues(position, rank, timing.machine)
    if cause is :machine and clues.worker is :slow(_) { member.is_at_fault = true }
    if clues.machine_spell is not none { member.shared_steps += 1 }
  }
}

pub fn Crews.of_machine(self, name: Name) -> read Crew {
  @by_machine.get(name) else panic("only a machine that was blamed is asked about")
}
