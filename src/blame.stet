// Decides why a worker took longer than the usual cost of its load.
import ./evidence { Clues, Evidence }
import ./fit { Fit, is_in_proportion }
import ./report { Name, Rank, Timing }
import ./trails { Spell }
import ./workers { WorkerFinding }

// `undecided` is for slowness that fits a machine and its region equally well, and `noise` is for
// an overrun that's small or doesn't last.
pub type Cause = machine | region | undecided | noise

// How strong the case is against one of a worker's machine and region.
table Case     | strength: Int {
  no_spell     | 0
  tied         | 1  // It was only slow together with the other one.
  intermittent | 2  // It was also slow without the other one, now and then.
  steady       | 3  // The same, but in most steps.
}

fn case_against(spell: read Spell?, partner: Name, partners_spell: read Spell?) -> Case {
  own = spell else return :no_spell
  stands_alone = own.goes_beyond(partner) or (partners_spell is some(other) and own.outlasts(other))
  if not stands_alone { :tied } else if own.is_steady() { :steady } else { :intermittent }
}

// A machine answers for any one of its workers.
fn with_worker(machine: Case, worker: WorkerFinding) -> Case {
  :slow(is_steady) = worker else return machine
  if is_steady or machine is :steady { :steady } else { :intermittent }
}

fn weigh(machine: Case, region: Case) -> Cause {
  if machine.strength > region.strength { return :machine }
  if region.strength > machine.strength { return :region }
  if machine is :no_spell { :noise } else { :undecided }
}

// `causes` is in the order of the timings.
pub data Verdict { fit: Fit, causes: List<Cause> }

// Whether it only blames workers that overran their usual cost, and none that's slow only in
// proportion to its load.
pub spec fn Verdict.is_fair_to(self, timings: [Timing]) -> Bool {
  @causes.size == timings.size and @fit.median_rate >= 0 and every at, worker in timings {
    @causes[at] is :noise
      or (worker.compute > @fit.allowance(worker.particles)
        and not is_in_proportion(worker, timings))
  }
}

pub fn judge(evidence: Evidence, position: Int, timings: [Timing]) -> Verdict {
  claim result.is_fair_to(timings)
  claim every worker in timings {
    if is_in_proportion(worker, timings) { result.fit.pace(worker) is :usual }
  }

  claim every at, worker in timings {
    if result.causes[at] is :region { evidence.has_slowness_of_its_own(worker.region) }
  }

  fit = Fit.of(timings)
  causes = List.filled_by(timings.size, rank => if fit.pace(timings[rank]) is :usual {
    Cause.noise
  } else {
    explain(evidence, position, rank, timings[rank])
  })

  Verdict { fit, causes }
}

fn explain(evidence: Evidence, position: Int, rank: Rank, timing: Timing) -> Cause {
  claim if result is :region { evidence.has_slowness_of_its_own(timing.region) }

  Clues { worker, standing, machine_spell: on_machine } =
    evidence.clues(position, rank, timing.machine)
  in_region = evidence.regions.spell_at(timing.region, position)
  region = evidence.region_finding(timing.region, in_region)
  cause = weigh(
    with_worker(case_against(on_machine, timing.region, in_region), worker),
    case_against(in_region, timing.machine, on_machine),
  )

  if cause is :noise and worker is :lasting {
    :undecided
  } else if region is :passing {
    sparing_region(worker, cause)
  } else if cause is :region and (standing is :beyond_region or region is not :costly) {
    :undecided
  } else {
    cause
  }
}

// The cause for a report whose region was only passing through slow workers.
table sparing_region(worker: WorkerFinding, cause: Cause) -> Cause {
  :slow(_)               | _       => :machine
  :suspected or :lasting | :region => :undecided
  :nothing               | :region => :noise
  _                      | _       => cause
}
