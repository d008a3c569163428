// Decides why a worker took longer than the usual cost of its load. evidence.stet lists the stages
// that come before this one.
import ./evidence { Evidence, RegionFinding }
import ./fit { Fit, is_in_proportion }
import ./report { Name, Rank, Timing }
import ./standings { Standing }
import ./trails { Spell }
import ./workers { WorkerFinding }

// `undecided` is for slowness that fits a machine and its region equally well, and `noise` is for
// an overrun that's small or doesn't last.
pub type Cause = machine | region | undecided | noise

// How strong the case is against one of a worker's machine and region.
table Case     | strength: Int {
  no_spell     | 0
  tied         | 1  // It was only slow together with the other one.
  intermittent | 2  // It was also slow without the other one, now and then.
  steady       | 3  // The same, but in most steps.
}

fn case_against(spell: read Spell?, partner: Name, partners_spell: read Spell?) -> Case {
  own = spell else return :no_spell
  stands_alone = own.goes_beyond(partner) or (partners_spell is some(other) and own.outlasts(other))
  if not stands_alone { :tied } else if own.is_steady() { :steady } else { :intermittent }
}

// A machine answers for any one of its workers.
fn with_worker(machine: Case, worker: WorkerFinding) -> Case {
  :slow(is_steady) = worker else return machine
  if is_steady or machine is :steady { :steady } else { :intermittent }
}

// Which of the two has the stronger case against it. With `neither`, there's no case at all.
type Lead = machine | region | both | neither

fn weigh(machine: Case, region: Case) -> Lead {
  if machine.strength > region.strength { return :machine }
  if region.strength > machine.strength { return :region }
  if machine is :no_spell { :neither } else { :both }
}

// The first row that fits gives the cause.
table cause_for(
  lead: Lead,
  worker: WorkerFinding,
  region: RegionFinding,
  standing: Standing,
) -> Cause {
  // A passing spell was the doing of slow workers, so it can't outweigh one of them.
  _        | :slow(_) | :passing | _              => :machine
  :machine | _        | _        | _              => :machine
  :both    | _        | _        | _              => :undecided
  // A costly region doesn't answer for a worker that's slow even for that region.
  :region  | _        | :costly  | :beyond_region => :undecided
  :region  | _        | :costly  | _              => :region
  // Without the passing spell, nothing at all points to this report.
  :region  | :nothing | :passing | _              => :noise
  // The region can't be called costly, but its worker hasn't been shown to be at fault either.
  :region  | _        | _        | _              => :undecided
  // A worker's spell is too long for noise, even if nothing shows whose fault it is.
  :neither | :lasting | _        | _              => :undecided
  :neither | _        | _        | _              => :noise
}

// `causes` is in the order of the timings.
pub data Verdict { fit: Fit, causes: List<Cause> }

// Whether it only blames workers that overran their usual cost, and none that's slow only in
// proportion to its load.
pub spec fn Verdict.is_fair_to(self, timings: [Timing]) -> Bool {
  @causes.size == timings.size and @fit.median_rate >= 0 and every at, worker in timings {
    @causes[at] is :noise
      or (worker.compute > @fit.allowance(worker.particles)
        and not is_in_proportion(worker, timings))
  }
}

pub fn judge(evidence: Evidence, position: Int, timings: [Timing]) -> Verdict {
  claim result.is_fair_to(timings)
  claim every worker in timings {
    if is_in_proportion(worker, timings) { result.fit.pace(worker) is :usual }
  }

  claim every at, worker in timings {
    if result.causes[at] is :region { evidence.has_slowness_of_its_own(worker.region) }
  }

  fit = Fit.of(timings)
  causes = List.filled_by(timings.size, rank => if fit.pace(timings[rank]) is :usual {
    Cause.noise
  } else {
    explain(evidence, position, rank, timings[rank])
  })

  Verdict { fit, causes }
}

fn explain(evidence: Evidence, position: Int, rank: Rank, timing: Timing) -> Cause {
  claim if result is :region { evidence.has_slowness_of_its_own(timing.region) }

  clues = evidence.clues(position, rank, timing.machine)
  region_spell = evidence.regions.spell_at(timing.region, position)
  lead = weigh(
    with_worker(case_against(clues.machine_spell, timing.region, region_spell), clues.worker),
    case_against(region_spell, timing.machine, clues.machine_spell),
  )

  region = evidence.region_finding(timing.region, region_spell)
  cause_for(lead, clues.worker, region, clues.standing)
}
