// Decides why a worker took longer than the usual cost of its load.
import ./fit { Fit, is_in_proportion }
import ./report { Name, Rank, Timing }
import ./slow_reports { SlowReports }
import ./slowness
import ./trails { PacedReport, Spell, TrailLog, Trails }
import ./workers { Finding, Findings }

// `undecided` is for slowness that fits a machine and its region equally well, and `noise` is for
// an overrun that's small or doesn't last.
pub type Cause = machine | region | undecided | noise

// How strong the case is against one of a worker's machine and region.
table Case     | strength: Int {
  no_spell     | 0
  tied         | 1  // It was only slow together with the other one.
  intermittent | 2  // It was also slow without the other one, now and then.
  steady       | 3  // The same, but in most steps.
}

fn case_against(spell: read Spell?, partner: Name, partners_spell: read Spell?) -> Case {
  own = spell else return :no_spell
  stands_alone = own.goes_beyond(partner) or (partners_spell is some(other) and own.outlasts(other))
  if not stands_alone { :tied } else if own.is_steady() { :steady } else { :intermittent }
}

// A machine answers for any one of its workers.
fn with_worker(machine: Case, worker: Finding) -> Case {
  :slow(is_steady) = worker else return machine
  if is_steady or machine is :steady { :steady } else { :intermittent }
}

fn weigh(machine: Case, region: Case) -> Cause {
  if machine.strength > region.strength { return :machine }
  if region.strength > machine.strength { return :region }
  if machine is :no_spell { :noise } else { :undecided }
}

pub type Observations {
  machines: TrailLog = TrailLog(),
  regions: TrailLog = TrailLog(),
  slow: SlowReports = SlowReports(),
  pub readonly steps: ProofOnly<List<List<Timing>>> = proof_only([]),
}

pub fn Observations.new() -> Observations { Observations {} }

pub fn Observations.observe(edit self, position: Int, timings: [Timing]) {
  claim @steps == old @steps + [timings]

  @steps = proof_only(@steps + [timings])
  fit = Fit.of(timings)
  on_machines = timings.map(each => PacedReport {
    name: each.machine,
    partner: each.region,
    pace: fit.pace(each),
  })

  @machines.observe(position, on_machines)
  @regions.observe(position, on_machines.map(each => PacedReport {
    ..each,
    name: each.partner,
    partner: each.name,
  }))

  paces = on_machines.map(each => each.pace)
  measured = slowness.measure(timings, paces, fit)
  for rank, timing in timings {
    @slow.observe(position, rank, timing, paces[rank], measured[rank])
  }
}

pub type Evidence {
  pub readonly machines: Trails,
  pub readonly regions: Trails,
  pub readonly workers: Findings,
  pub readonly steps: ProofOnly<List<List<Timing>>>,  // all that it was drawn from
}

// Observe every step first, since a later one can explain an earlier one.
pub fn Evidence.of(take observed: Observations) -> Evidence {
  claim result.steps == old observed.steps

  Observations { machines: machine_log, regions: region_log, slow, steps } = take observed
  (machines, regions) = (Trails.of(machine_log), Trails.of(region_log))
  findings = Findings.of(slow, machines, regions)
  Evidence { machines: findings.excusing(machines), regions, workers: findings, steps }
}

// `causes` is in the order of the timings.
pub data Verdict { fit: Fit, causes: List<Cause> }

// Whether it only blames workers that overran their usual cost, and none that's slow only in
// proportion to its load.
pub spec fn Verdict.is_fair_to(self, timings: [Timing]) -> Bool {
  @causes.size == timings.size and @fit.median_rate >= 0 and every at, worker in timings {
    @causes[at] is :noise
      or (worker.compute > @fit.allowance(worker.particles)
        and not is_in_proportion(worker, timings))
  }
}

pub fn Evidence.judge(self, position: Int, timings: [Timing]) -> Verdict {
  claim result.is_fair_to(timings)
  claim every worker in timings {
    if is_in_proportion(worker, timings) { result.fit.pace(worker) is :usual }
  }

  claim every at, worker in timings {
    if result.causes[at] is :region { @workers.has_slowness_of_its_own(worker.region) }
  }

  fit = Fit.of(timings)
  causes = List.filled_by(timings.size, rank => if fit.pace(timings[rank]) is :usual {
    Cause.noise
  } else {
    @explain(position, rank, timings[rank])
  })

  Verdict { fit, causes }
}

fn Evidence.explain(self, position: Int, rank: Rank, timing: Timing) -> Cause {
  claim if result is :region { @workers.has_slowness_of_its_own(timing.region) }

  (worker, standing) = @workers.about(position, rank)
  on_machine = if standing is :within_region {
    none
  } else {
    @machines.spell_at(timing.machine, position)
  }

  in_region = @regions.spell_at(timing.region, position)
  cause = weigh(
    with_worker(case_against(on_machine, timing.region, in_region), worker),
    case_against(in_region, timing.machine, on_machine),
  )

  if cause is :noise and worker is :lasting {
    :undecided
  } else if in_region is some(spell) and @workers.is_passing(timing.region, spell) {
    sparing_region(worker, cause)
  } else if cause is :region
      and (standing is :beyond_region or not @workers.is_costly(timing.region)) {
    :undecided
  } else {
    cause
  }
}

// The cause for a report whose region was only passing through slow workers.
table sparing_region(worker: Finding, cause: Cause) -> Cause {
  :slow(_)               | _       => :machine
  :suspected or :lasting | :region => :undecided
  :nothing               | :region => :noise
  _                      | _       => cause
}
