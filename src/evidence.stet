// What all of the steps show, taken together. Blame is decided in these stages, and each uses only
// what the earlier ones found:
//
// 1. fit.stet gives each report a pace, and slowness.stet measures those that are behind.
// 2. trails.stet finds the spells of whole machines and regions, as spells.stet defines them.
// 3. contest.stet shares out the slow reports between single workers' spells and regions'.
// 4. workers.stet finds the workers that are at fault.
// 5. alibis.stet settles which regions are costly.
// 6. standings.stet finds how much slowness those regions account for. That's taken out of the
//    machines' trails, whose spells are then found again.
// 7. blame.stet gives each report its cause.
// 8. confirmation.stet says whether a culprit is confirmed, with witnesses.stet to count the steps.
import ./alibis { was_only_passing }
import ./contest { Contest }
import ./fit { Fit }
import ./report { Name, Rank, Timing }
import ./slow_reports { SlowReports }
import ./slowness
import ./standings { Standing }
import ./trails { PacedReport, Spell, TrailLog, Trails }
import ./workers { WorkerFinding, WorkerFindings }

pub type Observations {
  machine_log: TrailLog = TrailLog(),
  region_log: TrailLog = TrailLog(),
  slow: SlowReports = SlowReports(),
  pub readonly steps: ProofOnly<List<List<Timing>>> = proof_only([]),
}

pub fn Observations.new() -> Observations { Observations {} }

pub fn Observations.observe(edit self, position: Int, timings: [Timing]) {
  claim @steps == old @steps + [timings]

  @steps = proof_only(@steps + [timings])
  fit = Fit.of(timings)
  on_machines = timings.map(each => PacedReport {
    name: each.machine,
    partner: each.region,
    pace: fit.pace(each),
  })

  @machine_log.observe(position, on_machines)
  @region_log.observe(position, on_machines.map(each => PacedReport {
    ..each,
    name: each.partner,
    partner: each.name,
  }))

  paces = on_machines.map(each => each.pace)
  measured = slowness.measure(timings, paces, fit)
  for rank, timing in timings {
    @slow.observe(position, rank, timing, paces[rank], measured[rank])
  }
}

pub type Evidence {
  pub readonly machines: Trails,  // without the slowness that costly regions account for
  pub readonly regions: Trails,
  pub readonly workers: WorkerFindings,
  slow: SlowReports,
  contest: Contest,
  costly: Set<u32>,                                   // positions in `slow.regions`
  standings: List<Standing>,                          // by id
  pub readonly steps: ProofOnly<List<List<Timing>>>,  // all that it was drawn from
}
  claim every region in @costly { not was_only_passing(region, @slow.reports, @costly) }

// Whether a region was slow on a worker that wasn't just as slow with regions that aren't costly.
pub spec fn Evidence.has_slowness_of_its_own(self, region: Name) -> Bool {
  @slow.regions.position(region) is some(at)
    and not was_only_passing(u32(at), @slow.reports, @costly)
}

// Observe every step first, since a later one can explain an earlier one.
pub fn Evidence.of(take observed: Observations) -> Evidence {
  claim result.steps == old observed.steps

  Observations { machine_log, region_log, slow, steps } = take observed
  unexcused = Trails.of(machine_log)
  regions = Trails.of(region_log)
  contest = Contest.of(slow, regions)
  workers = WorkerFindings.of(slow, contest, regions)
  costly = alibis.costly_regions(slow.reports, contest)
  by_id = standings.of_reports(slow, contest, costly, unexcused, regions)
  machines = standings.excusing(unexcused, slow, by_id)
  Evidence { machines, regions, workers, slow, contest, costly, standings: by_id, steps }
}

// What one report shows about its worker and its machine.
pub data Clues { worker: WorkerFinding, standing: Standing, machine_spell: read Spell? }

pub fn Evidence.clues(self, position: Int, rank: Rank, machine: Name) -> Clues {
  (worker, standing) = if @slow.find(position, rank) is some(id) {
    (@workers.of_report(id), @standings[id])
  } else {
    (WorkerFinding.nothing, Standing.unknown)
  }

  // The machine's other workers may still give it a spell, but an excused report has no part in it.
  machine_spell = if standing is :within_region {
    none
  } else {
    @machines.spell_at(machine, position)
  }

  Clues { worker, standing, machine_spell }
}

// What became of a region's spell.
pub type RegionFinding =
  | no_spell
  | passing  // Slow workers took too much of it.
  | cleared  // It was kept, but the region's workers were all just as slow without the region.
  | costly

pub fn Evidence.region_finding(self, region: Name, spell: read Spell?) -> RegionFinding {
  claim if result is :costly { @has_slowness_of_its_own(region) }

  found = spell else return :no_spell
  at = u32(@slow.regions.position(region) else panic("a spell has slow reports"))
  if @contest.is_passing(at, found) {
    :passing
  } else if @costly.has(at) {
    :costly
  } else {
    :cleared
  }
}
