// Follows the slowness of single workers, which a machine's own spells miss unless most of its
// workers share it.
import ./contest { Contest }
import ./report { Name }
import ./slow_reports { Ids, SlowReport, SlowReports }
import ./spells { min_steps }
import ./trails { Trails }
import ./witnesses { Witness }

// What a report shows about its worker.
pub type WorkerFinding =
  | nothing
  | suspected  // It was just as slow with other regions, but the fault may yet be theirs.
  | lasting    // It had a spell outside the regions' kept ones, but the fault may not be its own.
  | slow(is_steady: Bool)

pub type WorkerFindings {
  findings: List<WorkerFinding>,  // by id
  borne_out: Set<Name>,           // the machines that have a worker at fault, with enough witnesses
}

pub fn WorkerFindings.of_report(self, id: Int) -> WorkerFinding { @findings[id] }

// Whether one of a machine's workers is at fault, on enough steps of its own to confirm that.
pub fn WorkerFindings.is_borne_out(self, machine: Name) -> Bool { @borne_out.has(machine) }

// The strongest finding that applies to a report is the one that it gets.
table finding_for(of_fault: WorkerFinding?, is_lasting: Bool, is_taken: Bool) -> WorkerFinding {
  some(found) | _     | _     => found
  none        | true  | _     => :lasting
  none        | false | true  => :suspected
  none        | false | false => :nothing
}

pub fn WorkerFindings.of(slow: SlowReports, contest: Contest, regions: Trails) -> WorkerFindings {
  excused = taken_from_each_region(slow, contest)
  var of_faults: List<WorkerFinding?> = List.filled(slow.reports.size, none)
  var borne_out = Set<Name>()
  for taken in slow.by_worker(id => contest.is_taken_by_worker(id)) {
    telling = telling_among(taken, slow, contest, regions, excused)
    if not is_at_fault(telling, slow, regions) { continue }
    for spell in slow.spells_among(taken) {
      finding = WorkerFinding.slow(slow.is_steady(spell))
      for id in spell { of_faults[id] = finding }
    }

    if witnesses.are_enough(telling.map(id => witness(slow.reports[id]))) {
      borne_out.add(slow.worker_of(taken[0]).machine)
    }
  }

  lasting = in_lasting_spell(slow, contest)
  findings = List.filled_by(
    slow.reports.size,
    id => finding_for(of_faults[id], lasting[id], contest.is_taken_by_worker(id)),
  )
  WorkerFindings { findings, borne_out }
}

// Returns whether each report is in a spell that its worker had outside the regions' kept spells.
fn in_lasting_spell(slow: SlowReports, contest: Contest) -> List<Bool> {
  var lasting = List.filled(slow.reports.size, false)
  for ids in slow.by_worker(id => not contest.is_in_kept_spell(id)) {
    for spell in slow.spells_among(ids) {
      for id in spell { lasting[id] = true }
    }
  }

  lasting
}

// Counts the reports that workers took, in the order of the slow reports' `regions`.
fn taken_from_each_region(slow: SlowReports, contest: Contest) -> List<Int> {
  var counts = List.filled(slow.regions.size, 0)
  for id, each in slow.reports {
    if contest.is_taken_by_worker(id) { counts[each.region] += 1 }
  }

  counts
}

// Returns the evidence against a worker: those of the reports that it took whose regions run
// normally elsewhere. `excused` counts the reports that workers took from each region.
fn telling_among(
  taken: [Int],
  slow: SlowReports,
  contest: Contest,
  regions: Trails,
  excused: [Int],
) -> Ids {
  own = slow.spells_among(taken.filter(id => not contest.is_in_kept_spell(id)))
  own.flat_map(
    spell => spell.filter(
      id => not regions.may_be_slow_itself(slow.region_of(id), excused[slow.reports[id].region])
    )
  )
}

// A worker is at fault if the evidence has several regions, and one of them wasn't slow at a time
// when the worker was slow with another.
fn is_at_fault(telling: [Int], slow: SlowReports, regions: Trails) -> Bool {
  if telling.is_empty() { return false }

  (first, last) = (slow.reports[telling[0]], slow.reports[telling[telling.size - 1]])
  if slow.count_outside(first.region, telling) == 0 { return false }

  ends = [first.position, last.position]
  telling.count(id => ends.any(end => regions.spell_around(slow.region_of(id), end) is none))
    >= min_steps
}

fn witness(slow: SlowReport) -> Witness {
  Witness { position: u32(slow.position), partner: slow.region }
}
