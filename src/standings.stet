// How much slowness a costly region accounts for. Spells only show that it was slow, so this
// compares how slow it was on each machine.
import ./contest { Contest }
import ./fit { is_slow_beside }
import ./slow_reports { Ids, SlowReports }
import ./slowness { Slowness }
import ./spells { min_steps }
import ./trails { Trails }

// How a slow report compares with what its region costs on other machines.
pub type Standing =
  | unknown
  | within_region  // Its region accounts for it, so it's no evidence against its machine.
  | beyond_region  // Its worker had a spell of being slow even for its region.

// Returns one for each slow report, by id.
pub fn of_reports(
  slow: SlowReports,
  contest: Contest,
  costly: Set<u32>,
  machines: Trails,
  regions: Trails,
) -> List<Standing> {
  var standings = List.filled(slow.reports.size, Standing.unknown), beyond = Ids()
  for ids in slow.by_region(id => contest.is_in_kept_spell(id)) {
    if not costly.has(slow.reports[ids[0]].region) { continue }

    telling = ids.filter(id => shows_regions_cost(slow, contest, id, machines, regions))
    over_usual = peaks_of(slow, telling, each => each.over_usual)
    over_region = peaks_of(slow, telling, each => each.over_region)
    for _, own in ids.group_by(id => slow.worker_of(id).machine) {
      stay = own.map(id => slow.reports[id].position)
      elsewhere = Elsewhere {
        over_usual: reached_outside(stay, over_usual),
        over_region: max(reached_outside(stay, over_region) else 1.0, 1.0),
      }

      for id in own {
        standing = standing_of(slow, id, elsewhere, machines, regions)
        if standing is :beyond_region { beyond.push(id) } else { standings[id] = standing }
      }
    }
  }

  // As anywhere else, it takes a spell to raise suspicion.
  for _, ids in beyond.sorted().group_by(id => slow.reports[id].worker) {
    for spell in slow.spells_among(ids) {
      for id in spell { standings[id] = :beyond_region }
    }
  }

  standings
}

// Takes what the regions account for out of the evidence against machines. Otherwise a few costly
// regions side by side would give a spell to each machine that they visit.
pub fn excusing(take machines: Trails, slow: SlowReports, standings: [Standing]) -> Trails {
  var log = machines.into_log()
  for id, each in slow.reports {
    if standings[id] is not :within_region { continue }
    worker = slow.worker_of(id)
    log.excuse(worker.machine, slow.region_of(id), each.position, worker.rank)
  }

  Trails.of(log)
}

// A report doesn't if its worker or its machine was slow anyway.
fn shows_regions_cost(
  slow: SlowReports,
  contest: Contest,
  id: Int,
  machines: Trails,
  regions: Trails,
) -> Bool {
  if contest.is_taken_by_worker(id) { return false }
  on_machine =
    machines.spell_at(slow.worker_of(id).machine, slow.reports[id].position) else return true
  slow.region_spell(id, regions) is some(spell) and not on_machine.outlasts(spell)
}

// How slow a region got while it was away from some machine.
data Elsewhere { over_usual: F32?, over_region: F32 }

// A region's cost may change, so other machines in the same step are the best guide to it. With
// none, other steps are believed if the whole machine is slow.
fn standing_of(
  slow: SlowReports,
  id: Int,
  elsewhere: Elsewhere,
  machines: Trails,
  regions: Trails,
) -> Standing {
  (own, machine) = (slow.reports[id].slowness, slow.worker_of(id).machine)
  if is_slow_beside(own.over_region, elsewhere.over_region) { return :beyond_region }

  on_machine = machines.spell_at(machine, slow.reports[id].position)
  if elsewhere.over_usual is some(reached) {
    if own.is_shared or not is_slow_beside(own.over_usual, reached) { return :within_region }
    return if on_machine is none { :unknown } else { :beyond_region }
  }

  // It has hardly left this machine, so it may just be spread over several slow ones.
  narrower = on_machine else return :unknown
  wider = slow.region_spell(id, regions) else panic("a costly region's report is in a spell")
  is_just_the_region = wider.goes_beyond(machine)
    and not narrower.goes_beyond(slow.region_of(id))
    and not narrower.outlasts(wider)
  if is_just_the_region { :within_region } else { :unknown }
}

// The worst that a region did in one step.
data Peak { position: Int, ratio: F32 }

// Returns them from the highest.
fn peaks_of(slow: SlowReports, ids: [Int], ratio: fn(Slowness) -> F32) -> List<Peak> {
  var peaks = List<Peak>()
  for id in ids {
    next = Peak { position: slow.reports[id].position, ratio: ratio(slow.reports[id].slowness) }
    if edit peaks.last() is some(last) and last.position == next.position {
      last.ratio = max(last.ratio, next.ratio)
    } else {
      peaks.push(next)
    }
  }

  peaks.sort_by(each => -each.ratio)
  peaks
}

// Returns the highest ratio that five steps reached, other than those of `stay`, which is in order.
fn reached_outside(stay: [Int], peaks: [Peak]) -> F32? {
  var steps = 0
  for peak in peaks {
    if stay.get(stay.partition_point(each => each < peak.position)) != peak.position { steps += 1 }
    if steps == min_steps { return peak.ratio }
  }

  none
}
