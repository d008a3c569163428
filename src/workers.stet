// Follows the slowness of single workers, which a machine's own spells miss unless most of its
// workers share it. A slow report can be in a spell of its worker's and in one of its region's, and
// a region that meets a few slow workers in a row looks much like a costly one. So the longest
// spells take their reports first, and another only counts if what's left of it is still a spell.
part alibis, standings

import ./fit { Pace, is_slow_beside }
import ./report { Name, Rank, Timing }
import ./slowness { Slowness }
import ./spells { is_most, max_gap, min_steps, spells_in }
import ./trails { Spell, Trails }
import ./witnesses { Witness }

data Worker { machine: Name, rank: Rank }

// What a report shows about its worker.
pub type Finding =
  | nothing
  | suspected  // It was just as slow with other regions, but the fault may yet be theirs.
  | lasting    // It had a spell outside any costly region's, but the fault may not be its own.
  | slow(is_steady: Bool)

type Side = worker | region

data SlowReport {
  position: Int,
  worker: u32,         // its position in `lagging_steps`
  region: u32,         // its position in `regions`
  lagging_steps: Int,  // how many its worker has had so far
  slowness: Slowness,
  taken_by: Side? = none,
  is_region_costly: Bool = false,
  finding: Finding = :nothing,
}

// A worker's clock stops while it lags. Otherwise one that hovers around the limit would have
// several short spells, and each would pass for a region's.
fn SlowReport.worker_time(self) -> Int { @position - @lagging_steps }

// Indexes into `reports`, in order.
type Ids = List<Int>

pub type SlowReports {
  reports: List<SlowReport> = [],  // in the order of their positions, and then of their ranks
  lagging_steps: Map<Worker, Int> = Map(),
  regions: Set<Name> = Set(),
}

pub fn SlowReports.new() -> SlowReports { SlowReports {} }

// Call this for each report of each step, in order.
pub fn SlowReports.observe(
  edit self,
  position: Int,
  rank: Rank,
  timing: Timing,
  pace: Pace,
  slowness: Slowness,
) {
  if pace is :usual { return }
  worker = @lagging_steps.position_or_insert(Worker { machine: timing.machine, rank }, 0)
  if pace is :lagging {
    @lagging_steps.value_at(worker) += 1
    return
  }

  @regions.add(timing.region)
  @reports.push(SlowReport {
    position,
    worker: u32(worker),
    region: u32(@regions.position(timing.region) else panic("it was just added")),
    lagging_steps: @lagging_steps.value_at(worker),
    slowness,
  })
}

pub type Findings {
  slow: SlowReports,
  passing: Set<(Name, Int)>,  // each a region, and the first position of one of its spells
  costly: Set<u32>,           // positions in `slow.regions`
  borne_out: Set<Name>,       // the machines that have a worker at fault, with enough witnesses
  standings: List<Standing>,  // in the order of `slow.reports`
}
  claim every region in @costly { not was_only_passing(region, @slow.reports, @costly) }

// Whether a region was slow on a worker that wasn't just as slow with regions that aren't costly.
pub spec fn Findings.has_slowness_of_its_own(self, region: Name) -> Bool {
  @slow.regions.position(region) is some(at)
    and not was_only_passing(u32(at), @slow.reports, @costly)
}

pub fn Findings.of(take slow: SlowReports, machines: Trails, regions: Trails) -> Findings {
  of_workers = slow.worker_spells()
  of_regions = slow.region_spells(regions)
  for spell in of_workers { slow.take_matched(spell, regions) }
  slow.share_out(of_workers, of_regions)
  for spell in of_workers { slow.take_back(spell) }

  var passing = Set<(Name, Int)>(), accused = Set<u32>()
  for spell in of_regions {
    if slow.spells_among(spell.filter(id => slow.reports[id].taken_by != :worker)).is_empty() {
      passing.add((slow.region_of(spell[0]), slow.reports[spell[0]].position))
    } else {
      for id in spell { slow.reports[id].is_region_costly = true }
      accused.add(slow.reports[spell[0]].region)
    }
  }

  borne_out = slow.judge_workers(regions)
  costly = still_costly(slow.reports, accused)
  standings = slow.standings(costly, machines, regions)
  Findings { slow, passing, costly, borne_out, standings }
}

pub fn Findings.about(self, position: Int, rank: Rank) -> (Finding, Standing) {
  (reports, workers) = (@slow.reports[..], @slow.lagging_steps)
  at = reports.partition_point(
    each => (each.position, workers.key_at(each.worker).rank) < (position, rank)
  )
  if reports.get(at) is some(found)
      and found.position == position
      and workers.key_at(found.worker).rank == rank {
    (found.finding, @standings[at])
  } else {
    (:nothing, :unknown)
  }
}

// Whether a region only had this spell because it was passing through slow workers.
pub fn Findings.is_passing(self, region: Name, spell: Spell) -> Bool {
  @passing.has((region, spell.first()))
}

pub fn Findings.is_costly(self, region: Name) -> Bool {
  claim if result { @has_slowness_of_its_own(region) }

  @slow.regions.position(region) is some(at) and @costly.has(u32(at))
}

// Whether one of a machine's workers is at fault, on enough steps of its own to confirm that.
pub fn Findings.is_borne_out(self, machine: Name) -> Bool { @borne_out.has(machine) }

fn SlowReports.witness(self, id: Int) -> Witness {
  Witness { position: u32(@reports[id].position), partner: @reports[id].region }
}

fn SlowReports.worker_of(self, id: Int) -> read Worker {
  @lagging_steps.key_at(@reports[id].worker)
}

fn SlowReports.region_of(self, id: Int) -> read Name { @regions.key_at(@reports[id].region) }

fn SlowReports.region_spell(self, id: Int, regions: Trails) -> read Spell? {
  regions.spell_at(@region_of(id), @reports[id].position)
}

// This leaves out the reports that have no key.
fn SlowReports.grouped_by(self, key: fn(SlowReport) -> u32?) -> List<Ids> {
  var groups = Map<u32, Ids>()
  for id, each in @reports {
    if key(each) is some(found) { groups.get_or_insert(found, []).push(id) }
  }

  groups.values()
}

fn SlowReports.spells_among(self, ids: [Int]) -> List<Ids> {
  spells_in(ids, id => @reports[id].position)
}

fn SlowReports.count_outside(self, region: u32, ids: [Int]) -> Int {
  ids.count(id => @reports[id].region != region)
}

// If all of a worker's spells were with one region, they're left to that region, unless the worker
// was slow just as often with others.
fn SlowReports.worker_spells(self) -> List<Ids> {
  @grouped_by(each => each.worker).flat_map(ids => {
    found = spells_in(ids, id => @reports[id].worker_time())
    if found.is_empty() { return found }

    region = @reports[found[0][0]].region
    has_others = found.any(spell => @count_outside(region, spell) > 0)
      or @count_outside(region, ids) >= found.sum(spell => spell.size)
    if has_others { found } else { [] }
  })
}

fn SlowReports.region_spells(self, regions: Trails) -> List<Ids> {
  @grouped_by(each => each.region)
    .flat_map(ids => @spells_among(ids.filter(id => @region_spell(id, regions) is not none)))
}

// A worker takes a report if it was slow just as often as the region, during the region's spell.
fn SlowReports.take_matched(edit self, spell: [Int], regions: Trails) {
  positions = spell.map(id => @reports[id].position)
  for id in spell {
    if @region_spell(id, regions) is some(other) and other.is_matched_by(positions) {
      @reports[id].taken_by = :worker
    }
  }
}

// What's left of a spell that had `whole` steps at first.
data Bid { side: Side, ids: Ids, steps: Int, whole: Int }

// The last part only makes the order definite.
fn Bid.priority(self) -> (Int, Int, Bool, Int) { (@steps, @whole, @side is :worker, -@ids[0]) }

fn beats(one: Bid, other: Bid) -> Bool { one.priority() > other.priority() }

fn SlowReports.bid(self, side: Side, take ids: Ids, whole: Int? = none) -> Bid {
  steps = ids.chunks_by(id => @reports[id].position).size
  Bid { side, ids, steps, whole: whole else steps }
}

// The spell with the most steps left takes them, and so on down.
fn SlowReports.share_out(edit self, of_workers: [Ids], of_regions: [Ids]) {
  var bids = Heap.of(
    of_workers.map(ids => @bid(:worker, ids)) + of_regions.map(ids => @bid(:region, ids)),
    beats,
  )
  while bids.pop(beats) is some(best) {
    left = best.ids.filter(id => (@reports[id].taken_by else best.side) == best.side)
    if left.size == best.ids.size {
      for id in left { @reports[id].taken_by = best.side }
    } else {
      rest = @bid(best.side, left, best.whole)
      if rest.steps >= min_steps { bids.push(rest, beats) }
    }
  }
}

// A worker that was steadily slow didn't recover just because a region's spell was longer.
fn SlowReports.take_back(edit self, spell: [Int]) {
  if @is_steady(spell) and spell.any(id => @reports[id].taken_by == :worker) {
    for id in spell { @reports[id].taken_by = :worker }
  }
}

fn SlowReports.is_steady(self, spell: [Int]) -> Bool {
  (first, last) = (@reports[spell[0]], @reports[spell[spell.size - 1]])
  is_most(spell.size, last.worker_time() - first.worker_time() + 1)
}

// Returns the machines that have a worker at fault, with enough witnesses.
fn SlowReports.judge_workers(edit self, regions: Trails) -> Set<Name> {
  var excused = List.filled(@regions.size, 0)
  for edit each in @reports {
    if each.taken_by == :worker {
      each.finding = :suspected
      excused[each.region] += 1
    }
  }

  for ids in @grouped_by(each => if each.is_region_costly { none } else { each.worker }) {
    for spell in @spells_among(ids) {
      for id in spell { @reports[id].finding = :lasting }
    }
  }

  var borne_out = Set<Name>()
  for ids in @grouped_by(each => if each.taken_by == :worker { each.worker } else { none }) {
    telling = @telling_among(ids, regions, excused)
    if not @is_at_fault(telling, regions) { continue }
    for spell in @spells_among(ids) {
      finding = Finding.slow(@is_steady(spell))
      for id in spell { @reports[id].finding = finding }
    }

    if witnesses.are_enough(telling.map(id => @witness(id))) {
      borne_out.add(@lagging_steps.key_at(@reports[ids[0]].worker).machine)
    }
  }

  borne_out
}

// Returns the evidence against a worker: its slow reports with regions that run normally elsewhere.
// `ids` are the reports that it took, and `excused` counts those that workers took from each
// region.
fn SlowReports.telling_among(self, ids: [Int], regions: Trails, excused: [Int]) -> Ids {
  own = @spells_among(ids.filter(id => not @reports[id].is_region_costly))
  own.flat_map(
    spell => spell.filter(
      id => not regions.may_be_slow_itself(@region_of(id), excused[@reports[id].region])
    )
  )
}

// A worker is at fault if the evidence has several regions, and one of them wasn't slow at a time
// when the worker was slow with another.
fn SlowReports.is_at_fault(self, telling: [Int], regions: Trails) -> Bool {
  if telling.is_empty() or @count_outside(@reports[telling[0]].region, telling) == 0 {
    return false
  }

  ends = [@reports[telling[0]].position, @reports[telling[telling.size - 1]].position]
  telling.count(id => ends.any(end => regions.spell_around(@region_of(id), end) is none))
    >= min_steps
}
