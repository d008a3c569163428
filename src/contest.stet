// Decides which slow reports are a worker's own. One can be in a spell of its worker's and in one
// of its region's, and a region that meets a few slow workers in a row looks much like a costly
// one. So the longest spells take their reports first, and another only counts if what's left of it
// is still a spell.
import ./slow_reports { Ids, SlowReports }
import ./spells { min_steps, spells_in }
import ./trails { Spell, Trails }

type Side = worker | region

// A region's spell is *kept* if it still has a spell's worth of the reports that workers didn't
// take, and is otherwise *passing*. The region of a kept spell may yet be cleared, in alibis.stet.
pub type Contest {
  takers: List<Side?>,        // by id
  in_kept_spell: List<Bool>,  // by id
  passing: Set<(u32, Int)>,   // each spell's region, and its first position
}

pub fn Contest.of(slow: SlowReports, regions: Trails) -> Contest {
  of_workers = worker_spells(slow)
  of_regions = region_spells(slow, regions)
  takers = choose_takers(slow, regions, of_workers, of_regions)

  var in_kept_spell = List.filled(slow.reports.size, false), passing = Set<(u32, Int)>()
  for spell in of_regions {
    if slow.spells_among(spell.filter(id => takers[id] != :worker)).is_empty() {
      first = slow.reports[spell[0]]
      passing.add((first.region, first.position))
    } else {
      for id in spell { in_kept_spell[id] = true }
    }
  }

  Contest { takers, in_kept_spell, passing }
}

pub fn Contest.is_taken_by_worker(self, id: Int) -> Bool { @takers[id] == :worker }

pub fn Contest.is_in_kept_spell(self, id: Int) -> Bool { @in_kept_spell[id] }

// `region` is a position in the slow reports' `regions`.
pub fn Contest.is_passing(self, region: u32, spell: Spell) -> Bool {
  @passing.has((region, spell.first()))
}

// If all of a worker's spells were with one region, they're left to that region, unless the worker
// was slow just as often with others.
fn worker_spells(slow: SlowReports) -> List<Ids> {
  slow.by_worker(_ => true).flat_map(ids => {
    found = spells_in(ids, id => slow.reports[id].worker_time)
    if found.is_empty() { return found }

    region = slow.reports[found[0][0]].region
    has_others = found.any(spell => slow.count_outside(region, spell) > 0)
      or slow.count_outside(region, ids) >= found.sum(spell => spell.size)
    if has_others { found } else { [] }
  })
}

fn region_spells(slow: SlowReports, regions: Trails) -> List<Ids> {
  slow
    .by_region(_ => true)
    .flat_map(
      ids => slow.spells_among(ids.filter(id => slow.region_spell(id, regions) is not none))
    )
}

// Returns the side that takes each report, by id. Only the last round takes one from another side.
fn choose_takers(
  slow: SlowReports,
  regions: Trails,
  of_workers: [Ids],
  of_regions: [Ids],
) -> List<Side?> {
  var takers: List<Side?> = List.filled(slow.reports.size, none)
  for spell in of_workers { take_matched(edit takers, slow, spell, regions) }
  share_out(edit takers, slow, of_workers, of_regions)
  for spell in of_workers { take_back(edit takers, slow, spell) }

  takers
}

// A worker takes a report if it was slow just as often as the region, during the region's spell.
fn take_matched(edit takers: [Side?], slow: SlowReports, spell: [Int], regions: Trails) {
  positions = spell.map(id => slow.reports[id].position)
  for id in spell {
    if slow.region_spell(id, regions) is some(other) and other.is_matched_by(positions) {
      takers[id] = :worker
    }
  }
}

// What's left of a spell that had `whole` steps at first.
data Bid { side: Side, ids: Ids, steps: Int, whole: Int }

fn Bid.of(slow: SlowReports, side: Side, take ids: Ids, whole: Int? = none) -> Bid {
  steps = ids.chunks_by(id => slow.reports[id].position).size
  Bid { side, ids, steps, whole: whole else steps }
}

// The last part only makes the order definite.
fn Bid.priority(self) -> (Int, Int, Bool, Int) { (@steps, @whole, @side is :worker, -@ids[0]) }

fn beats(one: Bid, other: Bid) -> Bool { one.priority() > other.priority() }

// The spell with the most steps left takes them, and so on down.
fn share_out(edit takers: [Side?], slow: SlowReports, of_workers: [Ids], of_regions: [Ids]) {
  var bids = Heap.of(
    of_workers.map(ids => Bid.of(slow, :worker, ids))
      + of_regions.map(ids => Bid.of(slow, :region, ids)),
    beats,
  )
  while bids.pop(beats) is some(best) {
    left = best.ids.filter(id => (takers[id] else best.side) == best.side)
    if left.size == best.ids.size {
      for id in left { takers[id] = best.side }
    } else {
      rest = Bid.of(slow, best.side, left, best.whole)
      if rest.steps >= min_steps { bids.push(rest, beats) }
    }
  }
}

// A worker that was steadily slow didn't recover just because a region's spell was longer.
fn take_back(edit takers: [Side?], slow: SlowReports, spell: [Int]) {
  if slow.is_steady(spell) and spell.any(id => takers[id] == :worker) {
    for id in spell { takers[id] = :worker }
  }
}
