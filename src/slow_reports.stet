// Keeps each slow report, for the stages of blame that look at single workers. They refer to a
// report by its *id*, which is its index in `reports`, and none of them changes it.
import ./fit { Pace }
import ./report { Name, Rank, Timing }
import ./slowness { Slowness }
import ./spells { is_most, spells_in }
import ./trails { Spell, Trails }

pub data Worker { machine: Name, rank: Rank }

// A worker's clock stops while it lags. Otherwise one that hovers around the limit would have
// several short spells, and each would pass for a region's.
data Clock { stopped_steps: Int = 0 }

pub data SlowReport {
  position: Int,
  rank: u16,
  worker: u32,       // its position in `workers`
  region: u32,       // its position in `regions`
  worker_time: Int,  // the position by its worker's clock
  slowness: Slowness,
}

// These are always in order.
pub type Ids = List<Int>

pub type SlowReports {
  // in the order of their positions, and then of their ranks
  pub readonly reports: List<SlowReport> = [],
  workers: Map<Worker, Clock> = Map(),
  pub readonly regions: Set<Name> = Set(),
}

pub fn SlowReports.new() -> SlowReports { SlowReports {} }

// Call this for each report of each step, in order.
pub fn SlowReports.observe(
  edit self,
  position: Int,
  rank: Rank,
  timing: Timing,
  pace: Pace,
  slowness: Slowness,
) {
  if pace is :usual { return }
  worker = @workers.position_or_insert(Worker { machine: timing.machine, rank }, Clock {})
  if pace is :lagging {
    @workers.value_at(worker).stopped_steps += 1
    return
  }

  @regions.add(timing.region)
  @reports.push(SlowReport {
    position,
    rank: u16(rank),
    worker: u32(worker),
    region: u32(@regions.position(timing.region) else panic("it was just added")),
    worker_time: position - @workers.value_at(worker).stopped_steps,
    slowness,
  })
}

// Returns a report's id, or none if it wasn't slow.
pub fn SlowReports.find(self, position: Int, rank: Rank) -> Int? {
  wanted = (position, u16(rank))
  id = @reports.partition_point(each => (each.position, each.rank) < wanted)
  found = try @reports.get(id)
  if (found.position, found.rank) == wanted { id } else { none }
}

pub fn SlowReports.worker_of(self, id: Int) -> read Worker { @workers.key_at(@reports[id].worker) }

pub fn SlowReports.region_of(self, id: Int) -> read Name { @regions.key_at(@reports[id].region) }

pub fn SlowReports.region_spell(self, id: Int, regions: Trails) -> read Spell? {
  regions.spell_at(@region_of(id), @reports[id].position)
}

pub fn SlowReports.by_worker(self, is_wanted: fn(Int) -> Bool) -> List<Ids> {
  @grouped_by(id => if is_wanted(id) { @reports[id].worker } else { none })
}

pub fn SlowReports.by_region(self, is_wanted: fn(Int) -> Bool) -> List<Ids> {
  @grouped_by(id => if is_wanted(id) { @reports[id].region } else { none })
}

fn SlowReports.grouped_by(self, key: fn(Int) -> u32?) -> List<Ids> {
  var groups = Map<u32, Ids>()
  for id in 0..@reports.size {
    if key(id) is some(found) { groups.get_or_insert(found, []).push(id) }
  }

  groups.values()
}

pub fn SlowReports.spells_among(self, ids: [Int]) -> List<Ids> {
  spells_in(ids, id => @reports[id].position)
}

pub fn SlowReports.count_outside(self, region: u32, ids: [Int]) -> Int {
  ids.count(id => @reports[id].region != region)
}

// Whether a worker was slow in most of the steps that one of its spells spans.
pub fn SlowReports.is_steady(self, spell: [Int]) -> Bool {
  (first, last) = (@reports[spell[0]], @reports[spell[spell.size - 1]])
  is_most(spell.size, last.worker_time - first.worker_time + 1)
}
