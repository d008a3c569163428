// Follows slowness through time. The same code follows machines and regions: a machine's *partners*
// are the regions that it hosts, and a region's are the machines that it runs on. A *position*
// counts only the steps that are analyzed.
import ./fit { Pace }
import ./report { Name, Rank }
import ./witnesses { Witness }

// A spell is at least `min_steps` slow steps, each within `max_gap` positions of the one before.
pub const min_steps = 5
pub const max_gap = 5

// Returns the spells among some slow reports, which are in order of time. Several may share a step.
pub fn spells_in(reports: [Int], time: fn(Int) -> Int) -> List<List<Int>> {
  var found = List<List<Int>>(), start = 0, steps = 0
  for at, each in reports {
    gap = reports.get(at + 1).map(next => time(next) - time(each))
    if gap != 0 { steps += 1 }
    if gap is some(size) and size <= max_gap { continue }
    if steps >= min_steps { found.push(copy reports[start..at + 1]) }
    start = at + 1
    steps = 0
  }

  found
}

// One worker in one step.
pub data PacedReport { name: Str, partner: Str, pace: Pace }

// What a spell keeps of a report. `partner` is a position in its trail's `partners`.
data Mark { position: u32, partner: u32, rank: u16, pace: Pace }

// Counts reports, and those of them that weren't at the usual pace.
data PaceCount { behind: Int = 0, total: Int = 0 }

fn PaceCount.count(edit self, pace: Pace) {
  @total += 1
  if pace is not :usual { @behind += 1 }
}

fn PaceCount.shows_slowness(self) -> Bool { @behind >= min_steps and is_most(@behind, @total) }

// Three quarters, so that a few dense regions on a machine don't implicate the whole of it.
pub fn is_most(part: Int, whole: Int) -> Bool { 4 * part >= 3 * whole }

// How each partner has fared, and all of them together.
type Partners { each: Map<Text, PaceCount> = Map(), all: PaceCount = PaceCount {} }

fn Partners.count(edit self, partner: Str, pace: Pace) {
  @each.get_or_insert(partner, PaceCount {}).count(pace)
  @all.count(pace)
}

fn Partners.other_than(self, partner: Str) -> PaceCount {
  left_out = @each.get(partner) else PaceCount {}
  PaceCount { behind: @all.behind - left_out.behind, total: @all.total - left_out.total }
}

fn Partners.among(self, is_wanted: fn(Str) -> Bool) -> PaceCount {
  var sum = PaceCount {}
  for partner, paces in @each {
    if not is_wanted(partner) { continue }
    sum.behind += paces.behind
    sum.total += paces.total
  }

  sum
}

// A time in which a machine or a region was slow again and again. It covers only the slow steps.
pub type Spell {
  positions: List<Int>,
  partners: Partners = Partners {},
  marks: List<Mark> = [],  // in the order of their positions, and then of their ranks
} where not positions.is_empty()

pub fn Spell.first(self) -> Int { @positions[0] }

fn Spell.last(self) -> Int { @positions[@positions.size - 1] }

fn Spell.steps_before(self, position: Int) -> Int {
  @positions.partition_point(each => each < position)
}

// Whether the slowness was there with other partners too.
pub fn Spell.goes_beyond(self, partner: Str) -> Bool {
  @partners.other_than(partner).shows_slowness()
}

// Whether enough of this spell to count as one came before or after the other.
pub fn Spell.outlasts(self, other: Spell) -> Bool {
  during = @steps_before(other.last() + 1) - @steps_before(other.first())
  @positions.size - during >= min_steps
}

// Whether something else was slow just as often during this spell. `others` is in order.
pub fn Spell.is_matched_by(self, others: [Int]) -> Bool {
  before = others.partition_point(each => each < @first())
  others.partition_point(each => each <= @last()) - before >= @positions.size
}

pub fn Spell.is_steady(self) -> Bool { is_most(@positions.size, @last() - @first() + 1) }

// The last of the spells may still be too short to count.
type Trail { spells: List<Spell> = [], partners: Partners = Partners {} }

// A step is slow if one of its workers is slow, and most of them are behind.
fn Trail.add_step_if_slow(edit self, workers: [Mark]) {
  behind = workers.count(each => each.pace is not :usual)
  if not (workers.any(each => each.pace is :slow) and is_most(behind, workers.size)) { return }

  position = Int(workers[0].position)
  if edit @spells.last() is some(spell) and position - spell.last() <= max_gap {
    spell.positions.push(position)
  } else {
    if @spells.last() is some(ended) and ended.positions.size < min_steps { _ = @spells.pop() }
    @spells.push(Spell { positions: [position] })
  }

  edit latest = @spells[@spells.size - 1]
  for each in workers {
    latest.partners.count(@partners.each.key_at(each.partner), each.pace)
  }

  latest.marks.extend(workers)
}

// What has been seen of every machine, or of every region.
pub type Trails { by_name: Map<Text, Trail> = Map() }

pub fn Trails.new() -> Trails { Trails {} }

// Call this once for each step, in order. The reports are in the order of their ranks.
pub fn Trails.observe(edit self, position: Int, reports: [PacedReport]) {
  var with_slow_worker = Map<Text, List<Int>>()
  for each in reports {
    @by_name.get_or_insert_by(each.name, () => Trail {}).partners.count(each.partner, each.pace)
    if each.pace is :slow { with_slow_worker[each.name] = [] }
  }

  for rank, each in reports {
    if edit with_slow_worker.get(each.name) is some(ranks) { ranks.push(rank) }
  }

  for name, ranks in with_slow_worker {
    edit trail = @by_name.get(name) else panic("every name was added above")
    workers = ranks.map(rank => {
      partner =
        trail.partners.each.position(reports[rank].partner) else panic("it was counted above")
      Mark {
        position: u32(position),
        partner: u32(partner),
        rank: u16(rank),
        pace: reports[rank].pace,
      }
    })

    trail.add_step_if_slow(workers)
  }
}

// Counts a slow report as if it had kept the usual pace. After the last one, call
// `find_spells_afresh`.
pub fn Trails.excuse(edit self, name: Name, partner: Name, position: Int, rank: Rank) {
  edit trail = @by_name.get(name) else panic("the report was observed")
  edit paces = trail.partners.each.get(partner) else panic("the report was observed")
  paces.behind -= 1
  trail.partners.all.behind -= 1

  edit spell =
    trail.spells.get(trail.spells.partition_point(each => each.last() < position)) else return
  wanted = (u32(position), u16(rank))
  edit found = spell.marks[spell.marks.partition_point(each => (each.position, each.rank) < wanted)]
  if (found.position, found.rank) == wanted { found.pace = :usual }
}

pub fn Trails.find_spells_afresh(edit self) {
  for _, edit trail in @by_name {
    for spell in replace(edit trail.spells, []) {
      for workers in spell.marks.chunks_by(each => each.position) {
        trail.add_step_if_slow(workers)
      }
    }
  }
}

// Returns the spell that had begun by this step, and hadn't yet ended.
pub fn Trails.spell_around(self, name: Name, position: Int) -> read Spell? {
  trail = try @by_name.get(name)
  spell = try trail.spells.get(trail.spells.partition_point(each => each.last() < position))
  if spell.positions.size < min_steps or position < spell.first() { return none }
  spell
}

// Returns the spell that has this step among its slow ones.
pub fn Trails.spell_at(self, name: Name, position: Int) -> read Spell? {
  spell = try @spell_around(name, position)
  if spell.positions[spell.steps_before(position)] != position { return none }
  spell
}

// Whether `name` has mostly kept the usual pace when it was with any partner but this one.
pub fn Trails.is_usual_without(self, name: Str, partner: Str) -> Bool {
  trail = @by_name.get(name) else return false
  others = trail.partners.other_than(partner)
  others.total > 0 and is_most(others.total - others.behind, others.total)
}

// Whether `name` had spells that took in those of its partners that run normally elsewhere, and for
// enough steps. They're counted together, since any one of them may have stayed for just a step,
// and lagged by chance.
pub fn Trails.slowed_healthy_partners(self, name: Name, partners: Trails) -> Bool {
  trail = @by_name.get(name) else return false
  telling = trail.spells.flat_map(spell => {
    healthy = spell.partners.among(each => partners.is_usual_without(each, name))
    if spell.positions.size < min_steps or not healthy.shows_slowness() { return List<Witness>() }
    spell.marks
      .filter(
        each => each.pace is not :usual
          and partners.is_usual_without(trail.partners.each.key_at(each.partner), name)
      )
      .map(each => Witness { position: each.position, partner: each.partner })
  })

  witnesses.are_enough(telling)
}

// Whether `name` has other reports than this many slow ones, and wasn't behind in most of them.
pub fn Trails.is_usual_apart_from(self, name: Name, slow_reports: Int) -> Bool {
  trail = @by_name.get(name) else return false
  all = trail.partners.all
  not is_most(all.behind - slow_reports, all.total - slow_reports)
}
