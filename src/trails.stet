// Follows whole machines, and whole regions, through time. The same code does both: a machine's
// *partners* are the regions that it hosts, and a region's are the machines that it runs on.
//
// A TrailLog takes in reports, and has no spells. Trails has the spells, and can't be changed.
import ./fit { Pace }
import ./report { Name, Rank }
import ./spells { is_most, min_steps, spells_in }
import ./witnesses { Witness }

// One worker in one step.
pub data PacedReport { name: Str, partner: Str, pace: Pace }

// What's kept of a report in a slow step. `partner` is a position in its trail's `partners`.
data Mark { position: u32, partner: u32, rank: u16, pace: Pace }

// Counts reports, and those of them that weren't at the usual pace.
data PaceCount { behind: Int = 0, total: Int = 0 }

fn PaceCount.count(edit self, pace: Pace) {
  @total += 1
  if pace is not :usual { @behind += 1 }
}

fn PaceCount.shows_slowness(self) -> Bool { @behind >= min_steps and is_most(@behind, @total) }

// How each partner has fared, and all of them together.
type Partners { each: Map<Text, PaceCount> = Map(), all: PaceCount = PaceCount {} }

fn Partners.count(edit self, partner: Str, pace: Pace) {
  @each.get_or_insert(partner, PaceCount {}).count(pace)
  @all.count(pace)
}

fn Partners.other_than(self, partner: Str) -> PaceCount {
  left_out = @each.get(partner) else PaceCount {}
  PaceCount { behind: @all.behind - left_out.behind, total: @all.total - left_out.total }
}

fn Partners.among(self, is_wanted: fn(Str) -> Bool) -> PaceCount {
  var sum = PaceCount {}
  for partner, paces in @each {
    if not is_wanted(partner) { continue }
    sum.behind += paces.behind
    sum.total += paces.total
  }

  sum
}

// A time in which a machine or a region was slow again and again. It covers only the slow steps.
pub type Spell {
  positions: List<Int>,
  partners: Partners = Partners {},
  marks: List<Mark> = [],  // in the order of their positions, and then of their ranks
} where not positions.is_empty()

pub fn Spell.first(self) -> Int { @positions[0] }

fn Spell.last(self) -> Int { @positions[@positions.size - 1] }

fn Spell.steps_before(self, position: Int) -> Int {
  @positions.partition_point(each => each < position)
}

// Whether the slowness was there with other partners too.
pub fn Spell.goes_beyond(self, partner: Str) -> Bool {
  @partners.other_than(partner).shows_slowness()
}

// Whether enough of this spell to count as one came before or after the other.
pub fn Spell.outlasts(self, other: Spell) -> Bool {
  during = @steps_before(other.last() + 1) - @steps_before(other.first())
  @positions.size - during >= min_steps
}

// Whether something else was slow just as often during this spell. `others` is in order.
pub fn Spell.is_matched_by(self, others: [Int]) -> Bool {
  before = others.partition_point(each => each < @first())
  others.partition_point(each => each <= @last()) - before >= @positions.size
}

pub fn Spell.is_steady(self) -> Bool { is_most(@positions.size, @last() - @first() + 1) }

// A step is slow if one of its workers is slow, and most of them are behind.
fn is_slow_step(workers: [Mark]) -> Bool {
  behind = workers.count(each => each.pace is not :usual)
  workers.any(each => each.pace is :slow) and is_most(behind, workers.size)
}

// `marks` is in the order of their positions, and then of their ranks.
type Notes { partners: Partners = Partners {}, marks: List<Mark> = [] }

// What has been seen of every machine, or of every region.
pub type TrailLog { by_name: Map<Text, Notes> = Map() }

pub fn TrailLog.new() -> TrailLog { TrailLog {} }

// Call this once for each step, in order. The reports are in the order of their ranks.
pub fn TrailLog.observe(edit self, position: Int, reports: [PacedReport]) {
  var with_slow_worker = Map<Text, List<Int>>()
  for each in reports {
    @by_name.get_or_insert_by(each.name, () => Notes {}).partners.count(each.partner, each.pace)
    if each.pace is :slow { with_slow_worker[each.name] = [] }
  }

  for rank, each in reports {
    if edit with_slow_worker.get(each.name) is some(ranks) { ranks.push(rank) }
  }

  for name, ranks in with_slow_worker {
    edit notes = @by_name.get(name) else panic("every name was added above")
    workers = ranks.map(rank => {
      partner =
        notes.partners.each.position(reports[rank].partner) else panic("it was counted above")
      Mark {
        position: u32(position),
        partner: u32(partner),
        rank: u16(rank),
        pace: reports[rank].pace,
      }
    })

    if is_slow_step(workers) { notes.marks.extend(workers) }
  }
}

// Counts a slow report as if it had kept the usual pace.
pub fn TrailLog.excuse(edit self, name: Name, partner: Name, position: Int, rank: Rank) {
  edit notes = @by_name.get(name) else panic("the report was observed")
  edit paces = notes.partners.each.get(partner) else panic("the report was observed")
  paces.behind -= 1
  notes.partners.all.behind -= 1

  wanted = (u32(position), u16(rank))
  at = notes.marks.partition_point(each => (each.position, each.rank) < wanted)
  if edit notes.marks.get(at) is some(found) and (found.position, found.rank) == wanted {
    found.pace = :usual
  }
}

fn Notes.spells(self) -> List<Spell> {
  // A step that was slow may have been excused since.
  slow_steps = @marks.chunks_by(each => each.position).filter(step => is_slow_step(step))
  spells_in(slow_steps, step => step[0].position).map(steps => {
    var spell = Spell { positions: steps.map(step => Int(step[0].position)) }
    spell.marks.reserve(steps.sum(step => step.size))
    for step in steps { spell.marks.extend(step) }

    for each in spell.marks {
      spell.partners.count(@partners.each.key_at(each.partner), each.pace)
    }

    spell
  })
}

// `partners` covers all of its steps, slow or not.
type Trail { partners: Partners, spells: List<Spell> }

pub type Trails { by_name: Map<Text, Trail> }

pub fn Trails.of(take log: TrailLog) -> Trails {
  var by_name = Map<Text, Trail>()
  by_name.reserve(log.by_name.size)
  for (name, notes) in take log.by_name.into_list() {
    spells = notes.spells()
    by_name.put(name, Trail { partners: take notes.partners, spells })
  }

  Trails { by_name }
}

// Returns a log in which reports can be excused. It lacks the slow steps that were in no spell, but
// excusing could never put those in one.
pub fn Trails.into_log(take self) -> TrailLog {
  var log = TrailLog()
  for (name, trail) in take @by_name.into_list() {
    var marks = List<Mark>()
    for spell in trail.spells { marks.extend(spell.marks) }

    log.by_name.put(name, Notes { partners: take trail.partners, marks })
  }

  log
}

// Returns the spell that had begun by this step, and hadn't yet ended.
pub fn Trails.spell_around(self, name: Name, position: Int) -> read Spell? {
  trail = try @by_name.get(name)
  spell = try trail.spells.get(trail.spells.partition_point(each => each.last() < position))
  if position < spell.first() { return none }
  spell
}

// Returns the spell that has this step among its slow ones.
pub fn Trails.spell_at(self, name: Name, position: Int) -> read Spell? {
  spell = try @spell_around(name, position)
  if spell.positions[spell.steps_before(position)] != position { return none }
  spell
}

// Whether `name` kept the usual pace in three quarters of its reports with any partner but this
// one. It's the strict test of health, for confirming blame, since someone may pull a node on that.
pub fn Trails.is_shown_healthy_without(self, name: Str, partner: Str) -> Bool {
  trail = @by_name.get(name) else return false
  others = trail.partners.other_than(partner)
  others.total > 0 and is_most(others.total - others.behind, others.total)
}

// Whether `name` was behind in three quarters of its reports other than `excused` slow ones, or has
// no others. Not being so is the lenient test of health, which is enough to name a slow worker. A
// healthy region may often lag, or meet other slow workers, and that mustn't hide the worker.
pub fn Trails.may_be_slow_itself(self, name: Name, excused: Int) -> Bool {
  trail = @by_name.get(name) else return true
  all = trail.partners.all
  is_most(all.behind - excused, all.total - excused)
}

// Returns the reports in which `name` was behind with partners that run normally elsewhere, from
// the spells that took in those partners. They're counted together, since any one of them may have
// stayed for just a step, and lagged by chance.
pub fn Trails.witnesses_against(self, name: Name, partners: Trails) -> List<Witness> {
  trail = @by_name.get(name) else return []
  trail.spells.flat_map(spell => {
    healthy = spell.partners.among(each => partners.is_shown_healthy_without(each, name))
    if not healthy.shows_slowness() { return List<Witness>() }
    spell.marks
      .filter(
        each => each.pace is not :usual
          and partners.is_shown_healthy_without(trail.partners.each.key_at(each.partner), name)
      )
      .map(each => Witness { position: each.position, partner: each.partner })
  })
}
