// Keeps the overruns that a summary puts down to noise, and where each worker did its computing, so
// that suspects can be found without reading the steps again. All times are in microseconds.
import ./blame { Verdict }
import ./fit { is_in_proportion, is_out_of_proportion }
import ./report { Name, Number, Timing }
import ./waiting { Share }

// Either one report with excess, or a series of one worker's reports in one region that have none.
// There can be one for each report, so it's kept small.
pub data Entry {
  machine: u32,  // its position in the log's `machines`
  region: u32,   // its position in the log's `regions`
  rank: u32,
  position: u32,  // of its first step
  compute: Int,
  excess: Size,
  waiting: Int,  // what its excess caused
}

pub spec fn has_excess(entries: [Entry]) -> Bool {
  any each in entries { each.excess > 0 }
}

// Their positions, each one once.
pub spec fn steps_with_excess(entries: [Entry]) -> [u32] {
  claim result.all_distinct(step => step)
  claim every step: u32 {
    result.has(step) == any each in entries { each.position == step and each.excess > 0 }
  }

  claim result.is_empty() or has_excess(entries)

  last = entries.last() else return []
  earlier = steps_with_excess(entries[..entries.size - 1])
  if last.excess == 0 or earlier.has(last.position) { return earlier }
  earlier + [last.position]
}

// What some reports add up to.
pub data Tally { compute: i128 = 0, excess: i128 = 0 }

pub fn Tally.add(edit self, entry: Entry) {
  @compute += entry.compute
  @excess += entry.excess
}

pub fn Tally.without(self, some_of_them: Tally) -> Tally {
  Tally { compute: @compute - some_of_them.compute, excess: @excess - some_of_them.excess }
}

// One machine's entries are kept together, since that's much quicker to search in a long run.
pub type MachineLog {
  pub readonly entries: List<Entry> = [],
  latest: Map<u32, Int> = Map(),  // the index of each rank's last entry
}

fn MachineLog.add(edit self, entry: Entry) {
  claim has_excess(@entries) == (has_excess(old @entries) or entry.excess > 0)

  if entry.excess == 0 and @latest.get(entry.rank) is some(at) {
    edit last = @entries[at]
    if last.excess == 0
        and last.region == entry.region
        and last.compute.checked_add(entry.compute) is some(sum) {
      last.compute = sum
      return
    }
  }

  @latest[entry.rank] = @entries.size
  @entries.push(entry)
}

// When a step's slowest worker finished, and when it would have if no report had any excess.
pub data Finish { number: Number, actual: Int, cured: Int }

pub type ExcessLog {
  pub readonly machines: Map<Name, MachineLog> = Map(),
  pub readonly regions: Map<Name, Tally> = Map(),
  pub readonly total: Tally = Tally {},
  pub readonly steps: List<Finish> = [],  // by position
}

pub fn ExcessLog.new() -> ExcessLog { ExcessLog {} }

pub spec fn ExcessLog.on_machine(self, name: Name) -> [Entry] {
  if @machines.get(name) is some(machine) { machine.entries } else { [] }
}

pub spec fn ExcessLog.in_region(self, name: Name) -> [Entry] {
  opaque

  claim every _, machine in @machines {
    every each in machine.entries {
      if @regions.position(name) == Int(each.region) { result.has(each) }
    }
  }

  @machines.values()
    .flat_map(machine => machine.entries)
    .filter(each => @regions.position(name) == Int(each.region))
}

pub fn ExcessLog.add_step(
  edit self,
  number: Number,
  timings: [Timing],
  verdict: Verdict,
  shares: [Share],
) {
  proved require every each in timings {
    if is_in_proportion(each, timings) { verdict.fit.pace(each) is :usual }
  }

  claim every name: Name {
    if has_excess(@on_machine(name)) {
      has_excess((old self).on_machine(name)) or is_out_of_proportion(name, timings)
    }
  }

  var finish = Finish { number, actual: 0, cured: 0 }
  for rank, timing in timings {
    excess = excess_of(rank, timing, verdict)
    entry = Entry {
      machine: u32(@machines.position_or_insert(timing.machine, MachineLog {})),
      region: u32(@regions.position_or_insert(timing.region, Tally {})),
      rank: u32(rank),
      position: u32(@steps.size),
      compute: timing.compute,
      excess,
      waiting: if excess > 0 { shares[rank].overrun } else { 0 },
    }

    @machines.value_at(entry.machine).add(entry)
    @regions.value_at(entry.region).add(entry)
    @total.add(entry)
    finish.actual = max(finish.actual, timing.compute)
    finish.cured = max(finish.cured, timing.compute - excess)
  }

  @steps.push(finish)
}

// A report's time over its usual cost, if it's slow or lagging and that's put down to noise.
fn excess_of(rank: Int, timing: Timing, verdict: Verdict) -> Size {
  if verdict.causes[rank] is not :noise or verdict.fit.pace(timing) is :usual { return 0 }
  Int(timing.compute - verdict.fit.usual_cost(timing.particles))
}

// Gathers the entries of some regions. `is_wanted` is in the order of `regions`.
pub fn ExcessLog.by_region(self, is_wanted: [Bool]) -> Map<u32, List<Entry>> {
  require is_wanted.size == @regions.size
  claim every region, entries in result {
    region < @regions.size
      and every each in entries { @in_region(@regions.key_at(region)).has(each) }
  }

  var groups = Map<u32, List<Entry>>()
  for _, machine in @machines {
    for each in machine.entries {
      if is_wanted[each.region] { groups.get_or_insert(each.region, []).push(each) }
    }
  }

  groups
}

// Returns the excess in each step that has any, by its position.
pub fn by_step(entries: [Entry]) -> Map<u32, Size> {
  claim every step: u32 { result.has(step) == steps_with_excess(entries).has(step) }

  var totals = Map<u32, Size>()
  for each in entries {
    if each.excess > 0 { totals.get_or_insert(each.position, 0) += each.excess }
  }

  totals
}

// How much sooner the steps would have ended, had just some of the reports no excess.
pub fn ExcessLog.saving_from_curing(self, is_cured: fn(Entry) -> Bool) -> i128 {
  var ends = @steps.map(step => step.cured)
  for _, machine in @machines {
    for each in machine.entries {
      if each.excess > 0 and each.compute > ends[each.position] and not is_cured(each) {
        ends[each.position] = each.compute
      }
    }
  }

  @steps.sum(step => i128(step.actual)) - ends.sum(end => i128(end))
}
