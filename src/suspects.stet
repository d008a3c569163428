// Finds the machines and regions that the noise gathers on, and gives each its reports with excess.
import ./contrast { might_stand_out, stand_out, stand_out_beyond_any }
import ./culprits { Culprit }
import ./excess { Entry, ExcessLog, Tally, steps_with_excess }

// Whether each machine or region that it names had excess in at least five steps.
pub spec fn has_enough_steps(suspect: Culprit, log: ExcessLog) -> Bool {
  match suspect {
    :machine(name) => spans_five_steps(log.on_machine(name))
    :region(name) => spans_five_steps(log.in_region(name))
    :undecided(machine, region) =>
      spans_five_steps(log.on_machine(machine)) and spans_five_steps(log.in_region(region))
    :load(_) => false  // A load is never a suspect.
  }
}

spec fn spans_five_steps(entries: [Entry]) -> Bool { steps_with_excess(entries).size >= 5 }

proof fn more_reports_span_no_fewer(fewer: [Entry], more: [Entry]) {
  require every each in fewer { more.has(each) }
  claim if spans_five_steps(fewer) { spans_five_steps(more) }

  pigeonhole(steps_with_excess(fewer), step => step, steps_with_excess(more))
}

// Each of its reports has excess, and `waiting` is the microseconds that they caused with it.
pub data Row { suspect: Culprit, reports: List<Entry> = [], waiting: i128 = 0 }

fn Row.add(edit self, entries: [Entry]) {
  @reports.append(entries.filter(each => each.excess > 0))
  @waiting += entries.sum(each => i128(each.waiting))
}

const max_listed = 20
const min_listed_share = 5  // thousandths of all the waiting

// Returns the rows that are worth listing, from the costliest.
pub fn listed(log: ExcessLog, all_waiting: i128) -> List<Row> {
  // **Nothing is named that had excess in fewer than five steps.**
  claim every row in result { has_enough_steps(row.suspect, log) }

  var rows = all_rows(log)
  rows.retain(row => row.waiting > 0 and row.waiting * 1000 >= all_waiting * min_listed_share)
  rows.sort_by(row => (-row.waiting, row.suspect.title(), row.suspect.kind().name))
  rows.truncate(max_listed)
  rows
}

fn all_rows(log: ExcessLog) -> List<Row> {
  claim every row in result { has_enough_steps(row.suspect, log) }

  regions = suspect_regions(log)
  var rows = Map<Culprit, Row>()
  for machine, own in log.machines {
    invariant every _, row in rows { has_enough_steps(row.suspect, log) }

    is_suspect = is_machine_suspect(own.entries, regions, log.total)
    for region, shared in own.entries.group_by(each => each.region) {
      invariant every _, row in rows { has_enough_steps(row.suspect, log) }

      name = log.regions.key_at(region)
      suspect: Culprit = match (is_suspect, regions.has(region)) {
        (true, false) => :machine(machine)
        (false, true) => :region(name)
        (false, false) if not stand_out(shared, log.total) => continue
        else => :undecided(machine, name)
      }

      proof more_reports_span_no_fewer(shared, log.on_machine(machine))
      proof more_reports_span_no_fewer(shared, log.in_region(name))
      prove has_enough_steps(suspect, log)
      rows.get_or_insert_by(suspect, () => Row { suspect }).add(shared)
    }
  }

  rows.values()
}

// Returns their positions in the log's `regions`.
fn suspect_regions(log: ExcessLog) -> Set<u32> {
  claim every region in result {
    region < log.regions.size and spans_five_steps(log.in_region(log.regions.key_at(region)))
  }

  var suspects = Set<u32>()
  for region, own in log.by_region(log.regions.map((_, own) => might_stand_out(own, log.total))) {
    proof more_reports_span_no_fewer(own, log.in_region(log.regions.key_at(region)))
    if stand_out_beyond_any(own, log.total, each => each.machine) { suspects.add(region) }
  }

  suspects
}

fn is_machine_suspect(entries: [Entry], regions: Set<u32>, total: Tally) -> Bool {
  claim if result { spans_five_steps(entries) }

  elsewhere = entries.filter(each => not regions.has(each.region))
  proof more_reports_span_no_fewer(elsewhere, entries)
  if stand_out_beyond_any(elsewhere, total, each => each.region) { return true }

  for _, of_worker in elsewhere.group_by(each => each.rank) {
    proof more_reports_span_no_fewer(of_worker, entries)
    if stand_out_beyond_any(of_worker, total, each => each.region) { return true }
  }

  false
}
