// Finds the machines and regions that the noise gathers on, and gives each its reports with excess.
import ./contrast { might_stand_out, stand_out, stand_out_beyond_any }
import ./excess { Entry, ExcessLog, Tally }
import ./report { Name }

pub type Suspect = machine(Name) | region(Name) | undecided(machine: Name, region: Name)

pub fn Suspect.title(self) -> Text {
  match self {
    :machine(name) | :region(name) => name
    :undecided(machine, region) => "{machine} or {region}"
  }
}

pub fn Suspect.kind(self) -> Str {
  match self {
    :machine(_) => "machine"
    :region(_) => "region"
    :undecided(_, _) => "undecided"
  }
}

// Each of its reports has excess, and `waiting` is the microseconds that they caused with it.
pub data Row { suspect: Suspect, reports: List<Entry>, waiting: i128 }

const max_listed = 20
const min_listed_share = 5  // thousandths of all the waiting

// Returns the rows that are worth listing, from the costliest.
pub fn listed(log: ExcessLog, all_waiting: i128) -> List<Row> {
  var rows = all_rows(log)
  rows.retain(row => row.waiting > 0 and row.waiting * 1000 >= all_waiting * min_listed_share)
  rows.sort_by(row => (-row.waiting, row.suspect.title(), row.suspect.kind()))
  rows.truncate(max_listed)
  rows
}

fn all_rows(log: ExcessLog) -> List<Row> {
  regions = suspect_regions(log)
  var by_suspect = Map<Suspect, List<Entry>>()
  for machine, own in log.machines {
    is_suspect =
      is_machine_suspect(own.entries.filter(each => not regions.has(each.region)), log.total)
    for at, shared in own.entries.group_by(each => each.region) {
      region = log.regions.key_at(at)
      suspect: Suspect = match (is_suspect, regions.has(at)) {
        (true, false) => :machine(machine)
        (false, true) => :region(region)
        (false, false) if not stand_out(shared, log.total) => continue
        else => :undecided(machine, region)
      }

      by_suspect.get_or_insert(suspect, []).append(shared.filter(each => each.excess > 0))
    }
  }

  var rows = List<Row>()
  for (suspect, reports) in take by_suspect.into_list() {
    waiting = reports.sum(each => i128(each.waiting))
    rows.push(Row { suspect, reports, waiting })
  }

  rows
}

// Returns their positions in the log's `regions`.
fn suspect_regions(log: ExcessLog) -> Set<u32> {
  is_possible = log.regions.map((_, own) => might_stand_out(own, log.total))
  var by_region = Map<u32, List<Entry>>()
  for _, machine in log.machines {
    for each in machine.entries {
      if is_possible[each.region] { by_region.get_or_insert(each.region, []).push(each) }
    }
  }

  by_region.retain((_, own) => stand_out_beyond_any(own, log.total, each => each.machine))
  Set.of(by_region.keys())
}

// `entries` leaves out the suspect regions.
fn is_machine_suspect(entries: [Entry], total: Tally) -> Bool {
  stand_out_beyond_any(entries, total, each => each.region)
    or entries
      .group_by(each => each.rank)
      .any((_, own) => stand_out_beyond_any(own, total, each => each.region))
}
