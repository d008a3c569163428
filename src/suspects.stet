// Finds the machines and regions that the noise gathers on, and gives each its reports with excess.
import ./contrast { stand_out, stand_out_beyond_any }
import ./excess { ExcessLog, Place, Places }
import ./report { Name }

pub type Suspect = machine(Name) | region(Name) | undecided(machine: Name, region: Name)

pub fn Suspect.title(self) -> Text {
  match self {
    :machine(name) | :region(name) => name
    :undecided(machine, region) => "{machine} or {region}"
  }
}

pub fn Suspect.kind(self) -> Str {
  match self {
    :machine(_) => "machine"
    :region(_) => "region"
    :undecided(_, _) => "undecided"
  }
}

// `waiting` is the microseconds that the excess at its places caused.
pub data Row { suspect: Suspect, places: Places = [], waiting: i128 = 0 }

const max_listed = 20
const min_listed_share = 5  // thousandths of all the waiting

// Returns the rows that are worth listing, from the costliest.
pub fn listed(log: ExcessLog, all_waiting: i128) -> List<Row> {
  var rows = all_rows(log)
  rows.retain(row => row.waiting > 0 and row.waiting * 1000 >= all_waiting * min_listed_share)
  rows.sort_by(row => (-row.waiting, row.suspect.title(), row.suspect.kind()))
  rows.truncate(max_listed)
  rows
}

fn all_rows(log: ExcessLog) -> List<Row> {
  leads = Leads.of(log)
  var rows = Map<Suspect, Row>()
  for at in 0..log.places.size {
    excesses = log.places.value_at(at).excesses
    if excesses.is_empty() { continue }
    suspect = leads.suspect_for(log.places.key_at(at), log) else continue
    edit row = rows.get_or_insert_by(suspect, () => Row { suspect })
    row.places.push(at)
    row.waiting += excesses.sum(each => i128(each.waiting))
  }

  rows.values()
}

// The suspect regions and machines, and the pairs of other ones whose shared reports stand out.
data Leads { regions: Set<u32>, machines: Set<u32>, pairs: Set<(u32, u32)> }

fn Leads.of(log: ExcessLog) -> Leads {
  var places = List.filled_by(log.places.size, at => at)
  regions = groups_where(log, places, place => place.region, own => is_region_suspect(log, own))

  places.retain(at => not regions.has(log.places.key_at(at).region))
  machines = groups_where(log, places, place => place.machine, own => is_machine_suspect(log, own))

  places.retain(at => not machines.has(log.places.key_at(at).machine))
  pairs =
    groups_where(log, places, place => (place.machine, place.region), own => stand_out(log, own))

  Leads { regions, machines, pairs }
}

fn is_region_suspect(log: ExcessLog, places: [Int]) -> Bool {
  stand_out_beyond_any(log, places, place => place.machine)
}

fn is_machine_suspect(log: ExcessLog, places: [Int]) -> Bool {
  stand_out_beyond_any(log, places, place => place.region)
    or places
      .group_by(at => log.places.key_at(at).rank)
      .any((_, own) => stand_out_beyond_any(log, own, place => place.region))
}

// Groups the places by a key, and returns the keys of the groups that pass.
fn groups_where<K: Key + Copy>(
  log: ExcessLog,
  places: [Int],
  key: fn(Place) -> K,
  passes: fn([Int]) -> Bool,
) -> Set<K> {
  var keys = Set<K>()
  for each, group in places.group_by(at => key(log.places.key_at(at))) {
    if passes(group) { keys.add(each) }
  }

  keys
}

fn Leads.suspect_for(self, place: Place, log: ExcessLog) -> Suspect? {
  machine = log.machines.key_at(place.machine)
  region = log.regions.key_at(place.region)
  match (@machines.has(place.machine), @regions.has(place.region)) {
    (true, false) => :machine(machine)
    (false, true) => :region(region)
    (false, false) if not @pairs.has((place.machine, place.region)) => none
    else => :undecided(machine, region)
  }
}
