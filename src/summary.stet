// The reply that names the costliest stragglers, and says what could be saved.
import unicode
import ./analysis { Analysis, analyze }
import ./confirmation
import ./crews { Crew }
import ./culprits { Culprit, Kind }
import ./ledger { Charge }
import ./questions { NotFound, Scope }
import ./selection { Selection }
import ./state { State }
import ./units { micros, percent }
import ./report

const max_listed_stragglers = 20

// Nearly every region is a little over its share at times, so a load is only listed if it caused
// at least this many thousandths of the waiting.
const min_listed_load = 5

pub fn summarize(state: State, scope: Scope) -> Text fails NotFound {
  reply_about(state, scope, found => {
    sections = [overview(found), stragglers(found), by_cause(found), remedies(found)]
    sections.join("\n")
  })
}

// A reply that counts the steps that were asked about, and then describes the complete ones.
pub fn reply_about(state: State, scope: Scope, describe: fn(Analysis) -> Text) -> Text
    fails NotFound {
  selected = selection.select(state, scope)
  if selected.range.size() == 0 { fail :step }

  found = analyze(state, selected)
  body = if found.complete == 0 {
    "There's no complete step to analyze.\n"
  } else {
    describe(found)
  }

  coverage(scope, selected, found) + body
}

fn coverage(scope: Scope, selected: Selection, found: Analysis) -> Text {
  incomplete = selected.range.size() - found.complete - found.conflicting
  var text = "Run {scope.run}, steps {selected.range.text()}: "
  text.add("{found.complete} complete, {incomplete} incomplete")
  if found.conflicting > 0 { text.add(", {found.conflicting} conflicting") }
  text.add(". Only complete steps count below.\n")

  if selected.abandoned > 0 {
    treatment = if scope.attempt is none { "left out" } else { "included" }
    text.add("Steps abandoned by a restart, and {treatment}: {selected.abandoned}\n")
  }

  text
}

fn overview(found: Analysis) -> Text {
  (base, slope) = found.usual_line()
  idle_share = percent(found.waiting, found.computing + found.waiting)
  """
    Usual cost: {units.cost_line(base, slope)}
    The steps took {micros(found.elapsed)}. Between them, the workers waited {micros(found.waiting)}, or {idle_share} of their time.

    """
}

// Returns the charges that are worth listing, from the costliest.
fn costliest(found: Analysis) -> List<MapEntry<Culprit, Charge>> {
  // **No row names a machine whose workers were only ever slow in proportion to their load.**
  claim every row in result {
    every name: report.Name {
      if row.key.names_machine(name) { found.was_ever_out_of_proportion(name) }
    }
  }

  claim every row in result {
    if row.key is :region(name) { found.evidence.has_slowness_of_its_own(name) }
  }

  var charges = found.ledger.charges.entry_list()
  charges.retain(
    each => each.key is not :load(_) or each.value.waiting * 1000 >= found.waiting * min_listed_load
  )
  charges.sort_by(each => -each.value.waiting)
  charges
}

fn stragglers(found: Analysis) -> Text {
  charges = costliest(found)
  hint = noise_hint(found)
  if charges.is_empty() { return hint else "No straggler stands out.\n" }

  var rows: List<List<Text>> = [["straggler", "cause", "waiting", "share", "steps", "evidence"]]
  for each in charges.first_items(max_listed_stragglers) {
    (culprit, charge) = (each.key, each.value)
    rows.push([
      culprit.title(),
      culprit.kind().title,
      micros(charge.waiting),
      percent(charge.waiting, found.waiting),
      "{charge.steps}",
      evidence(found, culprit, charge),
    ])
  }

  var listed = unicode.format_table(rows, [:left, :left, :right, :right, :right])
  unlisted = charges.size - (rows.size - 1)
  if unlisted > 0 { listed.add("and {unlisted} more\n") }
  if hint is some(line) { listed.add(line) }
  listed
}

fn noise_hint(found: Analysis) -> Text? {
  rows = found.suspects()
  leader = try rows.first()
  share = percent(leader.waiting, found.waiting)
  "The noise hides suspects, led by {leader.suspect.title()} with {share} of the waiting. Ask noise.\n"
}

fn evidence(found: Analysis, culprit: Culprit, charge: Charge) -> Text {
  // Some work can have a usual cost of nothing at all.
  times = if charge.expected == 0 {
    "over"
  } else {
    "{(F64(charge.actual) / F64(charge.expected)).to_fixed(2)}x"
  }

  count = charge.partners.size
  is_confirmed =
    confirmation.is_confirmed(culprit, charge.partners.keys(), found.evidence, found.crews)
  certainty = if is_confirmed { "confirmed" } else { "unconfirmed" }
  match culprit {
    :machine(name) => {
      workers = slow_part(found.crews.of_machine(name))
      "{times} usual time{workers} in {count.with_noun("region", "regions")}, {certainty}"
    }
    :region(_) => "{times} usual time on {count.with_noun("machine", "machines")}, {certainty}"
    :load(_) => "{times} mean particles"
    :undecided(_, _) => "{times} usual time, from either or both"
  }
}

fn slow_part(crew: Crew) -> Text {
  if crew.is_partly_slow() { " on {crew.slow_count()} of {crew.size()} workers" } else { "" }
}

spec fn charged_for(found: Analysis, kind: Kind) -> Int {
  found.ledger.charges.entry_list()
    .sum(each => if each.key.kind() == kind { each.value.waiting } else { 0 })
}

fn waiting_for(found: Analysis, kind: Kind) -> i128 {
  claim result == charged_for(found, kind)

  found.ledger.charges.entry_list()
    .filter(each => each.key.kind() == kind)
    .sum(each => each.value.waiting)
}

fn totals_by_cause(found: Analysis) -> List<(Text, i128)> {
  // **The table of causes adds up to all the waiting.**
  claim result.sum(row => row.1) == found.waiting

  var totals = List<(Text, i128)>()
  for at, kind in Kind.all {
    invariant totals.sum(row => row.1) == Kind.all[..at].sum(each => charged_for(found, each))

    totals.push((kind.title, waiting_for(found, kind)))
  }

  prove totals.sum(row => row.1)
    == charged_for(found, :machine)
      + charged_for(found, :load)
      + charged_for(found, :region)
      + charged_for(found, :undecided)
  prove totals.sum(row => row.1)
    == found.ledger.charges.entry_list().sum(each => each.value.waiting)
  totals.push(("noise", found.ledger.noise))
  totals.push(("communication", found.ledger.communication))
  totals
}

fn by_cause(found: Analysis) -> Text {
  var rows: List<List<Text>> = [["all waiting, by cause", "waiting", "share"]]
  for (title, waiting) in totals_by_cause(found) {
    rows.push([title, micros(waiting), percent(waiting, found.waiting)])
  }

  unicode.format_table(rows, [:left, :right, :right])
}

fn remedies(found: Analysis) -> Text {
  estimates = [
    ("rebalancing the work", found.savings.rebalancing),
    ("replacing the slow machines", found.savings.replacing),
    ("doing both", found.savings.both),
    ("a perfect balance, slow machines and all", found.savings.limit),
  ]

  var rows: List<List<Text>> = [["estimated saving from", "run time", "share"]]
  for (remedy, saved) in estimates {
    rows.push([remedy, micros(saved), percent(saved, found.elapsed)])
  }

  unicode.format_table(rows, [:left, :right, :right])
}
