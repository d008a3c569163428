// A slow and plain version of `noise`, written from its rules. It shares only the summary's
// verdicts and shares of waiting with the real one.
import ./made_up { verdicts_on }
import ./report { Timing }
import ./units { micros, percent }
import ./waiting

// One report. `caused` is its waiting after its usual cost, and `noise` is all that it adds to
// noise.
pub data Judged { step: Int, rank: Int, timing: Timing, excess: Int, caused: Int, noise: Int }

// Each step is complete, and comes with its number.
pub fn judge(steps: [(Int, List<Timing>)]) -> List<Judged> {
  verdicts = verdicts_on(steps.map(step => step.1))
  var all = List<Judged>()
  for position, (step, timings) in steps {
    verdict = verdicts[position]
    shares = waiting.split(timings, verdict.fit).shares
    for rank, timing in timings {
      is_noise = verdict.causes[rank] is :noise
      has_excess = is_noise and verdict.fit.pace(timing) is :slow | :lagging
      is_heavy = timing.particles * timings.size > timings.sum(each => Int(each.particles))
      all.push(Judged {
        step,
        rank,
        timing,
        excess: if has_excess {
          Int(timing.compute - verdict.fit.usual_cost(timing.particles))
        } else {
          0
        },
        caused: shares[rank].overrun,
        noise: (if is_noise { shares[rank].overrun } else { 0 })
          + (if is_heavy { 0 } else { shares[rank].load }),
      })
    }
  }

  all
}

fn excess_in(reports: [Judged]) -> Int { reports.sum(each => each.excess) }

fn compute_in(reports: [Judged]) -> i128 { reports.sum(each => i128(each.timing.compute)) }

// Each step's excess, from the least.
fn amounts(reports: [Judged]) -> List<Int> {
  reports.chunks_by(each => each.step).map(step => excess_in(step)).sorted()
}

fn stand_out(all: [Judged], is_in: fn(Judged) -> Bool) -> Bool {
  own = all.filter(each => is_in(each))
  lasting = excess_in(own) - amounts(own).last_items(4).sum()
  lasting * (compute_in(all) - compute_in(own))
    > 3 * (excess_in(all) - excess_in(own)) * compute_in(own)
}

fn always_stand_out(all: [Judged], is_in: fn(Judged) -> Bool, partner: fn(Judged) -> Text) -> Bool {
  stand_out(all, is_in)
    and Set.of(all.map(partner))
      .all(name => stand_out(all, each => is_in(each) and partner(each) != name))
}

// Returns the name and the kind of each report's row.
fn rows_for(all: [Judged]) -> List<(Text, Text)?> {
  regions = Set.of(all.map(each => each.timing.region)).filter(
    name => always_stand_out(all, each => each.timing.region == name, each => each.timing.machine)
  )

  // A rank of -1 stands for the whole machine.
  workers = Set.of(
    all.map(each => (each.timing.machine, each.rank)) + all.map(each => (each.timing.machine, -1))
  )
  machines = workers.keys()
    .filter(
      ((machine, rank)) => always_stand_out(
        all,
        each => each.timing.machine == machine
          and (rank == -1 or each.rank == rank)
          and not regions.has(each.timing.region),
        each => each.timing.region,
      )
    )
    .map(worker => worker.0)

  all.map(report => {
    (machine, region) = (report.timing.machine, report.timing.region)
    row: (Text, Text)? = if report.excess == 0 {
      none
    } else if machines.has(machine) != regions.has(region) {
      if machines.has(machine) { ("{machine}", "machine") } else { ("{region}", "region") }
    } else if machines.has(machine)
        or stand_out(all, each => each.timing.machine == machine and each.timing.region == region) {
      ("{machine} or {region}", "undecided")
    } else {
      none
    }

    row
  })
}

fn saving(all: [Judged], cured: [Judged]) -> Int {
  keys = Set.of(cured.map(each => (each.step, each.rank)))
  all.chunks_by(each => each.step).sum(step => {
    before = step.map(each => Int(each.timing.compute))
    after = step.map(
      each => each.timing.compute - (if keys.has((each.step, each.rank)) { each.excess } else { 0 })
    )
    (before.max() else 0) - (after.max() else 0)
  })
}

// The columns steps, first, last and every.
fn bad_steps(own: [Judged]) -> Text {
  fifth_worst = amounts(own).reversed().get(4) else 0
  bad = own
    .chunks_by(each => each.step)
    .filter(step => 4 * excess_in(step) >= fifth_worst)
    .map(step => step[0].step)
  gaps = List.filled_by(bad.size - 1, at => bad[at + 1] - bad[at])
  common = gaps.first_where(gap => 2 * gaps.count(other => other == gap) > gaps.size)
  "{bad.size} {bad[0]} {bad[bad.size - 1]} {if common is some(gap) { "{gap}" } else { "-" }}"
}

// Returns the rows of the table, with one space between columns, and then the last line.
pub fn expected_rows(all: [Judged]) -> List<Text> {
  var groups = Map<(Text, Text), List<Judged>>()
  for at, row in rows_for(all) {
    if row is some(key) { groups.get_or_insert(key, []).push(all[at]) }
  }

  total = all.sum(each => Int(each.timing.wait))
  var lines = List<Text>(), cured = List<Judged>()
  for (_, name, kind) in groups
      .map((key, own) => (-own.sum(each => each.caused), key.0, key.1))
      .sorted() {
    own = groups[(name, kind)]
    caused = own.sum(each => each.caused)
    if lines.size == 20 or caused == 0 or 200 * caused < total { break }
    lines.push(
      "{name} {kind} {micros(caused)} {percent(caused, total)} {bad_steps(own)} {micros(saving(all, own))}"
    )
    cured.extend(own)
  }

  rest = all.sum(each => each.noise) - cured.sum(each => each.caused)
  lines.push("the rest - {micros(rest)} {percent(rest, total)}")
  if cured.is_empty() { return lines + ["No suspect stands out."] }

  elapsed = all.filter(each => each.rank == 0).sum(each => each.timing.compute + each.timing.wait)
  saved = saving(all, cured)
  lines + [
    "Curing every suspect would save {micros(saved)}, or {percent(saved, elapsed)} of the run time.",
  ]
}
