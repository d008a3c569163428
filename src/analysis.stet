// Works out everything in a summary from the saved steps. Nothing is cached, so a late report or a
// restart needs no special handling. The steps are read twice, and only one is in memory at a time.
import ./blame { Evidence, Observations }
import ./crews { Crews }
import ./fit { is_in_proportion, upper_median }
import ./ledger { Culprit, Ledger }
import ./report { Name, Timing }
import ./savings { Savings }
import ./selection { Selection }
import ./state { State }

// The times are in microseconds, and cover only the complete steps.
pub data Analysis {
  complete: Int = 0,
  conflicting: Int = 0,
  elapsed: i128 = 0,
  computing: i128 = 0,
  waiting: i128 = 0,
  lines: List<(i128, i128)> = [],  // each step's base and slope
  evidence: Evidence,
  ledger: Ledger = Ledger(),
  crews: Crews = Crews(),
  savings: Savings = Savings {},
}

pub fn analyze(state: State, selected: Selection) -> Analysis {
  var analysis = Analysis { evidence: gather_evidence(state, selected) }
  selected.walk(state, (_, _, step) => {
    if step.has_conflict { analysis.conflicting += 1 }
    if step.complete_timings() is some(timings) { analysis.add_step(timings) }
    true
  })

  analysis
}

fn gather_evidence(state: State, selected: Selection) -> Evidence {
  var observed = Observations(), position = 0
  selected.walk(state, (_, _, step) => {
    if step.complete_timings() is some(timings) {
      observed.observe(position, timings)
      position += 1
    }

    true
  })

  Evidence.of(observed)
}

fn Analysis.add_step(edit self, timings: [Timing]) {
  // **Load is never a machine's fault.** A step adds nothing to a machine's charge if each of its
  // workers is slow only in proportion to its load.
  claim every name: Name {
    if every worker in timings { worker.machine != name or is_in_proportion(worker, timings) } {
      @ledger.owed_by(:machine(name)) == old @ledger.owed_by(:machine(name))
    }
  }

  // **Waiting is counted once.** The causes grow by just what the workers say that they waited.
  claim @ledger.total() == old @ledger.total() + timings.sum(each => each.wait)
  claim @waiting == old @waiting + timings.sum(each => each.wait)

  position = @complete
  verdict = @evidence.judge(position, timings)
  @ledger.add_step(position, timings, verdict)
  @crews.add_step(position, timings, verdict, @evidence)
  @savings.add(savings.estimate(timings, verdict))
  @lines.push((verdict.fit.base, verdict.fit.slope))
  @elapsed += (timings.map(each => each.compute + each.wait).max() else panic("a step has workers"))
  @computing += timings.sum(each => i128(each.compute))
  @waiting += timings.sum(each => i128(each.wait))
  @complete += 1
}

// Returns the median base and the median slope.
pub fn Analysis.usual_line(self) -> (i128, i128) {
  require not @lines.is_empty()

  (upper_median(@lines.map(line => line.0)), upper_median(@lines.map(line => line.1)))
}

// Blame is confirmed if the slowness showed with several partners, and one of them has kept the
// usual pace elsewhere. Until then, a machine may just have been given all of a dense core.
pub fn Analysis.is_confirmed(self, culprit: Culprit, partners: [Name]) -> Bool {
  partners.size > 1 and match culprit {
    :machine(name) => {
      // A worker isn't found at fault until its regions have run normally on other workers.
      crew = @crews.of_machine(name)
      (crew.is_partly_slow() and crew.has_worker_at_fault())
        or partners.any(region => @evidence.regions.is_usual_without(region, name))
    }
    :region(name) => partners.any(machine => @evidence.machines.is_usual_without(machine, name))
    :load(_) | :undecided(_, _) => false
  }
}
