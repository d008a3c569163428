// Works out everything in a summary from the saved steps. Nothing is cached, so a late report or a
// restart needs no special handling. The steps are read twice, and only one is in memory at a time.
import ./blame { Evidence, Observations }
import ./crews { Crews }
import ./fit { is_in_proportion, upper_median }
import ./ledger { Culprit, Ledger }
import ./report { Name, StepKey, Timing }
import ./savings { Savings }
import ./selection { Selection }
import ./state { State }
import ./steps { Step }

// The times are in microseconds, and cover only the complete steps.
pub data Analysis {
  complete: Int = 0,
  conflicting: Int = 0,
  elapsed: i128 = 0,
  computing: i128 = 0,
  waiting: i128 = 0,
  lines: List<(i128, i128)> = [],  // each step's base and slope
  evidence: Evidence,
  ledger: Ledger = Ledger(),
  crews: Crews = Crews(),
  savings: Savings = Savings {},
  counted: ProofOnly<List<List<Timing>>> = proof_only([]),  // each step that has been added
}

// The timings of each step that has all of its reports, and no two that disagree.
pub spec fn complete_steps(saved: [(StepKey, Step)]) -> [[Timing]] {
  opaque

  claim if saved.is_empty() { result.is_empty() }

  saved.filter(row => row.1.is_complete()).map(row => row.1.timings_by_rank())
}

pub fn analyze(state: State, selected: Selection) -> Analysis {
  // **Each complete step counts once, and no other step counts,** in the totals or as evidence.
  claim result.counted == complete_steps(selected.saved_steps(state))
  claim result.evidence.steps == result.counted
  claim result.conflicting == selected.saved_steps(state).count(row => row.1.has_conflict)

  spec saved = selected.saved_steps(state)
  var analysis = Analysis { evidence: gather_evidence(state, selected) }
  for visit in selected.walk(state) {
    invariant identical(_rest.all(), saved)
    invariant analysis.counted == complete_so_far(saved, _rest.visited)
    invariant analysis.conflicting == conflicts_so_far(saved, _rest.visited)

    if visit.step.has_conflict { analysis.conflicting += 1 }
    if visit.step.complete_timings() is some(timings) { analysis.add_step(timings) }
  }

  analysis
}

fn gather_evidence(state: State, selected: Selection) -> Evidence {
  claim result.steps == complete_steps(selected.saved_steps(state))

  spec saved = selected.saved_steps(state)
  var observed = Observations(), position = 0
  for visit in selected.walk(state) {
    invariant identical(_rest.all(), saved)
    invariant observed.steps == complete_so_far(saved, _rest.visited)

    if visit.step.complete_timings() is some(timings) {
      observed.observe(position, timings)
      position += 1
    }
  }

  Evidence.of(observed)
}

// These two follow a walk, which has visited the first `count` steps.
spec fn complete_so_far(saved: [(StepKey, Step)], count: Int) -> [[Timing]] {
  decreases count
  claim if 0 <= count <= saved.size { result == complete_steps(saved[..count]) }

  if not (0 < count <= saved.size) { return [] }
  prove identical(saved[..count], saved[..count - 1] + [saved[count - 1]])
  (earlier, step) = (complete_so_far(saved, count - 1), saved[count - 1].1)
  if step.is_complete() { earlier + [step.timings_by_rank()] } else { earlier }
}

spec fn conflicts_so_far(saved: [(StepKey, Step)], count: Int) -> Int {
  decreases count
  claim if 0 <= count <= saved.size { result == saved[..count].count(row => row.1.has_conflict) }

  if not (0 < count <= saved.size) { return 0 }
  conflicts_so_far(saved, count - 1) + (if saved[count - 1].1.has_conflict { 1 } else { 0 })
}

fn Analysis.add_step(edit self, timings: [Timing]) {
  // **Load is never a machine's fault.** A step adds nothing to a machine's charge if each of its
  // workers is slow only in proportion to its load.
  claim every name: Name {
    if every worker in timings { worker.machine != name or is_in_proportion(worker, timings) } {
      @ledger.owed_by(:machine(name)) == old @ledger.owed_by(:machine(name))
    }
  }

  // **Waiting is counted once.** The causes grow by just what the workers say that they waited.
  claim @ledger.total() == old @ledger.total() + timings.sum(each => each.wait)
  claim @waiting == old @waiting + timings.sum(each => each.wait)

  claim @counted == old @counted + [timings] and @conflicting == old @conflicting

  position = @complete
  verdict = @evidence.judge(position, timings)
  @ledger.add_step(position, timings, verdict)
  @crews.add_step(position, timings, verdict, @evidence)
  @savings.add(savings.estimate(timings, verdict))
  @lines.push((verdict.fit.base, verdict.fit.slope))
  @elapsed += (timings.map(each => each.compute + each.wait).max() else panic("a step has workers"))
  @computing += timings.sum(each => i128(each.compute))
  @waiting += timings.sum(each => i128(each.wait))
  @complete += 1
  @counted = proof_only(@counted + [timings])
}

// Returns the median base and the median slope.
pub fn Analysis.usual_line(self) -> (i128, i128) {
  require not @lines.is_empty()

  (upper_median(@lines.map(line => line.0)), upper_median(@lines.map(line => line.1)))
}

// Blame is confirmed if the slowness showed with several partners, and one of them has kept the
// usual pace elsewhere. Until then, a machine may just have been given all of a dense core.
pub fn Analysis.is_confirmed(self, culprit: Culprit, partners: [Name]) -> Bool {
  partners.size > 1 and match culprit {
    :machine(name) => {
      // A worker isn't found at fault until its regions have run normally on other workers.
      crew = @crews.of_machine(name)
      (crew.is_partly_slow() and crew.has_worker_at_fault())
        or partners.any(region => @evidence.regions.is_usual_without(region, name))
    }
    :region(name) => partners.any(machine => @evidence.machines.is_usual_without(machine, name))
    :load(_) | :undecided(_, _) => false
  }
}
