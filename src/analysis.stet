// Works out everything in a summary from the saved steps. Nothing is cached, so a late report or a
// restart needs no special handling. The steps are read twice, and only one is in memory at a time.
import ./blame { Verdict }
import ./crews { Crews }
import ./evidence { Evidence, Observations }
import ./excess { ExcessLog, has_excess }
import ./fit { is_out_of_proportion, upper_median }
import ./ledger { Ledger }
import ./report { Name, Number, StepKey, Timing }
import ./savings { Savings, slowest_time }
import ./selection { Selection }
import ./state { State }
import ./steps { Step }
import ./suspects { Row }

// The times are in microseconds, and cover only the complete steps.
pub type Analysis {
  pub readonly complete: Int = 0,
  pub readonly conflicting: Int = 0,
  pub readonly elapsed: i128 = 0,
  pub readonly computing: i128 = 0,
  pub readonly waiting: i128 = 0,
  lines: List<(i128, i128)> = [],  // each step's base and slope
  pub readonly evidence: Evidence,
  pub readonly ledger: Ledger = Ledger(),
  pub readonly crews: Crews = Crews(),
  pub readonly excesses: ExcessLog = ExcessLog(),
  pub readonly savings: Savings = Savings {},
  // the steps that were added
  pub readonly counted: ProofOnly<List<List<Timing>>> = proof_only([]),
  verdicts: ProofOnly<List<(List<Timing>, Verdict)>> = proof_only([]),  // each with its verdict
}
  claim @complete == @counted.size and @counted == @verdicts.map(each => each.0)
  // **Waiting is counted once.** The causes add up to just what the workers say that they waited.
  claim @waiting == @counted.sum(step => waiting_in(step)) and @ledger.total() == @waiting
  // **Load is never a machine's fault.** A machine is only named, even as undecided, if one of its
  // workers was slow out of proportion to its load. It only pays for the steps in which one was.
  claim every name: Name {
    if @ledger.names_machine(name) { @was_ever_out_of_proportion(name) }
  }
  claim every name: Name {
    @ledger.owed_by(:machine(name))
      <= @counted.sum(step => if is_out_of_proportion(name, step) { waiting_in(step) } else { 0 })
  }
  // Nor does any other machine have excess in the noise.
  claim every name: Name {
    if has_excess(@excesses.on_machine(name)) { @was_ever_out_of_proportion(name) }
  }
  // Nor is replacing machines credited with ending a step before a worker that's in proportion.
  claim @savings.replacing <= @counted.sum(step => time_out_of_proportion(step))
  // **A region isn't costly for passing through slow workers.**
  claim every name: Name {
    if @ledger.charges.has(:region(name)) { @evidence.has_slowness_of_its_own(name) }
  }
  // **Rebalancing never promises more than a perfect balance would save.**
  claim 0 <= @savings.rebalancing <= @savings.limit
  claim @savings.limit == @counted.sum(step => slowest_time(step) - savings.mean_time(step))
  // No estimate is more than the steps took, and each is the sum of the steps' own.
  claim 0 <= @savings.replacing <= @savings.both <= @elapsed and @savings.limit <= @elapsed
  claim @savings.is_total_for(@verdicts)

pub spec fn waiting_in(step: [Timing]) -> Int { step.sum(each => each.wait) }

// How long a step went on after the last worker that's in proportion had finished.
pub spec fn time_out_of_proportion(step: [Timing]) -> Int {
  opaque

  slowest_time(step) - savings.slowest_in_proportion(step)
}

pub spec fn Analysis.was_ever_out_of_proportion(self, machine: Name) -> Bool {
  any step in @counted { is_out_of_proportion(machine, step) }
}

// The timings of each step that has all of its reports, and no two that disagree.
pub spec fn complete_steps(saved: [(StepKey, Step)]) -> [[Timing]] {
  opaque

  claim if saved.is_empty() { result.is_empty() }

  saved.filter(row => row.1.is_complete()).map(row => row.1.timings_by_rank())
}

pub fn analyze(state: State, selected: Selection) -> Analysis {
  // **Each complete step counts once, and no other step counts,** in the totals or as evidence.
  claim result.counted == complete_steps(selected.saved_steps(state))
  claim result.evidence.steps == result.counted
  claim result.conflicting == selected.saved_steps(state).count(row => row.1.has_conflict)

  spec saved = selected.saved_steps(state)
  var analysis = Analysis { evidence: gather_evidence(state, selected) }
  for visit in selected.walk(state) {
    invariant analysis.counted == complete_so_far(saved, _rest.visited)
    invariant analysis.conflicting == conflicts_so_far(saved, _rest.visited)

    if visit.step.has_conflict { analysis.conflicting += 1 }
    if visit.step.complete_timings() is some(timings) { analysis.add_step(visit.number, timings) }
  }

  analysis
}

fn gather_evidence(state: State, selected: Selection) -> Evidence {
  claim result.steps == complete_steps(selected.saved_steps(state))

  spec saved = selected.saved_steps(state)
  var observed = Observations(), position = 0
  for visit in selected.walk(state) {
    invariant identical(_rest.all(), saved)
    invariant observed.steps == complete_so_far(saved, _rest.visited)

    if visit.step.complete_timings() is some(timings) {
      observed.observe(position, timings)
      position += 1
    }
  }

  Evidence.of(observed)
}

// These two follow a walk, which has visited the first `count` steps.
spec fn complete_so_far(saved: [(StepKey, Step)], count: Int) -> [[Timing]] {
  decreases count
  claim if 0 <= count <= saved.size { result == complete_steps(saved[..count]) }

  if not (0 < count <= saved.size) { return [] }
  prove identical(saved[..count], saved[..count - 1] + [saved[count - 1]])
  (earlier, step) = (complete_so_far(saved, count - 1), saved[count - 1].1)
  if step.is_complete() { earlier + [step.timings_by_rank()] } else { earlier }
}

spec fn conflicts_so_far(saved: [(StepKey, Step)], count: Int) -> Int {
  decreases count
  claim if 0 <= count <= saved.size { result == saved[..count].count(row => row.1.has_conflict) }

  if not (0 < count <= saved.size) { return 0 }
  conflicts_so_far(saved, count - 1) + (if saved[count - 1].1.has_conflict { 1 } else { 0 })
}

fn Analysis.add_step(edit self, number: Number, timings: [Timing]) {
  // A step adds nothing to a machine's charge if each of its workers is slow only in proportion to
  // its load.
  claim every name: Name {
    is_out_of_proportion(name, timings)
      or @ledger.owed_by(:machine(name)) == old @ledger.owed_by(:machine(name))
  }

  claim @counted == old @counted + [timings] and @conflicting == old @conflicting

  proof bound_grows_by_step(@counted, timings)

  position = @complete
  verdict = blame.judge(@evidence, position, timings)
  shares = @ledger.add_step(position, timings, verdict)
  @excesses.add_step(number, timings, verdict, shares)
  @crews.add_step(position, timings, verdict, @evidence)
  @savings.add(savings.estimate(timings, verdict))
  @lines.push((verdict.fit.base, verdict.fit.slope))
  @elapsed += elapsed_in(timings)
  @computing += timings.sum(each => i128(each.compute))
  @waiting += timings.sum(each => i128(each.wait))
  @complete += 1
  @counted = proof_only(@counted + [timings])
  @verdicts = proof_only(@verdicts + [(timings, verdict)])
}

proof fn bound_grows_by_step(earlier: [List<Timing>], next: [Timing]) {
  claim (earlier + [next]).sum(step => time_out_of_proportion(step))
    == earlier.sum(step => time_out_of_proportion(step)) + time_out_of_proportion(next)
  claim time_out_of_proportion(next) == slowest_time(next) - savings.slowest_in_proportion(next)
}

fn elapsed_in(timings: [Timing]) -> Int {
  claim result >= slowest_time(timings)

  timings.map(each => each.compute + each.wait).max() else panic("a step has workers")
}

// Returns the median base and the median slope.
pub fn Analysis.usual_line(self) -> (i128, i128) {
  require not @lines.is_empty()

  (upper_median(@lines.map(line => line.0)), upper_median(@lines.map(line => line.1)))
}

// Returns the rows that `noise` lists.
pub fn Analysis.suspects(self) -> List<Row> {
  // **No row names a machine whose workers were only ever slow in proportion to their load.**
  claim every row in result {
    every name: Name {
      if row.suspect.names_machine(name) { @was_ever_out_of_proportion(name) }
    }
  }

  suspects.listed(@excesses, @waiting)
}
