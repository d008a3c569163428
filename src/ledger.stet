// Adds up the waiting that each straggler causes. All times are in microseconds.
import ./blame { Cause, Verdict }
import ./culprits { Culprit }
import ./fit { Fit, is_in_proportion, is_out_of_proportion }
import ./report { Name, Timing }
import ./waiting { Share }

pub data Charge {
  waiting: i128 = 0,
  steps: Int = 0,
  last_position: Int? = none,
  // Totals over the reports that were charged, of time or for a load of particles. Their ratio
  // says how far out of line the culprit was.
  actual: i128 = 0,
  expected: i128 = 0,
  partners: Set<Name> = Set(),  // a machine's regions, or a region's machines
}

// One report's part in a charge.
data Debit { position: Int, waiting: Int, actual: i128, expected: i128, partner: Name? }

fn Charge.add(edit self, debit: Debit) {
  @waiting += debit.waiting
  if @last_position != debit.position { @steps += 1 }
  @last_position = debit.position
  @actual += debit.actual
  @expected += debit.expected
  if debit.partner is some(name) { @partners.add(name) }
}

pub type Ledger {
  pub readonly charges: Map<Culprit, Charge> = Map(),
  pub readonly noise: i128 = 0,          // waiting for workers with no lasting reason to be late
  pub readonly communication: i128 = 0,  // waiting that no worker's lateness explains
}

pub fn Ledger.new() -> Ledger { Ledger {} }

pub spec fn Ledger.total(self) -> Int {
  @charges.values().sum(charge => charge.waiting) + @noise + @communication
}

pub spec fn Ledger.owed_by(self, culprit: Culprit) -> Int { @charges.get(culprit)?.waiting else 0 }

pub spec fn Ledger.names_machine(self, name: Name) -> Bool {
  any culprit: Culprit { @charges.has(culprit) and culprit.names_machine(name) }
}

// The most that a machine can be charged for a step: the waiting that its workers caused after
// their usual cost, leaving out each one that's slow only in proportion to its load.
spec fn chargeable_to(machine: Name, timings: [Timing], fit: Fit) -> Int {
  range_list(0, timings.size).sum(rank => chargeable_for(rank, machine, timings, fit))
}

spec fn chargeable_for(rank: Int, machine: Name, timings: [Timing], fit: Fit) -> Int {
  worker = timings.get(rank) else return 0
  if worker.machine != machine or is_in_proportion(worker, timings) { return 0 }
  waiting.split(timings, fit).shares[rank].overrun
}

// Returns the waiting that each worker caused.
pub fn Ledger.add_step(
  edit self,
  position: Int,
  timings: [Timing],
  verdict: Verdict,
) -> List<Share> {
  claim @total() == old @total() + timings.sum(each => each.wait)

  // A machine only pays for a worker whose overrun was blamed on it.
  claim every name: Name {
    @owed_by(:machine(name)) == old @owed_by(:machine(name))
      or any at, timing in timings { timing.machine == name and verdict.causes[at] is :machine }
  }

  claim every name: Name {
    if verdict.is_fair_to(timings) {
      @owed_by(:machine(name))
        <= old @owed_by(:machine(name)) + chargeable_to(name, timings, verdict.fit)
    }
  }

  claim every name: Name {
    if verdict.is_fair_to(timings) and @names_machine(name) {
      (old self).names_machine(name) or is_out_of_proportion(name, timings)
    }
  }

  claim every culprit: Culprit {
    @owed_by(culprit) - old @owed_by(culprit) <= @total() - old @total()
  }

  claim every name: Name {
    if @charges.has(:region(name)) {
      (old @charges).has(:region(name))
        or any rank, each in timings { each.region == name and verdict.causes.get(rank) == :region }
    }
  }

  split = waiting.split(timings, verdict.fit)
  all_particles = timings.sum(each => i128(each.particles))
  @communication += split.communication

  for at, timing in timings {
    invariant @total()
      == old @total()
        + split.communication
        + split.shares[..at].sum(share => share.load + share.overrun)

    invariant every name: Name {
      if verdict.is_fair_to(timings) and @names_machine(name) {
        (old self).names_machine(name) or is_out_of_proportion(name, timings)
      }
    }

    invariant every name: Name {
      if verdict.is_fair_to(timings) {
        @owed_by(:machine(name))
          <= old @owed_by(:machine(name))
            + range_list(0, at).sum(rank => chargeable_for(rank, name, timings, verdict.fit))
      }
    }

    share = split.shares[at]

    // Scaling up the worker's particles keeps the mean exact.
    scaled = i128(timing.particles) * timings.size
    @charge(if scaled > all_particles { :load(timing.region) } else { none }, Debit {
      position,
      waiting: share.load,
      actual: scaled,
      expected: all_particles,
      partner: none,
    })

    (culprit, partner) = accused(timing, verdict.causes[at])
    usual = verdict.fit.usual_cost(timing.particles)
    @charge(culprit, Debit {
      position,
      waiting: share.overrun,
      actual: timing.compute,
      expected: usual,
      partner,
    })
  }

  split.shares
}

// Returns who pays for a worker's overrun, and their partner.
fn accused(timing: Timing, cause: Cause) -> (Culprit?, Name?) {
  match cause {
    :machine => (:machine(timing.machine), timing.region)
    :region => (:region(timing.region), timing.machine)
    :undecided => (:undecided(timing.machine, timing.region), none)
    :noise => (none, none)
  }
}

fn Ledger.charge(edit self, culprit: Culprit?, debit: Debit) {
  claim @total() == old @total() + debit.waiting
  claim every bystander: Culprit {
    culprit == bystander or @owed_by(bystander) == old @owed_by(bystander)
  }

  claim every other: Culprit {
    @owed_by(other) <= old @owed_by(other) + max(debit.waiting, 0)
      and if @charges.has(other) { culprit == other or (old @charges).has(other) }
  }

  if culprit is some(payer) and debit.waiting > 0 {
    @charges.get_or_insert_by(payer, () => Charge {}).add(debit)
  } else {
    @noise += debit.waiting
  }
}
