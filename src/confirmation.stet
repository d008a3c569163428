// Blame is confirmed if the slowness showed with partners that have kept the usual pace elsewhere,
// for five steps beyond any one of them. Until then, a machine may just have been given all of a
// dense core.
import ./crews { Crews }
import ./culprits { Culprit }
import ./evidence { Evidence }
import ./report { Name }
import ./trails { Trails }
import ./witnesses

// `partners` are those that the culprit was charged with.
pub fn is_confirmed(culprit: Culprit, partners: [Name], evidence: Evidence, crews: Crews) -> Bool {
  partners.size > 1 and match culprit {
    :machine(name) => has_confirmed_worker(name, partners, evidence, crews)
      or slowed_healthy_partners(name, evidence.machines, evidence.regions)
    :region(name) => slowed_healthy_partners(name, evidence.regions, evidence.machines)
    :load(_) | :undecided(_, _) => false
  }
}

// A worker isn't found at fault until its regions have run normally on other workers. Those have to
// be healthy workers of its own machine, or else on another machine.
fn has_confirmed_worker(machine: Name, regions: [Name], evidence: Evidence, crews: Crews) -> Bool {
  has_control = crews.of_machine(machine).is_partly_slow()
    or regions.any(region => evidence.regions.is_shown_healthy_without(region, machine))
  evidence.workers.is_borne_out(machine) and has_control
}

fn slowed_healthy_partners(name: Name, own: Trails, partners: Trails) -> Bool {
  witnesses.are_enough(own.witnesses_against(name, partners))
}
