// What a row of a summary or of `noise` names as the cause of some waiting.
import ./report { Name }

pub type Culprit =
  | machine(Name)
  | region(Name)  // Its particles take longer than other regions' do.
  | load(Name)    // A region whose workers have more than their share of the particles.
  | undecided(machine: Name, region: Name)

// A summary prints a kind's title, and `noise` prints its name.
pub table Kind | title: Str {
  machine      | "slow machine"
  load         | "uneven load"
  region       | "costly region"
  undecided    | "undecided"
}

pub fn Culprit.kind(self) -> Kind {
  match self {
    :machine(_) => :machine
    :load(_) => :load
    :region(_) => :region
    :undecided(_, _) => :undecided
  }
}

pub fn Culprit.title(self) -> Text {
  match self {
    :machine(name) | :region(name) | :load(name) => name
    :undecided(machine, region) => "{machine} or {region}"
  }
}

pub spec fn Culprit.names_machine(self, name: Name) -> Bool {
  match self {
    :machine(machine) | :undecided(machine, _) => machine == name
    :region(_) | :load(_) => false
  }
}
