// How much slowness a costly region accounts for. Spells only show that it was slow, so this
// compares how slow it was on each machine.
part of workers

// How a slow report compares with what its region costs on other machines.
pub type Standing =
  | unknown
  | beyond_region  // Its worker had a spell of being slow even for its region.

fn SlowReports.compare_with_regions(edit self, machines: Trails) {
  for ids in @grouped_by(each => if each.is_region_costly { each.region } else { none }) {
    telling = ids.filter(id => @reports[id].taken_by != :worker)
    over_usual = @peaks(telling, each => each.over_usual)
    over_region = @peaks(telling, each => each.over_region)
    for machine, own in ids.group_by(id => @worker_of(id).machine) {
      stay = own.map(id => @reports[id].position)
      elsewhere = Elsewhere {
        over_usual: reached_outside(stay, over_usual),
        over_region: max(reached_outside(stay, over_region) else 1.0, 1.0),
      }

      for id in own {
        on_machine = machines.spell_at(machine, @reports[id].position)
        @reports[id].standing = standing_of(@reports[id].slowness, elsewhere, on_machine)
      }
    }
  }

  // As anywhere else, a few slow steps aren't a spell.
  for ids in @grouped_by(each => if each.standing is :beyond_region { each.worker } else { none }) {
    for id in ids { @reports[id].standing = :unknown }
    for spell in @spells_among(ids) {
      for id in spell { @reports[id].standing = :beyond_region }
    }
  }
}

// How slow a region got while it was away from some machine.
data Elsewhere { over_usual: F32?, over_region: F32 }

// A region's cost may change, so other machines in the same step are the best guide to it. With
// none, other steps are believed if the whole machine is slow.
fn standing_of(own: Slowness, elsewhere: Elsewhere, on_machine: read Spell?) -> Standing {
  if is_slow_beside(own.over_region, elsewhere.over_region) { return :beyond_region }
  if on_machine is none { return :unknown }

  reached = elsewhere.over_usual else return :unknown
  if not own.is_shared and is_slow_beside(own.over_usual, reached) {
    :beyond_region
  } else {
    :unknown
  }
}

// The worst that a region did in one step.
data Peak { position: Int, ratio: F32 }

// Returns them from the highest.
fn SlowReports.peaks(self, ids: [Int], ratio: fn(Slowness) -> F32) -> List<Peak> {
  var peaks = List<Peak>()
  for id in ids {
    next = Peak { position: @reports[id].position, ratio: ratio(@reports[id].slowness) }
    if edit peaks.last() is some(last) and last.position == next.position {
      last.ratio = max(last.ratio, next.ratio)
    } else {
      peaks.push(next)
    }
  }

  peaks.sort_by(each => -each.ratio)
  peaks
}

// Returns the highest ratio that five steps reached, other than those of `stay`, which is in order.
fn reached_outside(stay: [Int], peaks: [Peak]) -> F32? {
  var steps = 0
  for peak in peaks {
    if stay.get(stay.partition_point(each => each < peak.position)) != peak.position { steps += 1 }
    if steps == min_steps { return peak.ratio }
  }

  none
}
