// How slow each of a step's reports was, for its load and beside the rest of its region.
import ./fit { Fit, Pace }
import ./report { Timing }

// These are ratios of times. There's one for each slow report, so it's kept small.
pub data Slowness {
  over_usual: F32 = 1.0,
  over_region: F32 = 1.0,   // compared with its region's typical report in the same step
  is_shared: Bool = false,  // Its region was behind on another machine too.
}

// `paces` and the result are in the order of the timings. Only reports that are behind are
// measured.
pub fn measure(timings: [Timing], paces: [Pace], fit: Fit) -> List<Slowness> {
  var measured = List.filled(timings.size, Slowness {}), by_region = Map<Text, List<Int>>()
  for rank, timing in timings {
    if paces[rank] is :usual { continue }

    // Some work has a usual cost of nothing at all, which counts as one microsecond.
    measured[rank].over_usual = ratio(timing.compute, max(fit.usual_cost(timing.particles), 1))
    by_region.get_or_insert(timing.region, []).push(rank)
  }

  for _, ranks in by_region {
    if ranks.size == 1 { continue }

    // Each machine has one vote, so that a slow one can't set the standard by having more workers.
    votes = ranks.group_by(rank => timings[rank].machine).map((_, own) => middle(own, measured))
    typical = middle(votes, measured)
    for rank in ranks {
      // A region's cost needn't grow with load as the usual cost does. So a report is only slower
      // than another as far as it took longer both for its load and outright.
      measured[rank].over_region = min(
        measured[rank].over_usual / measured[typical].over_usual,
        ratio(timings[rank].compute, timings[typical].compute),
      )
      measured[rank].is_shared = votes.size > 1
    }
  }

  measured
}

fn ratio(time: i128, other: i128) -> F32 { F32(F64(time) / F64(other)) }

// Returns the rank with the median slowness, or the faster of the middle two.
fn middle(ranks: [Int], measured: [Slowness]) -> Int {
  ranks.sorted_by(rank => measured[rank].over_usual)[(ranks.size - 1) / 2]
}
