// The last word on which regions are costly. Spells are weighed one against another, so a worker's
// slowness at another time goes unnoticed there, and so does slowness that several workers share.
import ./contest { Contest }
import ./slow_reports { SlowReport }
import ./spells { max_gap, min_steps }

// Whether each worker that a region was slow on had a spell with at least as many slow steps in
// regions that aren't costly.
pub spec fn was_only_passing(region: u32, reports: [SlowReport], costly: Set<u32>) -> Bool {
  every each in reports {
    if each.region == region {
      has_spell_outside(
        costly,
        reports_of(each.worker, reports),
        steps_together(each.worker, region, reports),
      )
    }
  }
}

spec fn reports_of(worker: u32, reports: [SlowReport]) -> [SlowReport] {
  reports.filter(each => each.worker == worker)
}

spec fn steps_together(worker: u32, region: u32, reports: [SlowReport]) -> Int {
  reports.count(each => each.worker == worker and each.region == region)
}

spec fn has_spell_outside(costly: Set<u32>, own: [SlowReport], steps: Int) -> Bool {
  any end in 0..=own.size {
    any first in 0..end {
      is_spell(own, first, end) and count_cleared(own[first..end], costly) >= steps
    }
  }
}

spec fn is_spell(own: [SlowReport], first: Int, end: Int) -> Bool {
  0 <= first <= end - 5
    and end <= own.size
    and every at in first + 1..end { own[at].position - own[at - 1].position <= 5 }
}

spec fn count_cleared(own: [SlowReport], costly: Set<u32>) -> Int {
  own.count(each => not costly.has(each.region))
}

// Follows one worker's slow steps. Its alibi is the most that any one spell had with cleared
// regions. Spells aren't added up, or in a long and noisy run every worker would have an alibi.
// It counts a step at a time, and not by `spells_in`, so that it can be proved to match `is_spell`.
data Streak { last_position: Int = 0, length: Int = 0, with_cleared: Int = 0, alibi: Int = 0 }

fn Streak.with_step(self, position: Int, is_cleared: Bool) -> Streak {
  is_close = position - @last_position <= max_gap
  length = (if is_close { @length } else { 0 }) + 1
  with_cleared = (if is_close { @with_cleared } else { 0 }) + (if is_cleared { 1 } else { 0 })
  alibi = if length >= min_steps { max(@alibi, with_cleared) } else { @alibi }
  Streak { last_position: position, length, with_cleared, alibi }
}

// Whether this streak has been given just the reports `own`.
spec fn Streak.has_followed(self, own: [SlowReport], costly: Set<u32>) -> Bool {
  opaque
  start = own.size - @length
  0 <= start <= own.size
    and (own.size == 0 or (@length > 0 and @last_position == own[own.size - 1].position))
    and (start == 0 or own[start].position - own[start - 1].position > 5)
    and @with_cleared == count_cleared(own[start..], costly)
    and not has_spell_outside(costly, own, @alibi + 1)
}

proof fn streak_follows(
  before: Streak,
  after: Streak,
  own: [SlowReport],
  next: SlowReport,
  costly: Set<u32>,
) {
  require before.has_followed(own, costly),
    after == before.with_step(next.position, not costly.has(next.region))
  claim after.has_followed(own + [next], costly)

  longer = own + [next]
  start = longer.size - after.length
  prove after.with_cleared == count_cleared(longer[start..], costly)
  prove every end in 0..=longer.size {
    every first in 0..end {
      if is_spell(longer, first, end) { count_cleared(longer[first..end], costly) <= after.alibi }
    }
  } by {
    if end <= own.size {
      prove is_spell(own, first, end) and identical(longer[first..end], own[first..end])
    }
  }
}

// Returns the costly regions, as positions in the slow reports' `regions`. They're those that kept
// a spell, less each one whose workers were all just as slow with regions that aren't costly. One
// that's cleared may in turn clear others.
pub fn costly_regions(reports: [SlowReport], contest: Contest) -> Set<u32> {
  claim every region in result { not was_only_passing(region, reports, result) }

  var costly = Set<u32>()
  for id, each in reports {
    if contest.is_in_kept_spell(id) { costly.add(each.region) }
  }

  while not costly.is_empty() {
    upheld = without_alibi(reports, contest, costly)
    if upheld.has_all(costly) { break }
    costly = upheld
  }

  costly
}

fn without_alibi(reports: [SlowReport], contest: Contest, costly: Set<u32>) -> Set<u32> {
  claim every region in result {
    costly.has(region) and not was_only_passing(region, reports, costly)
  }

  streaks = streaks_outside(reports, costly)
  var upheld = Set<u32>(), shared_steps = Map<(u32, u32), Int>()
  for at, each in reports {
    // One worker without an alibi is enough, so a region that has been upheld stays so.
    invariant every region in upheld {
      costly.has(region) and not was_only_passing(region, reports, costly)
    }

    invariant every pair: (u32, u32) {
      (shared_steps.get(pair) else 0) <= steps_together(pair.0, pair.1, reports[..at])
    }

    if not contest.is_in_kept_spell(at) or upheld.has(each.region) or not costly.has(each.region) {
      continue
    }

    steps = (shared_steps.get((each.worker, each.region)) else 0) + 1
    shared_steps[(each.worker, each.region)] = steps
    prove steps <= steps_together(each.worker, each.region, reports)
    if steps > (streaks.get(each.worker)?.alibi else 0) { upheld.add(each.region) }
  }

  upheld
}

// Returns each worker's streak with the regions that aren't costly.
fn streaks_outside(reports: [SlowReport], costly: Set<u32>) -> Map<u32, Streak> {
  claim every worker: u32 {
    not has_spell_outside(
      costly,
      reports_of(worker, reports),
      (result.get(worker)?.alibi else 0) + 1,
    )
  }

  var streaks = Map<u32, Streak>()
  for at, each in reports {
    invariant every worker: u32 {
      (streaks.get(worker) else Streak {}).has_followed(reports_of(worker, reports[..at]), costly)
    }

    before = streaks.get(each.worker) else Streak {}
    after = before.with_step(each.position, not costly.has(each.region))
    proof streak_follows(before, after, reports_of(each.worker, reports[..at]), each, costly)

    streaks[each.worker] = after
  }

  streaks
}
