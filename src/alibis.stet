// The last word on which regions are costly. Spells are weighed one against another, so a worker's
// slowness at another time goes unnoticed there, and so does slowness that several workers share.
part of workers

// Follows one worker's slow steps. Its alibi is the most that any one spell had with cleared
// regions. Spells aren't added up, or in a long and noisy run every worker would have an alibi.
data Streak { last_position: Int = 0, length: Int = 0, with_cleared: Int = 0, alibi: Int = 0 }

fn Streak.add(edit self, position: Int, is_cleared: Bool) {
  if position - @last_position > max_gap { (@length, @with_cleared) = (0, 0) }
  @last_position = position
  @length += 1
  if is_cleared { @with_cleared += 1 }
  if @length >= min_steps { @alibi = max(@alibi, @with_cleared) }
}

// Clears each of the accused regions whose workers were all just as slow with regions that aren't
// costly. One that's cleared may in turn clear others.
fn still_costly(reports: [SlowReport], take accused: Set<u32>) -> Set<u32> {
  while not accused.is_empty() {
    upheld = without_alibi(reports, accused)
    if upheld.has_all(accused) { break }
    accused = upheld
  }

  accused
}

fn without_alibi(reports: [SlowReport], accused: Set<u32>) -> Set<u32> {
  streaks = streaks_outside(reports, accused)
  var upheld = Set<u32>(), shared_steps = Map<(u32, u32), Int>()
  for each in reports {
    if not each.is_region_costly or upheld.has(each.region) or not accused.has(each.region) {
      continue
    }

    steps = (shared_steps.get((each.worker, each.region)) else 0) + 1
    shared_steps[(each.worker, each.region)] = steps
    if steps > (streaks.get(each.worker)?.alibi else 0) { upheld.add(each.region) }
  }

  upheld
}

// Returns each worker's streak with the regions that aren't accused.
fn streaks_outside(reports: [SlowReport], accused: Set<u32>) -> Map<u32, Streak> {
  var streaks = Map<u32, Streak>()
  for each in reports {
    streaks.get_or_insert(each.worker, Streak {}).add(each.position, not accused.has(each.region))
  }

  streaks
}
