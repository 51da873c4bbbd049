// A fix that can be reached, but that a longer run of later fixes contradicts.
part of jumps

// Whether the first fix is off the track, although it can be reached. That happens at a cold start,
// and when a gap in the accepted fixes gives a leap time to look believable. It takes a longer run
// that contradicts the fix's own to show it. That run may be a leap itself, so it also has to lead
// on to more fixes than the fix's own does.
fn Screen.is_stray(self, ahead: [Fix]) -> Bool {
  claim every bad in 1..ahead.size + 1 {
    if result and @last_jump is none and is_smooth_without(@last_accepted, ahead, bad, @max_speed) {
      is_smooth(@last_accepted, ahead[1..], @max_speed)
    }
  }

  own_size = run_size(ahead, @max_speed)
  if own_size == ahead.size { return false }
  own_end = ahead[own_size - 1]
  if not @is_in_doubt(ahead[0], ahead[own_size].time - own_end.time) { return false }

  runs = split_into_runs(ahead, @max_speed)
  sizes = longest_tracks(runs, @max_speed)
  for i, run in runs {
    is_longer = run.size > own_size and sizes[i] > sizes[0]
    if is_longer and @contradicts(runs[0], run) { return true }
  }

  false
}

fn split_into_runs(fixes: [Fix], max_speed: Speed) -> List<[Fix]> {
  claim every run in result { is_run_of(fixes, run, max_speed) }
  claim if result.first() is some(run) { run == fixes[..run_size(fixes, max_speed)] }

  var runs = List<[Fix]>(), start = 0
  while start < fixes.size {
    end = start + run_size(fixes[start..], max_speed)
    runs.push(fixes[start..end])
    start = end
  }

  runs
}

// For each run, the most fixes in a believable track that starts with it and takes whole runs.
fn longest_tracks(runs: [[Fix]], max_speed: Speed) -> List<Int> {
  var sizes = List.filled(runs.size, 0)
  var largest_from = List.filled(runs.size + 1, 0)  // This spares trying every pair of runs.
  for i, run in reverse runs {
    var onward = 0
    for j in i + 1..runs.size {
      if largest_from[j] <= onward { break }
      if is_believable(run[run.size - 1], runs[j][0], max_speed) { onward = max(onward, sizes[j]) }
    }

    sizes[i] = run.size + onward
    largest_from[i] = max(sizes[i], largest_from[i + 1])
  }

  sizes
}

// A fix that follows closely on the track is trusted, whatever comes after it. It's in doubt if it
// starts the track, continues a leap, or is farther off than the usual time between fixes allows.
fn Screen.is_in_doubt(self, fix: Fix, interval: Duration) -> Bool {
  last = @last_accepted else return true
  @follows_jump(fix) or not can_cover(geo.distance(last.place, fix.place), interval, @max_speed)
}

// Whether the fix can be reached from the latest jump, and so may be the tail of a leap.
fn Screen.follows_jump(self, fix: Fix) -> Bool {
  @last_jump is some(leap) and is_believable(leap, fix, @max_speed)
}

// Whether a run of two or more fixes can follow the last accepted one, but not the doubted run.
fn Screen.contradicts(self, doubted: [Fix], run: [Fix]) -> Bool {
  suspect = doubted[doubted.size - 1]
  if is_believable(suspect, run[0], @max_speed) { return false }

  // If the step is believable without one of its ends, that end may just be a small glitch. So it
  // only tells against that end itself, or the tail of a leap, and only if it heads back.
  is_far = not is_believable(suspect, run[1], @max_speed)
    and not (doubted.size > 1 and is_believable(doubted[doubted.size - 2], run[0], @max_speed))
  last = @last_accepted else return is_far
  comes_back = (doubted.size == 1 or @follows_jump(doubted[0]))
    and geo.distance(last.place, run[0].place) < geo.distance(last.place, suspect.place)
  is_believable(last, run[0], @max_speed) and (is_far or comes_back)
}
