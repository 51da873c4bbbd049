// What the claims mean by a smooth drive, a leap out and back, and a tracker that has settled away.
// None of this is built, and it calls none of the code that it judges, except to measure a
// distance.
part of jumps

// Whether every step is believable, from the last accepted fix to the end of the lookahead.
spec fn is_smooth(last: Fix?, ahead: [Fix], max_speed: Speed) -> Bool {
  every i in 0..ahead.size {
    if i > 0 {
      could_drive(ahead[i - 1], ahead[i], max_speed)
    } else {
      if last is some(fix) { could_drive(fix, ahead[0], max_speed) } else { true }
    }
  }
}

// Whether the fixes are in order, and every step is believable once at most one is left out.
spec fn is_smooth_but_for_one(last: Fix?, ahead: [Fix], max_speed: Speed) -> Bool {
  is_in_order(ahead)
    and any bad in 0..ahead.size + 1 { is_smooth_without(last, ahead, bad, max_speed) }
}

spec fn is_smooth_without(last: Fix?, ahead: [Fix], bad: Int, max_speed: Speed) -> Bool {
  every i in 0..ahead.size {
    before = if i - 1 == bad { i - 2 } else { i - 1 }
    from = if before >= 0 { ahead.get(before) } else { last }
    i == bad or from is not some(fix) or could_drive(fix, ahead[i], max_speed)
  }
}

// Whether the track has been lost and found somewhere else: nothing in sight can be reached from
// the last accepted fix, and the next ones agree. That takes three, and over a third of the
// lookahead.
spec fn has_settled_away(last: Fix, ahead: [Fix], lookahead: Lookahead, max_speed: Speed) -> Bool {
  needed = max(3, lookahead / 3 + 1)
  witnesses = on_time(ahead)
  (every fix in ahead { not could_drive(last, fix, max_speed) })
    and witnesses.size >= needed
    and is_smooth(none, witnesses[..needed], max_speed)
}

// Whether a step is believable, or is just the same row sent twice.
spec fn carries_on(from: Fix, to: Fix, max_speed: Speed) -> Bool {
  could_drive(from, to, max_speed) or is_copy(from, to)
}

spec fn is_away(home: Fix, fix: Fix, radius: Radius) -> Bool {
  geo.distance(home.place, fix.place) > radius
}

// Whether the tracker leaves `home` by an impossible step, doesn't drive back, and comes back by
// another impossible step, to the last of these fixes.
spec fn is_leap_and_back(home: Fix, fixes: [Fix], radius: Radius, max_speed: Speed) -> Bool {
  if fixes.size < 2 { return false }
  back = fixes[fixes.size - 1]
  home.time < fixes[0].time
    and not could_drive(home, fixes[0], max_speed)
    and (every i in 1..fixes.size - 1 {
      carries_on(fixes[i - 1], fixes[i], max_speed)
        and (is_away(home, fixes[i], radius) or not is_away(home, fixes[i - 1], radius))
    })
    and not carries_on(fixes[fixes.size - 2], back, max_speed)
    and home.time < back.time
    and not is_away(home, back, radius)
}

// Whether at most one of the fixes after `fix` is bad, or else they leap out and back from it, or
// start a new segment.
spec fn Screen.may_follow(self, fix: Fix, later: [Fix]) -> Bool {
  is_smooth_but_for_one(fix, later, @max_speed)
    or has_settled_away(fix, later, @lookahead, @max_speed)
    or any back in 0..later.size {
      is_leap_and_back(fix, later[..back + 1], @radius, @max_speed)
    }
}

spec fn Screen.repeats_rejected(self, fix: Fix) -> Bool {
  @verdicts.last() is some(:rejected(original, _)) and is_copy(original, fix)
}
