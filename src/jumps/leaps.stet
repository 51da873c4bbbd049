// What becomes of a tracker that leaves by an impossible step. It may leap back to where it was, or
// settle somewhere else.
part of jumps

// If the oldest fix begins a leap out and back, returns the index of the fix that comes back. This
// is only asked as the tracker leaves, since the tail of a longer leap would look the same.
fn Screen.way_back_from_new_leap(self) -> Size? {
  claim if result is some(back) { 0 < back < @ahead.size }
  claim every back in 0..@ahead.size {
    (result == back)
      == (@last_jump is none
        and @last_accepted is some(home)
        and is_leap_and_back(home, @ahead[..back + 1], @radius, @max_speed))
  }

  if @last_jump is none { @find_way_back(try @last_accepted, @ahead) } else { none }
}

// If the fixes begin with a leap out and back from `home`, returns the index of the one that's
// back.
fn Screen.find_way_back(self, home: Fix, fixes: [Fix]) -> Size? {
  claim if result is some(back) { 0 < back < fixes.size }
  claim every back in 0..fixes.size {
    (result == back) == is_leap_and_back(home, fixes[..back + 1], @radius, @max_speed)
  }

  first = try fixes.first()
  if first.time <= home.time or is_believable(home, first, @max_speed) { return none }
  for i in 1..fixes.size {
    from = fixes[i - 1]
    to = fixes[i]
    is_home = geo.distance(home.place, to.place) <= @radius
    if not is_repeat(from, to) and not is_believable(from, to, @max_speed) {
      return if is_home and home.time < to.time { i } else { none }
    }

    has_driven_back = is_home and geo.distance(home.place, from.place) > @radius
    if has_driven_back { return none }
  }

  none
}

// Whether the tracker has settled somewhere else, with no way back in sight. Without this, one long
// stretch of bad fixes could condemn the rest of the day.
fn Screen.has_moved_from(self, last: Fix, fixes: [Fix]) -> Bool {
  claim result == has_settled_away(last, fixes, @lookahead, @max_speed)

  not fixes.any(fix => is_believable(last, fix, @max_speed))
    and run_size(without_late_fixes(fixes), @max_speed) > max(@lookahead / 3, 2)
}
