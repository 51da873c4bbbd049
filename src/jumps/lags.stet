// A fix that lags behind a fast vehicle. It can be reached, but believing it would cost the good
// fixes after it, until there's been time to catch up with them.
//
// The last good fix before a leap or a new segment looks just the same, and has to stay. Telling
// them apart takes the next fix's whole lookahead, so a fix that seems to lag waits for that.
part of jumps

// Whether the oldest fix seems to lag, and the next one's lookahead isn't full yet.
fn Screen.is_lag_unsettled(self) -> Bool { @after_copies().size <= @lookahead and @seems_to_lag() }

// The reason to reject the oldest fix, if it seems to lag and nothing else explains that.
fn Screen.objection_to_lag(self) -> Reason? {
  if not @seems_to_lag() { return none }
  fix = @ahead[0]
  later = @after_copies()

  // If it's dated after the next fix, its time is at fault, and not its place.
  if later[0].time < fix.time { return :out_of_order }
  starts_segment = fix.time < later[0].time and @has_moved_from(fix, later)
  if starts_segment or @find_way_back(fix, later) is not none { none } else { :jump }
}

// Whether the oldest fix can be reached, but would cost at least the next two, where leaving it out
// would make every step believable.
fn Screen.seems_to_lag(self) -> Bool {
  require @ahead.size > 0
  claim if is_in_order(@ahead) and result {
    @ahead.size > 2
      and not could_drive(@ahead[0], @ahead[1], @max_speed)
      and not could_drive(@ahead[0], @ahead[2], @max_speed)
  }

  claim if is_smooth_but_for_one(@last_accepted, @ahead, @max_speed) and not result {
    is_smooth_but_for_one(@ahead[0], @ahead[1..], @max_speed)
      or (@last_accepted is some(last) and not could_drive(last, @ahead[0], @max_speed))
  }

  proof lags_or_is_spared(@last_accepted, @ahead, @max_speed)
  fix = @ahead[0]
  later = @after_copies().first_items(@lookahead)
  if later.is_empty() or is_believable(fix, later[0], @max_speed) { return false }
  others = without_late_fixes(later)
  others.size >= 2
    and not is_believable(fix, others[1], @max_speed)
    and run_size(others, @max_speed) == others.size
    and (@last_accepted is not some(last)
      or (is_believable(last, fix, @max_speed) and is_believable(last, later[0], @max_speed)))
}

// The fixes after the oldest one and its copies.
fn Screen.after_copies(self) -> [Fix] {
  claim if @ahead.size > 0 and is_in_order(@ahead) { result == @ahead[1..] }

  @ahead[@ahead.find_where(fix => not is_repeat(@ahead[0], fix)) else @ahead.size..]
}
