// A fix that lags behind a fast vehicle.
part of jumps

// The fixes after the oldest one and its copies.
fn Screen.later(self) -> [Fix] {
  claim if @ahead.size > 0 and is_in_order(@ahead) { result == @ahead[1..] }

  @ahead[@ahead.find_where(fix => not is_repeat(@ahead[0], fix)) else @ahead.size..]
}

// Whether the oldest fix can be reached, but would cost at least the next two, where leaving it out
// would make every step believable. One that lags at speed does that.
fn Screen.is_odd_one_out(self) -> Bool {
  require @ahead.size > 0
  claim if is_in_order(@ahead) and result {
    @ahead.size > 2
      and not could_drive(@ahead[0], @ahead[1], @max_speed)
      and not could_drive(@ahead[0], @ahead[2], @max_speed)
  }

  claim if is_smooth_but_for_one(@last_accepted, @ahead, @max_speed) and not result {
    is_smooth_but_for_one(@ahead[0], @ahead[1..], @max_speed)
      or (@last_accepted is some(last) and not could_drive(last, @ahead[0], @max_speed))
  }

  proof odd_or_spared(@last_accepted, @ahead, @max_speed)
  fix = @ahead[0]
  later = @later().first_items(@lookahead)
  if later.is_empty() or is_believable(fix, later[0], @max_speed) { return false }
  others = without_late_fixes(later)
  others.size >= 2
    and not is_believable(fix, others[1], @max_speed)
    and run_size(others, @max_speed) == others.size
    and (@last_accepted is not some(last)
      or (is_believable(last, fix, @max_speed) and is_believable(last, later[0], @max_speed)))
}

// The last good fix before a leap can look like the odd one out, until the leap's end is in sight.
fn Screen.needs_more(self) -> Bool { @later().size <= @lookahead and @is_odd_one_out() }
