// A fix that's dated in the future. The track only runs forward, so believing it would put the good
// fixes after it out of order.
part of jumps

// Whether the first fix is dated in the future: believing it would put more fixes out of order than
// there are in its own series of rising times.
fn Screen.has_fast_clock(self) -> Bool {
  claim if is_in_order(@ahead) { not result }

  time = @ahead[0].time
  var rising = 1
  while rising < @ahead.size and @ahead[rising - 1].time < @ahead[rising].time { rising += 1 }
  usable = @ahead.filter(fix => @last_accepted is not some(accepted) or accepted.time < fix.time)
  overtaken = usable.filter(fix => fix.time < time)
  if overtaken.size > rising { return true }

  // If they haven't caught up by the end of a full lookahead, those still to come count too.
  @ahead.size > @lookahead
    and usable.last() == overtaken.last()
    and would_exceed(without_late_fixes(overtaken), rising, time)
}

// Whether a series of fixes would have more than `count` before `end`, if it kept up its pace.
fn would_exceed(series: [Fix], count: Int, end: Moment) -> Bool {
  if series.size < 2 { return false }
  start = series[0].time
  so_far = series[series.size - 1].time - start
  i128(series.size - 1) * i128((end - start).micros()) > i128(count) * i128(so_far.micros())
}
