// Tells good readings from bad ones.
//
// An impossible step shows that one of its ends is wrong, but not which. Always blaming the later
// end would let one bad fix condemn the good ones after it, so each fix waits for a few more.
part proofs/jumps

import ./fixes { Fix, is_long_gap }
import ./geo { Meters }
import ./rest { Radius }

pub type Speed = Int where it >= 1      // In kilometers an hour.
pub type Lookahead = Int where it >= 2  // In fixes.

pub table Reason | message: Str {
  out_of_order   | "its time is out of order"
  jump           | "an impossible jump"
}

pub type Verdict = accepted(Fix) | rejected(Fix, Reason)

pub fn Verdict.fix(self) -> Fix {
  match self {
    :accepted(fix) | :rejected(fix, _) => fix
  }
}

fn can_cover(length: Meters, time: Duration, max_speed: Speed) -> Bool {
  // At 1 km/h, a millimeter takes 3,600 microseconds.
  i128(length.units) * 3600 <= i128(max_speed) * i128(time.micros())
}

// Whether a vehicle could get from one fix to the other. The claims use this, and the code uses
// `is_believable`, so that a slip in one doesn't change the other.
pub spec fn could_drive(from: Fix, to: Fix, max_speed: Speed) -> Bool {
  millimeters_per_hour = max_speed * 1000 * 1000
  micros_per_hour = 60 * 60 * 1000 * 1000
  millimeters = geo.distance(from.place, to.place).units
  micros = (to.time - from.time).micros()
  micros > 0 and millimeters * micros_per_hour <= millimeters_per_hour * micros
}

fn is_believable(from: Fix, to: Fix, max_speed: Speed) -> Bool {
  claim result == could_drive(from, to, max_speed)

  from.time < to.time
    and can_cover(geo.distance(from.place, to.place), to.time - from.time, max_speed)
}

// Whether every step is believable, from the last accepted fix to the end of the lookahead.
spec fn is_smooth(last: Fix?, ahead: [Fix], max_speed: Speed) -> Bool {
  every i in 0..ahead.size {
    if i > 0 {
      could_drive(ahead[i - 1], ahead[i], max_speed)
    } else {
      if last is some(fix) { could_drive(fix, ahead[0], max_speed) } else { true }
    }
  }
}

spec fn is_in_order(fixes: [Fix]) -> Bool {
  every j in 0..fixes.size {
    every i in 0..j { fixes[i].time < fixes[j].time }
  }
}

// Whether the fixes are in order, and every step is believable once at most one is left out.
spec fn is_smooth_but_for_one(last: Fix?, ahead: [Fix], max_speed: Speed) -> Bool {
  is_in_order(ahead)
    and any bad in 0..ahead.size + 1 { is_smooth_without(last, ahead, bad, max_speed) }
}

spec fn is_smooth_without(last: Fix?, ahead: [Fix], bad: Int, max_speed: Speed) -> Bool {
  every i in 0..ahead.size {
    before = if i - 1 == bad { i - 2 } else { i - 1 }
    from = if before >= 0 { ahead.get(before) } else { last }
    i == bad or from is not some(fix) or could_drive(fix, ahead[i], max_speed)
  }
}

// The fixes that are later than all before them.
spec fn on_time(fixes: [Fix]) -> [Fix] {
  last = fixes.last() else return []
  earlier = fixes[..fixes.size - 1]
  on_time(earlier) + if every fix in earlier { fix.time < last.time } { [last] } else { [] }
}

// Whether the track has been lost and found somewhere else: nothing in sight can be reached from
// the last accepted fix, and the next ones agree. That takes three, and over a third of the
// lookahead.
spec fn has_settled_away(last: Fix, ahead: [Fix], lookahead: Lookahead, max_speed: Speed) -> Bool {
  needed = max(3, lookahead / 3 + 1)
  witnesses = on_time(ahead)
  (every fix in ahead { not could_drive(last, fix, max_speed) })
    and witnesses.size >= needed
    and is_smooth(none, witnesses[..needed], max_speed)
}

spec fn is_copy(first: Fix, second: Fix) -> Bool {
  first.time == second.time and first.place == second.place
}

// Whether a step is believable, or is just the same row sent twice.
spec fn carries_on(from: Fix, to: Fix, max_speed: Speed) -> Bool {
  could_drive(from, to, max_speed) or is_copy(from, to)
}

spec fn is_away(home: Fix, fix: Fix, radius: Radius) -> Bool {
  geo.distance(home.place, fix.place) > radius
}

// Whether the tracker leaves `home` by an impossible step, doesn't drive back, and comes back by
// another impossible step, to the last of these fixes.
spec fn is_leap_and_back(home: Fix, fixes: [Fix], radius: Radius, max_speed: Speed) -> Bool {
  if fixes.size < 2 { return false }
  back = fixes[fixes.size - 1]
  home.time < fixes[0].time
    and not could_drive(home, fixes[0], max_speed)
    and (every i in 1..fixes.size - 1 {
      carries_on(fixes[i - 1], fixes[i], max_speed)
        and (is_away(home, fixes[i], radius) or not is_away(home, fixes[i - 1], radius))
    })
    and not carries_on(fixes[fixes.size - 2], back, max_speed)
    and home.time < back.time
    and not is_away(home, back, radius)
}

pub type Screen {
  pub readonly radius: Radius,
  pub readonly max_speed: Speed,
  pub readonly lookahead: Lookahead,
  pub readonly last: Fix? = none,      // The latest fix that was accepted.
  pub readonly ahead: List<Fix> = [],  // The fixes that have no verdict yet.
  previous: Verdict? = none,           // The latest verdict.
  leap: Fix? = none,                   // The latest jump since `last`.
  way_back: Size? = none,              // Where in `ahead` a leap from `last` comes back.
  pub readonly accepted: ProofOnly<List<Fix>> = proof_only([]),
  pub readonly pushed: ProofOnly<List<Fix>> = proof_only([]),
  pub readonly verdicts: ProofOnly<List<Verdict>> = proof_only([]),
  pub readonly has_ended: ProofOnly<Bool> = proof_only(false),
}
  claim @last == @accepted.last() and @previous == @verdicts.last()
  claim if @verdicts.last() is some(:accepted(fix)) { @last == fix }
  claim if @previous is some(:rejected(fix, _)) { @pushed.get(@verdicts.size - 1) == fix }
  claim @verdicts.last() is some(:rejected(_, _)) or (@leap is none and @way_back is none)

  // Until the input ends, no fix is judged without a full lookahead.
  claim @verdicts.size <= @pushed.size and @ahead == @pushed[@verdicts.size..]
  claim @has_ended or @verdicts.size == 0 or @ahead.size >= @lookahead

  // Within a segment, every accepted fix is a believable step from the one before, and at most 24
  // hours after it.
  claim every i in 1..@accepted.size {
    from = @accepted[i - 1]
    to = @accepted[i]
    to.segment == from.segment + 1
      or (to.segment == from.segment
        and could_drive(from, to, @max_speed)
        and to.time - from.time <= 24h)
  }
  claim every j in 0..@accepted.size {
    every i in 0..j { @accepted[i].segment <= @accepted[j].segment }
  }

  // A copy of the rejected row just before it is rejected too, for the same reason.
  claim every i in 1..@verdicts.size {
    if @verdicts[i - 1] is :rejected(fix, reason) and is_copy(fix, @verdicts[i].fix()) {
      @verdicts[i] is :rejected(_, again) and again == reason
    }
  }

  // Every fix of a leap out and back is rejected as a jump. The one that comes back isn't, if it
  // can be reached from where the leap began.
  claim every from in 0..@verdicts.size {
    every back in from + 2..min(from + 2 + @lookahead, @pushed.size) {
      if @verdicts[from] is :accepted(home)
          and is_leap_and_back(home, @pushed[from + 1..back + 1], @radius, @max_speed) {
        (every i in from + 1..min(back, @verdicts.size) { @verdicts[i] is :rejected(_, :jump) })
          and not (@verdicts.get(back) is some(:rejected(_, :jump))
            and could_drive(home, @pushed[back], @max_speed))
      }
    }
  }

  // Until that one is judged, `way_back` counts down to it, and so to an impossible step.
  claim every from in 0..@verdicts.size - 1 {
    every back in @verdicts.size..min(from + 2 + @lookahead, @pushed.size) {
      if @verdicts[from] is :accepted(home)
          and is_leap_and_back(home, @pushed[from + 1..back + 1], @radius, @max_speed) {
        @last == home and @way_back == back - @verdicts.size
      }
    }
  }
  claim if @way_back is some(index) and index > 0 {
    index < @ahead.size and not could_drive(@ahead[index - 1], @ahead[index], @max_speed)
  }

// Whether at most one of the fixes after `fix` is bad, or else they leap out and back from it, or
// start a new segment.
spec fn Screen.may_follow(self, fix: Fix, later: [Fix]) -> Bool {
  is_smooth_but_for_one(fix, later, @max_speed)
    or has_settled_away(fix, later, @lookahead, @max_speed)
    or any back in 0..later.size {
      is_leap_and_back(fix, later[..back + 1], @radius, @max_speed)
    }
}

spec fn Screen.repeats_rejected(self, fix: Fix) -> Bool {
  @verdicts.last() is some(:rejected(original, _)) and is_copy(original, fix)
}

pub fn Screen.new(radius: Radius, max_speed: Speed, lookahead: Lookahead) -> Screen {
  Screen { radius, max_speed, lookahead }
}

pub fn Screen.push(edit self, fix: Fix) {
  proved require not @has_ended

  @ahead.push(fix)
  @pushed = proof_only(@pushed + [fix])
}

// Judges the oldest fix, once its lookahead is full or the input has ended. If it's the odd one
// out, the lookahead of the fix after it has to be full too.
pub fn Screen.next(edit self, has_ended: Bool) -> Verdict? {
  // Each fix gets one verdict, in order.
  claim (result is none)
    == (old @ahead.size <= if has_ended { 0 } else { @lookahead }
      or (not has_ended and (old self).needs_more()))
  claim @ahead == if result is none { old @ahead } else { (old @ahead)[1..] }
  claim if result is some(verdict) {
    Fix { ..(old @ahead)[0], segment: verdict.fix().segment } == verdict.fix()
  }

  claim @verdicts == if result is some(verdict) { old @verdicts + [verdict] } else { old @verdicts }
  claim @has_ended == (old @has_ended or has_ended)

  // What's accepted is later than what was accepted before it, and can be reached from there. The
  // only exception is a tracker that has settled somewhere else, which starts the next segment. So
  // does a gap of over 24 hours, and nothing else.
  claim if result is some(:accepted(fix)) {
    @accepted == old @accepted + [fix]
  } else {
    @accepted == old @accepted
  }

  claim if result is some(:accepted(fix)) and old @last is some(last) {
    last.time < fix.time
      and if has_settled_away(last, old @ahead, @lookahead, @max_speed) {
        fix.segment == last.segment + 1
      } else {
        could_drive(last, fix, @max_speed)
          and fix.segment == last.segment + if fix.time - last.time > 24h { 1 } else { 0 }
      }
  }

  // So one long stretch of bad places can't condemn the rest of the day.
  claim if result is some(verdict) and old @last is some(last) {
    if last.time < verdict.fix().time
        and is_smooth(none, old @ahead, @max_speed)
        and has_settled_away(last, old @ahead, @lookahead, @max_speed) {
      verdict is :accepted(_) or (old self).repeats_rejected(verdict.fix())
    }
  }

  // A drive at a believable speed loses no fix, whatever its gaps.
  claim if result is some(verdict)
      and is_smooth(old @last, old @ahead, @max_speed)
      and not (old self).repeats_rejected(verdict.fix()) {
    verdict is :accepted(fix)
      and (old @last is not some(last) or fix.segment == last.segment or fix.time - last.time > 24h)
  }

  // One bad place costs one fix. A rejection leaves nothing impossible in sight, and until then
  // there's still just the one to leave out, unless a leap or a new segment comes next.
  claim if old @verdicts.last() is not some(:rejected(_, _))
      and is_smooth_but_for_one(old @last, old @ahead, @max_speed) {
    match result {
      some(:rejected(_, _)) => is_smooth(@last, @ahead, @max_speed)
      some(:accepted(_)) => (old self).may_follow((old @ahead)[0], @ahead)
      none => true
    }
  }

  @has_ended = proof_only(@has_ended or has_ended)
  if @ahead.size <= if has_ended { 0 } else { @lookahead } { return none }
  if not has_ended and @needs_more() { return none }
  way_back = @way_back else @leap_out()
  prove (way_back else 0) == 0 or not is_smooth(none, @ahead, @max_speed)
  objection = @objection(way_back)
  var fix = @ahead.remove(0)
  @way_back = if way_back is some(index) and index > 0 { index - 1 } else { none }
  if objection is some(reason) {
    if reason is :jump { @leap = fix }
    @previous = :rejected(fix, reason)
    @verdicts = proof_only(@verdicts + [Verdict.rejected(fix, reason)])
    return :rejected(fix, reason)
  }

  if @last is some(last) {
    is_joined = is_believable(last, fix, @max_speed) and not is_long_gap(last.time, fix.time)
    fix.segment = if is_joined { last.segment } else { last.segment + 1 }
  }

  @last = fix
  @previous = :accepted(fix)
  @accepted = proof_only(@accepted + [fix])
  @verdicts = proof_only(@verdicts + [Verdict.accepted(fix)])
  @leap = none
  :accepted(fix)
}

// If the oldest fix begins a leap out and back, returns the index of the fix that comes back. This
// is only asked as the tracker leaves, since the tail of a longer leap would look the same.
fn Screen.leap_out(self) -> Size? {
  claim if result is some(back) { 0 < back < @ahead.size }
  claim every back in 0..@ahead.size {
    (result == back)
      == (@leap is none
        and @last is some(home)
        and is_leap_and_back(home, @ahead[..back + 1], @radius, @max_speed))
  }

  if @leap is none { @find_way_back(try @last, @ahead) } else { none }
}

// If the fixes begin with a leap out and back from `home`, returns the index of the one that's
// back.
fn Screen.find_way_back(self, home: Fix, fixes: [Fix]) -> Size? {
  claim if result is some(back) { 0 < back < fixes.size }
  claim every back in 0..fixes.size {
    (result == back) == is_leap_and_back(home, fixes[..back + 1], @radius, @max_speed)
  }

  first = try fixes.first()
  if first.time <= home.time or is_believable(home, first, @max_speed) { return none }
  for i in 1..fixes.size {
    from = fixes[i - 1]
    to = fixes[i]
    is_home = geo.distance(home.place, to.place) <= @radius
    if not is_repeat(from, to) and not is_believable(from, to, @max_speed) {
      return if is_home and home.time < to.time { i } else { none }
    }

    has_driven_back = is_home and geo.distance(home.place, from.place) > @radius
    if has_driven_back { return none }
  }

  none
}

fn is_repeat(first: Fix, second: Fix) -> Bool {
  first.time == second.time and first.place == second.place
}

// The reason to reject the oldest fix, if there is one.
fn Screen.objection(self, way_back: Size?) -> Reason? {
  require @ahead.size > 0
  claim if @previous is some(:rejected(original, reason)) and is_copy(original, @ahead[0]) {
    result == reason
  } else if way_back is some(index) {
    if index > 0 {
      result is some(:jump)
    } else {
      not (result is some(:jump)
        and @last is some(last)
        and could_drive(last, @ahead[0], @max_speed))
    }
  }

  claim if is_smooth(none, @ahead, @max_speed)
      and (way_back else 0) == 0
      and not @repeats_rejected(@ahead[0]) {
    (result is none)
      == (@last is not some(last)
        or could_drive(last, @ahead[0], @max_speed)
        or (last.time < @ahead[0].time and has_settled_away(last, @ahead, @lookahead, @max_speed)))
  }

  claim if @previous is not some(:rejected(_, _))
      and way_back is none
      and is_smooth_but_for_one(@last, @ahead, @max_speed) {
    if result is none {
      @may_follow(@ahead[0], @ahead[1..])
    } else {
      is_smooth(@last, @ahead[1..], @max_speed)
    }
  }

  fix = @ahead[0]
  if @previous is some(:rejected(original, reason)) and is_repeat(original, fix) { return reason }
  if way_back is some(index) and index > 0 { return :jump }
  if @last is some(last) {
    if fix.time <= last.time { return :out_of_order }
    if not is_believable(last, fix, @max_speed) and not @has_moved_from(last, @ahead) {
      return :jump
    }
  }

  if run_size(@ahead, @max_speed) == @ahead.size { return none }
  if @has_fast_clock() { return :out_of_order }

  // The gap that a leap leaves mustn't put the fix that comes back from it in doubt.
  if way_back is not none { return none }
  if @is_stray(without_late_fixes(@ahead)) { return :jump }
  if not @is_odd_one_out() { return none }

  // It stays if the step after it begins a leap out and back, or a new segment.
  later = @later()
  if later[0].time < fix.time { return :out_of_order }
  starts_segment = fix.time < later[0].time and @has_moved_from(fix, later)
  if starts_segment or @find_way_back(fix, later) is not none { none } else { :jump }
}

// The fixes after the oldest one and its copies.
fn Screen.later(self) -> [Fix] {
  claim if @ahead.size > 0 and is_in_order(@ahead) { result == @ahead[1..] }

  @ahead[@ahead.find_where(fix => not is_repeat(@ahead[0], fix)) else @ahead.size..]
}

// Whether the oldest fix can be reached, but would cost at least the next two, where leaving it out
// would make every step believable. One that lags at speed does that.
fn Screen.is_odd_one_out(self) -> Bool {
  require @ahead.size > 0
  claim if is_in_order(@ahead) and result {
    @ahead.size > 2
      and not could_drive(@ahead[0], @ahead[1], @max_speed)
      and not could_drive(@ahead[0], @ahead[2], @max_speed)
  }

  claim if is_smooth_but_for_one(@last, @ahead, @max_speed) and not result {
    is_smooth_but_for_one(@ahead[0], @ahead[1..], @max_speed)
      or (@last is some(last) and not could_drive(last, @ahead[0], @max_speed))
  }

  proof odd_or_spared(@last, @ahead, @max_speed)
  fix = @ahead[0]
  later = @later().first_items(@lookahead)
  if later.is_empty() or is_believable(fix, later[0], @max_speed) { return false }
  others = without_late_fixes(later)
  others.size >= 2
    and not is_believable(fix, others[1], @max_speed)
    and run_size(others, @max_speed) == others.size
    and (@last is not some(last)
      or (is_believable(last, fix, @max_speed) and is_believable(last, later[0], @max_speed)))
}

// The last good fix before a leap can look like the odd one out, until the leap's end is in sight.
fn Screen.needs_more(self) -> Bool { @later().size <= @lookahead and @is_odd_one_out() }

// Whether the tracker has settled somewhere else, with no way back in sight. Without this, one long
// stretch of bad fixes could condemn the rest of the day.
fn Screen.has_moved_from(self, last: Fix, fixes: [Fix]) -> Bool {
  claim result == has_settled_away(last, fixes, @lookahead, @max_speed)

  not fixes.any(fix => is_believable(last, fix, @max_speed))
    and run_size(without_late_fixes(fixes), @max_speed) > max(@lookahead / 3, 2)
}

// A run is a series of fixes with only believable steps. Returns the size of the first one.
fn run_size(fixes: [Fix], max_speed: Speed) -> Size {
  claim min(1, fixes.size) <= result <= fixes.size
  claim every i in 1..result { could_drive(fixes[i - 1], fixes[i], max_speed) }
  claim if result < fixes.size { not could_drive(fixes[result - 1], fixes[result], max_speed) }

  for i in 1..fixes.size {
    if not is_believable(fixes[i - 1], fixes[i], max_speed) { return i }
  }

  fixes.size
}

// Whether the first fix is dated in the future: believing it would put more fixes out of order than
// there are in its own series of rising times.
fn Screen.has_fast_clock(self) -> Bool {
  claim if is_in_order(@ahead) { not result }

  time = @ahead[0].time
  var rising = 1
  while rising < @ahead.size and @ahead[rising - 1].time < @ahead[rising].time { rising += 1 }
  usable = @ahead.filter(fix => @last is not some(accepted) or accepted.time < fix.time)
  overtaken = usable.filter(fix => fix.time < time)
  if overtaken.size > rising { return true }

  // If they haven't caught up by the end of a full lookahead, those still to come count too.
  @ahead.size > @lookahead
    and usable.last() == overtaken.last()
    and would_exceed(without_late_fixes(overtaken), rising, time)
}

// Whether a series of fixes would have more than `count` before `end`, if it kept up its pace.
fn would_exceed(series: [Fix], count: Int, end: Moment) -> Bool {
  if series.size < 2 { return false }
  start = series[0].time
  so_far = series[series.size - 1].time - start
  i128(series.size - 1) * i128((end - start).micros()) > i128(count) * i128(so_far.micros())
}

// Repeated rows mustn't cut a run short, since they say nothing about where the vehicle was.
fn without_late_fixes(fixes: [Fix]) -> List<Fix> {
  claim result == on_time(fixes)
  claim if is_in_order(fixes) { result == fixes }

  var kept = List<Fix>()
  for i, fix in fixes {
    invariant if kept.last() is some(last) {
      fixes[..i].has(last) and every earlier in fixes[..i] { earlier.time <= last.time }
    }

    if kept.last() is not some(last) or last.time < fix.time { kept.push(fix) }
  }

  kept
}

// Whether the first fix is off the track, although it can be reached. That happens at a cold start,
// and when a gap in the accepted fixes gives a leap time to look believable. It takes a longer run
// that contradicts the fix's own to show it. That run may be a leap itself, so it also has to lead
// on to more fixes than the fix's own does.
fn Screen.is_stray(self, ahead: [Fix]) -> Bool {
  claim every bad in 1..ahead.size + 1 {
    if result and @leap is none and is_smooth_without(@last, ahead, bad, @max_speed) {
      is_smooth(@last, ahead[1..], @max_speed)
    }
  }

  own_size = run_size(ahead, @max_speed)
  if own_size == ahead.size { return false }
  own_end = ahead[own_size - 1]
  if not @is_in_doubt(ahead[0], ahead[own_size].time - own_end.time) { return false }

  runs = split_into_runs(ahead, @max_speed)
  sizes = longest_tracks(runs, @max_speed)
  for i, run in runs {
    is_longer = run.size > own_size and sizes[i] > sizes[0]
    if is_longer and @contradicts(runs[0], run) { return true }
  }

  false
}

fn split_into_runs(fixes: [Fix], max_speed: Speed) -> List<[Fix]> {
  claim every run in result { is_run_of(fixes, run, max_speed) }
  claim if result.first() is some(run) { run == fixes[..run_size(fixes, max_speed)] }

  var runs = List<[Fix]>(), start = 0
  while start < fixes.size {
    end = start + run_size(fixes[start..], max_speed)
    runs.push(fixes[start..end])
    start = end
  }

  runs
}

// For each run, the most fixes in a believable track that starts with it and takes whole runs.
fn longest_tracks(runs: [[Fix]], max_speed: Speed) -> List<Int> {
  var sizes = List.filled(runs.size, 0)
  var largest_from = List.filled(runs.size + 1, 0)  // This spares trying every pair of runs.
  for i, run in reverse runs {
    var onward = 0
    for j in i + 1..runs.size {
      if largest_from[j] <= onward { break }
      if is_believable(run[run.size - 1], runs[j][0], max_speed) { onward = max(onward, sizes[j]) }
    }

    sizes[i] = run.size + onward
    largest_from[i] = max(sizes[i], largest_from[i + 1])
  }

  sizes
}

// A fix that follows closely on the track is trusted, whatever comes after it. It's in doubt if it
// starts the track, continues a leap, or is farther off than the usual time between fixes allows.
fn Screen.is_in_doubt(self, fix: Fix, interval: Duration) -> Bool {
  last = @last else return true
  @continues_leap(fix) or not can_cover(geo.distance(last.place, fix.place), interval, @max_speed)
}

fn Screen.continues_leap(self, fix: Fix) -> Bool {
  @leap is some(leap) and is_believable(leap, fix, @max_speed)
}

// Whether a run of two or more fixes can follow the last accepted one, but not the doubted run.
fn Screen.contradicts(self, doubted: [Fix], run: [Fix]) -> Bool {
  suspect = doubted[doubted.size - 1]
  if is_believable(suspect, run[0], @max_speed) { return false }

  // If the step is believable without one of its ends, that end may just be a small glitch. So it
  // only tells against that end itself, or the tail of a leap, and only if it heads back.
  is_far = not is_believable(suspect, run[1], @max_speed)
    and not (doubted.size > 1 and is_believable(doubted[doubted.size - 2], run[0], @max_speed))
  last = @last else return is_far
  comes_back = (doubted.size == 1 or @continues_leap(doubted[0]))
    and geo.distance(last.place, run[0].place) < geo.distance(last.place, suspect.place)
  is_believable(last, run[0], @max_speed) and (is_far or comes_back)
}
