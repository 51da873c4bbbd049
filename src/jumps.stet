// Tells good readings from bad ones.
//
// An impossible step shows that one of its ends is wrong, but not which. Always blaming the later
// end would let one bad fix condemn the good ones after it, so each fix waits for a few more.
// `Screen.objection` weighs the evidence, and each kind of bad fix has its own part in jumps/.
part jumps/lags, jumps/leaps, jumps/misdated, jumps/strays, proofs/jumps, terms/jumps

import ./fixes { Fix, is_long_gap }
import ./geo
import ./rest { Radius }
import ./steps {
  Speed, can_cover, could_drive, is_believable, is_copy, is_in_order, is_repeat, on_time, run_size,
  without_late_fixes,
}

pub type Lookahead = Int where it >= 2  // In fixes.

pub table Reason | message: Str {
  out_of_order   | "its time is out of order"
  jump           | "an impossible jump"
}

pub type Verdict = accepted(Fix) | rejected(Fix, Reason)

pub fn Verdict.fix(self) -> Fix {
  match self {
    :accepted(fix) | :rejected(fix, _) => fix
  }
}

pub type Screen {
  pub readonly radius: Radius,
  pub readonly max_speed: Speed,
  pub readonly lookahead: Lookahead,
  pub readonly ahead: List<Fix> = [],  // The fixes that have no verdict yet.
  pub readonly last_accepted: Fix? = none,
  last_verdict: Verdict? = none,
  last_jump: Fix? = none,  // The latest fix that was rejected as a jump, since `last_accepted`.
  way_back: Size? = none,  // During a leap out and back, where in `ahead` it comes back.
  pub readonly accepted: ProofOnly<List<Fix>> = proof_only([]),
  pub readonly pushed: ProofOnly<List<Fix>> = proof_only([]),
  pub readonly verdicts: ProofOnly<List<Verdict>> = proof_only([]),
  pub readonly has_ended: ProofOnly<Bool> = proof_only(false),
}
  claim @last_accepted == @accepted.last() and @last_verdict == @verdicts.last()
  claim if @verdicts.last() is some(:accepted(fix)) { @last_accepted == fix }
  claim if @last_verdict is some(:rejected(fix, _)) { @pushed.get(@verdicts.size - 1) == fix }
  claim @verdicts.last() is some(:rejected(_, _)) or (@last_jump is none and @way_back is none)

  // Until the input ends, no fix is judged without a full lookahead.
  claim @verdicts.size <= @pushed.size and @ahead == @pushed[@verdicts.size..]
  claim @has_ended or @verdicts.size == 0 or @ahead.size >= @lookahead

  // Within a segment, every accepted fix is a believable step from the one before, and at most 24
  // hours after it.
  claim every i in 1..@accepted.size {
    from = @accepted[i - 1]
    to = @accepted[i]
    to.segment == from.segment + 1
      or (to.segment == from.segment
        and could_drive(from, to, @max_speed)
        and to.time - from.time <= 24h)
  }
  claim every j in 0..@accepted.size {
    every i in 0..j { @accepted[i].segment <= @accepted[j].segment }
  }

  // A copy of the rejected row just before it is rejected too, for the same reason.
  claim every i in 1..@verdicts.size {
    if @verdicts[i - 1] is :rejected(fix, reason) and is_copy(fix, @verdicts[i].fix()) {
      @verdicts[i] is :rejected(_, again) and again == reason
    }
  }

  // Every fix of a leap out and back is rejected as a jump. The one that comes back isn't, if it
  // can be reached from where the leap began.
  claim every from in 0..@verdicts.size {
    every back in from + 2..min(from + 2 + @lookahead, @pushed.size) {
      if @verdicts[from] is :accepted(home)
          and is_leap_and_back(home, @pushed[from + 1..back + 1], @radius, @max_speed) {
        (every i in from + 1..min(back, @verdicts.size) { @verdicts[i] is :rejected(_, :jump) })
          and not (@verdicts.get(back) is some(:rejected(_, :jump))
            and could_drive(home, @pushed[back], @max_speed))
      }
    }
  }

  // Until that one is judged, `way_back` counts down to it, and so to an impossible step.
  claim every from in 0..@verdicts.size - 1 {
    every back in @verdicts.size..min(from + 2 + @lookahead, @pushed.size) {
      if @verdicts[from] is :accepted(home)
          and is_leap_and_back(home, @pushed[from + 1..back + 1], @radius, @max_speed) {
        @last_accepted == home and @way_back == back - @verdicts.size
      }
    }
  }
  claim if @way_back is some(index) and index > 0 {
    index < @ahead.size and not could_drive(@ahead[index - 1], @ahead[index], @max_speed)
  }

pub fn Screen.new(radius: Radius, max_speed: Speed, lookahead: Lookahead) -> Screen {
  Screen { radius, max_speed, lookahead }
}

pub fn Screen.push(edit self, fix: Fix) {
  proved require not @has_ended

  @ahead.push(fix)
  @pushed = proof_only(@pushed + [fix])
}

// Judges the oldest fix, once its lookahead is full or the input has ended. If it seems to lag, the
// lookahead of the fix after it has to be full too.
pub fn Screen.next(edit self, has_ended: Bool) -> Verdict? {
  // Each fix gets one verdict, in order.
  claim (result is none)
    == (old @ahead.size <= if has_ended { 0 } else { @lookahead }
      or (not has_ended and (old self).is_lag_unsettled()))
  claim @ahead == if result is none { old @ahead } else { (old @ahead)[1..] }
  claim if result is some(verdict) {
    Fix { ..(old @ahead)[0], segment: verdict.fix().segment } == verdict.fix()
  }

  claim @verdicts == if result is some(verdict) { old @verdicts + [verdict] } else { old @verdicts }
  claim @has_ended == (old @has_ended or has_ended)

  // What's accepted is later than what was accepted before it, and can be reached from there. The
  // only exception is a tracker that has settled somewhere else, which starts the next segment. So
  // does a gap of over 24 hours, and nothing else.
  claim if result is some(:accepted(fix)) {
    @accepted == old @accepted + [fix]
  } else {
    @accepted == old @accepted
  }

  claim if result is some(:accepted(fix)) and old @last_accepted is some(last) {
    last.time < fix.time
      and if has_settled_away(last, old @ahead, @lookahead, @max_speed) {
        fix.segment == last.segment + 1
      } else {
        could_drive(last, fix, @max_speed)
          and fix.segment == last.segment + if fix.time - last.time > 24h { 1 } else { 0 }
      }
  }

  // So one long stretch of bad places can't condemn the rest of the day.
  claim if result is some(verdict) and old @last_accepted is some(last) {
    if last.time < verdict.fix().time
        and is_smooth(none, old @ahead, @max_speed)
        and has_settled_away(last, old @ahead, @lookahead, @max_speed) {
      verdict is :accepted(_) or (old self).repeats_rejected(verdict.fix())
    }
  }

  // A drive at a believable speed loses no fix, whatever its gaps.
  claim if result is some(verdict)
      and is_smooth(old @last_accepted, old @ahead, @max_speed)
      and not (old self).repeats_rejected(verdict.fix()) {
    verdict is :accepted(fix)
      and (old @last_accepted is not some(last)
        or fix.segment == last.segment
        or fix.time - last.time > 24h)
  }

  // One bad place costs one fix. A rejection leaves nothing impossible in sight, and until then
  // there's still just the one to leave out, unless a leap or a new segment comes next.
  claim if old @verdicts.last() is not some(:rejected(_, _))
      and is_smooth_but_for_one(old @last_accepted, old @ahead, @max_speed) {
    match result {
      some(:rejected(_, _)) => is_smooth(@last_accepted, @ahead, @max_speed)
      some(:accepted(_)) => (old self).may_follow((old @ahead)[0], @ahead)
      none => true
    }
  }

  @has_ended = proof_only(@has_ended or has_ended)
  if @ahead.size <= if has_ended { 0 } else { @lookahead } { return none }
  if not has_ended and @is_lag_unsettled() { return none }
  way_back = @way_back else @way_back_from_new_leap()
  prove (way_back else 0) == 0 or not is_smooth(none, @ahead, @max_speed)
  fix = @ahead[0]
  verdict: Verdict = match @objection(way_back) {
    some(reason) => :rejected(fix, reason)
    none => :accepted(Fix { ..fix, segment: @segment_of(fix) })
  }

  @ahead.remove(0)
  @way_back = if way_back is some(index) and index > 0 { index - 1 } else { none }
  @last_verdict = verdict
  @verdicts = proof_only(@verdicts + [verdict])
  match verdict {
    :accepted(good) => {
      @last_accepted = good
      @last_jump = none
      @accepted = proof_only(@accepted + [good])
    }
    :rejected(bad, :jump) => @last_jump = bad
    :rejected(_, :out_of_order) => {}
  }

  verdict
}

// An accepted fix starts a segment if it can't be reached, or follows a long gap.
fn Screen.segment_of(self, fix: Fix) -> Int {
  last = @last_accepted else return fix.segment
  is_joined = is_believable(last, fix, @max_speed) and not is_long_gap(last.time, fix.time)
  if is_joined { last.segment } else { last.segment + 1 }
}

// The reason to reject the oldest fix, if there is one. The surest evidence comes first.
fn Screen.objection(self, way_back: Size?) -> Reason? {
  require @ahead.size > 0
  claim if @last_verdict is some(:rejected(original, reason)) and is_copy(original, @ahead[0]) {
    result == reason
  } else if way_back is some(index) {
    if index > 0 {
      result is some(:jump)
    } else {
      not (result is some(:jump)
        and @last_accepted is some(last)
        and could_drive(last, @ahead[0], @max_speed))
    }
  }

  claim if is_smooth(none, @ahead, @max_speed)
      and (way_back else 0) == 0
      and not @repeats_rejected(@ahead[0]) {
    (result is none)
      == (@last_accepted is not some(last)
        or could_drive(last, @ahead[0], @max_speed)
        or (last.time < @ahead[0].time and has_settled_away(last, @ahead, @lookahead, @max_speed)))
  }

  claim if @last_verdict is not some(:rejected(_, _))
      and way_back is none
      and is_smooth_but_for_one(@last_accepted, @ahead, @max_speed) {
    if result is none {
      @may_follow(@ahead[0], @ahead[1..])
    } else {
      is_smooth(@last_accepted, @ahead[1..], @max_speed)
    }
  }

  // A copy says nothing new, so it shares its original's fate, whatever the lookahead now holds.
  if @last_verdict is some(:rejected(original, reason)) and is_repeat(original, @ahead[0]) {
    return reason
  }

  // A leap out and back is rejected whole, even if it lasts until its tail can be reached.
  if way_back is some(index) and index > 0 { return :jump }

  // What's been accepted is certain, and the lookahead isn't, so it's asked last.
  @objection_from_track() else @objection_from_lookahead(is_back: way_back is not none)
}

// Why the oldest fix can't follow the last accepted one.
fn Screen.objection_from_track(self) -> Reason? {
  last = try @last_accepted
  fix = @ahead[0]

  // Time comes first, since not even a new segment may go back in it.
  if fix.time <= last.time { return :out_of_order }
  if is_believable(last, fix, @max_speed) or @has_moved_from(last, @ahead) { none } else { :jump }
}

// Why the later fixes tell against the oldest one, although the track could take it. `is_back` says
// whether it ends a leap out and back.
fn Screen.objection_from_lookahead(self, is_back: Bool) -> Reason? {
  // With no impossible step in sight, there's nothing to blame on it. Most fixes end here.
  if run_size(@ahead, @max_speed) == @ahead.size { return none }

  // A wrong time makes a step impossible too, so that's ruled out before the place is blamed.
  if @has_fast_clock() { return :out_of_order }

  // The gap that a leap leaves mustn't put the fix that comes back from it in doubt.
  if is_back { return none }

  // A stray has been outvoted, so it goes even where a fix that only seems to lag would be spared.
  if @is_stray(without_late_fixes(@ahead)) { return :jump }
  @objection_to_lag()
}
