// Sorts good fixes into travel and stops.
import ./fixes { Fix }
import ./geo { Place }
import ./points { Point }
import ./rest { StopRule }

pub type Finder {
  pub readonly rule: StopRule,
  pub readonly previous: Point? = none,  // The latest point that was given out.
  pub readonly stop: Point? = none,      // The stop in progress, at its center.
  pub readonly waiting: List<Fix> = [],  // The fixes that are in no point yet.
}
  // Time runs forward from the previous point, through the stop, to the last waiting fix.
  claim if @previous is some(point) and @stop is some(stop) { point.departure < stop.arrival }
  claim if @previous is some(point) {
    every fix in @waiting { point.departure < fix.time }
  }
  claim if @stop is some(stop) {
    every fix in @waiting { stop.departure < fix.time }
  }
  claim is_rising(@waiting)

  claim if @stop is some(stop) { is_stop_at(stop, stop.place, @rule) }

spec fn is_rising(fixes: [Fix]) -> Bool {
  every j in 0..fixes.size {
    every i in 0..j { fixes[i].time < fixes[j].time }
  }
}

// A stop lasts long enough, and holds no fix from beyond its radius.
pub spec fn is_stop_at(point: Point, center: Place, rule: StopRule) -> Bool {
  point.kind is :stop
    and point.departure - point.arrival >= rule.min_stop
    and every fix in point.fixes { geo.distance(center, fix.place) <= rule.radius }
}

// The fixes that have come in, and haven't gone out in a point.
pub spec fn Finder.held(self) -> [Fix] {
  if @stop is some(stop) { stop.fixes + @waiting } else { @waiting }
}

pub spec fn Finder.is_before(self, time: Moment) -> Bool {
  (@previous is not some(point) or point.departure < time)
    and (@stop is not some(stop) or stop.departure < time)
    and every fix in @waiting { fix.time < time }
}

pub fn Finder.new(rule: StopRule) -> Finder { Finder { rule } }

// Call `next` until it returns none, before pushing again.
pub fn Finder.push(edit self, fix: Fix) {
  proved require @is_before(fix.time)
  claim @held() == (old self).held() + [fix]
  claim every time: Moment {
    if fix.time < time { @is_before(time) }
  }

  if @waiting.is_empty() and edit @stop is some(stop) and @rule.covers(stop.place, fix.place) {
    stop.add(fix)
  } else {
    @waiting.push(fix)
  }
}

// Returns the track's next point, if it's settled.
pub fn Finder.next(edit self, has_ended: Bool) -> Point? {
  // Each fix goes out in exactly one point, in order, and none is left at the end.
  claim (old self).held() == if result is some(point) { point.fixes + @held() } else { @held() }
  claim if has_ended and result is none { @held().size == 0 }

  // Each point begins after the one before it has ended.
  claim @previous == if result is none { old @previous } else { result }
  claim if result is some(point) and old @previous is some(before) {
    before.departure < point.arrival
  }

  claim every time: Moment {
    if (old self).is_before(time) { @is_before(time) }
  }

  claim if result is some(point) and point.kind is :stop { is_stop_at(point, point.place, @rule) }

  if @stop is none {
    if @waiting.is_empty() { return none }
    center = @rule.resting_place(@waiting)
    if center is none and not has_ended and not @rule.is_left_behind(@waiting) { return none }
    if center is some(place) and @waiting.all(fix => @rule.covers(place, fix.place)) {
      @stop = gather(place, @waiting)
      @waiting.clear()
    } else {
      @previous = Point.travel(@waiting.remove(0))
      return @previous
    }
  }

  if @waiting.is_empty() and not has_ended { return none }
  @previous = @stop.take()
  @previous
}

fn gather(center: Place, fixes: [Fix]) -> Point {
  proved require fixes.size > 0 and is_rising(fixes)
  claim result.kind is :stop and result.place == center and result.fixes == fixes

  var stop = Point.stop(center, fixes[0])
  for i in 1..fixes.size {
    invariant stop.kind is :stop and stop.place == center and stop.fixes == fixes[..i]

    stop.add(fixes[i])
  }

  stop
}
