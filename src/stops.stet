// Sorts good fixes into travel and stops.
import ./fixes { Fix }
import ./geo { Meters, Place, distance }
import ./points { Point }
import ./rest { StopRule }
import ./stays { Stay, is_farthest }

// The drive since the last stop. `reach` is how far from that stop's center the track has been
// drawn, counting the stop itself as its whole radius.
data Trip { start: Place, reach: Meters }

pub type Finder {
  pub readonly rule: StopRule,
  pub readonly previous: Point? = none,  // The latest point that was given out.
  pub readonly stay: Stay? = none,       // The stop in progress.
  pub readonly waiting: List<Fix> = [],  // The fixes that are in no point yet.
  trip: Trip? = none,
}
  // Time runs forward from the previous point, through the stop, to the last waiting fix.
  claim if @previous is some(point) and @stay is some(stay) { point.departure < stay.point.arrival }
  claim if @previous is some(point) {
    every fix in @waiting { point.departure < fix.time }
  }
  claim if @stay is some(stay) {
    every fix in @waiting { stay.point.departure < fix.time }
  }
  claim is_rising(@waiting)

  claim if @stay is some(stay) { is_stop(stay.point, @rule) }
  claim if @stay is some(stay) and @waiting.first() is some(exit) {
    not @rule.covers(stay.point.center, exit.place)
  }
  claim if @stay is some(stay) and @previous is some(point) {
    point.segment != stay.point.segment or stay.entry == point.place
  }
  claim if @stay is some(stay) {
    stay.origin == origin_of(@trip, stay.entry, stay.point.center)
  }

spec fn is_rising(fixes: [Fix]) -> Bool {
  every j in 0..fixes.size {
    every i in 0..j { fixes[i].time < fixes[j].time }
  }
}

// A stop lasts long enough, and holds no fix from beyond its radius.
pub spec fn is_stop(point: Point, rule: StopRule) -> Bool {
  point.kind is :stop
    and point.departure - point.arrival >= rule.min_stop
    and every fix in point.fixes { distance(point.center, fix.place) <= rule.radius }
}

// The fixes that have come in, and haven't gone out in a point.
pub spec fn Finder.held(self) -> [Fix] {
  if @stay is some(stay) { stay.point.fixes + @waiting } else { @waiting }
}

pub spec fn Finder.is_before(self, time: Moment) -> Bool {
  (@previous is not some(point) or point.departure < time)
    and (@stay is not some(stay) or stay.point.departure < time)
    and every fix in @waiting { fix.time < time }
}

pub fn Finder.new(rule: StopRule) -> Finder { Finder { rule } }

// Call `next` until it returns none, before pushing again.
pub fn Finder.push(edit self, fix: Fix) {
  proved require @is_before(fix.time)
  claim @held() == (old self).held() + [fix]
  claim every time: Moment {
    if fix.time < time { @is_before(time) }
  }

  if @waiting.is_empty()
      and edit @stay is some(stay)
      and @rule.covers(stay.point.center, fix.place) {
    stay.add(fix)
  } else {
    @waiting.push(fix)
  }
}

// Returns the track's next point, if it's settled.
pub fn Finder.next(edit self, has_ended: Bool) -> Point? {
  // Each fix goes out in exactly one point, in order, and none is left at the end.
  claim (old self).held() == if result is some(point) { point.fixes + @held() } else { @held() }
  claim if has_ended and result is none { @held().size == 0 }

  // Each point begins after the one before it has ended.
  claim @previous == if result is none { old @previous } else { result }
  claim if result is some(point) and old @previous is some(before) {
    before.departure < point.arrival
  }

  claim every time: Moment {
    if (old self).is_before(time) { @is_before(time) }
  }

  claim if result is some(point) and point.kind is :stop { is_stop(point, @rule) }

  // If a trip goes beyond the radius, stops, and leaves the way that it came, the stop is drawn at
  // the fix that's farthest from where the trip began.
  claim if result is some(point) and old @previous is some(entry) and @waiting.size > 0 {
    exit = @waiting[0]
    origin = origin_of(old @trip, entry.place, point.center)
    goes_beyond = any fix in point.fixes { distance(origin, fix.place) > @rule.radius }
    comes_back = entry.segment == point.segment == exit.segment
      and distance(entry.place, exit.place) <= @rule.radius
    if point.kind is :stop and goes_beyond and comes_back {
      is_farthest(point.place, origin, point.fixes)
    }
  }

  if @stay is none {
    if @waiting.is_empty() { return none }
    center = @rule.resting_place(@waiting)
    if center is none and not has_ended and not @rule.is_left_behind(@waiting) { return none }
    if center is some(place) and @waiting.all(fix => @may_collapse(fix, place)) {
      entry = @entry()
      @stay = gather(entry, origin_of(@trip, entry, place), place, @waiting)
      @waiting.clear()
    } else {
      fix = @waiting.remove(0)
      if edit @trip is some(trip) {
        trip.reach = max(trip.reach, distance(trip.start, fix.place))
      }

      @previous = Point.travel(fix)
      return @previous
    }
  }

  if @waiting.is_empty() and not has_ended { return none }
  stay = @stay.take() else panic("a stop is in progress")
  exit = if @waiting.first() is some(fix) and fix.segment == stay.point.segment {
    fix.place
  } else {
    none
  }

  @trip = Trip { start: stay.point.center, reach: @rule.radius }
  @previous = stay.finish(exit, @rule.radius)
  @previous
}

// Whether a new stop at `center` may take in a fix from before it was noticed. Back where it last
// stopped, the vehicle gets a slightly different center, whose radius may include the far end of a
// short trip. That has to go out as travel first.
fn Finder.may_collapse(self, fix: Fix, center: Place) -> Bool {
  if @trip is some(trip) and distance(trip.start, center) <= @rule.radius.div(2, :down) {
    if distance(trip.start, fix.place) > trip.reach { return false }
  }

  @rule.covers(center, fix.place)
}

// Where the waiting fixes came from. At the start of a segment, that's the first of them.
fn Finder.entry(self) -> Place {
  first = @waiting[0]
  if @previous is some(point) and point.segment == first.segment {
    point.place
  } else {
    first.place
  }
}

// Where a trip to `center` began. That's the last stop, if the vehicle is heading away from it, to
// within 60 degrees. Otherwise it has turned off since, and only the point of entry shows the way.
fn origin_of(trip: Trip?, entry: Place, center: Place) -> Place {
  start = trip?.start else return entry
  gain = distance(start, center) - distance(start, entry)
  if gain * 2 >= distance(entry, center) { start } else { entry }
}

fn gather(entry: Place, origin: Place, center: Place, fixes: [Fix]) -> Stay {
  proved require fixes.size > 0 and is_rising(fixes)
  claim result.entry == entry and result.origin == origin and result.point.center == center
  claim result.point.fixes == fixes and result.point.segment == fixes[0].segment

  var stay = Stay.new(entry, origin, center, fixes[0])
  for i in 1..fixes.size {
    invariant stay.entry == entry and stay.origin == origin and stay.point.center == center
    invariant stay.point.fixes == fixes[..i] and stay.point.segment == fixes[0].segment

    stay.add(fixes[i])
  }

  stay
}
