// Sorts good fixes into travel and stops.
import ./fixes { Fix }
import ./geo { Place, distance }
import ./jumps { Lookahead }
import ./points { Point, is_reported }
import ./rest { Radius, StopRule }
import ./stays { Stay, is_inner }
import ./steps { is_in_order }
import ./trips {
  Trip, is_continued, keeps_far_end, keeps_far_end_from_road, keeps_round_trip,
  stop_before_comes_first, trip_after,
}

pub type Finder {
  pub readonly rule: StopRule,
  pub readonly lookahead: Lookahead,
  pub readonly previous: Point? = none,  // The latest point that was given out.
  pub readonly stay: Stay? = none,       // The stop in progress.
  pub readonly waiting: List<Fix> = [],  // The fixes that may yet begin a stop.
  pub readonly ahead: List<Fix> = [],    // Later ones, which came while a stop waited to be drawn.

  // These two only cover the current segment. `admit` forgets them as the next one begins.
  pub readonly trip: Trip? = none,
  trail: List<Place> = [],  // Where the last `lookahead` points were drawn.
}
  // Time runs forward from the previous point, through the stop, to the last fix.
  claim if @previous is some(point) and @stay is some(stay) { point.departure < stay.point.arrival }
  claim if @previous is some(point) {
    every fix in @waiting + @ahead { point.departure < fix.time }
  }
  claim if @stay is some(stay) {
    @waiting.size == 0 and every fix in @ahead { stay.point.departure < fix.time }
  }
  claim is_in_order(@waiting + @ahead) and is_one_segment(@waiting)

  claim if @stay is some(stay) {
    is_stop(stay.point, @rule) and stay.radius == @rule.radius and stay.trip == @trip
  }
  claim if @stay is some(stay) and @previous is some(point) {
    point.segment != stay.point.segment or (stay.entry() == point.place and stay.way_in() == @trail)
  }
  claim if @stay is some(stay) {
    stay.has_seen(@ahead) and stay.knows_round_trips() and stay.hides_no_trip()
  }
  claim if @trip is some(trip) {
    trip.extent >= @rule.radius and trip.segment == @previous?.segment
  }
  claim @trail.size <= @lookahead

  // Nothing is left of an earlier segment, once the next has begun.
  claim if @has_begun_segment() {
    @trip is none and @trail.size == 0
  } else {
    @trail.last() == @previous?.place
  }

spec fn is_one_segment(fixes: [Fix]) -> Bool {
  every fix in fixes { fix.segment == fixes[0].segment }
}

// A stop lasts long enough, and holds no fix from beyond its radius. Its center is one of its
// fixes, and so is the place where it's drawn.
pub spec fn is_stop(point: Point, rule: StopRule) -> Bool {
  point.kind is :stop
    and point.departure - point.arrival >= rule.min_stop
    and is_reported(point.center, point.fixes)
    and is_reported(point.place, point.fixes)
    and every fix in point.fixes { distance(point.center, fix.place) <= rule.radius }
}

// The fixes that have come in, and haven't gone out in a point.
pub spec fn Finder.held(self) -> [Fix] {
  if @stay is some(stay) { stay.point.fixes + @ahead } else { @waiting + @ahead }
}

// Whether the stop in progress, or the waiting fixes, are the first of their segment.
pub spec fn Finder.has_begun_segment(self) -> Bool {
  segment = if @stay is some(stay) { stay.point.segment } else { @waiting.first()?.segment }
  segment is not none and segment != @previous?.segment
}

// Whether the trip and the trail are as they were `before`, unless a new segment has begun.
pub spec fn Finder.remembers(self, before: Finder) -> Bool {
  @has_begun_segment()
    or (not before.has_begun_segment() and @trip == before.trip and @trail == before.trail)
}

pub spec fn Finder.is_before(self, time: Moment) -> Bool {
  (@previous is not some(point) or point.departure < time)
    and (@stay is not some(stay) or stay.point.departure < time)
    and every fix in @waiting + @ahead { fix.time < time }
}

pub fn Finder.new(rule: StopRule, lookahead: Lookahead) -> Finder { Finder { rule, lookahead } }

// Call `next` until it returns none, before pushing again.
pub fn Finder.push(edit self, fix: Fix) {
  proved require @is_before(fix.time)
  claim @held() == (old self).held() + [fix] and @remembers(old self)
  claim every time: Moment {
    if fix.time < time { @is_before(time) }
  }

  @ahead.push(fix)
  _ = @admit()
}

// Moves the next fix from `ahead` to the stop or to `waiting`. Returns false if there's none, or if
// it has left the stop or starts a segment.
fn Finder.admit(edit self) -> Bool {
  claim @held() == (old self).held() and @remembers(old self)
  claim every time: Moment {
    if (old self).is_before(time) { @is_before(time) }
  }

  fix = @ahead.first() else return false
  if @is_at_segment_end() { return false }
  if edit @stay is some(stay) {
    if not @rule.covers(stay.point.center, fix.place) { return false }
    stay.add(fix)
  } else {
    if @previous?.segment != fix.segment {
      @trip = none
      @trail.clear()
    }

    @waiting.push(fix)
  }

  @ahead.remove(0)
  true
}

// Whether the stop, or the waiting fixes, have to go out without the next fix.
fn Finder.is_at_segment_end(self) -> Bool {
  segment = @stay?.point.segment else @waiting.first()?.segment else return false
  @ahead.first() is some(fix) and fix.segment != segment
}

// Returns the track's next point, if it's settled.
pub fn Finder.next(edit self, has_ended: Bool) -> Point? {
  // Each fix goes out in exactly one point, in order, and none is left at the end.
  claim (old self).held() == if result is some(point) { point.fixes + @held() } else { @held() }
  claim if has_ended and result is none { @held().size == 0 }
  claim if result is some(point) and point.kind is :stop { @held() == @ahead }

  // Each point begins after the one before it has ended.
  claim @previous == if result is none { old @previous } else { result }
  claim if result is some(point) and old @previous is some(before) {
    before.departure < point.arrival
  }

  claim every time: Moment {
    if (old self).is_before(time) { @is_before(time) }
  }

  claim if result is some(point) and point.kind is :stop { is_stop(point, @rule) }
  claim if result is some(point) and point.kind is :stop and @ahead.first() is some(exit) {
    distance(point.center, exit.place) > @rule.radius or exit.segment != point.segment
  }

  // The drive since the last stop is remembered, and a trip from there keeps its far end.
  claim if result is some(point) {
    is_continued(old @trip, point, @trip, @rule.radius)
      and not @has_begun_segment()
      and (not (old self).has_begun_segment() or old @previous?.segment != point.segment)
  } else {
    @remembers(old self)
  }

  claim if result is some(point)
      and point.kind is :stop
      and old @trip is some(trip)
      and trip.segment == point.segment {
    entry = if old @previous?.segment == point.segment { old @previous?.place } else { none }
    keeps_far_end(point, trip, entry, @ahead, has_ended, @rule.radius)
      and keeps_round_trip(point, trip, @rule.radius)
  }

  // So are the segment's last points, and a trip from one of them keeps its far end too.
  claim if result is some(point) {
    kept = if old @previous?.segment == point.segment { old @trail } else { [] }
    @trail == (kept + [point.place]).last_items(@lookahead)
  }

  claim if result is some(point)
      and point.kind is :stop
      and old @previous?.segment == point.segment {
    stop_before_comes_first(point, old @trip, @ahead, @rule.radius, @lookahead)
      or keeps_far_end_from_road(point, old @trail, @ahead, has_ended, @rule.radius, @lookahead)
  }

  // A stop doesn't wait long to be drawn.
  claim if result is none { @ahead.size < 10 * @lookahead }

  loop {
    invariant @held() == (old self).held() and @previous == old @previous and @remembers(old self)

    is_cut_off = (has_ended and @ahead.is_empty()) or @is_at_segment_end()
    if @sort_waiting(is_cut_off) is some(point) { return point }
    if not @admit() { return @finish_stay(has_ended) }
  }
}

// Makes a stop of the waiting fixes, or gives out the first as travel, once it's clear which.
fn Finder.sort_waiting(edit self, is_cut_off: Bool) -> Point? {
  if @waiting.is_empty() { return none }
  center = @rule.resting_place(@waiting)
  if center is none and not is_cut_off and not @rule.is_left_behind(@waiting) { return none }
  if center is some(place) and @waiting.all(fix => @may_collapse(fix, place)) {
    @stay = gather(@trip, @way_in(), place, @waiting, @rule.radius)
    @waiting.clear()
    return none
  }

  @give_out(Point.travel(@waiting[0]))
}

fn Finder.finish_stay(edit self, has_ended: Bool) -> Point? {
  edit stay = @stay else return none
  if @ahead.is_empty() and not has_ended { return none }
  point = try stay.finish(@ahead, has_ended, @lookahead)
  @give_out(point)
}

// `point` stands for the stop in progress, or else for the first waiting fix.
fn Finder.give_out(edit self, point: Point) -> Point {
  proved require point.fixes
    == if @stay is some(stay) { stay.point.fixes } else { @waiting.first_items(1) }

  if @stay is none { @waiting.remove(0) }
  @stay = none
  @trip = trip_after(@trip, point, @rule.radius)
  if @trail.size == @lookahead { @trail.remove(0) }
  @trail.push(point.place)
  @previous = point
  point
}

// Whether a new stop at `center` may take in a fix from before it was noticed. Back where it last
// stopped, the vehicle gets a slightly different center, whose radius may include the far end of a
// short trip. That has to go out as travel first.
fn Finder.may_collapse(self, fix: Fix, center: Place) -> Bool {
  if @trip is some(trip) and is_inner(trip.start, center, @rule.radius) {
    if distance(trip.start, fix.place) > trip.extent { return false }
  }

  @rule.covers(center, fix.place)
}

// Where the waiting fixes came from. At the start of a segment, that's the first of them.
fn Finder.way_in(self) -> List<Place> {
  if @trail.is_empty() { [@waiting[0].place] } else { @trail }
}

fn gather(trip: Trip?, way_in: [Place], center: Place, fixes: [Fix], radius: Radius) -> Stay {
  proved require way_in.size > 0 and fixes.size > 0 and is_in_order(fixes) and is_one_segment(fixes)
  proved require if trip is some(drive) {
    drive.extent >= radius and drive.segment == fixes[0].segment
  }

  claim result.trip == trip and result.entry() == way_in.last()
  claim result.way_in() == way_in and result.has_seen([]) and result.knows_round_trips()
  claim result.point.center == center and result.point.segment == fixes[0].segment
  claim result.point.fixes == fixes and result.radius == radius

  var stay = Stay.new(trip, way_in, center, fixes[0], radius)
  for i in 1..fixes.size { stay.add(fixes[i]) }

  stay
}
