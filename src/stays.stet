// A stop in progress, and where to draw it once it's over.
part proofs/stays

import ./fixes { Fix }
import ./geo { Meters, Place, distance }
import ./jumps { Lookahead }
import ./points { Point, is_reported }
import ./rest { Radius }
import ./trips {
  Outcome, Trip, gets_back_during, has_parked_again, has_round_trip, holds_far_end, is_farthest,
  is_toward, is_within_half, keeps_far_end, keeps_far_end_from_road, keeps_round_trip, may_end_trip,
  patience, stop_before_comes_first,
}

// Of a stop's fixes, the one that's farthest from some origin.
type Farthest { origin: Place, place: Place, length: Meters }
  claim @length == distance(@origin, @place)

fn Farthest.new(origin: Place, place: Place) -> Farthest {
  Farthest { origin, place, length: distance(origin, place) }
}

fn Farthest.extend(edit self, place: Place) {
  if @is_passed_by(place) { self = Farthest(@origin, place) }
}

fn Farthest.is_passed_by(self, place: Place) -> Bool { distance(@origin, place) > @length }

// Which the vehicle did first after it left the stop.
fn Farthest.outcome(self, way_out: [Fix], radius: Radius) -> Outcome {
  trips.outcome(
    way_out,
    is_farther: fix => @is_passed_by(fix.place),
    is_back: fix => distance(@origin, fix.place) <= radius,
  )
}

// The way through the inner half of a stop's circle. On a short driveway the whole circle reaches
// the road, so the turn only shows in there.
data Passage {
  way_in: Farthest,         // From the last place before the inner half.
  farthest: Place? = none,  // As of the latest fix in the inner half.
  way_out: Place? = none,   // The first place since that fix.
}

fn Passage.add(edit self, place: Place, is_inner: Bool) {
  if @farthest is none and not is_inner {
    @way_in = Farthest(place, place)
    return
  }

  @way_in.extend(place)
  if is_inner {
    @farthest = @way_in.place
    @way_out = none
  } else if @way_out is none {
    @way_out = place
  }
}

// Which trip ends here only shows after the vehicle leaves, so this follows each that might.
pub type Stay {
  pub readonly point: Point,
  pub readonly trip: Trip?,
  from_stop: Farthest?,       // From the start of that trip.
  from_road: List<Farthest>,  // From each of the track's last points before this stop, in order.
  ruled_out: Size = 0,        // How many of those, from the first, the stop needn't wait for.
  round_trip: Place? = none,  // The far end of a trip that got back to the stop before.
  passage: Passage,
  pub readonly radius: Radius,
}
  claim @point.kind is :stop and @point.place == @point.center
  claim @from_stop?.origin == @trip?.start and @from_road.size > 0

  // Each `Farthest` is up to date.
  claim if @from_stop is some(farthest) {
    is_farthest(farthest.place, farthest.origin, @point.fixes)
  }
  claim every farthest in @from_road { is_farthest(farthest.place, farthest.origin, @point.fixes) }

  // The other places where it may be drawn are among its fixes too.
  claim if @round_trip is some(place) { is_reported(place, @point.fixes) }
  claim if @passage.farthest is some(place) { is_reported(place, @point.fixes) }
  claim is_reported(@passage.way_in.place, @point.fixes)

  claim if @trip is some(trip) { trip.extent >= @radius and trip.segment == @point.segment }
  claim if @round_trip is not none {
    @trip is some(trip) and has_round_trip(@point.fixes, trip.start, @radius)
  }
  claim @ruled_out <= @from_road.size

// The track's last points before this stop.
pub spec fn Stay.way_in(self) -> [Place] { @from_road.map(farthest => farthest.origin) }

// Whether `round_trip` is as far as any trip that has got back to a different stop.
pub spec fn Stay.knows_round_trips(self) -> Bool {
  trip = @trip else return true
  is_within_half(trip.start, @point.center, @radius) or every far, fix in @point.fixes {
    length = distance(trip.start, fix.place)
    if length > trip.extent and gets_back_during(@point, far, trip.start, @radius) {
      @round_trip is some(place) and distance(trip.start, place) >= length
    }
  }
}

// Back where it last stopped, a stop begins with no fix that's farther than the track has been.
pub spec fn Stay.hides_no_trip(self) -> Bool {
  trip = @trip else return true
  not is_within_half(trip.start, @point.center, @radius) or every far, fix in @point.fixes {
    distance(trip.start, fix.place) <= trip.extent
      or has_parked_again(@point, far, trip.start, @radius)
  }
}

// Whether these fixes bear out `ruled_out`.
pub spec fn Stay.has_seen(self, later: [Fix]) -> Bool {
  every i in 0..@ruled_out { not @is_open(i, later) }
}

pub fn Stay.new(trip: Trip?, way_in: [Place], center: Place, first: Fix, radius: Radius) -> Stay {
  proved require way_in.size > 0
  proved require if trip is some(drive) {
    drive.extent >= radius and drive.segment == first.segment
  }

  claim result.entry() == way_in.last() and result.way_in() == way_in and result.has_seen([])
  claim result.knows_round_trips()

  entry = way_in[way_in.size - 1]
  var passage = Passage { way_in: Farthest(entry, first.place) }
  passage.add(first.place, is_inner(center, first.place, radius))
  Stay {
    point: Point.stop(center, first),
    trip,
    from_stop: trip.map(drive => Farthest(drive.start, first.place)),
    from_road: way_in.map(origin => Farthest(origin, first.place)),
    passage,
    radius,
  }
}

// The track's last point before this stop.
pub fn Stay.entry(self) -> Place { @from_road[@from_road.size - 1].origin }

pub fn Stay.add(edit self, fix: Fix) {
  proved require @point.departure < fix.time and fix.segment == @point.segment
  claim @entry() == (old self).entry() and @way_in() == (old self).way_in() and @has_seen([])
  claim @point.fixes == old @point.fixes + [fix]
  claim if (old self).knows_round_trips() { @knows_round_trips() }
  claim if (old self).hides_no_trip() and is_reported(@point.center, old @point.fixes) {
    @hides_no_trip()
  }

  claim @point.center == old @point.center and @point.segment == old @point.segment

  @point.add(fix)
  @ruled_out = 0
  if edit @from_stop is some(farthest) { farthest.extend(fix.place) }
  for edit farthest in @from_road { farthest.extend(fix.place) }
  @passage.add(fix.place, is_inner(@point.center, fix.place, @radius))
  if @farthest_yet() is some(farthest) and @is_back(farthest, fix.place) {
    @round_trip = farthest.place
  }
}

// The farthest fix from the stop before, if the trip from there has been no farther.
fn Stay.farthest_yet(self) -> Farthest? {
  farthest = try @from_stop
  if farthest.length > (try @trip).extent { farthest } else { none }
}

// Whether a fix of this stop is back at the stop before. Where their circles overlap, jitter around
// this one's center or on the way to it mustn't count, and nothing does if they're at one spot.
fn Stay.is_back(self, farthest: Farthest, place: Place) -> Bool {
  center = @point.center
  if distance(farthest.origin, place) > @radius { return false }
  if is_inner(farthest.origin, center, @radius) { return false }
  is_inner(farthest.origin, place, @radius)
    or not (is_inner(center, place, @radius) or farthest.is_passed_by(center))
}

// A stop is drawn at its center, unless that would cut the end off an out-and-back trip. `later`
// has the fixes since the vehicle left. Returns none if it takes more of them to tell.
pub fn Stay.finish(edit self, later: [Fix], has_ended: Bool, lookahead: Lookahead) -> Point? {
  proved require @has_seen(later)
  claim @has_seen(later) and self == Stay { ..old self, ruled_out: @ruled_out }
  claim if result is none { not has_ended and later.size < 10 * lookahead }
  claim if result is some(point) {
    point.kind is :stop
      and point.fixes == @point.fixes
      and point.center == @point.center
      and point.segment == @point.segment
  }

  claim if result is some(point) {
    point.place == point.center or is_reported(point.place, point.fixes)
  }

  claim if result is some(point) and @trip is some(trip) {
    keeps_far_end(point, trip, @entry(), later, has_ended, @radius)
  }

  claim if result is some(point)
      and @trip is some(trip)
      and @knows_round_trips()
      and @hides_no_trip() {
    keeps_round_trip(point, trip, @radius)
  }

  claim if result is some(point)
      and not stop_before_comes_first(point, @trip, later, @radius, lookahead) {
    keeps_far_end_from_road(point, @way_in(), later, has_ended, @radius, lookahead)
  }

  end = later.find_where(fix => fix.segment != @point.segment) else later.size
  way_out = later[..end]
  is_over = has_ended or end < later.size
  ending = @trip_ending(way_out, is_over, lookahead)
  if not is_over and @should_wait(ending, way_out, lookahead) { return none }
  point = @drawn_at(@place_to_draw(ending, way_out, lookahead))
  proof @keeps_road_trip(point, later, end, has_ended, lookahead)
  point
}

// What the way out says about this stop as the far end of the trip from the stop before.
type Ending =
  | here(Place)       // The vehicle got back, or got no farther in all the time allowed.
  | cut_short(Place)  // The fixes ended on the way back.
  | elsewhere
  | unknown

// `is_over` says whether the way out has all the fixes that are left in the segment.
fn Stay.trip_ending(self, way_out: [Fix], is_over: Bool, lookahead: Lookahead) -> Ending {
  proved require every fix in way_out { fix.segment == @point.segment }
  claim if result is :here(place) | :cut_short(place) {
    @trip is some(trip) and is_farthest(place, trip.start, @point.fixes)
  }

  claim if result is :here(_) {
    stop_before_comes_first(@point, @trip, way_out, @radius, lookahead)
  }

  claim if result is :unknown { not is_over and way_out.size < 10 * lookahead }
  claim if result is :cut_short(_) | :elsewhere and @trip is some(trip) {
    not may_end_trip(@point, trip, @entry(), way_out, is_over, @radius)
  }

  farthest = @far_end_so_far(way_out) else return :elsewhere
  match farthest.outcome(way_out, @radius) {
    :came_back => :here(farthest.place)
    :went_farther => :elsewhere
    :unsettled if is_over => {
      last = way_out.last() else return :elsewhere
      is_nearer = distance(farthest.origin, last.place) < distance(farthest.origin, @point.center)
      if is_nearer { :cut_short(farthest.place) } else { :elsewhere }
    }
    :unsettled if way_out.size < patience(lookahead) => :unknown
    :unsettled => {
      prove distance(farthest.origin, way_out[way_out.size - 1].place) <= farthest.length
      :here(farthest.place)
    }
  }
}

// Whether more fixes could change where the stop is drawn. A trip from the open road only matters
// if the one from the stop before doesn't end here, and it has just one lookahead to get back.
fn Stay.should_wait(edit self, ending: Ending, way_out: [Fix], lookahead: Lookahead) -> Bool {
  proved require @has_seen(way_out)

  match ending {
    :unknown => true
    :here(_) => false
    :cut_short(_) | :elsewhere => way_out.size < lookahead and @may_turn_back(way_out)
  }
}

// Several trips may end in one stop, and it's drawn just once, so the surest far end wins.
fn Stay.place_to_draw(self, ending: Ending, way_out: [Fix], lookahead: Lookahead) -> Place {
  claim result == @point.center
    or is_reported(result, @point.fixes)
    or ending == :here(result)
    or ending == :cut_short(result)
  claim if ending is :here(far_end) {
    result == far_end
  } else if @round_trip is some(far_end) {
    result == far_end
  } else {
    @is_closest(result, way_out.first_items(lookahead))
  }

  // The stop before comes first, since a trip from there has a known start. One that gets back
  // after this stop is measured over all of its fixes, so it's at least as long as one that did
  // during it.
  if ending is :here(far_end) { return far_end }
  if @round_trip is some(far_end) { return far_end }

  // The start of a trip from the open road has to be inferred, but its way back was seen. So it
  // comes before a trip that only began to head back.
  if @far_end_from_road(way_out.first_items(lookahead)) is some(far_end) { return far_end }
  if ending is :cut_short(far_end) { return far_end }

  // A turn inside the circle comes last, since nothing shows that it went beyond any radius.
  @turn_inside(way_out) else @point.center
}

fn Stay.drawn_at(self, place: Place) -> Point {
  var point = @point
  point.move_to(place)
  point
}

// The farthest fix from the stop before, if that may be the far end of the trip from there. A stray
// fix on the way in may have been farther, so it also counts if the vehicle turns for that stop
// here.
fn Stay.far_end_so_far(self, way_out: [Fix]) -> Farthest? {
  if @farthest_yet() is some(farthest) { return farthest }
  farthest = try @from_stop
  exit = (try way_out.first()).place
  turns = heads_for(farthest.origin, @point.center, exit, @radius)
    and not heads_for(farthest.origin, @entry(), @point.center, @radius)
  if turns and farthest.length > @radius { farthest } else { none }
}

// Whether this stop is beyond the radius of a point on the way in, and no point since was farther.
fn Stay.is_far_from(self, index: Size) -> Bool {
  claim result == @is_open(index, [])

  farthest = @from_road[index]
  farthest.length > @radius
    and not @from_road[index..].any(later => farthest.is_passed_by(later.origin))
}

// Whether the vehicle has yet to go farther from some point on the way in. This is asked again
// for each new fix, so it mustn't go back over the points that it has ruled out.
fn Stay.may_turn_back(edit self, way_out: [Fix]) -> Bool {
  proved require @has_seen(way_out)
  claim @has_seen(way_out) and self == Stay { ..old self, ruled_out: @ruled_out }
  claim result == any i in 0..@from_road.size { @is_open(i, way_out) }

  while @ruled_out < @from_road.size {
    farthest = @from_road[@ruled_out]
    is_passed = way_out.any(fix => farthest.is_passed_by(fix.place))
    if not is_passed and @is_far_from(@ruled_out) { return true }
    @ruled_out += 1
  }

  false
}

// A trip from the open road is measured from where the way out comes closest to the way in, before
// it goes any farther. Sparse fixes may not come close, so a sharp turn at the stop also counts.
fn Stay.far_end_from_road(self, way_out: [Fix]) -> Place? {
  claim if result is some(place) { is_reported(place, @point.fixes) }
  claim @is_closest(result, way_out)

  var far_end: Place? = none, least_gap: Meters? = none
  for i, farthest in @from_road {
    for j, fix in way_out {
      invariant @is_best_before(i, way_out, far_end, least_gap)
      invariant @is_no_closer(i, way_out, j, least_gap)

      gap = distance(farthest.origin, fix.place)
      is_at_stop = i == @from_road.size - 1 and j == 0
      if (gap <= @radius or is_at_stop)
          and (least_gap is not some(least) or gap <= least)
          and turns_back(farthest.origin, @point.center, fix.place) {
        if not @is_far_from(i) { break }  // Asking again for each fix would cost a whole way in.
        far_end = farthest.place
        least_gap = gap
      }

      if gap > farthest.length { break }
    }
  }

  far_end
}

// The far end of a trip that turned back without leaving the circle.
fn Stay.turn_inside(self, way_out: [Fix]) -> Place? {
  center = @point.center
  before = @passage.way_in.origin
  after = try (@passage.way_out else way_out.first()?.place)
  if not is_inner(center, before, @radius) and turns_back(before, center, after) {
    @passage.farthest
  } else {
    none
  }
}

pub fn is_inner(center: Place, place: Place, radius: Radius) -> Bool {
  distance(center, place) * 2 <= radius
}

// Whether the step from `center` to `exit` reaches the goal, or points at it to within 30 degrees.
fn heads_for(goal: Place, center: Place, exit: Place, radius: Radius) -> Bool {
  claim result == is_toward(goal, center, exit, radius)

  gain = distance(goal, center) - distance(goal, exit)
  distance(goal, exit) <= radius or gain * 100 >= distance(center, exit) * 87
}

// Going on, or around a square corner, puts the exit farther from the entry than either of them is
// from the center.
fn turns_back(entry: Place, center: Place, exit: Place) -> Bool {
  distance(entry, exit) < max(distance(center, entry), distance(center, exit))
}
