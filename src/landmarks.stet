// Finds the points that a map needs whatever the spacing: the stops, the ends of each segment, and
// the far end of each trip out and back.
part proofs/landmarks

import ./geo { Meters, Place }
import ./jumps { Lookahead }
import ./points { Point }
import ./rest { Radius }
import ./track { millimeters_along }
import ./trips {
  Outcome, Trip, is_continued, is_last_stop, is_trip_since_stop, patience, trip_after,
}
import ./turns { Turns, is_far_end, is_road_trip }

// A small lookahead mustn't cost a slow driveway its far end.
const least_window = 300

// A point of the track, with the running distance up to it.
pub data TrackRow { point: Point, distance: Meters, is_landmark: Bool }

pub type Landmarks {
  pub readonly radius: Radius,
  pub readonly window: Int,   // How many later points a row may wait for.
  held: List<TrackRow> = [],  // The rows that haven't been given out.
  given_count: Int = 0,
  segment: Int? = none,  // The latest point's.
  trip: Trip? = none,    // The drive from the last stop, up to the held rows.
  turns: Turns,
  pub readonly points: ProofOnly<List<Point>> = proof_only([]),  // All that have been pushed.
  pub readonly given: ProofOnly<List<TrackRow>> = proof_only([]),
  pub readonly has_ended: ProofOnly<Bool> = proof_only(false),
}
  // Each point has one row, in order, with the full track's distance.
  claim @given_count == @given.size and @given.size + @held.size == @points.size
  claim every at, row in @given { is_row(row, @points, at) }
  claim every at, row in @held { is_row(row, @points, @given.size + at) }

  // A row that came out as no landmark is no far end, and no later point can make it one.
  claim are_settled(@given, @points, @has_ended, @radius)
  claim @has_ended or every at, row in @given { row.is_landmark or not @turns.may_turn_at(at) }

  claim @turns.points == @points and @turns.radius == @radius and @turns.window == @window
  claim every far in @turns.found { (@given + @held).get(far)?.is_landmark == true }
  claim is_trip_since_stop(@trip, @points[..@given.size], @radius)

  // The newest point may be its segment's last, so it's only given out as a landmark.
  claim if @held.size == 0 and @given.last() is some(row) { row.is_landmark }
  claim @segment == @points.last()?.segment

// Whether this is the row of the point at an index, and is a landmark if that's a stop, or is next
// to another segment or the track's start.
pub spec fn is_row(row: TrackRow, points: [Point], at: Int) -> Bool {
  point = points.get(at) else return false
  is_needed = point.kind is :stop
    or points.get(at - 1)?.segment != point.segment
    or (points.get(at + 1) is some(next) and next.segment != point.segment)
  row.point == point
    and row.distance.units == millimeters_along(points[..at + 1])
    and (row.is_landmark or not is_needed)
}

// The far end of a trip out and back is a landmark, whether that's from a stop or the open road.
pub proof fn far_ends_are_landmarks(landmarks: Landmarks) {
  claim every far, row in landmarks.given {
    if landmarks.ends_trip(far) { row.is_landmark }
  }

  road_trips_are_found(landmarks.turns)
  prove every far in 0..landmarks.given.size {
    every start in 0..far {
      every back in far + 1..landmarks.points.size {
        if is_road_trip(landmarks.points, start, far, back, landmarks.radius, landmarks.window) {
          landmarks.turns.found.has(far)
        }
      }
    }
  }
}

pub spec fn Landmarks.ends_trip(self, far: Int) -> Bool {
  any start in 0..far {
    any back in far + 1..@points.size {
      is_stop_trip(@points, start, far, back, @radius)
        or is_road_trip(@points, start, far, back, @radius, @window)
    }
  }
}

// Whether the track leaves the stop at `start`, is farthest from it at `far`, and then gets back.
spec fn is_stop_trip(points: [Point], start: Int, far: Int, back: Int, radius: Radius) -> Bool {
  is_far_until(points, start, far, back, radius)
    and is_inside(points[back], points[start].center, radius)
}

// Whether `start` is the last stop before `far`, and the track gets no farther from it, and starts
// no new segment, up to `end`.
spec fn is_far_until(points: [Point], start: Int, far: Int, end: Int, radius: Radius) -> Bool {
  opaque

  claim if result { 0 <= start < far <= end < points.size }

  0 <= start < far <= end < points.size
    and is_last_stop(points[..far], start)
    and is_far_end(points, start + 1, far, end + 1, points[start].center, radius)
    and every i in start..end + 1 { points[i].segment == points[far].segment }
}

// Whether a point is inside the circle around `home`, or is a stop whose own circle meets it.
spec fn is_inside(point: Point, home: Place, radius: Radius) -> Bool {
  if point.kind is :stop {
    geo.distance(home, point.center).units <= 2 * radius.units
  } else {
    geo.distance(home, point.place) <= radius
  }
}

pub fn Landmarks.new(radius: Radius, lookahead: Lookahead) -> Landmarks {
  claim result.window >= max(300, min(10 * lookahead, Int.max_value()))
  claim result.radius == radius and result.points.size == 0 and not result.has_ended

  window = max(patience(lookahead), least_window)
  Landmarks { radius, window, turns: Turns.new(radius, window) }
}

// Call `next` until it returns none, before pushing again.
pub fn Landmarks.push(edit self, point: Point, distance: Meters) {
  proved require not @has_ended and distance.units == millimeters_along(@points + [point])
  claim @points == old @points + [point]

  starts_segment = @segment != point.segment
  if starts_segment and edit @held.last() is some(row) { row.is_landmark = true }
  @held.push(TrackRow { point, distance, is_landmark: starts_segment or point.kind is :stop })
  @segment = point.segment
  proof stays_settled(@given, @points, point, @radius)
  @points = proof_only(@points + [point])
  for far in @turns.add(point) {
    if far >= @given_count { @held[far - @given_count].is_landmark = true }
  }
}

// Returns the next row, or none if it takes more points to tell whether that's a landmark.
pub fn Landmarks.next(edit self, has_ended: Bool) -> TrackRow? {
  claim @given == if result is some(row) { old @given + [row] } else { old @given }
  claim if has_ended and result is none { @given.size == @points.size }
  claim @has_ended == (old @has_ended or has_ended)

  verdict = @judge(has_ended)
  @has_ended = proof_only(@has_ended or has_ended)
  is_landmark = try verdict
  row = TrackRow { ..@held.remove(0), is_landmark }
  @given_count += 1
  @trip = trip_after(@trip, row.point, @radius)
  proof continues_trip(old @trip, @trip, @points, @given.size, @radius)
  @given = proof_only(@given + [row])
  row
}

// Whether the first held row is a landmark, if that's settled.
fn Landmarks.judge(self, has_ended: Bool) -> Bool? {
  claim if has_ended and @held.size > 0 { result is not none }
  claim if result is some(is_landmark) {
    @held.size > 0 and (is_landmark or (not @held[0].is_landmark and @held.size > 1))
  }

  claim if result == false {
    is_settled(@points, @given.size, has_ended, @radius)
      and (has_ended or not @turns.may_turn_at(@given.size))
  }

  row = try @held.first()
  if row.is_landmark { return true }
  if @held.size == 1 {
    return if has_ended { true } else { none }
  }

  if not has_ended and @turns.is_open(@given_count) { return none }
  outcome = outcome_after(@trip, row.point, @held[1..], @radius)
  proof settles(outcome, @trip, @points, @given.size, @held[1..], has_ended, @radius)
  match outcome {
    :came_back => true
    :went_farther => false
    :unsettled if has_ended => false
    :unsettled => if @held.size > @window { true } else { none }
  }
}

// Whether the vehicle gets back to the last stop with `point` as the trip's far end. A new segment
// counts as going farther, since either one rules that out.
fn outcome_after(trip: Trip?, point: Point, later: [TrackRow], radius: Radius) -> Outcome {
  claim is_outcome(result, trip, point, later, radius)

  Trip { start, extent, .. } = trip else return :went_farther
  length = geo.distance(start, point.place)
  if length <= extent { return :went_farther }
  trips.outcome(
    later,
    is_farther: row => {
      row.point.segment != point.segment or geo.distance(start, row.point.place) > length
    },
    is_back: row => is_back(row.point, start, radius),
  )
}

// A stop's fixes are gone, so any of its circle may be where the vehicle got back.
fn is_back(point: Point, home: Place, radius: Radius) -> Bool {
  match point.kind {
    :travel => geo.distance(home, point.place) <= radius
    :stop => geo.distance(home, point.center) - radius <= radius
  }
}
