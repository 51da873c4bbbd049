// Why a row that comes out as no landmark can't be the far end of a trip, whatever follows it.
part of landmarks

// Whether no trip from a stop has got back from this point, and none still can.
spec fn is_settled(points: [Point], far: Int, has_ended: Bool, radius: Radius) -> Bool {
  every start in 0..far {
    (has_ended or not is_far_until(points, start, far, points.size - 1, radius))
      and every back in far + 1..points.size { not is_stop_trip(points, start, far, back, radius) }
  }
}

spec fn are_settled(rows: [TrackRow], points: [Point], has_ended: Bool, radius: Radius) -> Bool {
  every far, row in rows {
    row.is_landmark or is_settled(points, far, has_ended, radius)
  }
}

// Whether none of these rows is farther from `home` than `point`, or in another segment.
spec fn stays_nearer(rows: [TrackRow], size: Int, point: Point, home: Place) -> Bool {
  0 <= size <= rows.size and every i in 0..size {
    rows[i].point.segment == point.segment
      and geo.distance(home, rows[i].point.place) <= geo.distance(home, point.place)
  }
}

spec fn is_outcome(
  outcome: Outcome,
  trip: Trip?,
  point: Point,
  later: [TrackRow],
  radius: Radius,
) -> Bool {
  drive = trip else return true
  outcome is :came_back
    or geo.distance(drive.start, point.place) <= drive.extent
    or ((outcome is :unsettled or not stays_nearer(later, later.size, point, drive.start))
      and every i in 0..later.size {
        not (stays_nearer(later, i + 1, point, drive.start)
          and is_inside(later[i].point, drive.start, radius))
      })
}

proof fn continues_trip(before: Trip?, after: Trip?, points: [Point], at: Int, radius: Radius) {
  require 0 <= at < points.size and is_trip_since_stop(before, points[..at], radius)
  require is_continued(before, points[at], after, radius)
  claim is_trip_since_stop(after, points[..at + 1], radius)
}

proof fn settles(
  outcome: Outcome,
  trip: Trip?,
  points: [Point],
  far: Int,
  later: [TrackRow],
  has_ended: Bool,
  radius: Radius,
) {
  require 0 <= far and far + 1 + later.size == points.size
  require every i in 0..later.size { later[i].point == points[far + 1 + i] }
  require is_trip_since_stop(trip, points[..far], radius)
  require is_outcome(outcome, trip, points[far], later, radius)
  claim if outcome is :went_farther or (outcome is :unsettled and has_ended) {
    is_settled(points, far, has_ended, radius)
  }

  prove every start in 0..far {
    every end in far..points.size {
      if is_far_until(points, start, far, end, radius) {
        trip is some(drive)
          and drive.start == points[start].center
          and geo.distance(drive.start, points[far].place) > drive.extent
          and stays_nearer(later, end - far, points[far], drive.start)
      }
    }
  }
}

// A new point can only end a trip that was still open.
proof fn stays_settled(rows: [TrackRow], points: [Point], point: Point, radius: Radius) {
  require rows.size <= points.size and are_settled(rows, points, false, radius)
  claim are_settled(rows, points + [point], false, radius)
}

proof fn road_trips_are_found(road: Turns) {
  claim turns.finds_every_trip(road.points, road.found, road.radius, road.window)
}
