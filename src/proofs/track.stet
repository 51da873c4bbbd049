// Why the whole track keeps every trip's far end, given that each stop does as it's drawn, and why
// a long gap is between segments.
part of track

// Like `keeps_trip`, for the fixes that the vehicle has yet to get back from, or go farther than.
spec fn keeps_open_trip(home: Place, trip: [Point], later: [Fix], radius: Radius) -> Bool {
  point = trip.last() else return true
  every fix in point.fixes {
    length = geo.distance(home, fix.place)
    if length > radius and trips.stays_within(later, point.segment, home, length) {
      trips.reaches(trip, home, length)
    }
  }
}

spec fn keeps_open_trips(points: [Point], held: [Fix], radius: Radius) -> Bool {
  every end in 0..points.size {
    every start in 0..end {
      if trips.is_last_stop(points[..end], start) and points[end].segment == points[start].segment {
        keeps_open_trip(
          points[start].center,
          points[start + 1..end + 1],
          fixes_of(points[end + 1..]) + held,
          radius,
        )
      }
    }
  }
}

// A new fix can only end a trip that was open.
proof fn add_fix(points: [Point], held: [Fix], fix: Fix, radius: Radius) {
  require trips.keeps_every_trip(points, held, radius) and keeps_open_trips(points, held, radius)
  claim trips.keeps_every_trip(points, held + [fix], radius)
  claim keeps_open_trips(points, held + [fix], radius)
}

// What the finder claims of a point, after a trip that began at a stop.
spec fn is_well_drawn(
  point: Point,
  trip: Trip?,
  later: [Fix],
  has_ended: Bool,
  radius: Radius,
) -> Bool {
  drive = trip else return true
  point.kind is :travel
    or point.segment != drive.segment
    or (trips.keeps_far_end(point, drive, none, later, has_ended, radius)
      and trips.keeps_round_trip(point, drive, radius))
}

// A new point keeps its own trip, and the earlier points still have the same fixes after them.
proof fn add_point(
  points: [Point],
  point: Point,
  before: Trip?,
  after: Trip?,
  held: [Fix],
  has_ended: Bool,
  radius: Radius,
) {
  require points.last()?.segment != point.segment or is_trip_since_stop(before, points, radius)
  require is_continued(before, point, after, radius)
  require is_well_drawn(point, before, held, has_ended, radius)
  require trips.keeps_every_trip(points, point.fixes + held, radius)
  claim is_trip_since_stop(after, points + [point], radius)
  claim trips.keeps_every_trip(points + [point], held, radius)
  claim if keeps_open_trips(points, point.fixes + held, radius) and not has_ended {
    keeps_open_trips(points + [point], held, radius)
  }

  all = points + [point]
  prove every end in 0..points.size {
    fixes_of(all[end + 1..]) + held == fixes_of(points[end + 1..]) + (point.fixes + held)
  }
}

// A point's fixes are in one segment, and the screen starts a new one after a long gap.
proof fn gap_ends_segment(screen: Screen, points: [Point], point: Point, held: [Fix]) {
  require screen.accepted == fixes_of(points) + point.fixes + held
  claim if points.last() is some(before) and point.arrival - before.departure > 24h {
    before.segment < point.segment
  }

  claim is_unbroken(point.fixes)
}
