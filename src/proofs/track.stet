// Why the whole track keeps every trip's far end, given that each stop does as it's drawn.
part of track

// Whether `trip` starts at the last stop, and reaches as far as the points since then.
spec fn is_trip_of(points: [Point], trip: Trip?, radius: Radius) -> Bool {
  every start in 0..points.size {
    if trips.is_last_stop(points, start) {
      trip is some(drive)
        and drive.start == points[start].center
        and (drive.reach <= radius or trips.reaches(points[start + 1..], drive.start, drive.reach))
    }
  }
}

// Like `keeps_trip`, for the fixes that the vehicle has yet to get back from, or go farther than.
spec fn keeps_open_trip(home: Place, trip: [Point], later: [Fix], radius: Radius) -> Bool {
  point = trip.last() else return true
  every fix in point.fixes {
    length = geo.distance(home, fix.place)
    if length > radius and trips.stays_within(later, point.segment, home, length) {
      trips.reaches(trip, home, length)
    }
  }
}

spec fn keeps_open_trips(points: [Point], held: [Fix], radius: Radius) -> Bool {
  every end in 0..points.size {
    every start in 0..end {
      if trips.is_last_stop(points[..end], start) {
        keeps_open_trip(
          points[start].center,
          points[start + 1..end + 1],
          fixes_of(points[end + 1..]) + held,
          radius,
        )
      }
    }
  }
}

// A new fix can only end a trip that was open.
proof fn extend_trip(home: Place, trip: [Point], later: [Fix], fix: Fix, radius: Radius) {
  require trips.keeps_trip(home, trip, later, radius) and keeps_open_trip(home, trip, later, radius)
  claim trips.keeps_trip(home, trip, later + [fix], radius)
  claim keeps_open_trip(home, trip, later + [fix], radius)
}

proof fn add_fix(points: [Point], held: [Fix], fix: Fix, radius: Radius) {
  require trips.keeps_every_trip(points, held, radius) and keeps_open_trips(points, held, radius)
  claim trips.keeps_every_trip(points, held + [fix], radius)
  claim keeps_open_trips(points, held + [fix], radius)

  prove every end in 0..points.size {
    every start in 0..end {
      home = points[start].center
      trip = points[start + 1..end + 1]
      later = fixes_of(points[end + 1..]) + (held + [fix])
      if trips.is_last_stop(points[..end], start) {
        trips.keeps_trip(home, trip, later, radius) and keeps_open_trip(home, trip, later, radius)
      }
    }
  } by {
    extend_trip(
      points[start].center,
      points[start + 1..end + 1],
      fixes_of(points[end + 1..]) + held,
      fix,
      radius,
    )
  }
}

// What the finder claims of a point, after a trip that began at a stop.
spec fn is_well_drawn(
  point: Point,
  trip: Trip?,
  later: [Fix],
  has_ended: Bool,
  radius: Radius,
) -> Bool {
  drive = trip else return true
  point.kind is :travel
    or (trips.keeps_far_end(point, drive, none, later, has_ended, radius)
      and trips.keeps_round_trip(point, drive, radius))
}

proof fn end_trip(
  travel: [Point],
  point: Point,
  drive: Trip,
  later: [Fix],
  has_ended: Bool,
  radius: Radius,
) {
  require drive.reach <= radius or trips.reaches(travel, drive.start, drive.reach)
  require is_well_drawn(point, drive, later, has_ended, radius)
  claim trips.keeps_trip(drive.start, travel + [point], later, radius)
  claim has_ended or keeps_open_trip(drive.start, travel + [point], later, radius)
}

proof fn add_point(
  points: [Point],
  point: Point,
  before: Trip?,
  after: Trip?,
  held: [Fix],
  has_ended: Bool,
  radius: Radius,
) {
  require is_trip_of(points, before, radius) and is_continued(before, point, after, radius)
  require is_well_drawn(point, before, held, has_ended, radius)
  require trips.keeps_every_trip(points, point.fixes + held, radius)
  claim is_trip_of(points + [point], after, radius)
  claim trips.keeps_every_trip(points + [point], held, radius)
  claim if keeps_open_trips(points, point.fixes + held, radius) and not has_ended {
    keeps_open_trips(points + [point], held, radius)
  }

  all = points + [point]
  prove every end in 0..points.size {
    fixes_of(all[end + 1..]) + held == fixes_of(points[end + 1..]) + (point.fixes + held)
  } by {
    prove all[end + 1..] == points[end + 1..] + [point]
  }

  prove every start in 0..points.size {
    if trips.is_last_stop(points, start) {
      trips.keeps_trip(all[start].center, all[start + 1..], held, radius)
        and (has_ended or keeps_open_trip(all[start].center, all[start + 1..], held, radius))
    }
  } by {
    prove all[start + 1..] == points[start + 1..] + [point]
    if before is some(drive) {
      end_trip(points[start + 1..], point, drive, held, has_ended, radius)
    }
  }
}
