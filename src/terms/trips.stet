// What the claims mean by a trip and its far end. None of this is built, and it calls none of the
// code that it judges, except to measure a distance.
part of trips

// Each stop begins a trip. Travel can only lengthen one, or end it by starting a segment.
pub spec fn is_continued(before: Trip?, point: Point, after: Trip?, radius: Radius) -> Bool {
  match point.kind {
    :stop => after == Trip { start: point.center, extent: radius, segment: point.segment }
    :travel => if before is some(trip) and trip.segment == point.segment {
      after == Trip { ..trip, extent: max(trip.extent, distance(trip.start, point.place)) }
    } else {
      after is none
    }
  }
}

// Whether `trip` starts at the last stop, and reaches no farther than its radius or a point since.
pub spec fn is_trip_since_stop(trip: Trip?, points: [Point], radius: Radius) -> Bool {
  opaque

  every start in 0..points.size {
    if is_last_stop(points, start) {
      trip is some(drive)
        and drive.start == points[start].center
        and drive.segment == points[start].segment
        and (drive.extent <= radius or any i in start + 1..points.size {
          distance(drive.start, points[i].place) >= drive.extent
        })
    }
  }
}

// The spec's rule, for a whole track. `held` has the accepted fixes that aren't in a point yet.
pub spec fn keeps_every_trip(points: [Point], held: [Fix], radius: Radius) -> Bool {
  every end in 0..points.size {
    every start in 0..end {
      if is_last_stop(points[..end], start) and points[end].segment == points[start].segment {
        keeps_trip(
          points[start].center,
          points[start + 1..end + 1],
          fixes_of(points[end + 1..]) + held,
          radius,
        )
      }
    }
  }
}

// Whether this is a stop, and all that follows is travel in its segment.
pub spec fn is_last_stop(points: [Point], index: Int) -> Bool {
  points.get(index)?.kind == :stop and every i in index + 1..points.size {
    points[i].kind is :travel and points[i].segment == points[index].segment
  }
}

// `trip` has the points since a stop at `home`, and its last may be travel or another stop. If one
// of that point's fixes is beyond the radius, and the vehicle gets back from there without going
// farther, the track gets as far as that fix.
pub spec fn keeps_trip(home: Place, trip: [Point], later: [Fix], radius: Radius) -> Bool {
  point = trip.last() else return true
  every far, fix in point.fixes {
    length = distance(home, fix.place)
    gets_back = gets_back_after(point, length, later, home, radius)
      or (gets_back_during(point, far, home, radius)
        and not has_parked_again(point, far, home, radius))
    if length > radius and gets_back { reaches(trip, home, length) }
  }
}

pub spec fn reaches(points: [Point], home: Place, length: Meters) -> Bool {
  any point in points { distance(home, point.place) >= length }
}

// Whether the fixes after a point get back `home`, with none on the way that's farther than
// `length`.
pub spec fn gets_back_after(
  point: Point,
  length: Meters,
  later: [Fix],
  home: Place,
  radius: Radius,
) -> Bool {
  any i in 0..later.size {
    distance(home, later[i].place) <= radius
      and stays_within(later[..i + 1], point.segment, home, length)
  }
}

// Whether one of the fixes is at `place`, and none is farther from `origin`.
pub spec fn is_farthest(place: Place, origin: Place, fixes: [Fix]) -> Bool {
  is_reported(place, fixes)
    and every fix in fixes { distance(origin, fix.place) <= distance(origin, place) }
}

// A stop that may hold a trip's far end is drawn there.
pub spec fn keeps_far_end(
  point: Point,
  trip: Trip,
  entry: Place?,
  later: [Fix],
  has_ended: Bool,
  radius: Radius,
) -> Bool {
  not may_end_trip(point, trip, entry, later, has_ended, radius)
    or is_farthest(point.place, trip.start, point.fixes)
}

// Whether the stop is the farthest that a trip has been, or the vehicle turns here for the trip's
// start, and it gets back there without going farther, or still might.
pub spec fn may_end_trip(
  point: Point,
  trip: Trip,
  entry: Place?,
  later: [Fix],
  has_ended: Bool,
  radius: Radius,
) -> Bool {
  turns = entry is some(before)
    and later.first() is some(exit)
    and is_toward(trip.start, point.center, exit.place, radius)
    and not is_toward(trip.start, before, point.center, radius)
  any fix in point.fixes {
    length = distance(trip.start, fix.place)
    comes_back = gets_back_after(point, length, later, trip.start, radius)
    may_come_back = not has_ended and stays_within(later, point.segment, trip.start, length)
    (length > trip.extent or (turns and length > radius)) and (comes_back or may_come_back)
  }
}

// A stop at the far end of a trip from the open road is drawn at its farthest fix, as seen from
// where the way out comes closest to the way in. It doesn't come out while that might yet happen.
pub spec fn keeps_far_end_from_road(
  point: Point,
  way_in: [Place],
  later: [Fix],
  has_ended: Bool,
  radius: Radius,
  lookahead: Lookahead,
) -> Bool {
  every from in 0..way_in.size {
    origin = way_in[from]
    if distance(point.center, origin) > radius {
      (has_ended
          or later.size >= lookahead
          or not holds_far_end(point, way_in[from..], later, radius))
        and every back in 0..min(later.size, lookahead) {
          gap = distance(origin, later[back].place)
          if gap <= radius and holds_far_end(point, way_in[from..], later[..back + 1], radius) {
            any start in way_in {
              is_farthest(point.place, start, point.fixes)
                and any fix in later { distance(start, fix.place) <= gap }
            }
          }
        }
    }
  }
}

// Whether the stop reaches beyond the radius of where `way_in` starts, and neither way is farther.
pub spec fn holds_far_end(point: Point, way_in: [Place], way_out: [Fix], radius: Radius) -> Bool {
  origin = way_in.first() else return false
  any fix in point.fixes {
    length = distance(origin, fix.place)
    length > radius
      and (every place in way_in { distance(origin, place) <= length })
      and stays_within(way_out, point.segment, origin, length)
  }
}

// Whether the stop before comes first: it's in this segment, and the vehicle goes back to it,
// during this stop or after it, or gets no farther from it in ten lookaheads.
pub spec fn stop_before_comes_first(
  point: Point,
  trip: Trip?,
  later: [Fix],
  radius: Radius,
  lookahead: Lookahead,
) -> Bool {
  home = trip?.start else return false
  if trip?.segment != point.segment { return false }
  has_round_trip(point.fixes, home, radius) or any fix in point.fixes {
    length = distance(home, fix.place)
    length > radius and any i in 0..later.size {
      (distance(home, later[i].place) <= radius or i + 1 >= 10 * lookahead)
        and stays_within(later[..i + 1], point.segment, home, length)
    }
  }
}

// Whether the fixes go beyond the radius of `home`, and come back inside it.
pub spec fn has_round_trip(fixes: [Fix], home: Place, radius: Radius) -> Bool {
  any back in 0..fixes.size {
    distance(home, fixes[back].place) <= radius
      and any far in 0..back { distance(home, fixes[far].place) > radius }
  }
}

// Whether the vehicle gets back `home` after `point.fixes[far]`, without leaving this stop. Jitter
// around the stop's center or on the way to it doesn't count, unless it's within half the radius.
pub spec fn gets_back_during(point: Point, far: Int, home: Place, radius: Radius) -> Bool {
  if not 0 <= far < point.fixes.size { return false }
  has_reached_center = distance(home, point.fixes[far].place) >= distance(home, point.center)
  any back in far + 1..point.fixes.size {
    place = point.fixes[back].place
    is_jitter = is_within_half(point.center, place, radius) or not has_reached_center
    is_within_half(home, place, radius) or (distance(home, place) <= radius and not is_jitter)
  }
}

// Whether the vehicle had already parked at `home` again, before `point.fixes[far]`.
pub spec fn has_parked_again(point: Point, far: Int, home: Place, radius: Radius) -> Bool {
  is_within_half(home, point.center, radius)
    and any i in 0..min(far, point.fixes.size) { point.fixes[i].place == point.center }
}

// A stop that ends a trip doesn't swallow that trip's far end.
pub spec fn keeps_round_trip(point: Point, trip: Trip, radius: Radius) -> Bool {
  every far, fix in point.fixes {
    length = distance(trip.start, fix.place)
    if gets_back_during(point, far, trip.start, radius)
        and not has_parked_again(point, far, trip.start, radius) {
      length <= max(trip.extent, distance(trip.start, point.place))
    }
  }
}

pub spec fn is_within_half(center: Place, place: Place, radius: Radius) -> Bool {
  2 * distance(center, place).units <= radius.units
}

// Whether a step ends within the goal's radius, or 87% of its length goes to getting nearer.
pub spec fn is_toward(goal: Place, from: Place, to: Place, radius: Radius) -> Bool {
  left = distance(goal, to).units
  left <= radius.units or 100 * (distance(goal, from).units - left) >= 87 * distance(from, to).units
}

pub spec fn stays_within(fixes: [Fix], segment: Int, origin: Place, length: Meters) -> Bool {
  every fix in fixes {
    fix.segment == segment and distance(origin, fix.place) <= length
  }
}
