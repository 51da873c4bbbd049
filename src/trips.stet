// What the claims mean by a trip and its far end. None of this is built, and it calls none of the
// code that it judges, except to measure a distance.
import ./fixes { Fix }
import ./geo { Meters, Place, distance }
import ./points { Point, is_reported }
import ./rest { Radius }
import ./stays { Trip }

// Whether one of the fixes is at `place`, and none is farther from `origin`.
pub spec fn is_farthest(place: Place, origin: Place, fixes: [Fix]) -> Bool {
  is_reported(place, fixes)
    and every fix in fixes { distance(origin, fix.place) <= distance(origin, place) }
}

// If the stop is the farthest that a trip has been, or the vehicle turns here for the trip's start,
// and it gets back there without going farther, or still might, the stop is drawn at its far end.
pub spec fn keeps_far_end(
  point: Point,
  trip: Trip,
  entry: Place?,
  later: [Fix],
  has_ended: Bool,
  radius: Radius,
) -> Bool {
  turns = entry is some(before)
    and later.first() is some(exit)
    and is_toward(trip.start, point.center, exit.place, radius)
    and not is_toward(trip.start, before, point.center, radius)
  every fix in point.fixes {
    length = distance(trip.start, fix.place)
    comes_back = any i in 0..later.size {
      distance(trip.start, later[i].place) <= radius
        and stays_within(later[..i + 1], point.segment, trip.start, length)
    }

    may_come_back = not has_ended and stays_within(later, point.segment, trip.start, length)
    if (length > trip.reach or (turns and length > radius)) and (comes_back or may_come_back) {
      is_farthest(point.place, trip.start, point.fixes)
    }
  }
}

// Whether a step ends within the goal's radius, or 87% of its length goes to getting nearer.
pub spec fn is_toward(goal: Place, from: Place, to: Place, radius: Radius) -> Bool {
  left = distance(goal, to).units
  left <= radius.units or 100 * (distance(goal, from).units - left) >= 87 * distance(from, to).units
}

spec fn stays_within(fixes: [Fix], segment: Int, origin: Place, length: Meters) -> Bool {
  every fix in fixes {
    fix.segment == segment and distance(origin, fix.place) <= length
  }
}
