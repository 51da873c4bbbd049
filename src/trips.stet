// The trip from a stop. The van may drive on, or turn round and come back, and only the way back
// shows where the far end was. Both drawing a stop and thinning the track wait for that.
part terms/trips

import ./fixes { Fix }
import ./geo { Meters, Place, distance }
import ./jumps { Lookahead }
import ./points { Point, fixes_of, is_reported }
import ./rest { Radius }

// The drive since a segment's last stop. `extent` is how far from that stop's center the track has
// been drawn, counting the stop itself as its whole radius.
pub data Trip { start: Place, extent: Meters, segment: Int }

pub fn trip_after(trip: Trip?, point: Point, radius: Radius) -> Trip? {
  claim is_continued(trip, point, result, radius)

  segment = point.segment
  if point.kind is :stop { return Trip { start: point.center, extent: radius, segment } }
  drive = try trip
  if drive.segment != segment { return none }
  Trip { ..drive, extent: max(drive.extent, distance(drive.start, point.place)) }
}

// How many later fixes or points a place may wait for, to see whether it's the trip's far end. The
// lookahead has no upper limit, and no input is as long as a product that's too large for an Int.
pub fn patience(lookahead: Lookahead) -> Int { lookahead.saturating_mul(10) }

pub type Outcome = came_back | went_farther | unsettled

// Which the vehicle did first, after the place that may be the trip's far end. `later` has the
// fixes or points since then.
pub fn outcome<T>(later: [T], is_farther: fn(T) -> Bool, is_back: fn(T) -> Bool) -> Outcome {
  claim match later.find_where(item => is_farther(item) or is_back(item)) {
    some(first) => result == if is_farther(later[first]) { :went_farther } else { :came_back }
    none => result is :unsettled
  }

  for item in later {
    if is_farther(item) { return :went_farther }
    if is_back(item) { return :came_back }
  }

  :unsettled
}
