// Builds tracks for the tests, in meters east and north of a mailbox at 45°N 93°W.
import ./fixes { Fix }
import ./geo { Degrees, Latitude, Longitude, Place }
import ./points { Point }
import ./spacing { Spacing, Thinner }

pub fn place(east: F64, north: F64 = 0.0) -> Place {
  latitude = Degrees.from_float(45.0 + north / 111_131.78, :half_even) else panic("it's finite")
  longitude = Degrees.from_float(-93.0 + east / 78_846.84, :half_even) else panic("it's finite")
  Place(
    Latitude.of(latitude) else panic("it's nearby"),
    Longitude.of(longitude) else panic("it's nearby"),
  )
}

// Fixes from pairs of a second and the meters east. Each one's line is its index.
pub fn timed(readings: [(Int, Int)]) -> List<Fix> {
  List.filled_by(readings.size, line => {
    (second, east) = readings[line]
    Fix { line, time: Moment.from_seconds(second), place: place(F64(east)) }
  })
}

// One fix a second, at these meters east.
pub fn along(meters: [Int]) -> List<Fix> {
  timed(List.filled_by(meters.size, second => (second, meters[second])))
}

// Points from pairs of the meters east and north. Those at the indexes in `stops` are stops.
pub fn route(places: [(Int, Int)], stops: [Int] = [], segment: Int = 1) -> List<Point> {
  List.filled_by(places.size, line => {
    (east, north) = places[line]
    at = place(F64(east), F64(north))
    fix = Fix { line, time: Moment.from_seconds(line), place: at, segment }
    if stops.has(line) { Point.stop(at, fix) } else { Point.travel(fix) }
  })
}

// The points that are printed with this spacing, and the default radius and lookahead.
pub fn thinned(points: [Point], spacing: Spacing) -> List<Point> {
  var thinner = Thinner.new(spacing, 15, 30), printed = List<Point>()
  for index, point in points {
    thinner.push(point, 0)
    while thinner.next(index == points.size - 1) is some(row) { printed.push(row.point) }
  }

  printed
}
