fn is_about(length: Meters, expected: Meters) -> Bool { (length - expected).abs() <= 0.01 }

test "a thousandth of a degree has the length that WGS 84 gives it" {
  expect is_about(distance(Place(0, 0), Place(0, 0.001)), 111.319)
  expect is_about(distance(Place(0, 0), Place(0.001, 0)), 110.574)
  expect is_about(distance(Place(45, -93), Place(45, -93.001)), 78.847)
  expect is_about(distance(Place(45, -93), Place(45.001, -93)), 111.132)
}

test "the 180th meridian and the poles are no edges" {
  expect is_about(distance(Place(0, 179.9995), Place(0, -179.9995)), 111.319)
  expect distance(Place(90, 10), Place(90, -120)) == 0
  expect distance(Place(0, 0), Place(0, 180)) == 12_756_274
}

test "a distance is the same both ways" (a: (Latitude, Longitude), b: (Latitude, Longitude)) {
  from = Place(a.0, a.1)
  to = Place(b.0, b.1)
  expect distance(from, to) == distance(to, from)
  expect distance(from, from) == 0
}

test "the most central place ignores a stray, even across the 180th meridian" {
  places = [
    Place(0, 179),
    Place(0, -179.9999),
    Place(0, 180),
    Place(0, 179.9999),
    Place(0, -179.9998),
  ]
  expect most_central(places) == Place(0, 180)
}

test "groups are compared by their means" {
  expect is_about(
    distance_between_means([Place(0, -0.001), Place(0, 0.001)], [Place(0, 0.001)]),
    111.319,
  )
}

type Offset = Int where -20_000 <= it <= 20_000  // In ten-millionths of a degree: up to 220 m.

// A place near this one, unless that would be over an edge of the map.
fn Place.moved(self, north: Offset, east: Offset) -> Place? {
  Place(
    try Latitude.of(@latitude + Degrees.units(north)),
    try Longitude.of(@longitude + Degrees.units(east)),
  )
}

type Parallel = Int where -85 <= it <= 85
type Meridian = Int where -179 <= it <= 179

// Every claim measures with `distance`. These are the usual series for the lengths of a degree on
// WGS 84, which share no code with it.
test "a short distance agrees with the surveyor's formula, anywhere and in any direction" (
  latitude: Parallel,
  longitude: Meridian,
  north: Offset,
  east: Offset,
) {
  from = Place(Degrees.units(latitude * 10_000_000), Degrees.units(longitude * 10_000_000))
  to = from.moved(north, east) else panic("it's far from the edges")
  middle = (F64(latitude) + F64(north) / 2e7).to_radians()
  per_north = 111_132.954 - 559.822 * (2.0 * middle).cos() + 1.175 * (4.0 * middle).cos()
  per_east = 111_412.84 * middle.cos() - 93.5 * (3.0 * middle).cos() + 0.118 * (5.0 * middle).cos()
  meters = (per_north * F64(north) / 1e7).hypot(per_east * F64(east) / 1e7)
  expect (F64(distance(from, to).units) / 1000.0 - meters).abs() <= 0.003
}

// So two places within a stop's radius are within twice the radius of each other.
test "no detour is shorter than the straight line, to within a millimeter" (
  at: (Latitude, Longitude),
  first: (Offset, Offset),
  second: (Offset, Offset),
) {
  center = Place(at.0, at.1)
  from = center.moved(first.0, first.1) else return
  to = center.moved(second.0, second.1) else return
  expect distance(from, to) <= distance(from, center) + distance(center, to) + 0.001
}

test "a place is within its own distance, and not within a millimeter less" (
  at: (Latitude, Longitude),
  offset: (Offset, Offset),
  elsewhere: (Latitude, Longitude),
) {
  from = Place(at.0, at.1)
  for to in [from.moved(offset.0, offset.1) else from, Place(elsewhere.0, elsewhere.1)] {
    expect is_within(from, to, distance(from, to))
    expect not is_within(from, to, distance(from, to) - 0.001)
  }
}

fn leg(from: Place, to: Place) -> Leg { Leg.between(from, to) else panic("the ends differ") }

test "a leg runs by a place that's exactly its reach to one side, and no farther" {
  road = leg(Place(0, -0.001), Place(0, 0.001))
  place = Place(each(0.0001, -0.0001), 0)
  expect distance(Place(0, 0), place) == 11.057
  expect road.runs_by(place, 11.057) and not road.runs_by(place, 11.056)
}

test "a leg doesn't go on past its ends, or around the earth" {
  road = leg(Place(0, -0.001), Place(0, 0.001))
  expect not road.runs_by(Place(0, each(-0.0010001, 0.0010001, 90, 180)), 20)
  expect Leg.between(Place(45, -93), Place(45, -93)) is none
  expect Leg.between(Place(-84.9999991, 9.0000001), Place(-84.9999991, 9)) is none  // Under 1 mm.
}

test "a leg runs by the places on it, even if it's long or crosses an edge of the map" {
  expect leg(Place(44.5, -93), Place(45.5, -93)).runs_by(Place(45.1, -93), 0.002)
  expect leg(Place(0, 179.5), Place(0, -179.5)).runs_by(Place(0, 180), 0.002)
  expect leg(Place(89.999, 10), Place(89.999, -170)).runs_by(Place(90, 0), 0.002)
}

// A triangle's height follows from its sides, by Heron's formula.
test "a leg's distance from a place agrees with their triangle's height" (
  latitude: Parallel,
  longitude: Meridian,
  first: (Offset, Offset),
  second: (Offset, Offset),
) {
  place = Place(Degrees.units(latitude * 10_000_000), Degrees.units(longitude * 10_000_000))
  from = place.moved(first.0, first.1) else panic("it's far from the edges")
  to = place.moved(second.0, second.1) else panic("it's far from the edges")
  road = Leg.between(from, to) else {
    expect distance(from, to) == 0
    return
  }

  (base, a, b) = (length(from, to), length(from, place), length(to, place))
  half = (base + a + b) / 2.0
  height = 2.0 * (half * (half - base) * (half - a) * (half - b)).abs().sqrt() / base
  along = (base * base + a * a - b * b) / (2.0 * base)

  // The straight line sags by up to 8 mm, and a very short leg's ends may differ in height.
  slack = 10.0 + 2.0 * max(a, b) / base
  wide = Meters.units((height + slack).to_int() else panic("it's finite"))
  narrow = Meters.units((height - slack).to_int() else panic("it's finite"))
  expect not road.runs_by(place, narrow)
  if slack < along < base - slack { expect road.runs_by(place, wide) }
  if along < -slack or along > base + slack { expect not road.runs_by(place, wide) }
}

// In millimeters, unrounded.
fn length(from: Place, to: Place) -> F64 {
  (to.position.vector() - from.position.vector()).length()
}
