// Places on the earth, and the distances between them.
import vectors { Vec3, vec3 }

pub type Meters = Decimal(3)
pub type Degrees = Decimal(7)  // The last place is about a centimeter.
pub type Latitude = Degrees where -90 <= it <= 90
pub type Longitude = Degrees where -180 <= it <= 180

// The WGS 84 ellipsoid, which GPS uses.
const equator_radius_mm = 6_378_137_000.0
const eccentricity_squared = 0.00669437999014

type Coordinate = Int where -6_400_000_000 <= it <= 6_400_000_000

// Millimeters from the earth's center. Unlike degrees, these can be subtracted and averaged
// anywhere, even at a pole or across the 180th meridian.
data Position { x: Coordinate, y: Coordinate, z: Coordinate }

pub type Place {
  pub readonly latitude: Latitude,
  pub readonly longitude: Longitude,
  position: Position,
}

pub Place is Equal

pub fn Place.new(latitude: Latitude, longitude: Longitude) -> Place {
  north = radians(latitude)
  east = radians(longitude)
  normal = equator_radius_mm / (1.0 - eccentricity_squared * north.sin().powi(2)).sqrt()
  position = Position {
    x: coordinate(normal * north.cos() * east.cos()),
    y: coordinate(normal * north.cos() * east.sin()),
    z: coordinate(normal * (1.0 - eccentricity_squared) * north.sin()),
  }

  Place { latitude, longitude, position }
}

fn radians(angle: Degrees) -> F64 { (F64(angle.units) / 1e7).to_radians() }

fn coordinate(millimeters: F64) -> Coordinate {
  rounded = millimeters.round().to_int() else panic("a coordinate is finite")
  Coordinate.of(rounded) else panic("a place is on the earth")
}

// The straight line between two places. At 100 km, that's a meter less than the way over the
// ground.
pub fn distance(from: Place, to: Place) -> Meters { from.position.distance_to(to.position) }

fn Position.distance_to(self, other: Position) -> Meters {
  claim result >= 0

  squared = F64(@x - other.x).powi(2) + F64(@y - other.y).powi(2) + F64(@z - other.z).powi(2)
  millimeters = squared.sqrt().round().to_int(0, 1 << 40) else panic("both are on the earth")
  Meters.units(millimeters)
}

// Whether two places are at most this many millimeters apart along each axis. It's a cheap way to
// rule out most of those that are farther than that.
pub inline fn may_be_within(from: Place, to: Place, millimeters: Int) -> Bool {
  (from.position.x - to.position.x).abs() <= millimeters
    and (from.position.y - to.position.y).abs() <= millimeters
    and (from.position.z - to.position.z).abs() <= millimeters
}

// The same as `distance(from, to) <= reach`, but quicker.
pub inline fn is_within(from: Place, to: Place, reach: Meters) -> Bool {
  may_be_within(from, to, reach.units)
    and rounds_to_within((to.position.vector() - from.position.vector()).length(), reach)
}

inline fn rounds_to_within(millimeters: F64, reach: Meters) -> Bool {
  millimeters < F64(reach.units) + 0.5
}

// The way over the ground from one place to another. It's in the plane through them and the
// earth's center, so a long leg still meets the road that its straight line runs under.
pub type Leg {
  pub readonly from: Place,
  pub readonly to: Place,
  pub readonly length: Meters,
  left: Vec3<F64>,
}

// Returns none if the leg has no direction, as from a place to itself.
pub fn Leg.between(from: Place, to: Place) -> Leg? {
  claim if result is some(leg) { leg.to == to and leg.length >= 0 }

  start = from.position.vector()
  left = try start.cross(to.position.vector() - start).normalize()
  Leg { from, to, length: distance(from, to), left }
}

// Whether a place is between the leg's ends, and at most `reach` to one side of it.
pub inline fn Leg.runs_by(self, place: Place, reach: Meters) -> Bool {
  // So a caller can skip the places that are farther off.
  claim if result { may_be_within(@to, place, @span(reach)) }

  (start, end, at) = (@from.position.vector(), @to.position.vector(), place.position.vector())
  rounds_to_within((at - start).dot(@left).abs(), reach)
    and (at - start).dot(@left.cross(start)) >= 0.0
    and (at - end).dot(@left.cross(end)) <= 0.0
    and may_be_within(@to, place, @span(reach))
}

// How far from its end, in millimeters, a leg can run by a place. A sum that's too large for an Int
// covers the whole earth either way.
pub fn Leg.span(self, reach: Meters) -> Int { reach.units.saturating_add(@length.units) }

fn Position.vector(self) -> Vec3<F64> { vec3(F64(@x), F64(@y), F64(@z)) }

// How far apart the averages of two groups of places are.
pub fn distance_between_means(first: [Place], second: [Place]) -> Meters {
  require first.size > 0, second.size > 0

  summarize(first, mean).distance_to(summarize(second, mean))
}

// The place that's nearest the median of them all, which a few strays don't move.
pub fn most_central(places: [Place]) -> Place {
  require places.size > 0
  claim places.has(result)

  middle = summarize(places, median)
  places.min_by(place => middle.distance_to(place.position)) else panic("there's a place")
}

fn summarize(places: [Place], average: fn([Coordinate]) -> Coordinate) -> Position {
  Position {
    x: average(places.map(place => place.position.x)),
    y: average(places.map(place => place.position.y)),
    z: average(places.map(place => place.position.z)),
  }
}

fn mean(values: [Coordinate]) -> Coordinate { values.sum() / values.size }

fn median(values: [Coordinate]) -> Coordinate {
  sorted = values.sorted()
  (sorted[(sorted.size - 1) / 2] + sorted[sorted.size / 2]) / 2
}
