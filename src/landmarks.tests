import ./drives { route }

// The rows that come out, with the radius at 15.
fn rows_of(points: [Point], has_ended: Bool = true, lookahead: Lookahead = 30) -> List<TrackRow> {
  var landmarks = Landmarks.new(15, lookahead), rows = List<TrackRow>()
  for index, point in points {
    landmarks.push(point, Meters.units(index))
    is_last = has_ended and index == points.size - 1
    while landmarks.next(is_last) is some(row) { rows.push(row) }
  }

  rows
}

// The indexes of the landmarks.
fn found(points: [Point], lookahead: Lookahead = 30) -> List<Int> {
  rows = rows_of(points, lookahead: lookahead)
  expect rows.map(row => row.point.arrival) == points.map(point => point.arrival)
  rows.filter(row => row.is_landmark).map(row => row.distance.units)
}

test "the stops and the ends of each segment are landmarks" {
  road = [(0, 0), (20, 0), (40, 0), (60, 0), (80, 0)]
  expect found(route(road, stops: [2]) + route(road[2..], segment: 2)) == [0, 2, 4, 5, 7]
}

test "so is the farthest point of a loop that gets back inside a stop's radius" {
  way = [(0, 0), (40, 40), (0, 90), (-40, 40)]
  expect found(route(way + [(-14, 0), (-14, -30)], stops: [0])) == [0, 2, 5]
  expect found(route(way + [(-16, 0), (-16, -30)], stops: [0])) == [0, 5]
}

test "the trip has to go beyond the radius" {
  expect found(route([(0, 0), (0, 16), (0, 0), (9, 0)], stops: [0])) == [0, 1, 3]
  expect found(route([(0, 0), (0, 14), (0, 0), (9, 0)], stops: [0])) == [0, 3]
}

test "of two points that are as far, just the first is kept" {
  expect found(route([(0, 0), (0, 40), (0, 40), (0, 0)], stops: [0])) == [0, 1, 3]
}

test "the way back may have a stop on it, or end in one that overlaps the first" {
  way = [(0, 0), (40, 40), (0, 90), (-40, 40)]
  expect found(route(way + [(-9, 0)], stops: [0, 3])) == [0, 2, 3, 4]
  expect found(route(way + [(-29, 0)], stops: [0, 4])) == [0, 2, 4]
  expect found(route(way + [(-31, 0)], stops: [0, 4])) == [0, 4]
}

test "a new segment is no way back" {
  way = route([(0, 0), (0, 90), (-40, 40)], stops: [0])
  expect found(way + route([(0, 0)], segment: 2)) == [0, 2, 3]
}

test "a far point waits for ten lookaheads, or at least 300 points, and is then kept" {
  (lookahead, window) = each((2, 300), (30, 300), (40, 400))
  way = [(0, 0), (0, 900)] + List.filled_by(window, east => (100 + east, 600))
  points = route(way, stops: [0])
  expect rows_of(points[..window + 1], false, lookahead).size == 1
  expect rows_of(points, false, lookahead)[1].is_landmark
  expect found(points[..window + 1], lookahead) == [0, window]
}

// The points from one place to the next, a meter apart, along one axis or a diagonal.
fn crawl(corners: [(Int, Int)]) -> List<(Int, Int)> {
  var places = [corners[0]] + List<(Int, Int)>()
  for (east, north) in corners[1..] {
    while places.last() is some((x, y)) and (x, y) != (east, north) {
      places.push((x + (east - x).sign(), y + (north - y).sign()))
    }
  }

  places
}

// The landmarks between the ends of a drive with no stop.
fn turns_in(places: [(Int, Int)]) -> List<(Int, Int)> {
  indexes = found(route(places))
  indexes[1..indexes.size - 1].map(index => places[index])
}

test "a driveway from the open road keeps its far end, if that's beyond the radius" {
  expect turns_in(crawl([(-50, 0), (0, 0), (0, 16), (0, 0), (50, 0)])) == [(0, 16)]
  expect turns_in(crawl([(0, 0), (0, 14), (0, 0)])) == []
}

test "that may be the radius of a point down the road, if it's over half the radius off the road" {
  expect turns_in(crawl([(-50, 0), (0, 0), (0, 8), (0, 0), (50, 0)])) == [(0, 8)]
  expect turns_in(crawl([(-50, 0), (0, 0), (0, 7), (0, 0), (50, 0)])) == []
}

type Stride = Int where 1 <= it <= 40
type Lean = Int where -10 <= it <= 10
type Depth = Int where 16 <= it <= 25
type Percent = Int where 0 <= it < 100

// It leaves the road at (0, 0), and has one point on the way to its tip, and one on the way back.
data Driveway { lean: Lean, depth: Depth, way_in: Percent, way_back: Percent }

test "a short driveway keeps its tip, wherever the fixes fall, if one is back inside the radius" (
  driveway: Driveway,
  stride: Stride,
  after: Stride,
) {
  Driveway { lean, depth, way_in, way_back } = driveway
  before = each(0, 3, 6, 10, 14)
  entering = (lean * way_in / 100, depth * way_in / 100)
  leaving = (lean * way_back / 100, depth * way_back / 100)
  points = route([
    (-before - stride, 0),
    (-before, 0),
    entering,
    (lean, depth),
    leaving,
    (after, 0),
    (after + stride, 0),
  ])
  if geo.distance(points[1].place, points[4].place) <= 15 { expect found(points).has(3) }
}

test "a corner is no trip, and nor is backing up by less than half the radius" {
  expect turns_in(crawl([(-50, 0), (0, 0), (0, 50), (50, 100), (50, 150)])) == []
  expect turns_in(crawl([(-50, 0), (0, 0), (-7, 0), (50, 0)])) == []
  expect turns_in(crawl([(-50, 0), (0, 0), (-8, 0), (50, 0)])) == [(0, 0)]
  expect turns_in([(0, 0), (22, 0), (44, 0), (40, 0), (66, 0), (66, 22), (66, 44)]) == []
}

type Jitter = Int where -2 <= it <= 2

test "nor is jitter on a straight road, at any speed" (steps: List<(Stride?, Jitter, Jitter)>) {
  slowdown = each(1, 10)
  var east = 0, places = [(0, 0)] + List<(Int, Int)>()
  for (stride, off_east, off_north) in steps {
    east += (stride else 0) / slowdown
    places.push((east + off_east, off_north))
  }

  expect turns_in(places + [(east + 40, 0)]) == []
}

test "a hooked driveway keeps its farthest point and its tip" {
  way_in = [(0, 0), (0, 50), (30, 50), (30, 20)]
  expect turns_in(crawl(way_in + way_in.reversed())) == [(30, 50), (30, 20)]
}

test "a turning loop keeps one far end" {
  way = [(-50, 0), (0, 0), (0, 40), (20, 60), (0, 80), (-20, 60), (0, 40), (0, 0), (50, 0)]
  expect turns_in(crawl(way)) == [(0, 80)]
}

test "a second, shorter trip keeps its own" {
  expect turns_in(crawl([(0, 0), (0, 60), (0, 0), (30, 0), (0, 0)])) == [(0, 60), (30, 0)]
}

test "a dead end keeps its far end, however long it is" {
  expect turns_in(crawl([(0, 0), (900, 0), (0, 0)])) == [(900, 0)]
}

test "sparse fixes needn't come close, if a leg of either way does" {
  way = [(0, 0), (0, 40), (0, 200), (0, 100), (60, 100)]
  expect turns_in(way) == [(0, 200)]
  expect turns_in(way.reversed()) == [(0, 200)]
}

test "a loop keeps a far end although it rejoins the road in the same direction" {
  way = [(-40, 0), (0, 0), (40, 0), (50, 50), (0, 90), (-30, 40), (-20, 12), (0, 0), (80, 0)]

  // The first is the farthest from (-40, 0), whose leg it meets, and the second from (0, 0).
  expect turns_in(way) == [(50, 50), (0, 90)]
}

test "and although it holds a side drive" {
  road: List<(Int, Int)> = [(-20, 0), (0, 0)]
  way_round = [(9, 30), (34, 30), (9, 30), (-20, 90), (-50, 30), (-35, 12), (-20, 0), (0, 0)]
  expect turns_in(road + way_round + [(20, 0)]) == [(34, 30), (-20, 90)]
}

test "laps of a block keep some corners, and not every point" {
  lap = [(40, 0), (40, 40), (0, 40), (0, 0)]
  expect turns_in(crawl([(0, 0)] + lap + lap + lap))
    == [(40, 40), (0, 40), (0, 0), (40, 0), (40, 40), (0, 40), (0, 0), (40, 0), (40, 40)]
}

test "a loop from the open road has to get back within the window" {
  points = route(crawl([(0, 0), (90, 0), (90, 90), (0, 90), (0, 0)]))
  expect found(points) == [0, 360]
  expect found(points, lookahead: 36) == [0, 180, 360]
}

test "on a straight road, each row only waits for the next point" {
  expect rows_of(route(crawl([(0, 0), (400, 0)]), stops: [5]), has_ended: false).size == 400
}
