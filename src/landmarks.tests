import ./drives { route }

// The rows that come out, with the radius at 15.
fn rows_of(points: [Point], has_ended: Bool = true, lookahead: Lookahead = 30) -> List<Row> {
  var landmarks = Landmarks.new(15, lookahead), rows = List<Row>()
  for index, point in points {
    landmarks.push(point, Meters.units(index))
    is_last = has_ended and index == points.size - 1
    while landmarks.next(is_last) is some(row) { rows.push(row) }
  }

  rows
}

// The indexes of the landmarks.
fn found(points: [Point], lookahead: Lookahead = 30) -> List<Int> {
  rows = rows_of(points, lookahead: lookahead)
  expect rows.map(row => row.point.arrival) == points.map(point => point.arrival)
  rows.filter(row => row.is_landmark).map(row => row.distance.units)
}

test "the stops and the ends of each segment are landmarks" {
  road = [(0, 0), (20, 0), (40, 0), (60, 0), (80, 0)]
  expect found(route(road, stops: [2]) + route(road[2..], segment: 2)) == [0, 2, 4, 5, 7]
}

test "so is the farthest point of a loop that gets back inside a stop's radius" {
  way = [(0, 0), (40, 40), (0, 90), (-40, 40)]
  expect found(route(way + [(-14, 0), (-14, -30)], stops: [0])) == [0, 2, 5]
  expect found(route(way + [(-16, 0), (-16, -30)], stops: [0])) == [0, 5]
}

test "the trip has to go beyond the radius" {
  expect found(route([(0, 0), (0, 16), (0, 0), (9, 0)], stops: [0])) == [0, 1, 3]
  expect found(route([(0, 0), (0, 14), (0, 0), (9, 0)], stops: [0])) == [0, 3]
}

test "of two points that are as far, just the first is kept" {
  expect found(route([(0, 0), (0, 40), (0, 40), (0, 0)], stops: [0])) == [0, 1, 3]
}

test "the way back may have a stop on it, or end in one that overlaps the first" {
  way = [(0, 0), (40, 40), (0, 90), (-40, 40)]
  expect found(route(way + [(-9, 0)], stops: [0, 3])) == [0, 2, 3, 4]
  expect found(route(way + [(-29, 0)], stops: [0, 4])) == [0, 2, 4]
  expect found(route(way + [(-31, 0)], stops: [0, 4])) == [0, 4]
}

test "a new segment is no way back" {
  way = route([(0, 0), (0, 90), (-40, 40)], stops: [0])
  expect found(way + route([(0, 0)], segment: 2)) == [0, 2, 3]
}

test "a far point waits for ten lookaheads, or at least 300 points, and is then kept" {
  (lookahead, window) = each((2, 300), (30, 300), (40, 400))
  way = [(0, 0), (0, 900)] + List.filled_by(window, east => (100 + east, 600))
  points = route(way, stops: [0])
  expect rows_of(points[..window + 1], false, lookahead).size == 1
  expect rows_of(points, false, lookahead)[1].is_landmark
  expect found(points[..window + 1], lookahead) == [0, window]
}
