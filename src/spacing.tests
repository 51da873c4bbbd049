import ./drives { route, thinned }
import ./geo { Leg, distance }

type Small = Int where -40 <= it <= 40
type Move = drive(east: Small, north: Small) | stop | new_segment
type Moves = List<Move> where it.size <= 40

// Each point has a time of its own.
fn points_of(moves: [Move]) -> List<Point> {
  var places = List<(Int, Int)>(), stops = List<Int>(), segments = List<Int>(), segment = 1
  for move in moves {
    (x, y) = places.last() else (0, 0)
    places.push(if move is :drive(east, north) { (x + east, y + north) } else { (x, y) })
    if move is :stop { stops.push(places.size - 1) }
    if move is :new_segment { segment += 1 }
    segments.push(segment)
  }

  List.filled_by(places.size, at => route(places, stops, segments[at])[at])
}

// Whether a point has to be printed even if it's no far end, given the last one that was.
fn must_print(points: [Point], at: Size, last: Point?, spacing: Spacing) -> Bool {
  point = points[at]
  point.kind is :stop
    or points.get(at - 1)?.segment != point.segment
    or points.get(at + 1)?.segment != point.segment
    or (last is some(row) and distance(row.place, point.place) >= spacing)
}

fn passes(from: Point, to: Point, point: Point) -> Bool {
  Leg.between(from.place, to.place) is some(leg) and leg.runs_by(point.place, 15)
}

// Whether a point is the farthest of a drive that goes beyond 15 m, and then meets its way in.
fn meets_way_in(points: [Point], far: Size) -> Bool {
  for start in 0..far {
    home = points[start]
    length = distance(home.place, points[far].place)
    is_farthest = points[start..far].all(point => distance(home.place, point.place) < length)
    if length <= 15 or not is_farthest { continue }
    for back in far + 1..points.size {
      point = points[back]
      if point.segment != points[far].segment { break }
      gap = distance(home.place, point.place)
      meets = gap <= 15
        or (gap <= 30 and home.kind is :stop and point.kind is :stop)
        or passes(points[back - 1], point, home)
        or passes(home, points[start + 1], point)
      if meets { return true }
      if gap > length { break }
    }
  }

  false
}

test "it prints stops, the ends of segments and what's far enough, and nothing else but far ends" (
  moves: Moves,
) {
  spacing: Spacing = each(0.001, 30, 100, 5000)
  points = points_of(moves)
  var printed = thinned(points, spacing), last: Point? = none
  for at, point in points {
    is_printed = printed.first()?.arrival == point.arrival
    if must_print(points, at, last, spacing) {
      expect is_printed
    } else {
      expect not is_printed or meets_way_in(points, at)
    }

    if is_printed { last = printed.remove(0) }
  }

  expect printed.is_empty()
}

test "each trip that comes all the way back keeps its far end, whatever others it holds" (
  moves: Moves,
) {
  points = points_of(moves)
  printed = thinned(points, 5000).map(point => point.arrival)
  for start, home in points {
    var far = start, length: Meters = 0
    for back in start + 1..points.size {
      if points[back].segment != home.segment { break }
      gap = distance(home.place, points[back].place)
      if gap > length { (far, length) = (back, gap) }

      // A way back that gains less than half the radius may be jitter.
      if gap <= 15 and length - gap > 7.5 and length > 15 {
        expect printed.has(points[far].arrival)
      }
    }
  }
}

test "the spacing is measured from a far end that was printed" {
  points = route([(0, 0), (0, 30), (0, 60), (0, 30), (0, 0), (0, -30), (0, -60), (0, -90)])
  expect thinned(points, 80).map(point => point.arrival.seconds()) == [0, 2, 5, 7]
}

test "and from where a stop is drawn, which may not be its center" {
  var points = route([(0, 0), (0, 50), (0, 100), (0, 115), (0, 130)], stops: [1])
  points[1].move_to(drives.place(0.0, 60.0))
  expect thinned(points, 45).map(point => point.arrival.seconds()) == [0, 1, 3, 4]
}
