// Why each start stays up to date, and so knows the far end of a trip that gets back to it.
part of turns

// Whether these are the starts of the last points, and those that are back have been reported.
spec fn are_starts(starts: Deque<Start>, points: [Point], found: [Int]) -> Bool {
  every at in 0..starts.size {
    is_start(starts[at], points, points.size - starts.size + at)
      and (not starts[at].is_back or found.has(starts[at].far_index))
  }
}

// Whether a start is up to date, for the point at this index.
spec fn is_start(start: Start, points: [Point], index: Int) -> Bool {
  if not 0 <= index <= start.far_index < points.size { return false }
  home = points[index].place
  start.onward.from == home
    and start.onward.to == points[min(index + 1, points.size - 1)].place
    and (index == points.size - 1 or start.gap == distance(home, points[points.size - 1].place))
    and start.farthest == points[start.far_index].place
    and start.extent == (if start.far_index == index { 0 } else { distance(home, start.farthest) })
    and (every i in index + 1..start.far_index { distance(home, points[i].place) < start.extent })
    and every i in index + 1..points.size { distance(home, points[i].place) <= start.extent }
}

// Whether a step gets back inside a start's radius, in the way that `is_road_trip` asks.
spec fn is_return(start: Start, step: Step, radius: Radius) -> Bool {
  start.extent > radius
    and (start.gap <= radius or distance(start.onward.from, step.to) <= radius)
    and not may_be_jitter(start.onward.from, start.farthest, step.to, radius)
}

spec fn is_followed(
  was: Start,
  now: Start,
  step: Step,
  index: Int,
  far_ends: [Int],
  radius: Radius,
) -> Bool {
  is_found = was.is_back or far_ends.has(was.far_index)
  is_extended(was, now, step.to, index)
    and (not now.is_back or (now.far_index == was.far_index and is_found))
    and (is_found or not is_return(was, step, radius))
}

spec fn is_extended(was: Start, now: Start, place: Place, index: Int) -> Bool {
  gap = distance(was.onward.from, place)
  now.gap == gap
    and now.onward.from == was.onward.from
    and if gap > was.extent {
      now.far_index == index and now.farthest == place and now.extent == gap
    } else {
      now.far_index == was.far_index and now.farthest == was.farthest and now.extent == was.extent
    }
}

proof fn ends_trip(
  was: Start,
  points: [Point],
  point: Point,
  step: Step,
  start: Int,
  far: Int,
  radius: Radius,
  window: Int,
) {
  require is_start(was, points, start)
  require is_road_trip(points + [point], start, far, points.size, radius, window)
  require step.from == points[points.size - 1].place and step.to == point.place
  claim was.far_index == far and is_return(was, step, radius)
}

proof fn add_point(
  was: Deque<Start>,
  now: Deque<Start>,
  points: [Point],
  point: Point,
  step: Step,
  found: [Int],
  far_ends: [Int],
  radius: Radius,
  window: Int,
) {
  spec first = points.size - was.size

  require finds_every_trip(points, found, radius, window) and are_starts(was, points, found)
  require first >= 0 and now.size == was.size and step.to == point.place
  require if was.size > 0 { step.from == points[points.size - 1].place }
  require if first > 0 and was.size < window { points[first - 1].segment != point.segment }
  require every at in 0..was.size {
    is_followed(was[at], now[at], step, points.size, far_ends, radius)
      and now[at].onward.to == if at == was.size - 1 { point.place } else { was[at].onward.to }
  }

  claim finds_every_trip(points + [point], found + far_ends, radius, window)
  claim every at in 0..now.size {
    is_start(now[at], points + [point], first + at)
      and (not now[at].is_back or (found + far_ends).has(now[at].far_index))
  }

  prove every far in 0..points.size {
    every start in 0..far {
      if is_road_trip(points + [point], start, far, points.size, radius, window) {
        (found + far_ends).has(far)
      }
    }
  } by {
    if is_road_trip(points + [point], start, far, points.size, radius, window) {
      ends_trip(was[start - first], points, point, step, start, far, radius, window)
    }
  }

  keeps_trips(points, point, radius, window)
}

// A new point changes nothing about the trips that have got back.
proof fn keeps_trips(points: [Point], point: Point, radius: Radius, window: Int) {
  claim every back in 0..points.size {
    every far in 0..back {
      every start in 0..far {
        if is_road_trip(points + [point], start, far, back, radius, window) {
          is_road_trip(points, start, far, back, radius, window)
        }
      }
    }
  }
}

pub spec fn Turns.may_turn_at(self, index: Int) -> Bool { is_waiting(@starts, index, @radius) }

spec fn is_waiting(starts: Deque<Start>, far: Int, radius: Radius) -> Bool {
  any at in 0..starts.size { starts[at].far_index == far and starts[at].extent > radius }
}
