// Finds the far ends of trips from the open road. Any recent point may be the start of one.
part proofs/turns

import ./geo { Leg, Meters, Place, distance }
import ./points { Point }
import ./rest { Radius }

// From one point of the track to the next.
data Step { from: Place, to: Place, length: Meters }

// A point that a trip may come back to, and the farthest that the track has been from it since.
type Start {
  onward: Step,  // From it to the point after, or to itself until there is one.
  far_index: Int,
  farthest: Place,
  extent: Meters = 0,
  gap: Meters = 0,        // How far the latest point is from it.
  is_back: Bool = false,  // Whether the vehicle has come back from there.
}

pub type Turns {
  pub readonly radius: Radius,
  pub readonly window: Int,        // How many points a trip may take to get back.
  starts: Deque<Start> = Deque(),  // The segment's last `window` points.
  segment: Int? = none,
  count: Int = 0,
  pub readonly points: ProofOnly<List<Point>> = proof_only([]),  // All that have been added.
  pub readonly found: ProofOnly<List<Int>> = proof_only([]),     // All the far ends so far.
}
  // Every trip's far end has been found.
  claim finds_every_trip(@points, @found, @radius, @window)

  claim @count == @points.size and @segment == @points.last()?.segment and @window > 0
  claim @starts.size <= min(@window, @count) and (@starts.size > 0 or @count == 0)
  claim if @starts.size < min(@window, @count) {
    @points[@count - @starts.size - 1].segment != @segment
  }
  claim are_starts(@starts, @points, @found)

pub spec fn finds_every_trip(points: [Point], found: [Int], radius: Radius, window: Int) -> Bool {
  opaque

  every back in 0..points.size {
    every far in 0..back {
      every start in 0..far {
        if is_road_trip(points, start, far, back, radius, window) { found.has(far) }
      }
    }
  }
}

// Whether the track goes beyond the radius of `start`, is farthest from it at `far`, and is inside
// it again at `back` or the point before.
pub spec fn is_road_trip(
  points: [Point],
  start: Int,
  far: Int,
  back: Int,
  radius: Radius,
  window: Int,
) -> Bool {
  opaque

  if not (0 <= start < far < back < points.size and back - start <= window) { return false }
  (home, end) = (points[start].place, points[back].place)
  is_far_end(points, start + 1, far, back, home, radius)
    and (every i in start..back { points[i].segment == points[back].segment })
    and (distance(home, end) <= radius or distance(home, points[back - 1].place) <= radius)
    and not may_be_jitter(home, points[far].place, end, radius)
}

// Whether the straight line from `home` to `end` comes within half the radius of the far end.
spec fn may_be_jitter(home: Place, far_end: Place, end: Place, radius: Radius) -> Bool {
  half = Meters.units(radius.units / 2)
  distance(far_end, end) <= half
    or (Leg.between(home, end) is some(line) and line.runs_by(far_end, half))
}

// Whether `far` is beyond the radius of `home`, and is the first of the farthest in `from..to`.
pub spec fn is_far_end(
  points: [Point],
  from: Int,
  far: Int,
  to: Int,
  home: Place,
  radius: Radius,
) -> Bool {
  if not 0 <= from <= far < to <= points.size { return false }
  length = distance(home, points[far].place)
  length > radius
    and (every i in from..far { distance(home, points[i].place) < length })
    and every i in far..to { distance(home, points[i].place) <= length }
}

pub fn Turns.new(radius: Radius, window: Int) -> Turns {
  proved require window > 0

  Turns { radius, window }
}

// Takes the track's next point, and returns the index of each far end that it comes back from.
pub fn Turns.add(edit self, point: Point) -> List<Int> {
  claim @points == old @points + [point] and @found == old @found + result
  claim @radius == old @radius and @window == old @window
  claim every far in result { 0 <= far < old @points.size and (old self).may_turn_at(far) }
  claim every index in 0..old @points.size {
    if @may_turn_at(index) { (old self).may_turn_at(index) }
  }

  if @segment != point.segment { @starts.clear() }
  place = point.place
  before = @starts.last()?.onward.from else place
  step = Step { from: before, to: place, length: distance(before, place) }
  spec was = @starts
  far_ends = follow(edit @starts, step, @count, @radius)
  if edit @starts.last() is some(start) { start.onward = step }
  proof add_point(was, @starts, @points, point, step, @found, far_ends, @radius, @window)

  if @starts.size == @window { @starts.pop_front() }
  onward = Step { from: place, to: place, length: 0 }
  @starts.push_back(Start { onward, far_index: @count, farthest: place })
  @segment = point.segment
  @count += 1
  @points = proof_only(@points + [point])
  @found = proof_only(@found + far_ends)
  far_ends
}

// Measures the point at `index` from each start, and returns the far ends that it comes back from.
// This loop visits every start for every point, so keep it cheap for those that aren't near.
fn follow(edit starts: Deque<Start>, step: Step, index: Int, radius: Radius) -> List<Int> {
  proved require step.length >= 0
  claim starts.size == old starts.size
  claim every at in 0..starts.size {
    is_followed((old starts)[at], starts[at], step, index, result, radius)
      and starts[at].onward == (old starts)[at].onward
  }

  claim every far in result { is_waiting(old starts, far, radius) }

  var far_ends = List<Int>()
  for at in 0..starts.size {
    invariant every done in 0..at {
      is_followed((old starts)[done], starts[done], step, index, far_ends, radius)
        and starts[done].onward == (old starts)[done].onward
    }

    invariant every left in at..starts.size { starts[left] == (old starts)[left] }

    edit start = starts[at]
    gap = distance(start.onward.from, step.to)
    is_near = start.gap <= radius or gap - max(step.length, start.onward.length) <= radius
    if is_near and not start.is_back and start.extent > radius and start.is_regained(step, radius) {
      start.is_back = true
      far_ends.push(start.far_index)
    }

    start.gap = gap
    if gap > start.extent {
      start.far_index = index
      start.farthest = step.to
      start.extent = gap
      start.is_back = false
    }
  }

  far_ends
}

// Whether the point at this index may yet turn out to be a far end.
pub fn Turns.is_open(self, index: Int) -> Bool {
  claim result == @may_turn_at(index)

  @starts.any(start => start.far_index == index and start.extent > @radius)
}

// Whether a step comes back to this start. Being within its radius isn't enough, or backing up a
// meter would be a trip from a point 15 m behind. So a shortcut from here has to miss the far end.
fn Start.is_regained(self, step: Step, radius: Radius) -> Bool {
  is_inside = @gap <= radius or distance(@onward.from, step.to) <= radius
  (is_inside and @shortcut_misses(step.to, radius.div(2, :down)))
    or step.passes(@onward.from, radius)
    or (@onward.passes(step.to, radius) and distance(@farthest, step.to) > radius)
}

// Whether the straight line from here to `end` keeps more than `margin` from the far end.
fn Start.shortcut_misses(self, end: Place, margin: Meters) -> Bool {
  distance(@farthest, end) > margin
    and not (Leg.between(@onward.from, end) is some(line) and line.runs_by(@farthest, margin))
}

// Sparse fixes may not come close to each other, so a long step counts all along its way.
fn Step.passes(self, place: Place, radius: Radius) -> Bool {
  @length > radius and Leg.between(@from, @to) is some(leg) and leg.runs_by(place, radius)
}
