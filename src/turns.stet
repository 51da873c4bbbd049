// Finds the far ends of trips from the open road. Any recent point may be the start of one.
import ./geo { Leg, Meters, Place, distance }
import ./points { Point }
import ./rest { Radius }

// From one point of the track to the next.
data Step { from: Place, to: Place, length: Meters }

// A point that a trip may come back to, and the farthest that the track has been from it since.
type Start {
  index: Int,
  before: Place,  // The point before it, or itself if it begins a segment.
  onward: Step,   // From it to the point after, or to itself until there is one.
  far_index: Int,
  farthest: Place,
  reach: Meters = 0,
  is_back: Bool = false,  // Whether the vehicle has come back from there.
}

pub type Turns {
  pub readonly radius: Radius,
  pub readonly window: Int,        // How many points a trip may take to get back.
  starts: Deque<Start> = Deque(),  // The segment's last `window` points.
  segment: Int? = none,
  count: Int = 0,
  latest_far_end: Int = 0,
}

pub fn Turns.new(radius: Radius, window: Int) -> Turns { Turns { radius, window } }

// Takes the track's next point, and returns the index of each far end that it comes back from.
pub fn Turns.add(edit self, point: Point) -> List<Int> {
  if @segment != point.segment { @starts.clear() }
  place = point.place
  before = @starts.last()?.onward.from else place
  step = Step { from: before, to: place, length: distance(before, place) }
  if edit @starts.last() is some(start) { start.onward = step }

  // This loop visits every start for every point, so keep it cheap for those that aren't near.
  var far_ends = List<Int>()
  for at in 0..@starts.size {
    edit start = @starts[at]
    gap = distance(start.onward.from, place)
    is_near = gap - max(step.length, start.onward.length) <= @radius
    if is_near
        and not start.is_back
        and start.reach > @radius
        and not start.is_lapped(step, @latest_far_end)
        and start.is_regained(step, @radius) {
      start.is_back = true
      far_ends.push(start.far_index)
      @latest_far_end = max(@latest_far_end, start.far_index)
    }

    if gap > start.reach {
      start.far_index = @count
      start.farthest = place
      start.reach = gap
      start.is_back = false
    }
  }

  if @starts.size == @window { @starts.pop_front() }
  onward = Step { from: place, to: place, length: 0 }
  @starts.push_back(Start { index: @count, before, onward, far_index: @count, farthest: place })
  @segment = point.segment
  @count += 1
  far_ends
}

// Whether the point at this index may yet turn out to be a far end.
pub fn Turns.is_open(self, index: Int) -> Bool {
  @starts.any(start => start.far_index == index and start.reach > @radius)
}

// Whether a step goes the same way as the vehicle did here, on a lap that already has a far end.
// Otherwise each point of a second lap would end a trip, and all of the first would be printed.
fn Start.is_lapped(self, step: Step, latest_far_end: Int) -> Bool {
  @index < latest_far_end and geo.is_same_way(@onward.from, @onward.to, step.from, step.to)
}

// Whether a step comes back to this start. Being within its radius isn't enough, or backing up a
// meter would be a trip from a point 15 m behind. So the points beside it mustn't be nearer.
fn Start.is_regained(self, step: Step, radius: Radius) -> Bool {
  gap = distance(@onward.from, step.to)
  is_at_start = gap <= radius
    and gap <= distance(@before, step.to)
    and gap <= distance(@onward.to, step.to)
    and gap <= distance(@farthest, step.to)
  is_at_start
    or step.passes(@onward.from, radius)
    or (@onward.passes(step.to, radius) and distance(@farthest, step.to) > radius)
}

// Sparse fixes may not come close to each other, so a long step counts all along its way.
fn Step.passes(self, place: Place, radius: Radius) -> Bool {
  @length > radius and Leg.between(@from, @to) is some(leg) and leg.runs_by(place, radius)
}
