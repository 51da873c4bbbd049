// A stop in progress, and where to draw it once it's over.
import ./fixes { Fix }
import ./geo { Place, distance }
import ./points { Point }
import ./rest { Radius }

// Of a stop's fixes, the one that's farthest from some origin.
pub data Reach { origin: Place, farthest: Place }

fn Reach.extend(edit self, place: Place) {
  if distance(@origin, place) > distance(@origin, @farthest) { @farthest = place }
}

fn Reach.exceeds(self, radius: Radius) -> Bool { distance(@origin, @farthest) > radius }

// Whether one of the fixes is at `place`, and none is farther from `origin`.
pub spec fn is_farthest(place: Place, origin: Place, fixes: [Fix]) -> Bool {
  (any fix in fixes { fix.place == place })
    and every fix in fixes { distance(origin, fix.place) <= distance(origin, place) }
}

// The way through the inner half of a stop's circle. On a short driveway the whole circle reaches
// the road, so the turn only shows in there.
data Passage {
  way_in: Reach,            // From the last place before the inner half.
  farthest: Place? = none,  // As of the latest fix in the inner half.
  way_out: Place? = none,   // The first place since that fix.
}

fn Passage.add(edit self, place: Place, is_inner: Bool) {
  if @farthest is none and not is_inner {
    @way_in = Reach { origin: place, farthest: place }
    return
  }

  @way_in.extend(place)
  if is_inner {
    @farthest = @way_in.farthest
    @way_out = none
  } else if @way_out is none {
    @way_out = place
  }
}

// Which trip ends here only shows when the vehicle leaves, so this follows each that might.
pub type Stay {
  pub readonly point: Point,
  pub readonly from_stop: Reach?,  // From the center of the stop before.
  pub readonly from_entry: Reach,  // From the track's last point before this stop.
  round_trip: Place? = none,       // The far end of a trip that got back to the stop before.
  passage: Passage,
  pub readonly radius: Radius,
}
  claim @point.kind is :stop and @point.place == @point.center
  claim if @from_stop is some(reach) { is_farthest(reach.farthest, reach.origin, @point.fixes) }
  claim is_farthest(@from_entry.farthest, @from_entry.origin, @point.fixes)

pub fn Stay.new(
  last_stop: Place?,
  entry: Place,
  center: Place,
  first: Fix,
  radius: Radius,
) -> Stay {
  var passage = Passage { way_in: Reach { origin: entry, farthest: entry } }
  passage.add(first.place, is_inner(center, first.place, radius))
  Stay {
    point: Point.stop(center, first),
    from_stop: last_stop.map(origin => Reach { origin, farthest: first.place }),
    from_entry: Reach { origin: entry, farthest: first.place },
    passage,
    radius,
  }
}

pub fn Stay.add(edit self, fix: Fix) {
  proved require @point.departure < fix.time

  @point.add(fix)
  if edit @from_stop is some(reach) {
    reach.extend(fix.place)
    if reach.exceeds(@radius) and is_inner(reach.origin, fix.place, @radius) {
      @round_trip = reach.farthest
    }
  }

  @from_entry.extend(fix.place)
  @passage.add(fix.place, is_inner(@point.center, fix.place, @radius))
}

// A stop is drawn at its center, unless that would cut the end off an out-and-back trip. `exit` is
// the first place outside the radius, or none if the track ends here.
pub fn Stay.finish(self, exit: Place?) -> Point {
  var point = @point
  if @turnaround(exit) is some(place) { point.move_to(place) }
  point
}

fn Stay.turnaround(self, exit: Place?) -> Place? {
  center = @point.center
  if @from_stop is some(reach) and reach.exceeds(@radius) {
    if exit is some(place) and heads_for(reach.origin, center, place, @radius) {
      return reach.farthest
    }
  }

  if exit is some(place)
      and @from_entry.exceeds(@radius)
      and turns_back(@from_entry.origin, center, place) {
    return @from_entry.farthest
  }

  // The rest are trips that turned back without leaving the circle.
  if @round_trip is some(place) and @from_stop is some(reach) {
    // If the two stops are at one spot, that was only jitter.
    if not is_inner(reach.origin, center, @radius) { return place }
  }

  way_in = @passage.way_in.origin
  way_out = try (@passage.way_out else exit)
  if not is_inner(center, way_in, @radius) and turns_back(way_in, center, way_out) {
    @passage.farthest
  } else {
    none
  }
}

pub fn is_inner(center: Place, place: Place, radius: Radius) -> Bool {
  distance(center, place) * 2 <= radius
}

// Whether the step from `center` to `exit` reaches the goal, or points at it to within 30 degrees.
pub fn heads_for(goal: Place, center: Place, exit: Place, radius: Radius) -> Bool {
  claim if distance(goal, exit) <= radius { result }

  gain = distance(goal, center) - distance(goal, exit)
  distance(goal, exit) <= radius or gain * 100 >= distance(center, exit) * 87
}

// Going on, or around a square corner, puts the exit farther from the entry than either of them is
// from the center.
fn turns_back(entry: Place, center: Place, exit: Place) -> Bool {
  distance(entry, exit) < max(distance(center, entry), distance(center, exit))
}
