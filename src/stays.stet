// A stop in progress, and where to draw it once it's over.
import ./fixes { Fix }
import ./geo { Place, distance }
import ./points { Point }
import ./rest { Radius }

// Of a stop's fixes, the one that's farthest from some origin.
pub data Reach { origin: Place, farthest: Place }

fn Reach.extend(edit self, place: Place) {
  if distance(@origin, place) > distance(@origin, @farthest) { @farthest = place }
}

fn Reach.exceeds(self, radius: Radius) -> Bool { distance(@origin, @farthest) > radius }

// Whether one of the fixes is at `place`, and none is farther from `origin`.
pub spec fn is_farthest(place: Place, origin: Place, fixes: [Fix]) -> Bool {
  (any fix in fixes { fix.place == place })
    and every fix in fixes { distance(origin, fix.place) <= distance(origin, place) }
}

// Which trip ends here only shows when the vehicle leaves, so this follows two.
pub type Stay {
  pub readonly point: Point,
  pub readonly from_stop: Reach?,  // From the center of the stop before.
  pub readonly from_entry: Reach,  // From the track's last point before this stop.
  newest: Place,
}
  claim @point.kind is :stop and @point.place == @point.center
  claim if @from_stop is some(reach) { is_farthest(reach.farthest, reach.origin, @point.fixes) }
  claim is_farthest(@from_entry.farthest, @from_entry.origin, @point.fixes)

pub fn Stay.new(last_stop: Place?, entry: Place, center: Place, first: Fix) -> Stay {
  Stay {
    point: Point.stop(center, first),
    from_stop: last_stop.map(origin => Reach { origin, farthest: first.place }),
    from_entry: Reach { origin: entry, farthest: first.place },
    newest: first.place,
  }
}

pub fn Stay.add(edit self, fix: Fix) {
  proved require @point.departure < fix.time

  @point.add(fix)
  @newest = fix.place
  @from_entry.extend(fix.place)
  if edit @from_stop is some(reach) { reach.extend(fix.place) }
}

// A stop is drawn at its center, unless that would cut the end off an out-and-back trip. `exit` is
// the first place outside the radius, or none if the track ends here.
pub fn Stay.finish(self, exit: Place?, radius: Radius) -> Point {
  var point = @point
  if @from_stop is some(reach)
      and reach.exceeds(radius)
      and exit is some(place)
      and heads_for(reach.origin, point.center, place, radius) {
    point.move_to(reach.farthest)
  } else if @from_entry.exceeds(radius) and @turns_back(exit) {
    point.move_to(@from_entry.farthest)
  }

  point
}

// Whether the step from `center` to `exit` reaches the goal, or points at it to within 30 degrees.
pub fn heads_for(goal: Place, center: Place, exit: Place, radius: Radius) -> Bool {
  claim if distance(goal, exit) <= radius { result }

  gain = distance(goal, center) - distance(goal, exit)
  distance(goal, exit) <= radius or gain * 100 >= distance(center, exit) * 87
}

// Going on, or around a square corner, puts the exit farther from the entry than either of them is
// from the center.
fn Stay.turns_back(self, exit: Place?) -> Bool {
  entry = @from_entry.origin
  center = @point.center
  place = exit else return distance(entry, @newest) < distance(center, @newest)
  distance(entry, place) < max(distance(center, entry), distance(center, place))
}
