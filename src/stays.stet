// A stop in progress, and where to draw it once it's over.
import ./fixes { Fix }
import ./geo { Place, distance }
import ./points { Point }
import ./rest { Radius }

pub type Stay {
  pub readonly point: Point,
  pub readonly entry: Place,   // The track's last point before the stop.
  pub readonly origin: Place,  // Where the trip here began.
  pub readonly farthest: Place,
  newest: Place,
}
  claim @point.kind is :stop and @point.place == @point.center
  claim is_farthest(@farthest, @origin, @point.fixes)

// Whether one of the fixes is at `place`, and none is farther from `origin`.
pub spec fn is_farthest(place: Place, origin: Place, fixes: [Fix]) -> Bool {
  (any fix in fixes { fix.place == place })
    and every fix in fixes { distance(origin, fix.place) <= distance(origin, place) }
}

pub fn Stay.new(entry: Place, origin: Place, center: Place, first: Fix) -> Stay {
  Stay {
    point: Point.stop(center, first),
    entry,
    origin,
    farthest: first.place,
    newest: first.place,
  }
}

pub fn Stay.add(edit self, fix: Fix) {
  proved require @point.departure < fix.time

  @point.add(fix)
  @newest = fix.place
  if distance(@origin, fix.place) > distance(@origin, @farthest) { @farthest = fix.place }
}

// A stop is drawn at its center, unless that would cut the end off an out-and-back trip. `exit` is
// the first place outside the radius, or none if the track ends here.
pub fn Stay.finish(self, exit: Place?, radius: Radius) -> Point {
  var point = @point
  if distance(@origin, @farthest) > radius and @turns_back(exit) { point.move_to(@farthest) }
  point
}

// Going on, or around a square corner, puts the exit farther from the entry than either of them is
// from the center.
fn Stay.turns_back(self, exit: Place?) -> Bool {
  center = @point.center
  place = exit else return distance(@entry, @newest) < distance(center, @newest)
  distance(@entry, place) < max(distance(center, @entry), distance(center, place))
}
