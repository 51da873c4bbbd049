// Decides whether the vehicle has come to rest, and where.
import ./fixes { Fix }
import ./geo { Meters, Place }
import ./points { is_reported }

pub type Radius = Meters where it > 0
pub type MinStop = Duration where it > 0s

// A stop stays within `radius` of its center for at least `min_stop`.
pub data StopRule { radius: Radius, min_stop: MinStop }

pub fn StopRule.covers(self, center: Place, place: Place) -> Bool {
  geo.distance(center, place) <= @radius
}

// Where the vehicle has been standing for the last `min_stop` of these fixes, if it has.
pub fn StopRule.resting_place(self, fixes: [Fix]) -> Place? {
  claim if result is some(center) { is_reported(center, fixes) }
  claim if result is not none {
    fixes.size >= 2 and fixes[fixes.size - 1].time - fixes[0].time >= @min_stop
  }

  newest = try fixes.last()
  if fixes.size < 2 or newest.time - fixes[0].time < @min_stop { return none }
  recent = fixes[@recent_start(fixes)..]
  if not @is_still(recent) { return none }
  center = geo.most_central(recent.map(fix => fix.place))
  if recent.all(fix => @covers(center, fix.place)) { center } else { none }
}

// Whether no stop that's found from now on will take in the first of these fixes. A stop is only
// noticed some time after it began, so it can reach back past the fixes that showed it.
pub fn StopRule.is_left_behind(self, fixes: [Fix]) -> Bool {
  require fixes.size > 0

  oldest = fixes[0]
  geo.distance(oldest.place, fixes[fixes.size - 1].place) - @radius > @radius
    or fixes[@recent_start(fixes)].time - oldest.time > @min_stop * 2
}

// The index of the latest fix that's `min_stop` older than the newest, or 0 if none is.
fn StopRule.recent_start(self, fixes: [Fix]) -> Size {
  newest = fixes[fixes.size - 1]
  max(fixes.partition_point(fix => newest.time - fix.time >= @min_stop) - 1, 0)
}

// A slow drive also stays inside the radius for a while. But jitter averages out and driving
// doesn't, so this compares the averages of the first, middle and last thirds of the fixes. They
// may drift by half the radius in each `min_stop`, or by two thirds if there's nothing to average.
fn StopRule.is_still(self, fixes: [Fix]) -> Bool {
  places = fixes.map(fix => fix.place)
  third = places.size.ceil_div(3)
  last_start = places.size - third
  first = places[..third]
  middle = places[last_start / 2..last_start / 2 + third]
  last = places[last_start..]
  drift = max(
    geo.distance_between_means(first, last),
    max(geo.distance_between_means(first, middle), geo.distance_between_means(middle, last)),
  )

  elapsed = fixes[last_start].time - fixes[0].time
  allowed = if third == 1 { @radius - @radius.div(3, :down) } else { @radius.div(2, :up) }
  i128(drift.units) * i128(@min_stop.micros()) <= i128(allowed.units) * i128(elapsed.micros())
}
