// The steps from one fix to the next: whether a vehicle could have made them, and in what order.
import ./fixes { Fix }
import ./geo { Meters }

pub type Speed = Int where it >= 1  // In kilometers an hour.

pub fn can_cover(length: Meters, time: Duration, max_speed: Speed) -> Bool {
  // At 1 km/h, a millimeter takes 3,600 microseconds.
  i128(length.units) * 3600 <= i128(max_speed) * i128(time.micros())
}

// Whether a vehicle could get from one fix to the other. The claims use this, and the code uses
// `is_believable`, so that a slip in one doesn't change the other.
pub spec fn could_drive(from: Fix, to: Fix, max_speed: Speed) -> Bool {
  millimeters_per_hour = max_speed * 1000 * 1000
  micros_per_hour = 60 * 60 * 1000 * 1000
  millimeters = geo.distance(from.place, to.place).units
  micros = (to.time - from.time).micros()
  micros > 0 and millimeters * micros_per_hour <= millimeters_per_hour * micros
}

pub fn is_believable(from: Fix, to: Fix, max_speed: Speed) -> Bool {
  claim result == could_drive(from, to, max_speed)

  from.time < to.time
    and can_cover(geo.distance(from.place, to.place), to.time - from.time, max_speed)
}

pub spec fn is_copy(first: Fix, second: Fix) -> Bool {
  first.time == second.time and first.place == second.place
}

pub fn is_repeat(first: Fix, second: Fix) -> Bool {
  first.time == second.time and first.place == second.place
}

// A run is a series of fixes with only believable steps. Returns the size of the first one.
pub fn run_size(fixes: [Fix], max_speed: Speed) -> Size {
  claim min(1, fixes.size) <= result <= fixes.size
  claim every i in 1..result { could_drive(fixes[i - 1], fixes[i], max_speed) }
  claim if result < fixes.size { not could_drive(fixes[result - 1], fixes[result], max_speed) }

  for i in 1..fixes.size {
    if not is_believable(fixes[i - 1], fixes[i], max_speed) { return i }
  }

  fixes.size
}

pub spec fn is_in_order(fixes: [Fix]) -> Bool {
  every j in 0..fixes.size {
    every i in 0..j { fixes[i].time < fixes[j].time }
  }
}

// The fixes that are later than all before them.
pub spec fn on_time(fixes: [Fix]) -> [Fix] {
  last = fixes.last() else return []
  earlier = fixes[..fixes.size - 1]
  on_time(earlier) + if every fix in earlier { fix.time < last.time } { [last] } else { [] }
}

// Repeated rows mustn't cut a run short, since they say nothing about where the vehicle was.
pub fn without_late_fixes(fixes: [Fix]) -> List<Fix> {
  claim result == on_time(fixes)
  claim if is_in_order(fixes) { result == fixes }

  var kept = List<Fix>()
  for i, fix in fixes {
    invariant if kept.last() is some(last) {
      fixes[..i].has(last) and every earlier in fixes[..i] { earlier.time <= last.time }
    }

    if kept.last() is not some(last) or last.time < fix.time { kept.push(fix) }
  }

  kept
}
