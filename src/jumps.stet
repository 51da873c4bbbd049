// Tells good readings from bad ones.
import ./fixes { Fix }
import ./geo

pub type Speed = Int where it >= 1  // In kilometers an hour.

pub table Reason | message: Str {
  out_of_order   | "its time is out of order"
  jump           | "an impossible jump"
}

pub type Verdict = accepted(Fix) | rejected(Fix, Reason)

pub fn Verdict.fix(self) -> Fix {
  match self {
    :accepted(fix) | :rejected(fix, _) => fix
  }
}

// Whether a vehicle could get from one fix to the other.
pub fn is_believable(from: Fix, to: Fix, max_speed: Speed) -> Bool {
  // At 1 km/h, a millimeter takes 3,600 microseconds.
  from.time < to.time
    and i128(geo.distance(from.place, to.place).units) * 3600
      <= i128(max_speed) * i128((to.time - from.time).micros())
}

pub type Screen {
  pub readonly max_speed: Speed,
  pub readonly last: Fix? = none,  // The latest fix that was accepted.
}

pub fn Screen.new(max_speed: Speed) -> Screen { Screen { max_speed } }

pub fn Screen.judge(edit self, fix: Fix) -> Verdict {
  claim result.fix() == fix
  claim if old @last is some(last) {
    (result is :accepted(_)) == is_believable(last, fix, @max_speed)
  }

  if @last is some(last) {
    if fix.time <= last.time { return :rejected(fix, :out_of_order) }
    if not is_believable(last, fix, @max_speed) { return :rejected(fix, :jump) }
  }

  @last = fix
  :accepted(fix)
}
