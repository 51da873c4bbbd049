// Leaves out the travel points that are too close to the last row that was printed.
import ./geo { Meters, Place }
import ./jumps { Lookahead }
import ./landmarks { Landmarks, Row }
import ./points { Point }
import ./rest { Radius }

pub type Spacing = Meters where it > 0

pub type Thinner {
  pub readonly spacing: Spacing,
  pub readonly landmarks: Landmarks,
  last_drawn: Place? = none,
}

pub fn Thinner.new(spacing: Spacing, radius: Radius, lookahead: Lookahead) -> Thinner {
  Thinner { spacing, landmarks: Landmarks.new(radius, lookahead) }
}

// Takes the track's next point. Call `next` until it returns none, before pushing again.
pub fn Thinner.push(edit self, point: Point, distance: Meters) { @landmarks.push(point, distance) }

// Returns the next row to print, or none if that has to wait for more points.
pub fn Thinner.next(edit self, has_ended: Bool) -> Row? {
  loop {
    row = try @landmarks.next(has_ended)
    is_close = @last_drawn is some(place) and geo.distance(place, row.point.place) < @spacing
    if row.is_landmark or not is_close {
      @last_drawn = row.point.place
      return row
    }
  }
}
