// Finds the points that a map needs whatever the spacing: the stops, and the ends of each segment.
import ./geo { Meters }
import ./points { Point }

// A point of the track, with the running distance up to it.
pub data Row { point: Point, distance: Meters, is_landmark: Bool }

pub type Landmarks {
  held: List<Row> = [],  // The rows that haven't been given out.
  segment: Int? = none,  // The latest point's.
}

pub fn Landmarks.new() -> Landmarks { Landmarks {} }

// Call `next` until it returns none, before pushing again.
pub fn Landmarks.push(edit self, point: Point, distance: Meters) {
  starts_segment = @segment != point.segment
  if starts_segment and edit @held.last() is some(row) { row.is_landmark = true }
  @held.push(Row { point, distance, is_landmark: starts_segment or point.kind is :stop })
  @segment = point.segment
}

// Returns the next row, or none if it takes more points to tell whether that's a landmark.
pub fn Landmarks.next(edit self, has_ended: Bool) -> Row? {
  is_landmark = try @judge(has_ended)
  Row { ..@held.remove(0), is_landmark }
}

// Whether the first held row is a landmark, if that's settled.
fn Landmarks.judge(self, has_ended: Bool) -> Bool? {
  row = try @held.first()
  if row.is_landmark { return true }
  if @held.size == 1 {
    return if has_ended { true } else { none }
  }

  false
}
