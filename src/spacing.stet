// Leaves out the travel points that are too close to the last row that was printed.
import ./geo { Meters, Place }
import ./jumps { Lookahead }
import ./landmarks { Landmarks, TrackRow }
import ./points { Point }
import ./rest { Radius }
import ./track { millimeters_along }

pub type Spacing = Meters where it > 0

pub type Thinner {
  pub readonly spacing: Spacing,
  pub readonly landmarks: Landmarks,
  last_drawn: Place? = none,
  pub readonly printed: ProofOnly<List<TrackRow>> = proof_only([]),  // All that have come out.
}
  claim @printed == spaced(@landmarks.given, @spacing)
  claim @last_drawn == @printed.last()?.point.place

// The rows that are landmarks, or at least `spacing` from the last one that's kept.
pub spec fn spaced(rows: [TrackRow], spacing: Spacing) -> [TrackRow] {
  // No row is made up or changed, and no landmark is lost.
  claim every row in result { rows.has(row) }
  claim result.filter(row => row.is_landmark) == rows.filter(row => row.is_landmark)
  claim every row in rows {
    if row.is_landmark { result.has(row) }
  }

  row = rows.last() else return []
  kept = spaced(rows[..rows.size - 1], spacing)
  is_left_out = not row.is_landmark
    and kept.last() is some(last)
    and geo.distance(last.point.place, row.point.place) < spacing
  if is_left_out { kept } else { kept + [row] }
}

pub fn Thinner.new(spacing: Spacing, radius: Radius, lookahead: Lookahead) -> Thinner {
  claim result.spacing == spacing and result.landmarks.radius == radius

  Thinner { spacing, landmarks: Landmarks.new(radius, lookahead) }
}

// In the end, no stop, no end of a segment and no trip's far end has been left out.
pub proof fn nothing_needed_is_left_out(thinner: Thinner) {
  spec points = thinner.landmarks.points

  require thinner.is_finished()

  claim every at, point in points {
    is_end =
      points.get(at - 1)?.segment != point.segment or points.get(at + 1)?.segment != point.segment
    if point.kind is :stop or is_end or thinner.landmarks.ends_trip(at) {
      any row in thinner.printed { row.point == point }
    }
  }

  landmarks.far_ends_are_landmarks(thinner.landmarks)
}

// Whether every point has been printed or left out.
pub spec fn Thinner.is_finished(self) -> Bool { @landmarks.given.size == @landmarks.points.size }

// Takes the track's next point. Call `next` until it returns none, before pushing again.
pub fn Thinner.push(edit self, point: Point, distance: Meters) {
  proved require not @landmarks.has_ended
  proved require distance.units == millimeters_along(@landmarks.points + [point])

  @landmarks.push(point, distance)
}

// Returns the next row to print, or none if that has to wait for more points.
pub fn Thinner.next(edit self, has_ended: Bool) -> TrackRow? {
  claim @printed == if result is some(row) { old @printed + [row] } else { old @printed }
  claim if has_ended and result is none { @is_finished() }
  claim @landmarks.has_ended == (old @landmarks.has_ended or has_ended)

  loop {
    row = try @landmarks.next(has_ended)
    is_close = @last_drawn is some(place) and geo.distance(place, row.point.place) < @spacing
    if row.is_landmark or not is_close {
      @last_drawn = row.point.place
      @printed = proof_only(@printed + [row])
      return row
    }
  }
}
