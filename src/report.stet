// What the tool prints.
import time
import ./geo { Meters }
import ./points { Point }
import ./track { Track, millimeters_along }

pub const header = "kind,arrival,departure,lat,lon,fixes,distance_m,segment"

pub fn row(point: Point, distance: Meters) -> Text {
  times = "{time.Timestamp.of(point.arrival)},{time.Timestamp.of(point.departure)}"
  place = "{point.place.latitude},{point.place.longitude}"
  "{point.kind.name},{times},{place},{point.fix_count},{in_tenths(distance)},{point.segment}"
}

pub data Summary {
  fixes: Int,
  travel: Int,
  in_stops: Int,
  stops: Int,
  rejected: Int,
  distance: Meters,
}

// Unreadable rows never reach the track, and count as rejected.
pub fn summarize(cleaned: Track, unreadable: Int) -> Summary {
  claim result.travel == cleaned.points.count(point => point.kind is :travel)
  claim result.stops == cleaned.points.count(point => point.kind is :stop)
  claim result.travel + result.in_stops == cleaned.points.sum(point => point.fix_count)
  claim result.distance.units == millimeters_along(cleaned.points)

  tally = cleaned.tally
  Summary {
    fixes: tally.pushed + unreadable,
    travel: tally.travel,
    in_stops: tally.in_stops,
    stops: cleaned.stop_count,
    rejected: tally.rejected + unreadable,
    distance: cleaned.distance,
  }
}

pub fn Summary.text(self) -> Text {
  total = @fixes.with_noun("fix", "fixes")
  stops = @stops.with_noun("stop", "stops")
  "{total}: {@travel.with_commas()} travel, {@in_stops.with_commas()} in {stops}, "
    + "{@rejected.with_commas()} rejected; {in_tenths(@distance).with_commas()} m"
}

type Tenths = Decimal(1)

fn in_tenths(distance: Meters) -> Text {
  (Tenths.from_decimal(distance, :half_up) else panic("fewer places always fit")).text()
}
