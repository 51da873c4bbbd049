// What the tool prints.
import time
import ./geo { Meters }
import ./points { Point }
import ./track { Track }

pub const header = "kind,arrival,departure,lat,lon,fixes,distance_m,segment"

pub fn row(point: Point, distance: Meters) -> Text {
  times = "{time.Timestamp.of(point.arrival)},{time.Timestamp.of(point.departure)}"
  place = "{point.place.latitude},{point.place.longitude}"
  "{point.kind.name},{times},{place},{point.fix_count},{in_tenths(distance)},{point.segment}"
}

// Unreadable rows never reach the track, and count as rejected.
pub fn summary(cleaned: Track, unreadable: Int) -> Text {
  tally = cleaned.tally
  total = (tally.pushed + unreadable).with_noun("fix", "fixes")
  stops = cleaned.stop_count.with_noun("stop", "stops")
  "{total}: {tally.travel.with_commas()} travel, {tally.in_stops.with_commas()} in {stops}, "
    + "{(tally.rejected + unreadable).with_commas()} rejected; {in_tenths(cleaned.distance).with_commas()} m"
}

type Tenths = Decimal(1)

fn in_tenths(distance: Meters) -> Text {
  (Tenths.from_decimal(distance, :half_up) else panic("fewer places always fit")).text()
}
