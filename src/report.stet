// What the tool prints.
import time
import ./geo { Meters, Place }
import ./points { Point }
import ./rounds { Arrival, Entry, Round, Unlisted }
import ./track { Track, millimeters_along }

pub const header = "kind,arrival,departure,lat,lon,fixes,distance_m,segment"

pub fn row(point: Point, distance: Meters) -> Text {
  times = "{time.Timestamp.of(point.arrival)},{time.Timestamp.of(point.departure)}"
  place = place_cells(point.place)
  "{point.kind.name},{times},{place},{point.fix_count},{in_tenths(distance)},{point.segment}"
}

pub data Summary {
  fixes: Int,
  travel: Int,
  in_stops: Int,
  stops: Int,
  rejected: Int,
  distance: Meters,
}

// Unreadable rows never reach the track, and count as rejected.
pub fn summarize(cleaned: Track, unreadable: Int) -> Summary {
  claim result.travel == cleaned.points.count(point => point.kind is :travel)
  claim result.stops == cleaned.points.count(point => point.kind is :stop)
  claim result.travel + result.in_stops == cleaned.points.sum(point => point.fix_count)
  claim result.distance.units == millimeters_along(cleaned.points)

  tally = cleaned.tally
  Summary {
    fixes: tally.pushed + unreadable,
    travel: tally.travel,
    in_stops: tally.in_stops,
    stops: cleaned.stop_count,
    rejected: tally.rejected + unreadable,
    distance: cleaned.distance,
  }
}

pub fn Summary.text(self) -> Text {
  total = @fixes.with_noun("fix", "fixes")
  stops = @stops.with_noun("stop", "stops")
  "{total}: {@travel.with_commas()} travel, {@in_stops.with_commas()} in {stops}, "
    + "{@rejected.with_commas()} rejected; {in_tenths(@distance).with_commas()} m"
}

pub const boxes_header = "box,status,visits,seconds,arrival,distance_m,lat,lon"

pub fn box_row(entry: Entry) -> Text {
  (status, arrival) = match entry.status {
    :served(first) => ("served", arrival_cells(first))
    :passed(first) => ("passed", arrival_cells(first))
    :missed => ("missed", ",")
  }

  name = name_cell(entry.box.name)
  "{name},{status},{entry.visits},{entry.seconds},{arrival},{place_cells(entry.box.place)}"
}

pub fn unlisted_row(stop: Unlisted) -> Text {
  ",unlisted,1,{stop.seconds},{arrival_cells(stop.arrival)},{place_cells(stop.place)}"
}

pub fn boxes_summary(round: Round) -> Text {
  total = round.entries.size.with_noun("box", "boxes")
  served = round.entries.count(entry => entry.status is :served(_)).with_commas()
  passed = round.entries.count(entry => entry.status is :passed(_)).with_commas()
  missed = round.entries.count(entry => entry.status is :missed).with_commas()
  unlisted = round.unlisted.size.with_noun("unlisted stop")
  "{total}: {served} served, {passed} passed, {missed} missed; {unlisted}"
}

const needs_quotes = ascii_set(",\"\r\n")

fn name_cell(name: Text) -> Text {
  if name.find_in(needs_quotes) is none { name } else { "\"{name.replace("\"", "\"\"")}\"" }
}

fn arrival_cells(arrival: Arrival) -> Text {
  "{time.Timestamp.of(arrival.time)},{in_tenths(arrival.distance)}"
}

fn place_cells(place: Place) -> Text { "{place.latitude},{place.longitude}" }

type Tenths = Decimal(1)

fn in_tenths(distance: Meters) -> Text {
  (Tenths.from_decimal(distance, :half_up) else panic("fewer places always fit")).text()
}
