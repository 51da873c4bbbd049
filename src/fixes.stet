// The tracker's readings, and the CSV that they come in.
import csv
import time
import ./geo { Degrees, Latitude, Longitude, Place }

pub data Fix {
  line: Int,
  time: Moment,
  place: Place,
  segment: Int = 1,  // A new one starts after a long gap, or if the tracker settles somewhere else.
}

// Whether the tracker was silent for too long to say what the vehicle did in between.
pub fn is_long_gap(from: Moment, to: Moment) -> Bool { to - from > 24h }

// What's wrong with a row that holds no fix.
pub type Damage = csv(csv.ErrorKind) | time | latitude | longitude

pub fn Damage.message(self) -> Text {
  match self {
    :csv(kind) => "{kind.message()}"
    :time => "the time isn't like 2027-01-07T09:30:00Z"
    :latitude => "the latitude isn't a number from -90 to 90"
    :longitude => "the longitude isn't a number from -180 to 180"
  }
}

pub type InputRow = fix(Fix) | unreadable(line: Int, damage: Damage)

// The first line doesn't say which columns to read.
pub data BadHeader { message: Text }

data Columns { time: Size, place: PlaceColumns, count: Size }
pub type PlaceColumns { latitude: Size, longitude: Size }

pub unique type Parser {
  cells: csv.LineReader = csv.line_reader(','),
  columns: Columns? = none,
  line: Int = 0,
}

pub fn Parser.new() -> Parser { Parser {} }

// Takes the input's next line. Returns none for the header and for a blank line.
pub fn Parser.parse(edit self, line: [u8]) -> InputRow? {
  // Every other line is a row, so none goes uncounted.
  claim if succeeds {
    (result is none) == (line.trim().is_empty() or old @columns is none)
  }

  claim if succeeds and not line.trim().is_empty() { @columns is not none }
  claim if old @columns is not none { succeeds and @columns == old @columns }

  @line += 1
  if line.trim().is_empty() { return none }

  outcome = split_row(edit @cells, line)
  columns = @columns else {
    if outcome is :invalid(kind) { fail BadHeader { message: "{kind.message()}" } }
    @columns = find_columns(@cells.row)
    return none
  }

  if outcome is :invalid(kind) { return :unreadable(@line, :csv(kind)) }
  :fix(columns.read(@cells.row, @line) catch damage { return :unreadable(@line, damage) })
}

pub fn split_row(edit cells: csv.LineReader, line: [u8]) -> csv.LineResult {
  // The columns that aren't read may be in any encoding that extends ASCII.
  outcome = cells.add_line(line.utf8_lossy())

  // A row ends with its line, so that a quote that's never closed can't swallow later rows.
  if outcome is :need_input { cells.end() } else { outcome }
}

fn find_columns(header: [Text]) -> Columns {
  Columns {
    time: find_column(header, ["time", "timestamp"]),
    place: PlaceColumns.find(header),
    count: header.size,
  }
}

pub fn PlaceColumns.find(header: [Text]) -> PlaceColumns {
  PlaceColumns {
    latitude: find_column(header, ["lat", "latitude"]),
    longitude: find_column(header, ["lon", "lng", "longitude"]),
  }
}

pub fn find_column(header: [Text], names: [Str]) -> Size {
  matches = header.map(cell => names.has(cell.trim().lower_ascii()))
  choices = names.join(" or ")
  if matches.count(is_match => is_match) > 1 {
    fail BadHeader { message: "more than one column is named {choices}" }
  }

  matches.find(true) else fail BadHeader { message: "no column is named {choices}" }
}

fn Columns.read(self, cells: [Text], line: Int) -> Fix {
  if cells.size != @count { fail Damage.csv(:wrong_cell_count) }
  moment = time.parse(cells[@time].trim()) else fail Damage.time
  Fix { line, time: moment, place: @place.read(cells) }
}

pub fn PlaceColumns.read(self, cells: [Text]) -> Place {
  latitude =
    Latitude.of(degrees(cells[@latitude]) else fail Damage.latitude) else fail Damage.latitude
  longitude =
    Longitude.of(degrees(cells[@longitude]) else fail Damage.longitude) else fail Damage.longitude

  Place(latitude, longitude)
}

// Trackers often print more places than they can measure, so the extra ones are rounded away.
fn degrees(cell: Str) -> Degrees? {
  Degrees.read(cell.trim()) else Degrees.from_float(try cell.trim().to_float(), :half_even)
}
