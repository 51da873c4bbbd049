// Writes a tracker's CSV, for the tests that run the whole command.
import time
import ./drives

const header = "time,lat,lon"
const morning = "2027-01-07T09:00:00Z"

pub fn moment(text: Str) -> Moment { time.parse(text) else panic("it's a time") }

// A whole input, with these rows under its header.
pub fn with_header(rows: Str) -> Text { "{header}\n{rows}\n" }

// Every row that isn't written out by hand comes from here.
type Log { now: Moment, rows: List<Text> = [] }

fn Log.add(edit self, at: Moment, place: Str) { @rows.push("{at},{place}") }

fn Log.add_after(edit self, wait: Duration, place: Str) {
  @now += wait
  @add(@now, place)
}

fn Log.text(self) -> Text { @rows.join("\n") }

// A row for each word of `places`, such as 45.001,-93, from 09:00:00.
pub fn rows_at(places: Str, interval: Duration = 1s) -> Text {
  var log = Log { now: moment(morning) - interval }
  for place in places.words() { log.add_after(interval, place) }
  log.text()
}

// The rows of a drive that starts `east` meters from 45°N 93°W. Each leg has a number of fixes, and
// then the seconds, the meters east and the meters north that lead to each.
pub fn drive(legs: [(Int, Int, Int, Int)], east: Int = 0, start: Str = morning) -> Text {
  var log = Log { now: moment(start) }, x = east, y = 0
  for (count, seconds, step_east, step_north) in [(1, 0, 0, 0)] + legs {
    for _ in 0..count {
      x += step_east
      y += step_north
      at = drives.place(F64(x), F64(y))
      log.add_after(Duration.from_seconds(seconds), "{at.latitude},{at.longitude}")
    }
  }

  log.text()
}

pub type Count = Int where 1 <= it <= 15
pub type Few = Int where 1 <= it <= 6

// What a tracker sends, on a road that runs north from 45°N 93°W.
pub type Entry = drive(Count) | park(Count) | leap | repeat(Few) | backdated(Few) | damaged | blank
pub type Entries = List<Entry> where it.size <= 12

// A whole input, with a fix every second. Its last line has no line break.
pub fn log_of(entries: [Entry]) -> Text {
  var log = Log { now: moment(morning), rows: [header] }, north = 0
  for entry in entries {
    count: Int = match entry {
      :drive(n) | :park(n) => n
      :repeat(n) | :backdated(n) => n
      :leap | :damaged | :blank => 1
    }

    for i in 0..count {
      if entry is :drive(_) { north += 1 }
      place = "45.{north.zero_pad(4)},-93"
      match entry {
        :drive(_) | :park(_) => log.add_after(1s, place)
        :leap => log.add_after(1s, "46,-93")
        :repeat(_) => log.add(log.now, place)
        :backdated(_) => log.add(moment(morning) - 1000s + 1s * i, place)
        :damaged => log.add(log.now, "north,-93")
        :blank => log.rows.push(if log.rows.size % 2 == 0 { "" } else { " " })
      }
    }
  }

  log.text()
}
