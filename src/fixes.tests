fn rows(text: Str) -> List<InputRow> {
  var parser = Parser.new(), found = List<InputRow>()
  for line in text.lines() {
    if parser.parse(line) is some(row) { found.push(row) }
  }

  found
}

fn first_second(line: Int, latitude: Latitude, longitude: Longitude) -> InputRow {
  :fix(Fix { line, time: Moment.from_seconds(1), place: Place(latitude, longitude) })
}

test "columns are found by name, in any order and case" {
  expect rows("Longitude,note, LAT ,timestamp\n-93.5,\"a, b\", 45.25 ,1970-01-01T00:00:01Z")
    == [first_second(2, 45.25, -93.5)]
}

test "other columns needn't be UTF-8" {
  odd_byte = [each(u8(0xb0), 0xc3, 0xf1, 0xff)]  // These are °, Ã, ñ and ÿ in Latin-1.
  var parser = Parser.new()
  expect parser.parse(concat(["time,temp ", odd_byte, ",lat,lon"])) is none
  expect parser.parse(concat(["1970-01-01T00:00:01Z,Pe", odd_byte, ",1,2"]))
    == first_second(2, 1, 2)
  expect parser.parse(concat(["1970-01-01T00:00:01Z,,1", odd_byte, ",2"]))
    == :unreadable(3, :latitude)
}

test "blank lines are skipped, an offset is applied and extra places are rounded" {
  expect rows("\ntime,lat,lon\n \n1969-12-31T18:00:01-06:00,45.123456789012345,-180")
    == [first_second(4, 45.1234568, -180)]
}

table damaged(case: Int) -> (Str, Damage) {
  0    => ("yesterday,1,2", :time)
  1    => ("1970-01-01T00:00:01,1,2", :time)
  2    => ("1970-01-01T00:00:01Z,,", :latitude)
  3    => ("1970-01-01T00:00:01Z,90.1,2", :latitude)
  4    => ("1970-01-01T00:00:01Z,NaN,2", :latitude)
  5    => ("1970-01-01T00:00:01Z,1,1e300", :longitude)
  6    => ("1970-01-01T00:00:01Z,1,-181", :longitude)
  7    => ("1970-01-01T00:00:01Z,1", :csv(:wrong_cell_count))
  else => ("1970-01-01T00:00:01Z,\"1,2", :csv(:unclosed_quote))
}

test "a damaged row costs only its own line" {
  (row, damage) = damaged(each(0..9))
  expect rows("time,lat,lon\n{row}\n1970-01-01T00:00:01Z,1,2")
    == [:unreadable(2, damage), first_second(3, 1, 2)]
}

test "a header has to name each column once" {
  expect rows("time,lat") fails BadHeader { message: "no column is named lon or lng or longitude" }
  expect rows("time,lat,latitude,lon") fails BadHeader {
    message: "more than one column is named lat or latitude",
  }

  expect rows("time,lat,\"lon") fails BadHeader { .. }
}

test "every line that isn't blank is one row" (position: u8, new_byte: u8?) {
  var line = copy `1970-01-01T00:00:01Z,"45.5",-93.25`.bytes
  index = Int(position) % line.size
  if new_byte is some(byte) { line[index] = byte } else { line.truncate(index) }
  var parser = Parser.new()
  expect parser.parse("time,lat,lon") is none
  expect (parser.parse(line) is none) == line.trim().is_empty()
  expect parser.parse("1970-01-01T00:00:01Z,1,2") == first_second(3, 1, 2)
}
