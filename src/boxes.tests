fn read(text: [u8]) -> List<Mailbox> { parse(text.split('\n').map(line => copy line)) }

fn names(text: [u8]) -> List<Text> { read(text).map(box => box.name) }

test "columns are found as in a track, and blank lines are skipped" {
  expect read("\nLongitude,note, BOX ,LAT\n \n-93.5,\"a, b\", Oak 3 ,45.123456789\n")
    == [Mailbox { name: "Oak 3", place: Place(45.1234568, -93.5) }]
}

test "a header alone is an empty list" { expect read("box,lat,lng") == [] }

test "a list needs a header that names each column once" {
  expect read(each("", " \n\n")) fails :no_header
  expect read("Oak 1,45,-93") fails :header("no column is named box")
  expect read("box,lon") fails :header("no column is named lat or latitude")
  expect read("box,Box,lat,lon") fails :header("more than one column is named box")
  expect read("box,lat,\"lon") fails :header(_)
}

test "names are trimmed and then compared exactly, and boxes may share a place" {
  expect names("box,lat,lon\n\tOak 1\u{a0},1,2\noak 1,1,2\nOak  1,1,2\n\" a,\"\"b\"\" \",1,2")
    == ["Oak 1", "oak 1", "Oak  1", "a,\"b\""]
}

table bad_row(case: Int) -> (Str, Problem) {
  0    => (",1,2", :empty_name)
  1    => ("\" \",1,2", :empty_name)
  2    => ("Oak 1 ,3,4", :repeated_name)
  3    => ("Oak 2,90.1,2", :unreadable(:latitude))
  4    => ("Oak 2,1,east", :unreadable(:longitude))
  5    => ("Oak 2,1", :unreadable(:csv(:wrong_cell_count)))
  6    => ("Oak 2,1,2,3", :unreadable(:csv(:wrong_cell_count)))
  else => ("\"Oak\n2\",1,2", :unreadable(:csv(:unclosed_quote)))
}

test "the first bad row is named by its line in the file" {
  (row, problem) = bad_row(each(0..8))
  expect read("\nbox,lat,lon\nOak 1,1,2\n\n{row}\n,,") fails BadList.row(5, problem)
}

test "a name has to be UTF-8, but other columns needn't be" {
  odd_byte = [each(u8(0xb0), 0xc3, 0xef, 0xff)]
  name = each("Peña", "Pe\u{fffd}a")
  header = concat(["note", odd_byte, ",box,lat,lon\n"])
  expect names(concat([header, odd_byte, ",", name, ",1,2"])) == [name]
  expect read(concat([header, ",", name, odd_byte, ",1,2"])) fails :row(2, :name_not_utf8)
}

test "a line that's only a byte-order mark is refused" {
  expect read("\u{feff}\nbox,lat,lon") fails :header(_)
  expect read("box,lat,lon\n\u{feff}") fails :row(2, _)
}

test "a byte-order mark in a later row is part of its cell" {
  expect names("box,lat,lon\n\u{feff}Oak 1,1,2") == ["\u{feff}Oak 1"]
}
