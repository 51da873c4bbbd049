// The list of mailboxes, and the CSV that it comes in.
import csv
import unicode
import ./fixes { Damage, PlaceColumns, find_column, split_row }
import ./geo { Place }

pub data Mailbox { name: Text, place: Place }

pub type BadList = no_header | header(message: Text) | row(line: Int, problem: Problem)
pub type Problem = unreadable(Damage) | empty_name | name_not_utf8 | repeated_name

pub fn BadList.message(self) -> Text {
  match self {
    :no_header => "there's no header"
    :header(message) => "can't use the header: {message}"
    :row(line, problem) => "line {line}: {problem.message()}"
  }
}

fn Problem.message(self) -> Text {
  match self {
    :unreadable(damage) => damage.message()
    :empty_name => "the name is empty"
    :name_not_utf8 => "the name isn't UTF-8"
    :repeated_name => "an earlier row has the same name"
  }
}

data Columns { name: Size, place: PlaceColumns, count: Size }

// Reads the whole list, and fails at its first bad line.
pub fn parse(lines: [List<u8>]) -> List<Mailbox> {
  header = lines.find_where(line => not line.trim().is_empty()) else fail BadList.no_header
  var reader = csv.line_reader(',')
  columns = find_columns(edit reader, lines[header]) catch e { fail BadList.header(e.message) }
  var boxes = List<Mailbox>(), names = Set<Text>()
  for index in header + 1..lines.size {
    if lines[index].trim().is_empty() { continue }
    box = columns.read(edit reader, lines[index]) catch problem {
      fail BadList.row(index + 1, problem)
    }

    if names.has(box.name) { fail BadList.row(index + 1, :repeated_name) }
    names.add(box.name)
    boxes.push(box)
  }

  boxes
}

fn find_columns(edit reader: csv.LineReader, line: [u8]) -> Columns {
  header = cells_of(edit reader, line) catch damage {
    fail fixes.BadHeader { message: damage.message() }
  }

  Columns {
    name: find_column(header, ["box"]),
    place: PlaceColumns.find(header),
    count: header.size,
  }
}

fn cells_of(edit reader: csv.LineReader, line: [u8]) -> List<Text> {
  if split_row(edit reader, line) is :invalid(kind) { fail Damage.csv(kind) }
  reader.row
}

fn Columns.read(self, edit reader: csv.LineReader, line: [u8]) -> Mailbox {
  cells = cells_of(edit reader, line) catch damage { fail Problem.unreadable(damage) }
  if cells.size != @count { fail Problem.unreadable(:csv(:wrong_cell_count)) }
  place = @place.read(cells) catch damage { fail Problem.unreadable(damage) }
  name = unicode.trim(cells[@name])
  if name.is_empty() { fail Problem.empty_name }
  if not is_cell_utf8(edit reader, line, @name) { fail Problem.name_not_utf8 }
  Mailbox { name, place }
}

// Bytes that aren't UTF-8 are read as U+FFFD. A cell may also really hold that character, so any
// real ones are masked first.
fn is_cell_utf8(edit reader: csv.LineReader, line: [u8], column: Size) -> Bool {
  masked = line.replace("\u{fffd}", "?")
  cells = cells_of(edit reader, masked) catch _ { panic("the row has been read once") }
  not cells[column].contains("\u{fffd}")
}
