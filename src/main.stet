// tidy-track [FILE]
//
// Reads a tracker's fixes as CSV, and writes the cleaned track to standard output as it goes.
import cli
import io
import time
import ./fixes

// Cleans a mail carrier's track. Reads CSV with the columns time, lat and lon.
data Options {
  file: cli.FileOrDash?,  // the fixes, or standard input if left out
}

Options is cli.Cli { file as "FILE" }

// Returns how many rows were unreadable.
fn tidy(options: Options) -> Int {
  input = io.reader_or_stdin(options.file?.path())
  var parser = fixes.Parser.new(), unreadable = 0
  Console.print("time,lat,lon")
  input.each_line(line => {
    match parser.parse(line) else return {
      :fix(fix) =>
        Console.print("{time.Timestamp.of(fix.time)},{fix.place.latitude},{fix.place.longitude}")
      :unreadable(number, damage) => {
        unreadable += 1
        io.print_error("line {number} rejected: {damage.message()}")
      }
    }
  })

  unreadable
}

fn main() -> u8 {
  options = cli.read<Options>("tidy-track") catch e { return cli.report(e) }
  unreadable = tidy(options) catch e {
    io.print_error(match e {
      fixes.BadHeader(header) => "tidy-track: can't use the header: {header.message}"
      io.Error(reason) => "tidy-track: {reason}"
    })

    return 2
  }

  if unreadable > 0 { 1 } else { 0 }
}
