// tidy-track [FILE]
//
// Reads a tracker's fixes as CSV, and writes the cleaned track to standard output as it goes.
import cli
import io
import time
import ./fixes
import ./jumps

// Cleans a mail carrier's track. Reads CSV with the columns time, lat and lon.
data Options {
  file: cli.FileOrDash?,            // the fixes, or standard input if left out
  max_speed: jumps.Speed = 120,     // a step that's faster than this many km/h is a jump
  lookahead: jumps.Lookahead = 30,  // how many later fixes help to judge each one
}

Options is cli.Cli { file as "FILE" }

fn print_ready(edit screen: jumps.Screen, has_ended: Bool) {
  while screen.next(has_ended) is some(verdict) {
    match verdict {
      :accepted(fix) =>
        Console.print("{time.Timestamp.of(fix.time)},{fix.place.latitude},{fix.place.longitude}")
      :rejected(fix, reason) => io.print_error("line {fix.line} rejected: {reason.message}")
    }
  }
}

// Returns how many rows were unreadable.
fn tidy(options: Options) -> Int {
  input = io.reader_or_stdin(options.file?.path())
  var parser = fixes.Parser.new()
  var screen = jumps.Screen.new(options.max_speed, options.lookahead)
  var unreadable = 0
  Console.print("time,lat,lon")
  input.each_line(line => {
    match parser.parse(line) else return {
      :fix(fix) => {
        screen.push(fix)
        print_ready(edit screen, has_ended: false)
      }
      :unreadable(number, damage) => {
        unreadable += 1
        io.print_error("line {number} rejected: {damage.message()}")
      }
    }
  })

  print_ready(edit screen, has_ended: true)
  unreadable
}

fn main() -> u8 {
  options = cli.read<Options>("tidy-track") catch e { return cli.report(e) }
  unreadable = tidy(options) catch e {
    io.print_error(match e {
      fixes.BadHeader(header) => "tidy-track: can't use the header: {header.message}"
      io.Error(reason) => "tidy-track: {reason}"
    })

    return 2
  }

  if unreadable > 0 { 1 } else { 0 }
}
