// tidy-track [FILE]
//
// Reads a tracker's fixes as CSV, and writes the cleaned track to standard output as it goes.
// Rejected fixes and a summary go to standard error.
import cli
import io
import ./fixes
import ./jumps
import ./report
import ./rest
import ./track { Track }

// Cleans a mail carrier's track. Reads CSV with the columns time, lat and lon.
data Options {
  file: cli.FileOrDash?,            // the fixes, or standard input if left out
  radius: rest.Radius = 15,         // how many meters a parked tracker may wander
  min_stop: rest.MinStop = 10s,     // the shortest wait that counts as a stop
  max_speed: jumps.Speed = 120,     // a step that's faster than this many km/h is a jump
  lookahead: jumps.Lookahead = 30,  // how many later fixes help to judge each one
}

Options is cli.Cli {
  file as "FILE", radius as "--radius METERS", max_speed as "--max-speed KMH"
}

fn print_rejection(line: Int, reason: Str) { io.print_error("line {line} rejected: {reason}") }

fn print_settled(edit cleaned: Track, has_ended: Bool) {
  claim cleaned.has_ended == (old cleaned.has_ended or has_ended)

  while cleaned.next(has_ended) is some(event) {
    match event {
      :point(point, distance) => Console.print(report.row(point, distance))
      :rejected(fix, reason) => print_rejection(fix.line, reason.message)
    }
  }
}

// Returns how many rows were unreadable.
fn tidy(options: Options) -> Int {
  input = io.reader_or_stdin(options.file?.path())
  rule = rest.StopRule { radius: options.radius, min_stop: options.min_stop }
  var cleaned = Track.new(rule, options.max_speed, options.lookahead)
  var parser = fixes.Parser.new(), unreadable = 0
  Console.print(report.header)
  input.each_line(line => {
    invariant not cleaned.has_ended

    match parser.parse(line) else return {
      :fix(fix) => {
        cleaned.push(fix)
        print_settled(edit cleaned, has_ended: false)
      }
      :unreadable(number, damage) => {
        unreadable += 1
        print_rejection(number, damage.message())
      }
    }
  })

  print_settled(edit cleaned, has_ended: true)
  io.print_error(report.summary(cleaned, unreadable))
  unreadable
}

fn main() -> u8 {
  options = cli.read<Options>("tidy-track") catch e { return cli.report(e) }
  unreadable = tidy(options) catch e {
    io.print_error(match e {
      fixes.BadHeader(header) => "tidy-track: can't use the header: {header.message}"
      io.Error(reason) => "tidy-track: {reason}"
    })

    return 2
  }

  if unreadable > 0 { 1 } else { 0 }
}
