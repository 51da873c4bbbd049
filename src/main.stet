// tidy-track [FILE]
//
// Reads a tracker's fixes as CSV, and writes the cleaned track to standard output as it goes.
// Rejected fixes and a summary go to standard error.
import cli
import io
import ./fixes { Parser }
import ./jumps
import ./report
import ./rest
import ./track { Track }

// Cleans a mail carrier's track. Reads CSV with the columns time, lat and lon.
data Options {
  file: cli.FileOrDash?,            // the fixes, or standard input if left out
  radius: rest.Radius = 15,         // how many meters a parked tracker may wander
  min_stop: rest.MinStop = 10s,     // the shortest wait that counts as a stop
  max_speed: jumps.Speed = 120,     // a step that's faster than this many km/h is a jump
  lookahead: jumps.Lookahead = 30,  // how many later fixes help to judge each one
}

Options is cli.Cli {
  file as "FILE", radius as "--radius METERS", max_speed as "--max-speed KMH"
}

fn print_rejection(line: Int, reason: Str) { io.print_error("line {line} rejected: {reason}") }

fn print_warning(line: Int) {
  io.print_error("warning: the clock went back at line {line}, so part of the track may be missing")
}

fn print_summary(summary: report.Summary) { io.print_error(summary.text()) }

fn print_settled(edit cleaned: Track, has_ended: Bool) {
  // Each point is printed once, as it comes out.
  claim Console.print.calls.size == cleaned.points.size - old cleaned.points.size
  claim before Console.print(text) {
    last Track.next returned some(:point(point, distance))
      and text == report.row(point, distance)
      and Console.print.calls.size == points_given() - 1
  }

  // Each rejection is reported.
  claim print_rejection.calls.size == cleaned.tally.rejected - old cleaned.tally.rejected
  claim before print_rejection(line, reason) {
    last Track.next returned some(:rejected(fix, why))
      and line == fix.line
      and reason == why.message
  }

  claim cleaned.tally.pushed == old cleaned.tally.pushed
  claim cleaned.has_ended == (old cleaned.has_ended or has_ended)
  claim if has_ended {
    cleaned.tally.pushed == cleaned.tally.travel + cleaned.tally.in_stops + cleaned.tally.rejected
  }

  while cleaned.next(has_ended) is some(event) {
    invariant Console.print.calls.size == points_given()
    invariant Console.print.calls.size == cleaned.points.size - old cleaned.points.size
    invariant print_rejection.calls.size == cleaned.tally.rejected - old cleaned.tally.rejected

    match event {
      :point(point, distance) => Console.print(report.row(point, distance))
      :rejected(fix, reason) => print_rejection(fix.line, reason.message)
    }
  }
}

spec fn points_given() -> Int {
  Track.next.calls.count(call => call.result is some(some(:point(_, _))))
}

spec fn rows_read() -> Int {
  Parser.parse.calls.count(call => call.result is some(some(_)))
}

spec fn unreadable_rows() -> Int {
  Parser.parse.calls.count(call => call.result is some(some(:unreadable(_, _))))
}

// What may have cost part of the track.
data Losses { unreadable: Int, has_clock_gone_back: Bool }

fn tidy(options: Options) -> Losses {
  claim if succeeds {
    result.unreadable == unreadable_rows() and print_summary.calls.size == 1
  }

  claim if succeeds {
    print_warning.calls.size == if result.has_clock_gone_back { 1 } else { 0 }
  }

  claim before Track.push(_, fix) {
    last Parser.parse returned some(:fix(parsed)) and fix == parsed
  }

  // The summary comes after every line has been parsed. It counts each row once, and agrees with
  // the points and rejections that were printed.
  claim before print_summary(summary) {
    last io.Reader.read_line returned none
      and Parser.parse.calls.size == io.Reader.read_line.calls.size - 1
      and last report.summarize returned summary
      and summary.fixes == rows_read()
      and summary.fixes == summary.travel + summary.in_stops + summary.rejected
      and Console.print.calls.size == 1 + summary.travel + summary.stops
      and print_rejection.calls.size == summary.rejected
  }

  var input = io.reader_or_stdin(options.file?.path())
  rule = rest.StopRule { radius: options.radius, min_stop: options.min_stop }
  var cleaned = Track.new(rule, options.max_speed, options.lookahead)
  var parser = Parser.new(), unreadable = 0
  Console.print(report.header)
  while input.read_line() is some(line) {
    invariant not cleaned.has_ended
    invariant Parser.parse.calls.size == io.Reader.read_line.calls.size
    invariant cleaned.tally.pushed + unreadable == rows_read()
    invariant unreadable == unreadable_rows()
    invariant Console.print.calls.size == 1 + cleaned.points.size
    invariant print_rejection.calls.size == cleaned.tally.rejected + unreadable

    match parser.parse(line) else continue {
      :fix(fix) => {
        cleaned.push(fix)
        print_settled(edit cleaned, has_ended: false)
      }
      :unreadable(number, damage) => {
        unreadable += 1
        print_rejection(number, damage.message())
      }
    }
  }

  print_settled(edit cleaned, has_ended: true)
  went_back_at = cleaned.watch.went_back_at
  if went_back_at is some(line) { print_warning(line) }
  print_summary(report.summarize(cleaned, unreadable))
  Losses { unreadable, has_clock_gone_back: went_back_at is not none }
}

fn main() -> u8 {
  options = cli.read<Options>("tidy-track") catch e { return cli.report(e) }
  losses = tidy(options) catch e {
    io.print_error(match e {
      fixes.BadHeader(header) => "tidy-track: can't use the header: {header.message}"
      io.Error(reason) => "tidy-track: {reason}"
    })

    return 2
  }

  if losses.unreadable > 0 or losses.has_clock_gone_back { 1 } else { 0 }
}
