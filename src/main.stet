// tidy-track [FILE]
//
// Reads a tracker's fixes as CSV, and writes the cleaned track to standard output as it goes.
// With --spacing, it leaves out some of the travel. With --boxes, it writes a report on those
// mailboxes instead, at the end. Rejected fixes and a summary go to standard error.
import cli
import io
import ./boxes
import ./fixes { Parser }
import ./jumps
import ./outputs { Output, is_closed, is_following, print_round, row_count }
import ./report
import ./rest
import ./rounds { Round }
import ./spacing { Spacing, Thinner }
import ./steps
import ./track { Track }

// Cleans a mail carrier's track. Reads CSV with the columns time, lat and lon.
data Options {
  file: cli.FileOrDash?,  // the fixes, or standard input if left out
  radius: rest.Radius = 15,  // how many meters a parked tracker may wander
  min_stop: rest.MinStop = 10s,  // the shortest wait that counts as a stop
  max_speed: steps.Speed = 120,  // a step that's faster than this many km/h is a jump
  lookahead: jumps.Lookahead = 30,  // how many later fixes help to judge each one
  spacing: Spacing?,  // leave out travel that's less than this many meters from the last row
  boxes: cli.File?,  // report on these mailboxes instead: CSV with the columns box, lat and lon
  reach: rounds.Reach?,  // how many meters from a box the van may be, DEFAULT_REACH if left out
}
  where reach is none or boxes is not none, "--reach needs --boxes",
    spacing is none or boxes is none, "--spacing can't be used with --boxes"

// The field has no default of its own, since even `--reach 20` is refused without --boxes.
const default_reach: rounds.Reach = 20

Options is cli.Cli {
  file as "FILE",
  radius as "--radius METERS",
  max_speed as "--max-speed KMH",
  spacing as "--spacing METERS",
  boxes as "--boxes FILE",
  reach as "--reach METERS"
}

// The help is made from the comments on Options, which can't name a constant.
fn print_help(lines: [LogLine]) {
  meters = default_reach.text().without_trailing_zeros()
  for line in lines { Console.print("{line}".replace("DEFAULT_REACH", meters)) }
}

fn print_rejection(line: Int, reason: Str) { io.print_error("line {line} rejected: {reason}") }

fn print_warning(line: Int) {
  io.print_error("warning: the clock went back at line {line}, so part of the track may be missing")
}

fn print_summary(summary: report.Summary) { io.print_error(summary.text()) }

fn print_settled(edit cleaned: Track, edit output: Output, has_ended: Bool) {
  proved require is_following(output, output, cleaned) and not cleaned.has_ended
  proved require not is_closed(output)
  claim is_following(output, old output, cleaned) and not is_closed(output)

  // In the full track, each point is printed once, as it comes out.
  claim Console.print.calls.size == row_count(output, cleaned) - row_count(old output, old cleaned)
  claim before Console.print(text) {
    if old output is :thinned(_) {
      last Thinner.next returned some(row) and text == report.row(row.point, row.distance)
    } else {
      last Track.next returned some(:point(point, distance))
        and text == report.row(point, distance)
        and Console.print.calls.size == points_given() - 1
    }
  }

  // Each rejection is reported.
  claim print_rejection.calls.size == cleaned.tally.rejected - old cleaned.tally.rejected
  claim before print_rejection(line, reason) {
    last Track.next returned some(:rejected(fix, why))
      and line == fix.line
      and reason == why.message
  }

  claim cleaned.tally.pushed == old cleaned.tally.pushed
  claim cleaned.has_ended == (old cleaned.has_ended or has_ended)
  claim if has_ended {
    cleaned.tally.pushed == cleaned.tally.travel + cleaned.tally.in_stops + cleaned.tally.rejected
  }

  while cleaned.next(has_ended) is some(event) {
    invariant is_following(output, old output, cleaned) and not is_closed(output)
    invariant if output is :full { Console.print.calls.size == points_given() }
    invariant Console.print.calls.size
      == row_count(output, cleaned) - row_count(old output, old cleaned)

    match event {
      :point(point, distance) => output.add(point, distance)
      :rejected(fix, reason) => print_rejection(fix.line, reason.message)
    }
  }
}

spec fn points_given() -> Int {
  Track.next.calls.count(call => call.result is some(some(:point(_, _))))
}

spec fn rows_read() -> Int {
  Parser.parse.calls.count(call => call.result is some(some(_)))
}

spec fn unreadable_rows() -> Int {
  Parser.parse.calls.count(call => call.result is some(some(:unreadable(_, _))))
}

// What may have cost part of the track.
data Losses { unreadable: Int, has_clock_gone_back: Bool }

fn tidy(options: Options, edit output: Output) -> Losses {
  proved require if output is :report(fresh) { fresh.points.size == 0 }
  proved require if output is :thinned(fresh) {
    fresh.landmarks.points.size == 0 and not is_closed(output)
  }

  claim if succeeds {
    result.unreadable == unreadable_rows() and print_summary.calls.size == 1
  }

  claim if succeeds {
    print_warning.calls.size == if result.has_clock_gone_back { 1 } else { 0 }
  }

  claim before Track.push(_, fix) {
    last Parser.parse returned some(:fix(parsed)) and fix == parsed
  }

  // The summary comes after every line has been parsed. It counts each row once, and agrees with
  // the points and rejections that were printed.
  claim before print_summary(summary) {
    last io.Reader.read_line returned none
      and Parser.parse.calls.size == io.Reader.read_line.calls.size - 1
      and last report.summarize returned summary
      and summary.fixes == rows_read()
      and summary.fixes == summary.travel + summary.in_stops + summary.rejected
      and (old output is not :full
        or Console.print.calls.size == 1 + summary.travel + summary.stops)
      and print_rejection.calls.size == summary.rejected
  }

  // A report is all that's printed in the track's place, and it covers the whole cleaned track.
  claim if succeeds {
    print_round.calls.size == if old output is :report(_) { 1 } else { 0 }
  }

  claim before report.summarize(whole, _) {
    every print_round(finished) returned _ {
      is_following(:report(finished), old output, whole)
        and Console.print.calls.size == 1 + finished.entries.size + finished.unlisted.size
    }
  }

  // With a spacing, the whole cleaned track is thinned, and every row that's kept is printed.
  claim if succeeds and output is :thinned(thinner) {
    thinner.is_finished() and Console.print.calls.size == 1 + thinner.printed.size
  }

  claim every report.summarize(whole, _) returned _ { is_following(output, old output, whole) }

  var input = io.reader_or_stdin(options.file?.path())
  rule = rest.StopRule { radius: options.radius, min_stop: options.min_stop }
  var cleaned = Track.new(rule, options.max_speed, options.lookahead)
  var parser = Parser.new(), unreadable = 0
  output.begin()
  while input.read_line() is some(line) {
    invariant not cleaned.has_ended and not is_closed(output)
    invariant Parser.parse.calls.size == io.Reader.read_line.calls.size
    invariant cleaned.tally.pushed + unreadable == rows_read()
    invariant unreadable == unreadable_rows()
    invariant is_following(output, old output, cleaned)
    invariant Console.print.calls.size
      == if output is :report(_) { 0 } else { 1 + row_count(output, cleaned) }
    invariant print_rejection.calls.size == cleaned.tally.rejected + unreadable

    match parser.parse(line) else continue {
      :fix(fix) => {
        cleaned.push(fix)
        print_settled(edit cleaned, edit output, has_ended: false)
      }
      :unreadable(number, damage) => {
        unreadable += 1
        print_rejection(number, damage.message())
      }
    }
  }

  print_settled(edit cleaned, edit output, has_ended: true)
  output.finish()
  went_back_at = cleaned.watch.went_back_at
  if went_back_at is some(line) { print_warning(line) }
  print_summary(report.summarize(cleaned, unreadable))
  output.summarize()
  Losses { unreadable, has_clock_gone_back: went_back_at is not none }
}

data BadBoxes { file_name: Text, problem: boxes.BadList }

fn read_boxes(file: cli.File) -> List<boxes.Mailbox> {
  var input = io.reader(file.path()), lines = List<List<u8>>()
  while input.read_line() is some(line) { lines.push(line) }
  boxes.parse(lines) catch problem { fail BadBoxes { file_name: file.text(), problem } }
}

fn choose_output(options: Options) -> Output {
  if options.boxes is some(file) {
    :report(Round.new(read_boxes(file), options.reach else default_reach))
  } else if options.spacing is some(meters) {
    :thinned(Thinner.new(meters, options.radius, options.lookahead))
  } else {
    :full
  }
}

fn main() -> u8 {
  options = cli.read<Options>("tidy-track", prints_help: false) catch e {
    if e.reason is not :help { return cli.report(e) }
    print_help(e.help)
    return 0
  }

  var output = choose_output(options) catch e {
    io.print_error(match e {
      BadBoxes(bad) => "tidy-track: \"{bad.file_name}\": {bad.problem.message()}"
      io.Error(reason) => "tidy-track: {reason}"
    })

    return 2
  }

  losses = tidy(options, edit output) catch e {
    io.print_error(match e {
      fixes.BadHeader(header) => "tidy-track: can't use the header: {header.message}"
      io.Error(reason) => "tidy-track: {reason}"
    })

    return 2
  }

  if losses.unreadable > 0 or losses.has_clock_gone_back { 1 } else { 0 }
}
