// Where the cleaned track's points go. Every output has the same four stages:
//
//               begin    add                           finish                  summarize
//     full      header   prints the point
//     thinned   header   prints the rows now settled   prints the other rows
//     report             notes the point               prints the report       counts the boxes
import io
import ./geo { Meters }
import ./points { Point }
import ./report
import ./rounds { Round }
import ./spacing { Thinner }
import ./track { Track, millimeters_along }

pub type Output = full | thinned(Thinner) | report(Round)

// Comes before the first fix is read.
pub fn Output.begin(self) {
  match self {
    :full | :thinned(_) => Console.print(report.header)
    :report(_) => {}
  }
}

// Takes the track's next point, with the running distance up to it.
pub fn Output.add(edit self, point: Point, distance: Meters) {
  proved require if self is :thinned(thinner) {
    not is_closed(self) and distance.units == millimeters_along(thinner.landmarks.points + [point])
  }

  proved require if self is :report(round) {
    distance.units == millimeters_along(round.points + [point])
  }

  match edit self {
    :full => Console.print(report.row(point, distance))
    :thinned(thinner) => {
      thinner.push(point, distance)
      print_thinned(edit thinner, has_ended: false)
    }
    :report(round) => round.add(point, distance)
  }
}

// Comes after the track's last point.
pub fn Output.finish(edit self) {
  match edit self {
    :full => {}
    :thinned(thinner) => print_thinned(edit thinner, has_ended: true)
    :report(round) => print_round(round)
  }
}

// Comes after the track's own summary, on standard error.
pub fn Output.summarize(self) {
  match self {
    :full | :thinned(_) => {}
    :report(round) => io.print_error(report.boxes_summary(round))
  }
}

fn print_thinned(edit thinner: Thinner, has_ended: Bool) {
  // Each row that's kept is printed once, as it comes out.
  claim Console.print.calls.size == thinner.printed.size - old thinner.printed.size
  claim before Console.print(text) {
    last Thinner.next returned some(row)
      and text == report.row(row.point, row.distance)
      and Console.print.calls.size == Thinner.next.calls.size - 1
  }

  claim thinner.landmarks.has_ended == (old thinner.landmarks.has_ended or has_ended)
  claim if has_ended { thinner.is_finished() }

  while thinner.next(has_ended) is some(row) { Console.print(report.row(row.point, row.distance)) }
}

pub fn print_round(round: Round) {
  // After the header, each box has one row, and then each unlisted stop has.
  claim Console.print.calls.size == 1 + round.entries.size + round.unlisted.size
  claim before Console.print(text) {
    at = Console.print.calls.size - 1
    text
      == if at < 0 {
        report.boxes_header
      } else if at < round.entries.size {
        report.box_row(round.entries[at])
      } else {
        report.unlisted_row(round.unlisted[at - round.entries.size])
      }
  }

  Console.print(report.boxes_header)
  for entry in round.entries { Console.print(report.box_row(entry)) }
  for stop in round.unlisted { Console.print(report.unlisted_row(stop)) }
}

// Whether `output` still has the options that it had at the start, and just the track's points.
pub spec fn is_following(output: Output, start: Output, cleaned: Track) -> Bool {
  match start {
    :full => output is :full
    :thinned(first) => output is :thinned(now)
      and now.spacing == first.spacing
      and now.landmarks.radius == first.landmarks.radius
      and now.landmarks.points == cleaned.points
    :report(first) => output is :report(now)
      and now.boxes == first.boxes
      and now.reach == first.reach
      and now.points == cleaned.points
  }
}

pub spec fn is_closed(output: Output) -> Bool {
  output is :thinned(thinner) and thinner.landmarks.has_ended
}

// How many of the track's rows have been printed.
pub spec fn row_count(output: Output, cleaned: Track) -> Int {
  match output {
    :full => cleaned.points.size
    :thinned(thinner) => thinner.printed.size
    :report(_) => 0
  }
}
