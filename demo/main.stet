// Compares a planned run with what the runner's watch recorded, and finds the route's landmarks in
// the recording. Its coverage then shows what was really left out. Lengths are in meters.

import partways { Coverage, Point, Settings, Span }

const round_the_lake: List<(Int, Int)> = [(2000, 700), (2200, 600), (2000, 500), (1800, 600)]
const planned = [(0, 0), (1000, 0), (1000, 600), (1800, 600)] + round_the_lake + [(1800, 800)]

const round_roadworks: List<(Int, Int)> = [(2, -1), (200, 3), (203, 80), (398, 82), (400, -2)]
const back_for_a_glove: List<(Int, Int)> = [(700, 2), (620, -1), (850, 1)]
const across_the_corner: List<(Int, Int)> = [(1001, 200), (998, 602), (1400, 597), (1799, 601)]
const lake_the_wrong_way: List<(Int, Int)> = [(2001, 498), (2198, 601), (1999, 702), (1801, 602)]

const recorded =
  round_roadworks + back_for_a_glove + across_the_corner + lake_the_wrong_way + [(1799, 801)]

const landmarks = [
  ("bridge", 300.0),
  ("water stop", 500.0),
  ("old oak", 1000.0),
  ("boathouse", 2600.0),
  ("finish", 3494.0),
]

// How far along the recording each was taken.
const photos = [400.0, 2000.0, 2800.0]

fn points(corners: [(Int, Int)]) -> List<Point> {
  corners.map(((x, y)) => Point { x: F64(x), y: F64(y) })
}

fn meters(length: F64) -> Text { "{length.to_fixed(0)} m" }

fn describe(span: Span) -> Text { "{meters(span.length())} from {meters(span.from)}" }

fn print_spans(label: Str, first: Span, second: Span) {
  Console.print("{label.pad_end(15)}planned {describe(first).pad_end(20)}ran {describe(second)}")
}

fn main() {
  settings = Settings { tolerance: 10.0, spacing: 2.0 }
  comparison = partways.compare(points(planned), points(recorded), settings)
  for stretch in comparison.stretches {
    print_spans(stretch.kind.name, stretch.first, stretch.second)
  }

  Console.print("")
  for (name, along) in landmarks {
    outcome = match comparison.transfer(along) {
      :carried(distance) => "passed after {meters(distance)}"
      :displaced(stretch) => "displaced by a {stretch.kind.name}"
    }

    Console.print("{name} at {meters(along)}: {outcome}")
  }

  print_coverage(comparison.coverage())
}

fn print_coverage(coverage: Coverage) {
  Console.print("")
  for stretch in coverage.moved {
    print_spans(stretch.direction.name, stretch.first, stretch.second)
  }

  for span in coverage.missed { Console.print("missed         {describe(span)}") }
  for span in coverage.extra { Console.print("extra          {describe(span)}") }

  totals = coverage.totals(:first)
  covered = totals.shared + totals.same_way + totals.reversed
  Console.print("covered {meters(covered)} of the plan, and missed {meters(totals.unmatched)}")

  Console.print("")
  for along in photos {
    place = match coverage.locate(:second, along) {
      :carried(distance) => "at {meters(distance)} of the plan"
      :moved(distance, stretch) => "at {meters(distance)} of the plan, {stretch.direction.name}"
      :unmatched(span) => "on an extra {describe(span)}"
    }

    Console.print("photo after {meters(along)}: {place}")
  }
}
