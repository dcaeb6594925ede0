// Compares a planned run with what the runner's watch recorded, and finds the route's landmarks in
// the recording. Lengths are in meters.

import partways { Point, Settings, Span }

const planned = [(0, 0), (1000, 0), (1000, 600), (1800, 600)]

const round_roadworks: List<(Int, Int)> = [(2, -1), (200, 3), (203, 80), (398, 82), (400, -2)]
const back_for_a_glove: List<(Int, Int)> = [(700, 2), (620, -1), (850, 1)]
const across_the_corner: List<(Int, Int)> = [(1001, 200), (998, 602), (1400, 597), (1799, 601)]
const recorded = round_roadworks + back_for_a_glove + across_the_corner

const landmarks = [
  ("bridge", 300.0),
  ("water stop", 500.0),
  ("old oak", 1000.0),
  ("finish", 2400.0),
]

fn points(corners: [(Int, Int)]) -> List<Point> {
  corners.map(((x, y)) => Point { x: F64(x), y: F64(y) })
}

fn meters(length: F64) -> Text { "{length.to_fixed(0)} m" }

fn describe(span: Span) -> Text { "{meters(span.length())} from {meters(span.from)}" }

fn main() {
  settings = Settings { tolerance: 10.0, spacing: 2.0 }
  comparison = partways.compare(points(planned), points(recorded), settings)
  for stretch in comparison.stretches {
    kind = stretch.kind.name.pad_end(15)
    Console.print(
      "{kind}planned {describe(stretch.first).pad_end(20)}ran {describe(stretch.second)}"
    )
  }

  Console.print("")
  for (name, along) in landmarks {
    outcome = match comparison.transfer(along) {
      :carried(distance) => "passed after {meters(distance)}"
      :displaced(stretch) => "missed on a {stretch.kind.name}"
    }

    Console.print("{name} at {meters(along)}: {outcome}")
  }
}
