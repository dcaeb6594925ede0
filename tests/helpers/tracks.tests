// Draws paths that go round laps.

import math { tau }
import partways { Point }
import ../../core/shapes { line }

// Whole laps of a square, counterclockwise from its lower left corner at (0, 0).
pub fn square_laps(count: Size, side: F64 = 100.0) -> List<Point> {
  square(0, 4 * count, side: side)
}

// A square lap's corners, numbered on from lap to lap, so `square(0, 8)` is two laps of 400.
pub fn square(from: Size, to: Size, wide_by: F64 = 0.0, side: F64 = 100.0) -> List<Point> {
  (low, high) = (-wide_by, side + wide_by)
  corners = line([(low, low), (high, low), (high, high), (low, high)])
  List.filled_by(to - from + 1, at => corners[(from + at) % 4])
}

// The length of a Track's lap.
pub const lap = 1000

pub type Track = road | circle | there_and_back

pub fn Track.place(self, progress: Int) -> Point {
  round = progress % lap
  angle = tau * F64(round) / F64(lap)
  match self {
    :road => Point { x: F64(progress), y: 0.0 }
    :circle => Point { x: angle.cos(), y: angle.sin() } * (F64(lap) / tau)
    :there_and_back => Point { x: F64(min(round, lap - round)), y: 0.0 }
  }
}

// Goes along the track from its start to each of the stops in turn, forward or back.
pub fn Track.journey(self, stops: [Int]) -> List<Point> {
  var points: List<Point> = [@place(0)], progress = 0
  for stop in stops {
    while progress != stop {
      progress += (stop - progress).sign()
      points.push(@place(progress))
    }
  }

  points
}
