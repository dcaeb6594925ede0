// Draws paths for the scripts, and times their work.

import partways { Point }

// Timings are tried this many times, since the machine may be busy.
pub const tries = 3

// Returns the shortest time that any try takes. Each is given its number.
pub fn best_time<E>(work: fn(Int) fails E) -> Duration fails E {
  var best = 24h
  for round in 0..tries {
    start = Clock.monotonic()
    work(round)
    best = min(best, Clock.monotonic() - start)
  }

  best
}

pub fn point(x: F64, y: F64) -> Point { Point { x, y } }

// A straight road along the x axis.
pub fn road(length: F64) -> List<Point> { [point(0.0, 0.0), point(length, 0.0)] }

// Laps of a square, counterclockwise from its lower left corner at (0, 0).
pub fn laps(count: Size, side: F64 = 25.0) -> List<Point> {
  corners = [point(0.0, 0.0), point(side, 0.0), point(side, side), point(0.0, side)]
  List.filled_by(4 * count + 1, at => corners[at % 4])
}
