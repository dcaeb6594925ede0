// Helpers that the tests share for drawing paths.

import ./plane { Point }
import ./sampling { SampledPath, resample }

pub fn line(corners: [(F64, F64)]) -> List<Point> { corners.map(((x, y)) => Point { x, y }) }

// A path along the x axis, by the places where it turns.
pub fn on_axis(turns: [F64]) -> List<Point> { turns.map(x => Point { x, y: 0.0 }) }

pub fn sampled(points: [Point], spacing: F64) -> SampledPath {
  resample(points, spacing, 1_000_000) catch e { panic("a test's path was refused: {e}") }
}

// A generated path stays on a small lattice, so that two of them often meet, overlap and reverse.
pub type Coordinate = Int where 0 <= it <= 3
pub type Walk = List<(Coordinate, Coordinate)> where 1 <= it.size <= 7

pub fn walked(walk: [(Coordinate, Coordinate)], cell: F64) -> List<Point> {
  walk.map(((x, y)) => Point { x: F64(x) * cell, y: F64(y) * cell })
}
