// Helpers that the tests share for drawing paths.

import random { Rng }
import ./plane { Point }
import ./sampling { SampledPath, resample }

pub fn line(corners: [(F64, F64)]) -> List<Point> { corners.map(((x, y)) => Point { x, y }) }

// A path along the x axis, by the places where it turns.
pub fn on_axis(turns: [F64]) -> List<Point> { turns.map(x => Point { x, y: 0.0 }) }

pub fn sampled(points: [Point], spacing: F64) -> SampledPath {
  resample(points, spacing, 1_000_000) catch e { panic("a test's path was refused: {e}") }
}

// Moves a point at random, by up to `error` along both axes.
pub fn jittered(point: Point, error: F64, edit rng: Rng) -> Point {
  point + Point { x: rng.float() - 0.5, y: rng.float() - 0.5 } * (2.0 * error)
}

// How far along a path each of its points is. This uses nothing of the package's, so that a slow
// model can rely on it.
pub fn distances_along(points: [Point]) -> List<F64> {
  var distances: List<F64> = [0.0]
  for at in 1..points.size {
    distances.push(distances[at - 1] + gap(points[at - 1], points[at]))
  }

  distances
}

pub fn gap(a: Point, b: Point) -> F64 { (a.x - b.x).hypot(a.y - b.y) }

// A generated path stays on a small lattice, so that two of them often meet, overlap and reverse.
pub type Coordinate = Int where 0 <= it <= 3
pub type Walk = List<(Coordinate, Coordinate)> where 1 <= it.size <= 7

pub fn walked(walk: [(Coordinate, Coordinate)], cell: F64) -> List<Point> {
  walk.map(((x, y)) => Point { x: F64(x) * cell, y: F64(y) * cell })
}
