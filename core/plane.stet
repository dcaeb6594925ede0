// Points in a plane, in whatever unit the caller uses.

import vectors { Vec2 }

pub type Point = Vec2<F64>

// This uses hypot, since squaring would make a tiny gap 0 and a huge one infinite. Proofs
// can't see into hypot, so `abs` is there to show them that it's never negative.
pub fn distance(a: Point, b: Point) -> F64 {
  claim not (result < 0.0)

  (a.x - b.x).hypot(a.y - b.y).abs()
}

expect distance(Point { x: 1.0, y: 1.0 }, Point { x: 4.0, y: -3.0 }) == 5.0
expect distance(Point { x: 0.0, y: 0.0 }, Point { x: 1e-200, y: 0.0 }) == 1e-200
expect distance(Point { x: 0.0, y: 0.0 }, Point { x: 0.0, y: 1e200 }) == 1e200
