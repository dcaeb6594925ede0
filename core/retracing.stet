// Tells whether part of a path turns round and goes back the way that it came.

import ./grid { Grid }
import ./plane { Point, distance }
import ./sampling { Span }

// Two headings are opposed if they're more than 135° apart. This is the cosine of that angle.
const opposed = -0.7071

// A path, in straight moves of at least a tolerance. Headings from one sample to the next would
// point every which way where a recording jitters, and a stride passes over that.
pub type Strides { strides: List<Stride>, tolerance: F64 } where tolerance > 0.0

// `end` is the sample that the stride leads to, and `heading` has a length of 1.
data Stride { end: Size, middle: Point, heading: Point }

pub fn Strides.new(samples: [Point], tolerance: F64) -> Strides {
  require samples.size > 0, tolerance > 0.0

  var strides = List<Stride>(), from = samples[0]
  for end, to in samples {
    length = distance(from, to)
    if length < tolerance { continue }
    strides.push(Stride { end, middle: from.mix(to, 0.5), heading: (to - from) / length })
    from = to
  }

  Strides { strides, tolerance }
}

// Whether at least half of the span is spent going out and back. One way of such a trip is enough
// to recognize it, so that's when a quarter of the span's strides retrace earlier ones.
pub fn Strides.doubles_back(self, span: Span) -> Bool {
  start = @strides.partition_point(stride => stride.end < span.start)
  count = @strides[start..].partition_point(stride => stride.end < span.end)

  // A span can only go back about as far as it is long. Ground from before that was covered on some
  // other visit, as when a route comes home by the road that it left on.
  lead_in = min(start, count + 2)
  recent = @strides[start - lead_in..start + count]
  middles = recent.map(stride => stride.middle)

  // Two passes along one line may each be off by a tolerance, on opposite sides.
  grid = Grid(middles, 2.0 * @tolerance)
  var retraced = 0
  for at in lead_in..recent.size {
    stride = recent[at]
    if grid.near(stride.middle).any(other => other < at and is_opposed(stride, recent[other])) {
      retraced += 1
    }
  }

  retraced > 0 and 4 * retraced >= count
}

fn is_opposed(a: Stride, b: Stride) -> Bool { a.heading.dot(b.heading) < opposed }
