// Tells whether part of a path turns round and goes back the way that it came.

import ./grid { Grid }
import ./plane { Point, distance }
import ./sampling { Span }

// Two headings are opposed if they're more than 135° apart. This is the cosine of that angle.
const opposed = -0.7071

// A path, in straight moves of at least a tolerance. Headings from one sample to the next would
// point every which way where a recording jitters, and a stride passes over that.
pub type Strides { strides: List<Stride>, tolerance: F64 } where tolerance > 0.0

// `end` is the sample that the stride leads to, and `heading` has a length of 1.
data Stride { end: Size, middle: Point, heading: Point, length: F64 }

pub fn Strides.new(samples: [Point], tolerance: F64) -> Strides {
  require samples.size > 0, tolerance > 0.0

  var strides = List<Stride>(), from = samples[0]
  for end, to in samples {
    length = distance(from, to)
    if length < tolerance { continue }
    strides.push(Stride { end, middle: from.mix(to, 0.5), heading: (to - from) / length, length })
    from = to
  }

  Strides { strides, tolerance }
}

// Whether at least half of the span is spent going out and back. A stride counts if another goes
// over its ground the other way, in the span or just before it.
pub fn Strides.doubles_back(self, span: Span) -> Bool {
  start = @strides.partition_point(stride => stride.end < span.start)
  count = @strides[start..].partition_point(stride => stride.end < span.end)

  // A span can only go back about as far as it is long. Ground from before that was covered on some
  // other visit, as when a route comes home by the road that it left on.
  lead_in = min(start, count + 2)
  recent = @strides[start - lead_in..start + count]

  // One stride stands for all that are like it. Otherwise each lap of a track would be compared
  // with every other.
  var seen = Set<(Int, Int, Int, Int)>(), distinct = List<Stride>()
  for stride in recent {
    if seen.add(@likeness(stride, recent[0].middle)) { distinct.push(stride) }
  }

  middles = distinct.map(stride => stride.middle)

  // Two passes along one line may each be off by a tolerance, on opposite sides.
  grid = Grid(middles, 2.0 * @tolerance)
  own = recent[lead_in..]
  retraced = own.filter(stride => {
    grid.near(stride.middle).any(other => is_opposed(stride, distinct[other]))
  })

  retraced.size > 0 and length_of(retraced) >= length_of(own) / 2.0
}

fn length_of(strides: [Stride]) -> F64 { strides.sum(stride => stride.length) }

// Strides are alike if they're in the same place to a quarter of a tolerance, and have the same
// heading to within 20°.
fn Strides.likeness(self, stride: Stride, origin: Point) -> (Int, Int, Int, Int) {
  place = (stride.middle - origin) / @tolerance
  (quarters(place.x), quarters(place.y), quarters(stride.heading.x), quarters(stride.heading.y))
}

fn quarters(number: F64) -> Int { (4.0 * number).floor().to_int_clamped() }

fn is_opposed(a: Stride, b: Stride) -> Bool { a.heading.dot(b.heading) < opposed }

fn is_aligned(a: Stride, b: Stride) -> Bool { a.heading.dot(b.heading) > -opposed }

// How far a path goes along a route in each direction, and whether it ever leaves it. Going back
// where the route itself does counts as `forward`, and `both_ways` is the part on such ground.
pub data Travel {
  forward: F64 = 0.0,
  backward: F64 = 0.0,
  both_ways: F64 = 0.0,
  strays: Bool = false,
}

pub fn Strides.along(self, route: Strides) -> Travel {
  middles = route.strides.map(stride => stride.middle)
  grid = Grid(middles, 2.0 * @tolerance)
  var travel = Travel {}
  for stride in @strides {
    near = grid.near(stride.middle)
    is_forward = near.any(other => is_aligned(stride, route.strides[other]))
    is_backward = near.any(other => is_opposed(stride, route.strides[other]))
    if is_forward { travel.forward += stride.length }
    if is_backward and is_forward { travel.both_ways += stride.length }
    if is_backward and not is_forward { travel.backward += stride.length }
    if near.is_empty() { travel.strays = true }
  }

  travel
}

// Returns the sample at which a path is back at `place`, if it goes away after the sample `from`.
// The grid has the path's samples and the tolerance, so this doesn't read the way in between.
pub fn way_back(path: Grid, from: Size, place: Point) -> Size? {
  require from <= path.points.size
  claim if result is some(sample) { from <= sample < path.points.size }

  samples = path.points
  gone = from + try samples[from..].find_where(point => distance(point, place) > 2.0 * path.radius)
  back = try path.near(place).first_where(sample => sample > gone)
  back + try closest_pass(samples[back..], place, path.radius)
}

// Returns the sample at which a path next passes `place`, by any way, once it has gone away after
// the sample `from`.
pub fn next_pass(samples: [Point], from: Size, place: Point, tolerance: F64) -> Size? {
  require from < samples.size
  claim if result is some(sample) { from < sample < samples.size }

  gone = from + try samples[from..].find_where(point => distance(point, place) > 2.0 * tolerance)
  back = gone + 1 + try samples[gone + 1..].find_where(point => distance(point, place) <= tolerance)
  back + try closest_pass(samples[back..], place, tolerance)
}

// Returns the closest sample of the visit to `place` that begins with the first of these.
pub fn closest_pass(samples: [Point], place: Point, tolerance: F64) -> Size? {
  claim if result is some(sample) { sample < samples.size }

  // Beside a turn, one visit passes the place twice. The first pass counts unless it's much wider.
  gaps = staying_near(samples, place, 2.0 * tolerance).map(point => distance(point, place))
  least = try gaps.min()
  nearing = try gaps.find_where(gap => gap <= least + tolerance / 2.0)
  pass = staying_near(samples[nearing..], samples[nearing], tolerance)
  nearing + try pass.find_min_by(point => distance(point, place))
}

// Returns the samples before the first one that's out of range.
fn staying_near(samples: [Point], center: Point, range: F64) -> [Point] {
  samples[..samples.find_where(point => distance(point, center) > range) else samples.size]
}

// Whether a path comes back the way that it went. This walks inward from both ends. The way out
// leads, and the way back follows to stay within two tolerances.
pub fn is_out_and_back(samples: [Point], tolerance: F64) -> Bool {
  apart = 2.0 * tolerance
  var out = 0, back = samples.size - 1
  while out < back {
    decreases back - out

    gap = distance(samples[out], samples[back])
    if gap > 2.0 * apart { return false }
    if gap <= apart { out += 1 } else { back -= 1 }
  }

  true
}

// Whether a path is on its own earlier ground just before a sample, and isn't `steps` samples
// later.
pub fn leaves_old_ground(path: Grid, sample: Size, steps: Size) -> Bool {
  is_old_ground(path, sample - steps / 2, steps) and not is_old_ground(path, sample + steps, steps)
}

fn is_old_ground(path: Grid, sample: Int, steps: Size) -> Bool {
  point = path.points.get(sample) else return false
  path.near(point).any(earlier => earlier + steps < sample)
}
