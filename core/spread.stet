// Tells at once whether any part of a path has two samples that are a given reach apart.

import ./plane { Point, distance }
import ./runs { spreads }

// A huddle is a row of samples, no two of which are the reach apart.
pub type Spread {
  pub readonly samples: [Point],
  pub readonly reach: F64,

  // For each sample, the start of the longest huddle that ends there.
  huddle_starts: List<Size>,
}
  claim @huddle_starts.size == @samples.size
  claim every end, start in @huddle_starts {
    start == 0 or spreads(@samples, start - 1, end, @reach)
  }

data Circle { center: Point, radius: F64 }

// A circle round each block of `width` samples.
data Level { width: Size, circles: List<Circle> } where width > 0

pub fn Spread.new(samples: [Point], reach: F64) -> Spread {
  claim identical(result.samples, samples) and identical(result.reach, reach)

  levels = levels_of(samples, reach)
  var huddle_starts = List<Size>(), start: Size = 0

  // Each of these holds all of the huddle so far. A sample near a center is then known to belong
  // without looking back, which could make a long wait take quadratic time.
  var circles = List<Circle>()
  for sample, point in samples {
    var belongs = false
    for edit circle in circles {
      gap = distance(circle.center, point)
      if gap + circle.radius < reach { belongs = true }
      circle.radius = max(circle.radius, gap)
    }

    if not belongs {
      (far, radius) = look_back(samples, levels, start, sample, reach)
      if far is some(earlier) {
        start = earlier + 1
        circles.clear()
      }

      circles.push(Circle { center: point, radius })
    }

    huddle_starts.push(start)
  }

  Spread { samples, reach, huddle_starts }
}

// Whether two of the samples `start..end` are at least the reach apart.
pub fn Spread.is_wide(self, start: Size, end: Size) -> Bool {
  require start < end <= @samples.size
  claim if result { spreads(@samples, start, end - 1, @reach) }

  start < @huddle_starts[end - 1]
}

// Returns the latest sample since `start` that's the reach from `sample`, if there is one, and a
// distance from `sample` that none after that one exceeds.
fn look_back(
  samples: [Point],
  levels: [Level],
  start: Size,
  sample: Size,
  reach: F64,
) -> (Size?, F64) {
  require sample < samples.size
  proved require every level in levels { level.circles.size == samples.size / level.width }
  claim if result.0 is some(far) {
    far <= sample and distance(samples[far], samples[sample]) >= reach
  }

  point = samples[sample]
  var end: Int = sample, widest = 0.0, radius = 0.0
  while end > start {
    gap = distance(samples[end - 1], point)
    if gap >= reach { return (end - 1, radius) }
    widest = max(widest, gap)

    // A block is only skipped if it's well inside the reach, so that the radius stays of some use.
    var step = 1, bound = gap
    for level in levels {
      if end % level.width != 0 { break }
      circle = level.circles[end / level.width - 1]
      rim = distance(circle.center, point) + circle.radius
      if not (rim < widest / 2.0 + reach / 2.0) { break }
      (step, bound) = (level.width, rim)
    }

    radius = max(radius, bound)
    end -= step
  }

  (none, radius)
}

// Returns ever wider blocks, for as long as any is small enough to be skipped.
fn levels_of(samples: [Point], reach: F64) -> List<Level> {
  claim every level in result { level.circles.size == samples.size / level.width }

  var levels = List<Level>(), width: Size = 4
  while width <= samples.size {
    circles = List.filled_by(
      samples.size / width,
      at => circle_round(samples[at * width..(at + 1) * width]),
    )
    if not circles.any(circle => circle.radius < reach) { break }
    levels.push(Level { width, circles })
    width *= 4
  }

  levels
}

fn circle_round(points: [Point]) -> Circle {
  var center = Point { x: 0.0, y: 0.0 }, radius = 0.0
  for point in points { center += point / F64(points.size) }
  for point in points { radius = max(radius, distance(center, point)) }
  Circle { center, radius }
}
