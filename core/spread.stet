// Tells at once whether any part of a path has two samples that are a given reach apart.

import ./plane { Point, distance }
import ./runs { spreads }
import ./sampling { SampledPath }

// A huddle is a row of samples, no two of which are the reach apart.
pub type Spread {
  pub readonly samples: [Point],
  pub readonly reach: F64,

  // For each sample, the start of the longest huddle that ends there.
  huddle_starts: List<Size>,
}
  claim @huddle_starts.size == @samples.size
  claim every end, start in @huddle_starts {
    start == 0 or spreads(@samples, start - 1, end, @reach)
  }

// It holds all of the huddle so far. A sample near its center is then known to belong without being
// compared with the rest, which would make a long wait take quadratic time.
data Circle { center: Point, radius: F64 }

pub fn Spread.new(path: SampledPath, reach: F64) -> Spread {
  claim identical(result.samples, path.samples[..]) and identical(result.reach, reach)

  var huddle_starts = List<Size>(), start: Size = 0, circles = List<Circle>()
  for sample, point in path.samples {
    var belongs = false
    for edit circle in circles {
      gap = distance(circle.center, point)
      if gap + circle.radius < reach { belongs = true }
      circle.radius = max(circle.radius, gap)
    }

    if not belongs {
      (far, radius) = look_back(path, start, sample, reach)
      if far is some(earlier) {
        start = earlier + 1
        circles.clear()
      }

      circles.push(Circle { center: point, radius })
    }

    huddle_starts.push(start)
  }

  Spread { samples: path.samples, reach, huddle_starts }
}

// Whether two of the samples `start..end` are at least the reach apart.
pub fn Spread.is_wide(self, start: Size, end: Size) -> Bool {
  require start < end <= @samples.size
  claim if result { spreads(@samples, start, end - 1, @reach) }

  start < @huddle_starts[end - 1]
}

// Returns the latest sample since `start` that's the reach from `sample`, if there is one, and a
// distance from `sample` that none after that one exceeds.
fn look_back(path: SampledPath, start: Size, sample: Size, reach: F64) -> (Size?, F64) {
  require sample < path.samples.size
  claim if result.0 is some(far) {
    far <= sample and distance(path.samples[far], path.samples[sample]) >= reach
  }

  var earlier: Int = sample, radius = 0.0
  while earlier >= start {
    gap = distance(path.samples[earlier], path.samples[sample])
    if gap >= reach { return (earlier, radius) }

    // A step adds at most a spacing to the gap, so this many can only get halfway to the reach.
    skipped = ((reach - gap) / 2.0 / path.spacing).floor().to_int_clamped(0, earlier - start)
    radius = max(radius, gap + F64(skipped) * path.spacing)
    earlier -= skipped + 1
  }

  (none, radius)
}
