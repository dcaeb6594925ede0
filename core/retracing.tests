import random
import ./shapes { jittered, line, sampled }

// Whether the path doubles back after its first `skipped` units. The tolerance is 1.
fn doubles_back(points: [Point], skipped: F64 = 0.0) -> Bool {
  path = sampled(points, 0.5)
  Strides(path.samples, 1.0).doubles_back(path.span(path.sample_at(skipped), path.samples.size))
}

test "going out and back doubles back, even on the other side of the road" {
  expect doubles_back(line([(0, 0), (20, 0), (0, 0)]))
  expect doubles_back(line([(0, 0.8), (20, 0.8), (20, -0.8), (0, -0.8)]))
  expect not doubles_back(line([(0, 2), (20, 2), (20, -2), (0, -2)]))
}

test "the way back may be up to two tolerances from the way out" {
  expect doubles_back(line([(0, 0), (20, 0), (20, 1.8), (0, 1.8)]))
  expect not doubles_back(line([(0, 0), (20, 0), (20, 2.2), (0, 2.2)]))
}

fn stride_at(degrees: F64) -> Stride {
  angle = degrees.to_radians()
  Stride {
    end: 0,
    middle: Point { x: 0.0, y: 0.0 },
    heading: Point { x: angle.cos(), y: angle.sin() },
    length: 1.0,
  }
}

test "headings are opposed if they differ by more than 135°" {
  expect is_opposed(stride_at(20.0), stride_at(each(156.0, 200.0, 244.0)))
  expect not is_opposed(stride_at(20.0), stride_at(each(20.0, 154.0, 246.0)))
}

test "the way out may come just before the span" {
  expect doubles_back(line([(0, 0), (20, 0), (0, 0)]), skipped: 20.0)
}

test "ground from long before the span doesn't count" {
  expect not doubles_back(line([(0, 0), (100, 0), (0, 0)]), skipped: 180.0)
}

test "going round a loop twice isn't doubling back" {
  lap = line([(0, 0), (10, 0), (10, 10), (0, 10)])
  expect not doubles_back(lap + lap + lap)
}

test "a loop on a stem doubles back if it's mostly stem" {
  ring = line([(0, 0), (10, 0), (10, 10), (0, 10), (0, 0)])
  expect doubles_back(line([(-30, 0)]) + ring + line([(-30, 0)]))
  expect not doubles_back(line([(-10, 0)]) + ring + line([(-10, 0)]))

  // The ring is 40 round, so these stems are a little over and a little under half of the way.
  expect doubles_back(line([(-22, 0)]) + ring + line([(-22, 0)]))
  expect not doubles_back(line([(-16, 0)]) + ring + line([(-16, 0)]))
}

type Leg = Int where 0 <= it <= 100

// The span goes back along the road, leaves it for fresh ground, and ends by going out and back.
test "a span doubles back if half of it is on ground that's covered both ways" (
  back: Leg,
  fresh: Leg,
  spur: Leg,
) {
  (x, y) = (F64(200 - back), F64(fresh))
  points = line([(0, 0), (200, 0), (x, 0), (x, y + F64(spur)), (x, y)])
  both_ways = back + 2 * spur

  // Fresh ground counts as covered for up to two tolerances at each of its ends, which puts the two
  // out by 8, and a stride can add 2.
  if (both_ways - fresh).abs() > 10 {
    expect doubles_back(points, skipped: 200.0) == (both_ways > fresh)
  }
}

test "jitter within the tolerance isn't doubling back" (seed: u64) {
  var rng = random.new(seed), points = List<Point>()
  for step in 0..400 {
    points.push(jittered(Point { x: F64(step) * 0.1, y: 0.0 }, 0.35, edit rng))
  }

  expect not doubles_back(points)
}
