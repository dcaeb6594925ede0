import ./shapes { Coordinate, Walk, line, on_axis, sampled, walked }

test "samples fall at multiples of the spacing, around corners, and at the end" {
  path = sampled(line([(0, 0), (3, 0), (3, 4)]), 2.0)
  expect path.length == 7.0
  expect path.samples == line([(0, 0), (2, 0), (3, 1), (3, 3), (3, 4)])
  expect path.distance_of(3) == 6.0 and path.distance_of(4) == 7.0
}

test "repeated points add nothing" {
  path = sampled(line([(0, 0), (0, 0), (2, 0), (2, 0), (4, 0), (4, 0)]), 2.0)
  expect path.samples == line([(0, 0), (2, 0), (4, 0)])
}

test "a single point is a path with one sample" {
  path = sampled(line([(5, 5)]), 1.0)
  expect path.samples == line([(5, 5)]) and path.length == 0.0
  expect path.sample_at(0.0) == 0
}

test "a distance off either end has no point" {
  path = sampled(line([(0, 0), (4, 0)]), 3.0)
  expect path.point_at(1.0) == Point { x: 1.0, y: 0.0 }
  expect path.point_at(4.0) == Point { x: 4.0, y: 0.0 }
  expect path.point_at(each(-0.1, 4.1, F64.nan())) is none
}

test "a span reaches halfway to the samples beside it" {
  path = sampled(line([(0, 0), (7, 0)]), 2.0)
  expect path.span(0, 2) == Span { start: 0, end: 2, from: 0.0, to: 3.0 }
  expect path.span(2, 2).length() == 0.0
  expect path.span(4, 5) == Span { start: 4, end: 5, from: 6.5, to: 7.0 }
  expect [0.0, 2.9, 3.0, 6.4, 7.0].map(along => path.sample_at(along)) == [0, 1, 2, 3, 4]
}

test "a path that can't be sampled is refused" {
  expect resample([], 1.0, 99) fails :empty
  expect resample(line([(0, 0), (1, each(F64.nan(), F64.infinity()))]), 1.0, 99) fails :not_finite(
    1
  )
  expect resample(line([(-1e308, 0), (1e308, 0)]), 1.0, 99) fails :too_many_samples
  expect resample(line([(0, 0), (10, 0)]), 1.0, 10) fails :too_many_samples
  expect resample(line([(0, 0), (10, 0)]), 1.0, 11) succeeds
}

test "samples are in order, a spacing apart at most, and stand for themselves" (walk: Walk) {
  points = walked(walk, 1.1)
  path = sampled(points, 0.3)
  expect path.samples.first() == points.first() and path.samples.last() == points.last()
  for sample in 1..path.samples.size {
    expect distance(path.samples[sample - 1], path.samples[sample]) <= 0.3 + 1e-9
    expect path.distance_of(sample - 1) == F64(sample - 1) * 0.3
    expect path.point_at(path.distance_of(sample - 1)) == path.samples[sample - 1]
    span = path.span(sample - 1, sample)
    expect span.from <= path.distance_of(sample - 1) <= span.to
    expect path.sample_at(span.from) == sample - 1
  }
}

test "a distance snaps to the nearest point that's near enough, and a tie goes to the earlier" {
  path = sampled(line([(0, 0), (3, 0), (3, 0), (3, 2), (3, 7)]), 2.0)
  whole = path.span(0, path.samples.size)
  expect [0.5, 1.5, 2.0, 3.0, 4.0, 4.5, 8.0, 9.0, 10.0].map(along => snap(along, path, whole, 1.0))
    == [0.0, 1.5, 3.0, 3.0, 3.0, 5.0, 8.0, 10.0, 10.0]
}

test "a point outside the span is passed over, and one at its end isn't" {
  path = sampled(line([(0, 0), (3, 0), (7.5, 0), (10, 0)]), 2.0)
  expect snap(6.5, path, path.span(2, 4), 3.0) == 6.5
  expect snap(6.5, path, path.span(2, 4), 3.5) == 3.0
  expect snap(2.0, path, path.span(1, 2), 9.0) == 3.0
}

type Steps = List<Coordinate> where it.size <= 6

// Everything here is a multiple of a half, so there are many ties and nothing is rounded.
test "snapping agrees with trying every point" (steps: Steps, a: u8, b: u8) {
  places = List.filled_by(steps.size + 1, count => F64(steps[..count].sum()))
  path = sampled(on_axis(places), 2.0)
  (one, other) = (Int(a) % path.samples.size, Int(b) % path.samples.size)
  span = path.span(min(one, other), max(one, other) + 1)
  for snap_distance in [0.0, 0.5, 1.0, 2.5, F64.max_value()] {
    var along = span.from
    while along <= span.to {
      near = places.filter(x => span.from <= x <= span.to and (x - along).abs() <= snap_distance)
      nearest = near.min_by(x => ((x - along).abs(), x)) else along
      expect snap(along, path, span, snap_distance) == nearest
      along += 0.5
    }
  }
}
