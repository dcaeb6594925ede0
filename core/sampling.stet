// Resamples a polyline at an even spacing, and converts between samples and distances along it.

import ./plane { Point, distance }

pub type PathFault = empty | not_finite(Size) | too_many_samples

// A polyline with a sample at each multiple of the spacing, and one more at its end.
pub type SampledPath {
  pub readonly samples: List<Point>,
  pub readonly spacing: F64,
  pub readonly length: F64,
  corners: List<Corner>,
} where samples.size >= 1

// One of the polyline's own points, and how far along it that point is.
data Corner { point: Point, along: F64 }

// Part of a path: the samples `start..end`, and the distances `from` to `to`. Each sample stands
// for the path that's nearer to it than to its neighbors, so a span with no samples has no length.
pub data Span { start: Size, end: Size, from: F64, to: F64 }

pub fn Span.length(self) -> F64 { @to - @from }

pub fn Span.sample_count(self) -> Int { @end - @start }

pub fn Span.has_sample(self, sample: Int) -> Bool { @start <= sample < @end }

pub fn resample(points: [Point], spacing: F64, max_samples: Size) -> SampledPath fails PathFault {
  require spacing > 0.0

  var previous = points.first() else fail :empty
  if points.find_where(point => not point.x.is_finite() or not point.y.is_finite()) is some(index) {
    fail :not_finite(index)
  }

  var corners = List<Corner>(), length = 0.0
  for point in points {
    length += distance(previous, point)
    corners.push(Corner { point, along: length })
    previous = point
  }

  steps = (length / spacing).ceil().to_int() else fail :too_many_samples
  if steps >= max_samples { fail :too_many_samples }

  var samples = List.filled_by(steps, step => point_along(corners, F64(step) * spacing))
  samples.push(previous)
  SampledPath { samples, spacing, length, corners }
}

fn point_along(corners: [Corner], along: F64) -> Point {
  next = corners.partition_point(corner => corner.along <= along)
  before = corners[next - 1]
  after = corners.get(next) else return before.point
  before.point.mix(after.point, (along - before.along) / (after.along - before.along))
}

// Returns the point that's a distance along the original polyline, or none if that's off its ends.
pub fn SampledPath.point_at(self, along: F64) -> Point? {
  if 0.0 <= along <= @length { point_along(@corners, along) } else { none }
}

// Returns how far along the path a sample is.
pub fn SampledPath.distance_of(self, sample: Size) -> F64 {
  require sample < @samples.size

  if sample == @samples.size - 1 { @length } else { F64(sample) * @spacing }
}

// Returns the part of the path that the samples `start..end` stand for.
pub fn SampledPath.span(self, start: Size, end: Size) -> Span {
  require start <= end <= @samples.size

  Span { start, end, from: @border_before(start), to: @border_before(end) }
}

// Returns the sample that's nearest to a distance along the path. A tie goes to the later sample.
pub fn SampledPath.sample_at(self, along: F64) -> Size {
  claim result < @samples.size
  claim result == 0 or @span(result, result + 1).from <= along
  claim result == @samples.size - 1 or not (@span(result, result + 1).to <= along)

  // This searches the borders, since dividing by the spacing could round to the other side of one.
  var low = 0, high = @samples.size
  while high - low > 1 {
    invariant 0 <= low < high <= @samples.size

    middle = (low + high) / 2
    if @border_before(middle) <= along { low = middle } else { high = middle }
  }

  low
}

fn SampledPath.border_before(self, sample: Size) -> F64 {
  if sample == 0 { return 0.0 }
  if sample == @samples.size { return @length }
  before = @distance_of(sample - 1)
  before + (@distance_of(sample) - before) / 2.0
}
