// Resamples a polyline at an even spacing, and converts between samples and distances along it.

import ./plane { Point, distance }

pub type PathFault = empty | not_finite(Size) | too_many_samples

// A polyline with a sample at each multiple of the spacing, and one more at its end.
pub type SampledPath {
  pub readonly samples: List<Point>,
  pub readonly spacing: F64,
  pub readonly length: F64,
  corners: List<Corner>,
} where samples.size >= 1
  claim @spacing > 0.0 and @spacing.is_finite()
  claim @length >= 0.0 and @length.is_finite()
  claim @corners.size > 0 and @corners[0].along == 0.0
  claim rise_to(@corners, @length)

// One of the polyline's own points, and how far along it that point is.
data Corner { point: Point, along: F64 }

// Part of a path: the samples `start..end`, and the distances `from` to `to`. Each sample stands
// for the path that's nearer to it than to its neighbors, so a span with no samples has no length.
pub data Span { start: Size, end: Size, from: F64, to: F64 }

pub fn Span.length(self) -> F64 { @to - @from }

pub fn Span.sample_count(self) -> Int { @end - @start }

pub fn Span.has_sample(self, sample: Int) -> Bool { @start <= sample < @end }

pub fn resample(points: [Point], spacing: F64, max_samples: Size) -> SampledPath fails PathFault {
  require spacing > 0.0, spacing.is_finite()
  claim succeeds == can_be_sampled(points, spacing, max_samples)
  claim if succeeds {
    result.follows(points, spacing) and result.samples.size <= max_samples
  }

  var previous = points.first() else fail :empty
  if points.find_where(point => not point.x.is_finite() or not point.y.is_finite()) is some(index) {
    fail :not_finite(index)
  }

  var corners: List<Corner> = [Corner { point: previous, along: 0.0 }], length = 0.0
  for at, point in points[1..] {
    invariant identical(previous, points[at]) and identical(length, length_to(points, at))
    invariant corners.size == at + 1 and every done, corner in corners {
      identical(corner.point, points[done]) and identical(corner.along, length_to(points, done))
    }

    invariant not (length < 0.0) and corners.size > 0 and corners[0].along == 0.0
    invariant length.is_nan() or rise_to(corners, length)

    length += distance(previous, point)
    corners.push(Corner { point, along: length })
    previous = point
  }

  steps = (length / spacing).ceil().to_int(low: 0) else fail :too_many_samples
  if steps >= max_samples { fail :too_many_samples }

  var samples = List.filled_by(steps, step => point_along(corners, F64(step) * spacing))
  samples.push(previous)
  SampledPath { samples, spacing, length, corners }
}

fn point_along(corners: [Corner], along: F64) -> Point {
  require corners.size > 0, corners[0].along <= along

  next = corners.partition_point(corner => corner.along <= along)
  before = corners[next - 1]
  after = corners.get(next) else return before.point
  before.point.mix(after.point, (along - before.along) / (after.along - before.along))
}

// Returns the point that's a distance along the original polyline, or none if that's off its ends.
pub fn SampledPath.point_at(self, along: F64) -> Point? {
  if 0.0 <= along <= @length { point_along(@corners, along) } else { none }
}

// Returns how far along the path a sample is.
pub fn SampledPath.distance_of(self, sample: Size) -> F64 {
  require sample < @samples.size
  claim identical(result, @place(sample))

  // The product is never over the length, but the proofs can't follow the rounding that shows it.
  if sample == @samples.size - 1 { @length } else { min(F64(sample) * @spacing, @length) }
}

// Returns the part of the path that the samples `start..end` stand for.
pub fn SampledPath.span(self, start: Size, end: Size) -> Span {
  require start <= end <= @samples.size
  claim result.start == start and result.end == end and result.is_measured_on(self)

  Span { start, end, from: @border_before(start), to: @border_before(end) }
}

// Returns the sample that's nearest to a distance along the path. A tie goes to the later sample.
pub fn SampledPath.sample_at(self, along: F64) -> Size {
  claim result < @samples.size
  claim result == 0 or @border(result) <= along
  claim result == @samples.size - 1 or not (@border(result + 1) <= along)

  // This searches the borders, since dividing by the spacing could round to the other side of one.
  var low = 0, high = @samples.size
  while high - low > 1 {
    middle = (low + high) / 2
    if @border_before(middle) <= along { low = middle } else { high = middle }
  }

  low
}

// Returns the distance of the nearest of the polyline's own points that's inside the span and
// within `snap_distance` of `along`, or else `along` itself. A tie goes to the earlier point.
pub fn snap(along: F64, path: SampledPath, span: Span, snap_distance: F64) -> F64 {
  proved require 0.0 <= span.from <= along <= span.to,
    along.is_finite(),
    0.0 <= snap_distance < F64.infinity()
  claim is_snapped(result, along, path, span, snap_distance)

  // This saves the search for callers who don't snap.
  if snap_distance == 0.0 { return along }

  // Only the point on each side can be the nearest.
  next = path.corners.partition_point(corner => corner.along <= along)
  behind = path.corners[next - 1].along
  prove every corner in path.corners {
    if corner.along <= along {
      corner.along <= behind and gap(behind, along) <= gap(corner.along, along)
    }
  } by {
    gaps_grow(corner.along, behind, along)
  }

  can_go_back = span.from <= behind and gap(behind, along) <= snap_distance
  if next < path.corners.size {
    ahead = path.corners[next].along
    prove every corner in path.corners {
      if along < corner.along {
        ahead <= corner.along and gap(ahead, along) <= gap(corner.along, along)
      }
    } by {
      gaps_grow(along, ahead, corner.along)
    }

    can_go_on = ahead <= span.to and gap(ahead, along) <= snap_distance
    if can_go_on and (not can_go_back or gap(ahead, along) < gap(behind, along)) { return ahead }
  }

  if can_go_back { behind } else { along }
}

fn gap(a: F64, b: F64) -> F64 { (a - b).abs() }

fn SampledPath.border_before(self, sample: Size) -> F64 {
  require sample <= @samples.size
  claim identical(result, @border(sample))

  if sample == 0 { return 0.0 }
  if sample == @samples.size { return @length }
  midway(@distance_of(sample - 1), @distance_of(sample))
}

// Returns the distance that's halfway between two others. The `min` is only there for the proofs.
pub fn midway(low: F64, high: F64) -> F64 {
  claim if 0.0 <= low <= high and high.is_finite() { low <= result <= high }

  min(low + (high - low) / 2.0, high)
}

// The claims above are written in terms of these definitions, which are never compiled.

// How far along a polyline one of its points is.
spec fn length_to(points: [Point], last: Int) -> F64 {
  decreases max(last, 0)

  if not (0 < last < points.size) { return 0.0 }
  length_to(points, last - 1) + distance(points[last - 1], points[last])
}

spec fn rise_to(corners: [Corner], length: F64) -> Bool {
  every at, corner in corners {
    0.0 <= corner.along <= length
      and every earlier in 0..at { corners[earlier].along <= corner.along }
  }
}

// Whether `found` is where snapping should put a marker that was placed at `along`.
pub spec fn is_snapped(
  found: F64,
  along: F64,
  path: SampledPath,
  span: Span,
  snap_distance: F64,
) -> Bool {
  may_snap_to(found, along, span, snap_distance)
    and (snap_distance != 0.0 or identical(found, along))
    and (found == along or any corner in path.corners { corner.along == found })
    and every corner in path.corners {
      if may_snap_to(corner.along, along, span, snap_distance) {
        (any taken in path.corners { taken.along == found }) and beats(found, corner.along, along)
      }
    }
}

spec fn may_snap_to(place: F64, along: F64, span: Span, snap_distance: F64) -> Bool {
  span.from <= place <= span.to and gap(place, along) <= snap_distance
}

// Whether `place` is at least as near to `along` as its rival, and nearer if the rival is earlier.
// Two on the same side are compared directly, since their gaps could round to the same number.
spec fn beats(place: F64, rival: F64, along: F64) -> Bool {
  if place <= along {
    rival <= place or (along < rival and gap(place, along) <= gap(rival, along))
  } else {
    place <= rival or (rival <= along and gap(place, along) < gap(rival, along))
  }
}

// How many samples come before the one at the end, or none if they're beyond counting.
spec fn steps_along(points: [Point], spacing: F64) -> Int? {
  (length_to(points, points.size - 1) / spacing).ceil().to_int(low: 0)
}

pub spec fn can_be_sampled(points: [Point], spacing: F64, max_samples: Int) -> Bool {
  points.size > 0
    and (every point in points { point.x.is_finite() and point.y.is_finite() })
    and steps_along(points, spacing) is some(steps)
    and steps < max_samples
}

// Whether this is the polyline's own path, with enough samples to get to its last point.
pub spec fn SampledPath.follows(self, points: [Point], spacing: F64) -> Bool {
  @spacing == spacing
    and @corners.size == points.size
    and (every at, corner in @corners {
      identical(corner.point, points[at]) and identical(corner.along, length_to(points, at))
    })
    and identical(@length, length_to(points, points.size - 1))
    and steps_along(points, spacing) == @samples.size - 1
    and identical(@samples.last(), points.last())
}

// How far along the path a sample should be.
pub spec fn SampledPath.place(self, sample: Size) -> F64 {
  if sample >= @samples.size - 1 { @length } else { min(F64(sample) * @spacing, @length) }
}

// Where the part of the path that a sample stands for begins.
pub spec fn SampledPath.border(self, sample: Size) -> F64 {
  opaque
  if sample == 0 { return 0.0 }
  if sample >= @samples.size { return @length }
  min(@place(sample - 1) + (@place(sample) - @place(sample - 1)) / 2.0, @place(sample))
}

// Whether a span's distances are those of its samples.
pub spec fn Span.is_measured_on(self, path: SampledPath) -> Bool {
  @start <= @end <= path.samples.size
    and identical(@from, path.border(@start))
    and identical(@to, path.border(@end))
}

pub proof fn places_rise(path: SampledPath, earlier: Size, later: Size) {
  require earlier <= later
  claim 0.0 <= path.place(earlier) <= path.place(later) <= path.length
}

pub proof fn is_between_its_borders(path: SampledPath, sample: Size) {
  require sample < path.samples.size
  claim 0.0 <= path.border(sample) <= path.place(sample) <= path.border(sample + 1) <= path.length

  if sample > 0 { places_rise(path, sample - 1, sample) }
  places_rise(path, sample, sample + 1)
}

pub proof fn borders_rise(path: SampledPath, earlier: Size, later: Size) {
  require earlier <= later <= path.samples.size
  claim 0.0 <= path.border(earlier) <= path.border(later) <= path.length

  if earlier < path.samples.size { is_between_its_borders(path, earlier) }
  if earlier < later {
    is_between_its_borders(path, later - 1)
    places_rise(path, earlier, later - 1)
  }
}

pub proof fn spans_are_no_shorter(path: SampledPath, start: Size, end: Size, length: F64) {
  require start <= end < path.samples.size, path.place(end) - path.place(start) >= length
  claim path.border(end + 1) - path.border(start) >= length

  is_between_its_borders(path, start)
  is_between_its_borders(path, end)
  widens(path.border(start), path.place(start), path.place(end), path.border(end + 1))
}

// Rounding can't make a wider interval the shorter.
pub proof fn widens(earlier: F64, from: F64, to: F64, later: F64) {
  require 0.0 <= earlier <= from, 0.0 <= to <= later, from.is_finite(), later.is_finite()
  claim to - from <= later - earlier

  prove to - from <= later - from
}

pub proof fn snaps_in_order(
  path: SampledPath,
  span: Span,
  snap_distance: F64,
  earlier: F64,
  earlier_found: F64,
  later: F64,
  later_found: F64,
) {
  require span.from <= earlier <= later <= span.to, earlier.is_finite(), later.is_finite()
  require is_snapped(earlier_found, earlier, path, span, snap_distance)
  require is_snapped(later_found, later, path, span, snap_distance)
  claim earlier_found <= later_found

  gaps_grow(earlier, later, earlier_found)
  gaps_grow(later_found, earlier, later)
  gaps_grow(earlier, later_found, earlier_found)
  gaps_grow(later_found, earlier_found, later)
}

// Rounding never makes the farther of two places seem the nearer.
proof fn gaps_grow(low: F64, middle: F64, high: F64) {
  require low.is_finite(), high.is_finite()
  claim if low <= middle <= high {
    gap(middle, low) <= gap(high, low) and gap(middle, high) <= gap(low, high)
  }

  claim if low <= middle <= high {
    gap(low, middle) <= gap(low, high) and gap(high, middle) <= gap(high, low)
  }
}
