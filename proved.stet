// This file is only here for its proofs. It says in a user's terms what follows from the claims on
// Comparison, which are about neighboring stretches and pairs.

import ./core/pairing { Pair, is_unbroken, stay_together }
import ./core/plane { Point, distance }
import ./core/sampling { SampledPath, Span, borders_rise, is_between_its_borders }
import ./core/stretches { Stretch, cover }
import ./partways { Comparison, Transfer }

// No sample is lost, and none is reported twice.
pub proof fn each_sample_is_in_one_stretch(comparison: Comparison, sample: Size) {
  claim if sample < comparison.first.samples.size {
    comparison.stretches.count(stretch => stretch.first.has_sample(sample)) == 1
  }

  claim if sample < comparison.second.samples.size {
    comparison.stretches.count(stretch => stretch.second.has_sample(sample)) == 1
  }

  beyond = Pair { first: comparison.first.samples.size, second: comparison.second.samples.size }
  counted_once(comparison.stretches, beyond, sample)
}

proof fn counted_once(stretches: [Stretch], beyond: Pair, sample: Size) {
  require cover(stretches, beyond)
  claim stretches.count(stretch => stretch.first.has_sample(sample)) == Int(sample < beyond.first)
  claim stretches.count(stretch => stretch.second.has_sample(sample)) == Int(sample < beyond.second)

  if stretches.last() is some(last) {
    counted_once(stretches[..stretches.size - 1], last.start(), sample)
  }
}

// A shared stretch can't hide a sample that has no partner.
pub proof fn each_shared_sample_is_paired(comparison: Comparison, at: Size, sample: Size) {
  require at < comparison.stretches.size, comparison.stretches[at].kind == :shared

  spec stretch = comparison.stretches[at]
  claim if stretch.first.has_sample(sample) {
    any pair in stretch.pairs { pair.first == sample }
  }

  claim if stretch.second.has_sample(sample) {
    any pair in stretch.pairs { pair.second == sample }
  }

  none_is_skipped(stretch.pairs, stretch.start(), stretch.pairs[stretch.pairs.size - 1], sample)
}

proof fn none_is_skipped(pairs: [Pair], start: Pair, end: Pair, sample: Size) {
  require is_unbroken(pairs, start, end)
  claim if start.first <= sample <= end.first {
    any pair in pairs { pair.first == sample }
  }

  claim if start.second <= sample <= end.second {
    any pair in pairs { pair.second == sample }
  }

  if pairs.size > 1 {
    none_is_skipped(pairs[..pairs.size - 1], start, pairs[pairs.size - 2], sample)
  }
}

// The spans' distances go from 0 to each path's length, with no gap and no overlap.
pub proof fn spans_leave_no_gap(comparison: Comparison) {
  spec stretches = comparison.stretches
  claim stretches.first() is some(start) and start.first.from == 0.0 and start.second.from == 0.0
  claim stretches.last() is some(end)
    and end.first.to == comparison.first.length
    and end.second.to == comparison.second.length
  claim every at in 1..stretches.size {
    identical(stretches[at].first.from, stretches[at - 1].first.to)
      and identical(stretches[at].second.from, stretches[at - 1].second.to)
  }
}

// A span is on its path, has no length unless it has samples, and takes in each of those. Every
// stretch's spans meet the `require`, by a claim on Comparison.
pub proof fn a_span_holds_its_samples(path: SampledPath, span: Span, sample: Size) {
  require span.is_measured_on(path)
  claim 0.0 <= span.from <= span.to <= path.length and span.length() >= 0.0
  claim if span.start == span.end { span.length() == 0.0 }
  claim if span.has_sample(sample) { span.from <= path.distance_of(sample) <= span.to }

  borders_rise(path, span.start, span.end)
  if span.has_sample(sample) {
    borders_rise(path, span.start, sample)
    is_between_its_borders(path, sample)
    borders_rise(path, sample + 1, span.end)
  }
}

// A marker between the two ends of an abandoned span is never given a place.
pub proof fn an_abandoned_marker_is_displaced(comparison: Comparison, at: Size, along: F64) {
  require at < comparison.stretches.size, comparison.stretches[at].kind != :shared

  spec stretch = comparison.stretches[at]
  claim if stretch.first.from <= along < stretch.first.to {
    identical(comparison.transfer(along), Transfer.displaced(stretch))
  }

  spec sample = comparison.first.sample_at(along)
  borders_rise(comparison.first, stretch.first.start, stretch.first.end)
  if sample < stretch.first.start {
    borders_rise(comparison.first, sample + 1, stretch.first.start)
  }

  if sample >= stretch.first.end { borders_rise(comparison.first, stretch.first.end, sample) }
}

pub proof fn a_carried_marker_is_on_the_second_path(comparison: Comparison, along: F64) {
  claim if comparison.transfer(along) returns :carried(found) {
    0.0 <= found <= comparison.second.length
  }

  spec sample = comparison.first.sample_at(along)
  if comparison.stretches.first_where(stretch => stretch.first.has_sample(sample))
      is some(stretch) {
    borders_rise(comparison.second, stretch.second.start, stretch.second.end)
  }
}

// If there's any way to walk both paths from start to end within the tolerance of each other, all
// of both is reported as one shared stretch.
pub proof fn paths_that_never_part_are_shared(comparison: Comparison, walk: [Pair]) {
  spec (first, second) = (comparison.first.samples, comparison.second.samples)

  require is_unbroken(
    walk,
    Pair { first: 0, second: 0 },
    Pair { first: first.size - 1, second: second.size - 1 },
  )
  require is_close(walk, first, second, comparison.tolerance)

  claim comparison.stretches.size == 1 and comparison.stretches[0].kind == :shared

  a_walk_stays_together(walk, first, second, comparison.tolerance)
}

spec fn is_close(walk: [Pair], first: [Point], second: [Point], tolerance: F64) -> Bool {
  every pair in walk {
    pair.first < first.size
      and pair.second < second.size
      and distance(first[pair.first], second[pair.second]) <= tolerance
  }
}

proof fn a_walk_stays_together(walk: [Pair], first: [Point], second: [Point], tolerance: F64) {
  require walk.size > 0

  spec end = walk[walk.size - 1]

  require is_unbroken(walk, walk[0], end), is_close(walk, first, second, tolerance)

  claim walk[0].first <= end.first and walk[0].second <= end.second
  claim stay_together(first, second, tolerance, walk[0], end.first, end.second)

  if walk.size > 1 {
    a_walk_stays_together(walk[..walk.size - 1], first, second, tolerance)
  }
}
