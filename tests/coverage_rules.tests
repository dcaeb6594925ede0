// Checks the rules that every coverage has to keep, on generated paths.

import partways { Coverage, MovedStretch, Point, SampledPath, Settings, Span, Totals }
import ../core/shapes { Walk, walked }

fn drawn_coverage(a: Walk, b: Walk, c: Walk) -> Coverage {
  var first = walked(a + b + c, 3.0), second = walked(c + b.reversed() + a, 3.1)
  if each(false, true) { swap(edit first, edit second) }
  (spacing, min_shared_length) = each((0.5, 0.0), (1.0, 0.0), (0.3, 7.0))
  partways.compare(first, second, Settings { tolerance: 1.0, spacing, min_shared_length })
    .coverage()
}

test "each sample is counted once, and the totals add up" (a: Walk, b: Walk, c: Walk) {
  coverage = drawn_coverage(a, b, c)
  shared = coverage.comparison.stretches.filter(stretch => stretch.kind == :shared)
  on_first = shared.map(it => it.first) + coverage.moved.map(it => it.first)
  on_second = shared.map(it => it.second) + coverage.moved.map(it => it.second)
  expect_whole(coverage.comparison.first, on_first, coverage.missed, coverage.totals(:first))
  expect_whole(coverage.comparison.second, on_second, coverage.extra, coverage.totals(:second))

  reversed = coverage.moved.filter(stretch => stretch.direction == :reversed)
  expect coverage.totals(:first).reversed == reversed.sum(it => it.first.length())
  expect coverage.totals(:second).reversed == reversed.sum(it => it.second.length())
}

fn expect_whole(path: SampledPath, matched: [Span], unmatched: [Span], totals: Totals) {
  spans = matched + unmatched
  for sample in 0..path.samples.size { expect spans.count(span => span.has_sample(sample)) == 1 }
  for at, span in unmatched {
    expect span.start < span.end and (at == 0 or unmatched[at - 1].end < span.start)
  }

  sum = totals.shared + totals.same_way + totals.reversed + totals.unmatched
  expect sum.is_near(path.length, 1e-9)
}

test "moved stretches are in order, and match all of their samples" (a: Walk, b: Walk, c: Walk) {
  coverage = drawn_coverage(a, b, c)
  expect coverage.moved.map(stretch => stretch.first.start).is_sorted()
  for stretch in coverage.moved {
    var partners = stretch.pairs.map(pair => pair.second)
    if stretch.direction == :reversed { partners.reverse() }
    expect_walk(stretch.pairs.map(pair => pair.first), stretch.first)
    expect_walk(partners, stretch.second)
    for pair in stretch.pairs {
      here = coverage.comparison.first.samples[pair.first]
      there = coverage.comparison.second.samples[pair.second]
      expect (here.x - there.x).hypot(here.y - there.y) <= 1.0
    }
  }
}

fn expect_walk(take samples: List<Size>, span: Span) {
  samples.dedup()
  expect samples == List.filled_by(span.sample_count(), step => span.start + step)
}
