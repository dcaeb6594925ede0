// Checks the rules that every coverage has to keep, on generated paths.

import partways { Coverage, SampledPath, Settings, Side, Span, Totals }
import ../core/shapes { Walk, gap, walked }
import ./helpers/answers { seen_from }

fn drawn_coverage(a: Walk, b: Walk, c: Walk) -> Coverage {
  var first = walked(a + b + c, 3.0), second = walked(c + b.reversed() + a, 3.1)
  if each(false, true) { swap(edit first, edit second) }
  (spacing, min_shared_length) = each((0.5, 0.0), (1.0, 0.0), (0.3, 7.0))
  partways.compare(first, second, Settings { tolerance: 1.0, spacing, min_shared_length })
    .coverage()
}

test "each sample is counted once, and the totals add up" (a: Walk, b: Walk, c: Walk) {
  coverage = drawn_coverage(a, b, c)
  shared = coverage.comparison.stretches.filter(stretch => stretch.kind == :shared)
  on_first = shared.map(it => it.first) + coverage.moved.map(it => it.first)
  on_second = shared.map(it => it.second) + coverage.moved.map(it => it.second)
  expect_whole(coverage.comparison.first, on_first, coverage.missed, coverage.totals(:first))
  expect_whole(coverage.comparison.second, on_second, coverage.extra, coverage.totals(:second))

  reversed = coverage.moved.filter(stretch => stretch.direction == :reversed)
  expect coverage.totals(:first).reversed == reversed.sum(it => it.first.length())
  expect coverage.totals(:second).reversed == reversed.sum(it => it.second.length())
}

fn expect_whole(path: SampledPath, matched: [Span], unmatched: [Span], totals: Totals) {
  spans = matched + unmatched
  for sample in 0..path.samples.size { expect spans.count(span => span.has_sample(sample)) == 1 }
  for at, span in unmatched {
    expect span.start < span.end and (at == 0 or unmatched[at - 1].end < span.start)
  }

  sum = totals.shared + totals.same_way + totals.reversed + totals.unmatched
  expect sum.is_near(path.length, 1e-9)
}

test "moved stretches are in order, and match all of their samples" (a: Walk, b: Walk, c: Walk) {
  coverage = drawn_coverage(a, b, c)
  expect coverage.moved.map(stretch => stretch.first.start).is_sorted()
  for stretch in coverage.moved {
    var partners = stretch.pairs.map(pair => pair.second)
    if stretch.direction == :reversed { partners.reverse() }
    expect_walk(stretch.pairs.map(pair => pair.first), stretch.first)
    expect_walk(partners, stretch.second)
    for pair in stretch.pairs {
      here = coverage.comparison.first.samples[pair.first]
      there = coverage.comparison.second.samples[pair.second]
      expect gap(here, there) <= 1.0
    }
  }
}

fn expect_walk(take samples: List<Size>, span: Span) {
  samples.dedup()
  expect samples == List.filled_by(span.sample_count(), step => span.start + step)
}

test "the rules about markers hold from either path" (a: Walk, b: Walk, c: Walk) {
  coverage = drawn_coverage(a, b, c)
  for side in Side.all { expect_marker_rules(coverage, side) }
}

fn expect_marker_rules(coverage: Coverage, side: Side) {
  comparison = coverage.comparison
  (path, other) = seen_from(side, comparison.first, comparison.second)
  borders = List.filled_by(path.samples.size, sample => path.span(sample, sample).from)
  evenly = List.filled_by(101, step => path.length * (F64(step) / 100.0))
  var last_carried = 0.0, last_moved = Map<Size, F64>()
  for along in (borders + evenly).sorted() {
    sample = path.sample_at(along)
    (found, (own, onto)) = match coverage.locate(side, along) {
      :unmatched(span) => {
        expect span.has_sample(sample)
          and seen_from(side, coverage.missed, coverage.extra).0.has(span)
        continue
      }
      :carried(place) => {
        stretch = comparison.stretches.first_where(it => {
          seen_from(side, it.first, it.second).0.has_sample(sample)
        }) else panic("every sample has a stretch")

        expect stretch.kind == :shared and place >= last_carried
        if side == :first { expect comparison.transfer(along) == :carried(place) }
        last_carried = place
        (place, seen_from(side, stretch.first, stretch.second))
      }
      :moved(place, stretch) => {
        last = last_moved.get(stretch.first.start) else place
        expect if stretch.direction == :reversed { place <= last } else { place >= last }
        if side == :first { expect comparison.transfer(along) is :displaced(_) }
        last_moved[stretch.first.start] = place
        (place, seen_from(side, stretch.first, stretch.second))
      }
    }

    expect own.has_sample(sample) and onto.from <= found <= onto.to
    before = path.point_at(along) else panic("the marker is on its path")
    after = other.point_at(found) else panic("it lands on the other path")
    expect (after - before).length() <= comparison.tolerance + 1.5 * path.spacing
  }
}
