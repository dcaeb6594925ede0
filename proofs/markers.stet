// Laws about markers. They're a part of partways.stet because they use its private names.

part of partways

// Markers that are carried keep their order.
pub proof fn markers_keep_their_order(comparison: Comparison, earlier: F64, later: F64) {
  require earlier <= later
  claim if comparison.transfer(earlier) returns :carried(a)
      and comparison.transfer(later) returns :carried(b) {
    a <= b
  }

  spec first = comparison.first
  spec stretches = comparison.stretches
  spec (from, to) = (first.sample_at(earlier), first.sample_at(later))
  if to < from { borders_rise(first, to + 1, from) }
  spans_are_in_order(stretches, Pair {
    first: first.samples.size,
    second: comparison.second.samples.size,
  })

  spec at = comparison.stretch_at(from)
  spec next = comparison.stretch_at(to)
  prove at <= next
  places_rise(first, from, to)
  if at < next {
    borders_rise(comparison.second, stretches[at].second.end, stretches[next].second.start)
  } else if stretches[at].kind == :shared {
    spec start = stretches[at].first.start
    if from == to { subtracts_in_order(earlier, later, first.place(from)) }
    lands_in_order(
      stretches[at],
      comparison.arrivals[at],
      comparison.second,
      from - start,
      earlier - first.place(from),
      to - start,
      later - first.place(to),
    )
  }
}

// A marker whose nearest sample is missed or extra is never given a place.
pub proof fn an_unmatched_marker_has_no_place(coverage: Coverage, side: Side, along: F64) {
  spec path = if side == :first { coverage.comparison.first } else { coverage.comparison.second }
  spec spans = if side == :first { coverage.missed } else { coverage.extra }

  require any span in spans { span.has_sample(path.sample_at(along)) }

  claim if coverage.locate(side, along) returns found { found is :unmatched(_) }

  is_only_unmatched(coverage.comparison, side, path.sample_at(along), coverage.moved, spans)
}

proof fn is_only_unmatched(
  comparison: Comparison,
  side: Side,
  sample: Size,
  moved: [MovedStretch],
  unmatched: [Span],
) {
  require comparison.times_listed(side, sample, moved, unmatched) == 1
  require any span in unmatched { span.has_sample(sample) }
  claim every it in moved { not side.pick(it.first, it.second).has_sample(sample) }
  claim every it in comparison.stretches {
    it.kind != :shared or not side.pick(it.first, it.second).has_sample(sample)
  }

  count_range(unmatched, span => span.has_sample(sample))
}

proof fn subtracts_in_order(low: F64, high: F64, less: F64) {
  require low <= high, less.is_finite()
  claim low - less <= high - less
}
