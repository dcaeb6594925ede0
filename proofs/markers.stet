// Laws about markers. They're a part of partways.stet because they use its private names.

part of partways

// Markers that are carried keep their order.
pub proof fn markers_keep_their_order(comparison: Comparison, earlier: F64, later: F64) {
  require earlier <= later
  claim if comparison.transfer(earlier) returns :carried(a)
      and comparison.transfer(later) returns :carried(b) {
    a <= b
  }

  spec first = comparison.first
  spec stretches = comparison.stretches
  spec (from, to) = (first.sample_at(earlier), first.sample_at(later))
  if to < from { borders_rise(first, to + 1, from) }
  spans_are_in_order(stretches, Pair {
    first: first.samples.size,
    second: comparison.second.samples.size,
  })

  spec at = comparison.stretch_at(from)
  spec next = comparison.stretch_at(to)
  prove at <= next
  places_rise(first, from, to)
  if at < next {
    borders_rise(comparison.second, stretches[at].second.end, stretches[next].second.start)
  } else if stretches[at].kind == :shared {
    spec start = stretches[at].first.start
    if from == to { subtracts_in_order(earlier, later, first.place(from)) }
    lands_in_order(
      stretches[at],
      comparison.arrivals[at],
      comparison.second,
      from - start,
      earlier - first.place(from),
      to - start,
      later - first.place(to),
    )

    if comparison.transfer(earlier) returns :carried(a)
        and comparison.transfer(later) returns :carried(b) {
      lands_beside(
        stretches[at],
        comparison.arrivals[at],
        comparison.second,
        from - start,
        earlier - first.place(from),
      )
      lands_beside(
        stretches[at],
        comparison.arrivals[at],
        comparison.second,
        to - start,
        later - first.place(to),
      )
      snaps_in_order(
        comparison.second,
        stretches[at].second,
        comparison.snap_distance,
        comparison.unsnapped(earlier),
        a,
        comparison.unsnapped(later),
        b,
      )
    }
  }
}

// Comparing only keeps the snap distance for later, so it changes no stretch or span.
pub proof fn snapping_changes_no_stretch(first: [Point], second: [Point], settings: Settings) {
  claim if compare(first, second, Settings { ..settings, snap_distance: 0.0 }) returns plain
      and compare(first, second, settings) returns snapping {
    is_without_snapping(plain, snapping)
  }
}

// Nor does it change what's moved, missed or extra.
pub proof fn snapping_changes_no_coverage(plain: Comparison, snapping: Comparison) {
  require is_without_snapping(plain, snapping)
  claim if plain.coverage() returns a and snapping.coverage() returns b {
    identical(
      (a.moved, a.missed, a.extra, a.first, a.second),
      (b.moved, b.missed, b.extra, b.first, b.second),
    )
  }
}

// Snapping moves a carried marker by no more than the snap distance, and changes no other answer.
pub proof fn snapping_only_nudges_a_transfer(plain: Comparison, snapping: Comparison, along: F64) {
  require is_without_snapping(plain, snapping)
  claim if plain.transfer(along) returns before and snapping.transfer(along) returns after {
    match before {
      :carried(a) => after is :carried(b) and (b - a).abs() <= snapping.snap_distance
      :displaced(_) => identical(after, before)
    }
  }
}

// The same goes for a coverage's markers, from either path.
pub proof fn snapping_only_nudges_a_location(
  plain: Coverage,
  snapping: Coverage,
  side: Side,
  along: F64,
) {
  require is_without_snapping(plain.comparison, snapping.comparison)
  require identical(
    (plain.moved, plain.first, plain.second),
    (snapping.moved, snapping.first, snapping.second),
  )

  spec snap_distance = snapping.comparison.snap_distance
  claim if plain.locate(side, along) returns before and snapping.locate(side, along) returns after {
    match before {
      :carried(a) => after is :carried(b) and (b - a).abs() <= snap_distance
      :moved(a, _) => after is :moved(b, _) and (b - a).abs() <= snap_distance
      :unmatched(_) => after is :unmatched(_)
    }
  }
}

spec fn is_without_snapping(plain: Comparison, snapping: Comparison) -> Bool {
  identical(plain, Comparison { ..snapping, snap_distance: 0.0 })
}

// A marker whose nearest sample is missed or extra is never given a place.
pub proof fn an_unmatched_marker_has_no_place(coverage: Coverage, side: Side, along: F64) {
  spec path = if side == :first { coverage.comparison.first } else { coverage.comparison.second }
  spec spans = if side == :first { coverage.missed } else { coverage.extra }

  require any span in spans { span.has_sample(path.sample_at(along)) }

  claim if coverage.locate(side, along) returns found { found is :unmatched(_) }

  is_only_unmatched(coverage.comparison, side, path.sample_at(along), coverage.moved, spans)
}

proof fn is_only_unmatched(
  comparison: Comparison,
  side: Side,
  sample: Size,
  moved: [MovedStretch],
  unmatched: [Span],
) {
  require comparison.times_listed(side, sample, moved, unmatched) == 1
  require any span in unmatched { span.has_sample(sample) }
  claim every it in moved { not side.pick(it.first, it.second).has_sample(sample) }
  claim every it in comparison.stretches {
    it.kind != :shared or not side.pick(it.first, it.second).has_sample(sample)
  }

  count_range(unmatched, span => span.has_sample(sample))
}

proof fn subtracts_in_order(low: F64, high: F64, less: F64) {
  require low <= high, less.is_finite()
  claim low - less <= high - less
}
