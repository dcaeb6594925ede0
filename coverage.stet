// Tells ground that was covered backwards or out of order from ground that was missed.

part of partways

pub type Direction = search.Direction
pub type MovedStretch = moves.MovedStretch

// What became of the ground that a comparison's shared stretches leave out.
pub type Coverage {
  pub readonly comparison: Comparison,

  // What both paths covered, in the first path's order.
  pub readonly moved: List<MovedStretch>,

  // The rest of the first path, and the rest of the second.
  pub readonly missed: List<Span>,
  pub readonly extra: List<Span>,

  first: Lookup,
  second: Lookup,
}
  // No sample is lost, and none is reported twice.
  claim @comparison.is_divided(:first, @moved, @missed)
  claim @comparison.is_divided(:second, @moved, @extra)

  claim every stretch in @moved {
    stretch.is_travel(
      @comparison.first, @comparison.second, @comparison.tolerance, @comparison.min_shared_length,
    )
  }

  claim every span in @missed {
    span.start < span.end and span.is_measured_on(@comparison.first)
  }
  claim every span in @extra {
    span.start < span.end and span.is_measured_on(@comparison.second)
  }
  claim @first.is_of(@comparison, :first, @moved, @missed)
  claim @second.is_of(@comparison, :second, @moved, @extra)

// Where a marker on one path is on the other. Each distance is along that other path. The stretch
// is borrowed, so that looking up a marker doesn't copy all of its pairs.
pub type Location =
  | carried(F64)                   // It's in a shared stretch.
  | moved(F64, read MovedStretch)  // It's in this moved stretch.
  | unmatched(Span)                // It's in this missed or extra span.

// One path's parts in no order, and the position of the part that has each sample.
data Lookup { parts: List<Part>, part_of: List<Size> }

data Part { span: Span, fate: Fate }

// A moved part has its stretch's position.
type Fate = shared(Carrier) | moved(Carrier, Size) | unmatched

// Lengths along one path. `unmatched` is missed on the first path, and extra on the second.
pub data Totals { shared: F64, same_way: F64, reversed: F64, unmatched: F64 }

pub fn Comparison.coverage(self) -> Coverage {
  claim terminates
  claim identical(result.comparison, self)

  proof spans_are_in_order(@stretches, Pair {
    first: @first.samples.size,
    second: @second.samples.size,
  })

  var rest = Search(Paths {
    first: @first,
    second: @second,
    tolerance: @tolerance,
    min_length: @min_shared_length,
  })

  spec fresh = rest
  for at, stretch in @stretches {
    invariant rest.is_like(fresh)
    invariant every sample, is_used in rest.first.is_used {
      Int(is_used) == times_shared(@stretches[..at], :first, sample)
    }

    invariant every sample, is_used in rest.second.is_used {
      Int(is_used) == times_shared(@stretches[..at], :second, sample)
    }

    if stretch.kind == :shared { rest.use_up(stretch.first, stretch.second) }
  }

  moved = take_moved(edit rest)
  (missed, extra) = (rest.first.spans(), rest.second.spans())
  first = Lookup(@parts(:first, moved, missed), @first.samples.size)
  second = Lookup(@parts(:second, moved, extra), @second.samples.size)
  Coverage { comparison: self, moved, missed, extra, first, second }
}

// Looks up a marker, which is a distance along one of the paths.
pub fn Coverage.locate(self, side: Side, along: F64) -> Location fails OffPath {
  claim terminates
  spec own = side.pick(@comparison.first, @comparison.second)
  claim if 0.0 <= along <= own.length { succeeds }
  claim if succeeds { along >= 0.0 and along - own.length <= own.length * 1e-9 }
  claim if succeeds { @is_location(result, side, own.sample_at(along)) }
  claim if succeeds { @is_snapped_location(result, side, along) }

  path = side.pick(@comparison.first, @comparison.second)
  sample = sample_of_marker(path, along)
  proof places_rise(path, sample, sample)
  lead = along - path.distance_of(sample)
  lookup = side.pick(@first, @second)
  found = lookup.parts[lookup.part_of[sample]]
  match found.fate {
    :shared(carrier) => :carried(@comparison.land(carrier, side, sample, lead))
    :moved(carrier, at) => :moved(@comparison.land(carrier, side, sample, lead), @moved[at])
    :unmatched => :unmatched(found.span)
  }
}

pub fn Coverage.totals(self, side: Side) -> Totals {
  claim terminates

  var totals = Totals { shared: 0.0, same_way: 0.0, reversed: 0.0, unmatched: 0.0 }
  for stretch in @comparison.stretches {
    if stretch.kind == :shared {
      totals.shared += side.pick(stretch.first, stretch.second).length()
    }
  }

  for stretch in @moved {
    length = side.pick(stretch.first, stretch.second).length()
    match stretch.direction {
      :same_way => totals.same_way += length
      :reversed => totals.reversed += length
    }
  }

  for span in side.pick(@missed, @extra) { totals.unmatched += span.length() }
  totals
}

// Carries a marker that's `lead` past one of its path's samples, and snaps it on the other path.
fn Comparison.land(self, carrier: Carrier, from: Side, sample: Size, lead: F64) -> F64 {
  proved require carrier.stretch.first.has_sample(sample), not lead.is_nan()

  onto = from.pick(@second, @first)
  snap(carrier.place(sample, lead), onto, carrier.stretch.second, @snap_distance)
}

fn Comparison.parts(self, side: Side, moved: [MovedStretch], unmatched: [Span]) -> List<Part> {
  proved require every stretch in moved {
    stretch.is_travel(@first, @second, @tolerance, @min_shared_length)
  }

  claim every each in result { each.is_of(self, side, moved, unmatched) }
  claim every sample: Size {
    result.count(each => each.span.has_sample(sample))
      == @times_listed(side, sample, moved, unmatched)
  }

  var parts = unmatched.map(span => Part { span, fate: :unmatched })
  for at, stretch in @stretches {
    invariant every sample: Size {
      parts.count(each => each.span.has_sample(sample))
        == unmatched.count(span => span.has_sample(sample))
          + times_shared(@stretches[..at], side, sample)
    }

    if stretch.kind != :shared { continue }
    proof stretch.pairs_are_inside()
    carrier = @carrier(side, stretch.first, stretch.second, stretch.pairs, :same_way)
    parts.push(Part { span: carrier.stretch.first, fate: :shared(carrier) })
  }

  for at, stretch in moved {
    invariant every sample: Size {
      parts.count(each => each.span.has_sample(sample))
        == @times_listed(side, sample, moved[..at], unmatched)
    }

    carrier = @carrier(side, stretch.first, stretch.second, stretch.pairs, stretch.direction)
    parts.push(Part { span: carrier.stretch.first, fate: :moved(carrier, at) })
  }

  parts
}

fn Comparison.carrier(
  self,
  from: Side,
  first: Span,
  second: Span,
  pairs: [Pair],
  direction: Direction,
) -> Carrier {
  proved require first.is_measured_on(@first), second.is_measured_on(@second)
  proved require are_paired(pairs, first, second, direction)
  claim joins(result, from, first, second)

  if from == :first {
    ordered = if direction == :reversed { pairs.reversed() } else { copy pairs }
    return Carrier(first, @first, second, @second, ordered, direction)
  }

  swapped = pairs.map(pair => Pair { first: pair.second, second: pair.first })
  Carrier(second, @second, first, @first, swapped, direction)
}

fn Lookup.new(take parts: List<Part>, sample_count: Size) -> Lookup {
  proved require every each in parts { each.span.end <= sample_count }
  proved require every sample in 0..sample_count {
    parts.count(each => each.span.has_sample(sample)) > 0
  }

  claim identical(result.parts, old parts) and result.finds(sample_count)

  var part_of = List<Size>.filled(sample_count, 0)
  for at, each in parts {
    invariant part_of.size == sample_count and every sample, found in part_of {
      if any done in parts[..at] { done.span.has_sample(sample) } {
        found < parts.size and parts[found].span.has_sample(sample)
      }
    }

    for sample in each.span.start..each.span.end { part_of[sample] = at }
  }

  Lookup { parts, part_of }
}

fn Side.pick<T>(self, first: T, second: T) -> read T {
  if self == :first { first } else { second }
}

// The claims above are written in terms of these definitions, which are never compiled.

spec fn times_shared(divided: [Stretch], side: Side, sample: Int) -> Int {
  match side {
    :first => divided.count(it => it.kind == :shared and it.first.has_sample(sample))
    :second => divided.count(it => it.kind == :shared and it.second.has_sample(sample))
  }
}

spec fn Comparison.times_listed(
  self,
  side: Side,
  sample: Int,
  moved: [MovedStretch],
  unmatched: [Span],
) -> Int {
  times_moved = match side {
    :first => moved.count(it => it.first.has_sample(sample))
    :second => moved.count(it => it.second.has_sample(sample))
  }

  times_shared(@stretches, side, sample)
    + times_moved
    + unmatched.count(span => span.has_sample(sample))
}

spec fn Comparison.is_divided(self, side: Side, moved: [MovedStretch], unmatched: [Span]) -> Bool {
  every sample in 0..side.pick(@first, @second).samples.size {
    @times_listed(side, sample, moved, unmatched) == 1
  }
}

// Whether an answer names what has the sample, and any place in it is inside the same stretch.
spec fn Coverage.is_location(self, location: Location, side: Side, sample: Int) -> Bool {
  match location {
    :carried(found) => any stretch in @comparison.stretches {
      stretch.kind == :shared and goes_across(side, sample, found, stretch.first, stretch.second)
    }
    :moved(found, named) => any stretch in @moved {
      identical(stretch, named) and goes_across(side, sample, found, stretch.first, stretch.second)
    }
    :unmatched(named) => any span in side.pick(@missed, @extra) {
      identical(span, named) and span.has_sample(sample)
    }
  }
}

// Whether an answer is of its part's kind, and any place in it is snapped on the other path.
spec fn Coverage.is_snapped_location(self, location: Location, side: Side, along: F64) -> Bool {
  path = side.pick(@comparison.first, @comparison.second)
  onto = side.pick(@comparison.second, @comparison.first)
  sample = path.sample_at(along)
  lead = along - path.place(sample)
  lookup = side.pick(@first, @second)
  farthest = @comparison.snap_distance
  match lookup.parts[lookup.part_of[sample]].fate {
    :shared(carrier) => location is :carried(found)
      and is_snapped(found, carrier.landing(sample, lead), onto, carrier.stretch.second, farthest)
    :moved(carrier, _) => location is :moved(found, _)
      and is_snapped(found, carrier.landing(sample, lead), onto, carrier.stretch.second, farthest)
    :unmatched => location is :unmatched(_)
  }
}

spec fn goes_across(side: Side, sample: Int, found: F64, first: Span, second: Span) -> Bool {
  (own, other) = (side.pick(first, second), side.pick(second, first))
  own.has_sample(sample) and other.from <= found <= other.to
}

spec fn joins(carrier: Carrier, side: Side, first: Span, second: Span) -> Bool {
  identical(carrier.stretch.first, side.pick(first, second))
    and identical(carrier.stretch.second, side.pick(second, first))
}

spec fn Lookup.finds(self, sample_count: Int) -> Bool {
  @part_of.size == sample_count
    and every sample, at in @part_of { at < @parts.size and @parts[at].span.has_sample(sample) }
}

spec fn Lookup.is_of(
  self,
  comparison: Comparison,
  side: Side,
  moved: [MovedStretch],
  unmatched: [Span],
) -> Bool {
  @finds(side.pick(comparison.first, comparison.second).samples.size)
    and every each in @parts { each.is_of(comparison, side, moved, unmatched) }
}

spec fn Part.is_of(
  self,
  comparison: Comparison,
  side: Side,
  moved: [MovedStretch],
  unmatched: [Span],
) -> Bool {
  match @fate {
    :shared(carrier) => identical(@span, carrier.stretch.first)
      and any stretch in comparison.stretches {
        stretch.kind == :shared and joins(carrier, side, stretch.first, stretch.second)
      }
    :moved(carrier, at) => identical(@span, carrier.stretch.first)
      and at < moved.size
      and joins(carrier, side, moved[at].first, moved[at].second)
    :unmatched => any span in unmatched { identical(@span, span) }
  }
}
