// Tells ground that was covered backwards or out of order from ground that was missed.

part of partways

pub type Direction = search.Direction
pub type MovedStretch = moves.MovedStretch

// What became of the ground that a comparison's shared stretches leave out.
pub type Coverage {
  pub readonly comparison: Comparison,

  // What both paths covered, in the first path's order.
  pub readonly moved: List<MovedStretch>,

  // The rest of the first path, and the rest of the second.
  pub readonly missed: List<Span>,
  pub readonly extra: List<Span>,

  first: Lookup,
  second: Lookup,
}

// Where a marker on one path is on the other. Each distance is along that other path. The stretch
// is borrowed, so that looking up a marker doesn't copy all of its pairs.
pub type Location =
  | carried(F64)                   // It's in a shared stretch.
  | moved(F64, read MovedStretch)  // It's in this moved stretch.
  | unmatched(Span)                // It's in this missed or extra span.

// One path's parts in no order, and the position of the part that has each sample.
data Lookup { parts: List<Part>, part_of: List<Size> }

data Part { span: Span, fate: Fate }

// A moved part has its stretch's position.
type Fate = shared(Carrier) | moved(Carrier, Size) | unmatched

// Lengths along one path. `unmatched` is missed on the first path, and extra on the second.
pub data Totals { shared: F64, same_way: F64, reversed: F64, unmatched: F64 }

pub fn Comparison.coverage(self) -> Coverage {
  var rest = Search(@first, @second, @tolerance, @min_shared_length)
  for stretch in @stretches {
    if stretch.kind == :shared { rest.use_up(stretch.first, stretch.second) }
  }

  moved = take_moved(edit rest)
  (missed, extra) = (rest.first.spans(), rest.second.spans())
  first = Lookup(@parts(:first, moved, missed), @first.samples.size)
  second = Lookup(@parts(:second, moved, extra), @second.samples.size)
  Coverage { comparison: self, moved, missed, extra, first, second }
}

// Looks up a marker, which is a distance along one of the paths.
pub fn Coverage.locate(self, side: Side, along: F64) -> Location fails OffPath {
  path = side.pick(@comparison.first, @comparison.second)
  sample = sample_of_marker(path, along)
  lead = along - path.distance_of(sample)
  lookup = side.pick(@first, @second)
  found = lookup.parts[lookup.part_of[sample]]
  match found.fate {
    :shared(carrier) => :carried(carrier.place(sample, lead))
    :moved(carrier, at) => :moved(carrier.place(sample, lead), @moved[at])
    :unmatched => :unmatched(found.span)
  }
}

pub fn Coverage.totals(self, side: Side) -> Totals {
  var totals = Totals { shared: 0.0, same_way: 0.0, reversed: 0.0, unmatched: 0.0 }
  for stretch in @comparison.stretches {
    if stretch.kind == :shared {
      totals.shared += side.pick(stretch.first, stretch.second).length()
    }
  }

  for stretch in @moved {
    length = side.pick(stretch.first, stretch.second).length()
    match stretch.direction {
      :same_way => totals.same_way += length
      :reversed => totals.reversed += length
    }
  }

  for span in side.pick(@missed, @extra) { totals.unmatched += span.length() }
  totals
}

fn Comparison.parts(self, side: Side, moved: [MovedStretch], unmatched: [Span]) -> List<Part> {
  var parts = unmatched.map(span => Part { span, fate: :unmatched })
  for stretch in @stretches {
    if stretch.kind != :shared { continue }
    carrier = @carrier(side, stretch.first, stretch.second, stretch.pairs, :same_way)
    parts.push(Part { span: carrier.stretch.first, fate: :shared(carrier) })
  }

  for at, stretch in moved {
    carrier = @carrier(side, stretch.first, stretch.second, stretch.pairs, stretch.direction)
    parts.push(Part { span: carrier.stretch.first, fate: :moved(carrier, at) })
  }

  parts
}

fn Comparison.carrier(
  self,
  from: Side,
  first: Span,
  second: Span,
  pairs: [Pair],
  direction: Direction,
) -> Carrier {
  if from == :first {
    ordered = if direction == :reversed { pairs.reversed() } else { copy pairs }
    return Carrier(first, @first, second, @second, ordered, direction)
  }

  swapped = pairs.map(pair => Pair { first: pair.second, second: pair.first })
  Carrier(second, @second, first, @first, swapped, direction)
}

fn Lookup.new(take parts: List<Part>, sample_count: Size) -> Lookup {
  var part_of = List<Size>.filled(sample_count, 0)
  for at, each in parts {
    for sample in each.span.start..each.span.end { part_of[sample] = at }
  }

  Lookup { parts, part_of }
}

fn Side.pick<T>(self, first: T, second: T) -> read T {
  if self == :first { first } else { second }
}
