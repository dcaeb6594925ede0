// Tells ground that was covered backwards or out of order from ground that was missed.

part of partways

pub type Direction = search.Direction
pub type MovedStretch = moves.MovedStretch

// What became of the ground that a comparison's shared stretches leave out.
pub type Coverage {
  pub readonly comparison: Comparison,

  // What both paths covered, in the first path's order.
  pub readonly moved: List<MovedStretch>,

  // The rest of the first path, and the rest of the second.
  pub readonly missed: List<Span>,
  pub readonly extra: List<Span>,
}

// Lengths along one path. `unmatched` is missed on the first path, and extra on the second.
pub data Totals { shared: F64, same_way: F64, reversed: F64, unmatched: F64 }

pub fn Comparison.coverage(self) -> Coverage {
  var rest = Search(@first, @second, @tolerance, @min_shared_length)
  for stretch in @stretches {
    if stretch.kind == :shared { rest.use_up(stretch.first, stretch.second) }
  }

  moved = take_moved(edit rest)
  Coverage { comparison: self, moved, missed: rest.first.spans(), extra: rest.second.spans() }
}

pub fn Coverage.totals(self, side: Side) -> Totals {
  var totals = Totals { shared: 0.0, same_way: 0.0, reversed: 0.0, unmatched: 0.0 }
  for stretch in @comparison.stretches {
    if stretch.kind == :shared {
      totals.shared += side.pick(stretch.first, stretch.second).length()
    }
  }

  for stretch in @moved {
    length = side.pick(stretch.first, stretch.second).length()
    match stretch.direction {
      :same_way => totals.same_way += length
      :reversed => totals.reversed += length
    }
  }

  for span in side.pick(@missed, @extra) { totals.unmatched += span.length() }
  totals
}

fn Side.pick<T>(self, first: T, second: T) -> read T {
  if self == :first { first } else { second }
}
