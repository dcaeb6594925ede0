// Matches the samples of two paths that travel together, by dynamic time warping.

import ./plane { Point, distance }

// A sample of each path, by its index.
pub data Pair { first: Size, second: Size }

// Which of the paths moved on by a sample, on the best way to a pair.
type Move = unreachable | both | first | second

// The moves into the pairs that one sample of the first path makes with the second path's samples,
// starting at `from`. A row only spans the pairs that can be reached, so it's usually a few bytes.
data Row { from: Size, moves: List<Move> }

// Whether the pairs lead from `start` to `end` without skipping a sample or going back to one.
pub spec fn is_unbroken(pairs: [Pair], start: Pair, end: Pair) -> Bool {
  pairs.size > 0
    and pairs[0] == start
    and pairs[pairs.size - 1] == end
    and every at in 1..pairs.size {
      0 <= pairs[at].first - pairs[at - 1].first <= 1
        and 0 <= pairs[at].second - pairs[at - 1].second <= 1
    }
}

pub proof fn never_goes_back(pairs: [Pair], start: Pair, end: Pair) {
  require is_unbroken(pairs, start, end)
  claim every later in 0..pairs.size {
    every earlier in 0..=later {
      pairs[earlier].first <= pairs[later].first and pairs[earlier].second <= pairs[later].second
    }
  }

  if pairs.size > 1 {
    never_goes_back(pairs[..pairs.size - 1], start, pairs[pairs.size - 2])
  }
}

spec fn reaches_only_near(row: Row, point: Point, second: [Point], tolerance: F64) -> Bool {
  every at, move in row.moves {
    row.from + at < second.size
      and (move == :unreachable or distance(point, second[row.from + at]) <= tolerance)
  }
}

spec fn was_reached(rows: [Row], start: Pair, pair: Pair) -> Bool {
  at = pair.first - start.first
  0 <= at < rows.size
    and 0 <= pair.second - rows[at].from < rows[at].moves.size
    and rows[at].moves[pair.second - rows[at].from] != :unreachable
}

// Returns the closest way for both paths to go from `start` to `end` while they stay within the
// tolerance of each other, or none if there's no way. Either path may wait for the other.
pub fn pair_up(
  first: [Point],
  second: [Point],
  tolerance: F64,
  start: Pair,
  end: Pair,
) -> List<Pair>? {
  require start.first <= end.first < first.size, start.second <= end.second < second.size
  claim if result is some(pairs) { is_unbroken(pairs, start, end) }
  claim if result is some(pairs) {
    every pair in pairs {
      distance(first[pair.first], second[pair.second]) <= tolerance
    }
  }

  var rows = List<Row>(), above = Costs.before(start.second)
  for sample in start.first..end.first + 1 {
    invariant rows.size == sample - start.first
    invariant every at, row in rows {
      reaches_only_near(row, first[start.first + at], second, tolerance)
    }

    (row, costs) = next_row(first[sample], second[..end.second + 1], tolerance, start.second, above)
    if row.moves.is_empty() { return none }
    rows.push(row)
    above = costs
  }

  if not above.at(end.second).is_finite() { return none }
  trace_back(rows, start, end)
}

// The cost of the best way to each pair in a row.
data Costs { from: Int, values: List<F64> }

// A row from which `sample` is one diagonal move away.
fn Costs.before(sample: Size) -> Costs { Costs { from: sample - 1, values: [0.0] } }

fn Costs.at(self, sample: Int) -> F64 { @values.get(sample - @from) else F64.infinity() }

fn next_row(
  point: Point,
  second: [Point],
  tolerance: F64,
  start: Size,
  above: Costs,
) -> (Row, Costs) {
  claim reaches_only_near(result.0, point, second, tolerance)

  var from = max(above.from, start), moves = List<Move>(), values = List<F64>()
  var left = F64.infinity()
  for sample in max(above.from, start)..second.size {
    invariant from + moves.size == sample
    invariant every at, move in moves {
      move == :unreachable or distance(point, second[from + at]) <= tolerance
    }

    if sample > above.from + above.values.size and not left.is_finite() { break }
    gap = distance(point, second[sample])
    (move, cost) = if gap <= tolerance {
      cheapest_move(above.at(sample - 1), above.at(sample), left, (gap / tolerance).powi(2))
    } else {
      (Move.unreachable, F64.infinity())
    }

    left = cost
    if move == :unreachable and moves.is_empty() {
      from = sample + 1
    } else {
      moves.push(move)
      values.push(cost)
    }
  }

  while moves.last() == :unreachable {
    _ = moves.pop()
    _ = values.pop()
  }

  (Row { from, moves }, Costs { from, values })
}

// A move of both paths pays twice. Otherwise paths that run side by side would be matched by the
// way with the fewest pairs, and not by the closest.
fn cheapest_move(diagonal: F64, above: F64, left: F64, price: F64) -> (Move, F64) {
  var move = Move.unreachable, cost = F64.infinity()
  if diagonal + 2.0 * price < cost { (move, cost) = (Move.both, diagonal + 2.0 * price) }
  if above + price < cost { (move, cost) = (Move.first, above + price) }
  if left + price < cost { (move, cost) = (Move.second, left + price) }
  (move, cost)
}

fn trace_back(rows: [Row], start: Pair, end: Pair) -> List<Pair> {
  claim is_unbroken(result, start, end)
  claim every pair in result { was_reached(rows, start, pair) }

  var pairs = List<Pair>(), pair = end
  loop {
    invariant every each in pairs { was_reached(rows, start, each) }

    row = rows[pair.first - start.first]
    (first_step, second_step) = match row.moves[pair.second - row.from] {
      :both => (1, 1)
      :first => (1, 0)
      :second => (0, 1)
      :unreachable => panic("a move only comes from a pair that was reached")
    }

    pairs.push(pair)
    if pair == start { break }
    pair = Pair { first: pair.first - first_step, second: pair.second - second_step }
  }

  pairs.reverse()
  pairs
}
