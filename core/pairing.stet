// Matches the samples of two paths that travel together, by dynamic time warping.

import ./plane { Point, distance }

// A sample of each path, by its index.
pub data Pair { first: Size, second: Size }

internal fn Pair.swapped(self) -> Pair { Pair { first: @second, second: @first } }

internal fn Pair.plus(self, steps: Pair) -> Pair {
  proved require @first + steps.first <= 1 << 56, @second + steps.second <= 1 << 56

  Pair { first: @first + steps.first, second: @second + steps.second }
}

// Which of the paths moved on by a sample, on the best way to a pair.
type Move = unreachable | both | first | second

// The moves into the pairs that one sample of the first path makes with the second path's samples,
// starting at `from`. A row only spans the pairs that can be reached, so it's usually a few bytes.
data Row { from: Size, moves: List<Move> }

// Returns the closest way for both paths to go from `start` to `end` while they stay within the
// tolerance of each other, or none if there's no way. Either path may wait for the other.
pub fn pair_up(
  first: [Point],
  second: [Point],
  tolerance: F64,
  start: Pair,
  end: Pair,
) -> List<Pair>? {
  require start.first <= end.first < first.size, start.second <= end.second < second.size
  claim (result is not none)
    == stay_together(first, second, tolerance, start, end.first, end.second)
  claim if result is some(pairs) { is_unbroken(pairs, start, end) }
  claim if result is some(pairs) {
    every pair in pairs {
      distance(first[pair.first], second[pair.second]) <= tolerance
    }
  }

  spec table = Table { first, second, tolerance, start, end }
  var rows = List<Row>(), above = Costs.before(start.second)
  for sample in start.first..end.first + 1 {
    invariant table.has_costs(above, sample - 1)

    (row, costs) = next_row(first[sample], second[..end.second + 1], tolerance, start.second, above)
    proof row_is_right(table, sample, above, row, costs)
    if row.moves.is_empty() {
      proof ends_for_good(table, sample, end.first, end.second)
      return none
    }

    rows.push(row)
    above = costs
  }

  if above.at(end.second) is none { return none }
  trace_back(rows, start, end, proof_only(table))
}

// Returns the pairs at which the paths could part, if they set out together from their first
// samples. That's the last one that can be reached for each sample of the first path.
pub fn farthest_pairs(first: [Point], second: [Point], tolerance: F64) -> List<Pair> {
  require second.size > 0
  claim every pair in result { pair.first < first.size and pair.second < second.size }

  var pairs = List<Pair>(), above = Costs.before(0)
  for sample, point in first {
    (row, costs) = next_row(point, second, tolerance, 0, above)
    if row.moves.is_empty() { break }
    pairs.push(Pair { first: sample, second: row.from + row.moves.size - 1 })
    above = costs
  }

  pairs
}

// The same from the paths' last samples backward, but this only returns the pair that's farthest
// back. It copies none of the first path, which may be far longer than the walk.
pub fn earliest_pair(first: [Point], second: [Point], tolerance: F64) -> Pair? {
  require second.size > 0
  claim if result is some(pair) { pair.first < first.size and pair.second < second.size }

  backward = second.reversed()
  var earliest: Pair? = none, above = Costs.before(0)
  for sample, point in reverse first {
    (row, costs) = next_row(point, backward, tolerance, 0, above)
    if row.moves.is_empty() { break }
    earliest = Pair { first: sample, second: second.size - row.from - row.moves.size }
    above = costs
  }

  earliest
}

// The cost of the best way to each pair in a row, or none where there's no way.
data Costs { from: Int, values: List<F64?> } where -1 <= from <= 1 << 56

// A row from which `sample` is one diagonal move away.
fn Costs.before(sample: Size) -> Costs { Costs { from: sample - 1, values: [0.0] } }

fn Costs.at(self, sample: Int) -> F64? {
  if @from <= sample < @from + @values.size { @values[sample - @from] } else { none }
}

fn next_row(
  point: Point,
  second: [Point],
  tolerance: F64,
  start: Size,
  above: Costs,
) -> (Row, Costs) {
  require start < second.size, above.from < second.size
  claim start <= result.1.from and result.1.from + result.1.values.size <= second.size
  claim result.0.from == result.1.from and result.0.moves.size == result.1.values.size
  claim result.1.from < second.size or result.0.moves.is_empty()
  claim every at, move in result.0.moves { (move == :unreachable) == (result.1.values[at] is none) }
  claim every sample in start..second.size {
    is_right_move(
      move_at(result.0.from, result.0.moves, sample),
      distance(point, second[sample]) <= tolerance,
      above.has(sample - 1),
      above.has(sample),
      move_at(result.0.from, result.0.moves, sample - 1) != :unreachable,
    )
  }

  var from: Size = max(above.from, start), moves = List<Move>(), values = List<F64?>()
  var left: F64? = none
  for sample in max(above.from, start)..second.size {
    invariant from >= start and from + moves.size == sample and values.size == moves.size
    invariant (left is none) == (move_at(from, moves, sample - 1) == :unreachable)

    // Each pair so far has a move exactly if it can be reached.
    invariant every done in start..sample {
      is_right_move(
        move_at(from, moves, done),
        distance(point, second[done]) <= tolerance,
        above.has(done - 1),
        above.has(done),
        move_at(from, moves, done - 1) != :unreachable,
      )
    }

    if sample > above.from + above.values.size and left is none { break }
    gap = distance(point, second[sample])
    (move, cost) = if gap <= tolerance {
      cheapest_move(above.at(sample - 1), above.at(sample), left, (gap / tolerance).powi(2))
    } else {
      (Move.unreachable, none)
    }

    left = cost
    if move == :unreachable and moves.is_empty() {
      from = sample + 1
    } else {
      moves.push(move)
      values.push(cost)
    }
  }

  while moves.last() == :unreachable {
    _ = moves.pop()
    _ = values.pop()
  }

  (Row { from, moves }, Costs { from, values })
}

// A move of both paths pays twice. Otherwise paths that run side by side would be matched by the
// way with the fewest pairs, and not by the closest.
fn cheapest_move(diagonal: F64?, above: F64?, left: F64?, price: F64) -> (Move, F64?) {
  claim (result.0 == :unreachable) == (result.1 is none)
  claim is_right_move(result.0, true, diagonal is not none, above is not none, left is not none)

  var move = Move.unreachable, cost = 0.0
  if diagonal is some(paid) { (move, cost) = (Move.both, paid + 2.0 * price) }
  if above is some(paid) and (move == :unreachable or paid + price < cost) {
    (move, cost) = (Move.first, paid + price)
  }

  if left is some(paid) and (move == :unreachable or paid + price < cost) {
    (move, cost) = (Move.second, paid + price)
  }

  (move, if move == :unreachable { none } else { cost })
}

fn trace_back(rows: [Row], start: Pair, end: Pair, table: ProofOnly<Table>) -> List<Pair> {
  proved require table.start == start and table.end == end and table.reaches(end.first, end.second)
  proved require start.first <= end.first and start.second <= end.second
  proved require rows.size == end.first + 1 - start.first
  proved require every at, row in rows { table.has_row(row, start.first + at) }
  claim is_unbroken(result, start, end)
  claim every pair in result { table.is_near(pair.first, pair.second) }

  var pairs = List<Pair>(), pair = end
  loop {
    invariant table.reaches(pair.first, pair.second)
    decreases pair.first + pair.second

    row = rows[pair.first - start.first]
    (first_step, second_step) = match row.moves[pair.second - row.from] {
      :both => (1, 1)
      :first => (1, 0)
      :second => (0, 1)
      :unreachable => never
    }

    pairs.push(pair)
    if pair == start { break }
    pair = Pair { first: pair.first - first_step, second: pair.second - second_step }
  }

  pairs.reverse()
  pairs
}

// The claims above are written in terms of these definitions, which are never compiled.

// Whether the pairs lead from `start` to `end` without skipping a sample or going back to one.
pub spec fn is_unbroken(pairs: [Pair], start: Pair, end: Pair) -> Bool {
  pairs.size > 0
    and pairs[0] == start
    and pairs[pairs.size - 1] == end
    and every at in 1..pairs.size {
      0 <= pairs[at].first - pairs[at - 1].first <= 1
        and 0 <= pairs[at].second - pairs[at - 1].second <= 1
    }
}

// Whether the paths can go from `start` to the samples `row` and `column`, a sample at a time,
// without ever being more than the tolerance apart. They set out from just before `start`.
pub spec fn stay_together(
  first: [Point],
  second: [Point],
  tolerance: F64,
  start: Pair,
  row: Int,
  column: Int,
) -> Bool {
  decreases max(row + column + 2, 0)

  if row < start.first or column < start.second {
    return row == start.first - 1 and column == start.second - 1
  }

  row < first.size
    and column < second.size
    and distance(first[row], second[column]) <= tolerance
    and (stay_together(first, second, tolerance, start, row - 1, column - 1)
      or stay_together(first, second, tolerance, start, row - 1, column)
      or stay_together(first, second, tolerance, start, row, column - 1))
}

// What `pair_up` was asked.
spec data Table { first: [Point], second: [Point], tolerance: F64, start: Pair, end: Pair }

spec fn Table.reaches(self, row: Int, column: Int) -> Bool {
  stay_together(@first, @second, @tolerance, @start, row, column)
}

spec fn Table.is_near(self, row: Int, column: Int) -> Bool {
  0 <= row < @first.size
    and 0 <= column < @second.size
    and distance(@first[row], @second[column]) <= @tolerance
}

spec fn Table.has_costs(self, costs: Costs, row: Int) -> Bool {
  every column in @start.second - 1..=@end.second { costs.has(column) == @reaches(row, column) }
}

spec fn Table.has_row(self, found: Row, row: Int) -> Bool {
  every column in @start.second..=@end.second {
    @has_move(move_at(found.from, found.moves, column), row, column)
  }
}

spec fn Table.has_move(self, move: Move, row: Int, column: Int) -> Bool {
  is_right_move(
    move,
    @is_near(row, column),
    @reaches(row - 1, column - 1),
    @reaches(row - 1, column),
    @reaches(row, column - 1),
  )
}

// A move comes from a neighbor that was reached, and a pair that's near has one if any was.
spec fn is_right_move(move: Move, is_near: Bool, diagonal: Bool, above: Bool, left: Bool) -> Bool {
  match move {
    :both => is_near and diagonal
    :first => is_near and above
    :second => is_near and left
    :unreachable => not (is_near and (diagonal or above or left))
  }
}

spec fn move_at(from: Int, moves: [Move], column: Int) -> Move {
  moves.get(column - from) else Move.unreachable
}

spec fn Costs.has(self, column: Int) -> Bool {
  @from <= column < @from + @values.size and @values[column - @from] is not none
}

proof fn row_is_right(table: Table, row: Int, above: Costs, found: Row, costs: Costs) {
  require table.start.first <= row < table.first.size,
    table.start.second <= table.end.second < table.second.size
  require table.has_costs(above, row - 1), found.from >= table.start.second
  require found.from == costs.from, found.moves.size == costs.values.size
  require every at, move in found.moves { (move == :unreachable) == (costs.values[at] is none) }
  require every column in table.start.second..table.end.second + 1 {
    is_right_move(
      move_at(found.from, found.moves, column),
      table.is_near(row, column),
      above.has(column - 1),
      above.has(column),
      move_at(found.from, found.moves, column - 1) != :unreachable,
    )
  }

  claim table.has_costs(costs, row) and table.has_row(found, row)

  prove every column in table.start.second - 1..=table.end.second {
    (move_at(found.from, found.moves, column) != :unreachable) == table.reaches(row, column)
  }
}

// Nothing is reached after a row in which nothing was.
proof fn ends_for_good(table: Table, empty: Int, row: Int, column: Int) {
  require table.start.first <= empty <= row, table.start.second - 1 <= column <= table.end.second
  require every each in table.start.second - 1..=table.end.second { not table.reaches(empty, each) }
  claim not table.reaches(row, column)
  decreases row + column + 1

  if row > empty and column >= table.start.second {
    ends_for_good(table, empty, row - 1, column - 1)
    ends_for_good(table, empty, row - 1, column)
    ends_for_good(table, empty, row, column - 1)
  }
}
