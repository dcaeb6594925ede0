// Finds the pairs at which a search's runs start, and groups those that belong to one visit.
//
// Jitter makes starts all along the edge of a long run. Following each by itself would take
// quadratic time, and a group is followed all at once.

import ./pairing { Pair }
import ./runs { Run }
import ./search { Search }

// An open pair. `farthest` has the last row and the last column that runs from it can get to.
data Cell { column: Size, farthest: Pair }

// Returns the starts that might lead to a long enough run. Those in a group all get to the same
// last row and column, so their runs merge.
pub fn find_starts(search: Search) -> List<List<Pair>> {
  var groups = Map<Pair, List<Pair>>(), below = List<Cell>()
  for row in reverse 0..search.first.path.samples.size {
    invariant every cell in below { cell.is_in(search, 0) }

    cells = cells_in(search, row, below)
    for cell in reverse cells {
      start = Pair { first: row, second: cell.column }
      if search.is_long(Run { start, end: cell.farthest }) and is_start(search, start) {
        groups.get_or_insert(cell.farthest, []).push(start)
      }
    }

    below = cells
  }

  groups.map((_, starts) => starts.reversed())
}

fn cells_in(search: Search, row: Size, below: [Cell]) -> List<Cell> {
  proved require row < search.first.path.samples.size, every cell in below { cell.is_in(search, 0) }
  claim every cell in result { cell.is_in(search, row) }

  var cells = List<Cell>(), at = below.size
  for column in reverse open_columns(search, row) {
    var farthest = Pair { first: row, second: column }
    if cells.last() is some(right) { farthest = by_way_of(right, column, farthest) }
    while at > 0 and below[at - 1].column >= column { at -= 1 }
    for cell in below[at..].first_items(2) { farthest = by_way_of(cell, column, farthest) }
    cells.push(Cell { column, farthest })
  }

  cells.reverse()
  cells
}

// Moves `farthest` out to a neighbor's, if a run can step to it from `column`.
fn by_way_of(neighbor: Cell, column: Size, farthest: Pair) -> Pair {
  if neighbor.column > column + 1 { return farthest }
  Pair {
    first: max(farthest.first, neighbor.farthest.first),
    second: max(farthest.second, neighbor.farthest.second),
  }
}

// Returns the starts that are made by using up a run, where it cuts through others.
pub fn starts_after(search: Search, run: Run) -> List<List<Pair>> {
  proved require search.holds(run)

  (row, column) = (run.end.first + 1, run.end.second + 1)
  below = open_columns(search, row).map(second => Pair { first: row, second })
  beside = open_rows(search, column).map(first => Pair { first, second: column })
  by_visit(search, below) + by_visit(search, beside)
}

// Groups the starts among some pairs that are in order. A path only makes another visit after it
// has been four tolerances away.
fn by_visit(search: Search, pairs: [Pair]) -> List<List<Pair>> {
  proved require every later, end in pairs {
    every start in pairs[..later] { search.holds(Run { start, end }) }
  }

  var groups = List<List<Pair>>()
  for at, pair in pairs {
    invariant every group in groups { group.size > 0 and pairs[..at].has(group[0]) }

    if not is_start(search, pair) { continue }
    if edit groups.last() is some(group)
        and search.is_wide(Run { start: group[0], end: pair }) == (false, false) {
      group.push(pair)
    } else {
      groups.push([pair])
    }
  }

  groups
}

// Whether no run leads into an open pair.
fn is_start(search: Search, pair: Pair) -> Bool {
  not search.is_open(pair.first - 1, pair.second - 1)
    and not search.is_open(pair.first - 1, pair.second)
    and not search.is_open(pair.first, pair.second - 1)
}

fn open_columns(search: Search, row: Size) -> List<Size> {
  claim result.is_sorted() and every column in result {
    row < search.first.path.samples.size and column < search.columns.size
  }

  if row >= search.first.path.samples.size or search.first.is_used[row] { return [] }
  var columns = search.second.near(search.first.path.samples[row])
  for edit column in columns { column = search.mirror(column) }
  columns.sort()
  columns
}

fn open_rows(search: Search, column: Size) -> List<Size> {
  if column >= search.columns.size or search.second.is_used[search.mirror(column)] { return [] }
  search.first.near(search.columns[column])
}

spec fn Cell.is_in(self, search: Search, row: Size) -> Bool {
  search.holds(Run { start: Pair { first: row, second: @column }, end: @farthest })
}
