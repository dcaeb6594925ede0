// Finds where the unused samples of two paths travel together, in any order.
//
// A search goes in one direction. If that's reversed, its pairs count the second path's samples
// from the end, so a run always goes forward on both. A row is the pairs that one sample of the
// first path makes, and a column is the same for the second.

import ./pairing { Pair, stay_together }
import ./paths { Paths }
import ./plane { Point, distance }
import ./remainder { Remainder }
import ./runs { Run }
import ./sampling { Span }

// Which way the second path went, compared with the first.
pub type Direction = same_way | reversed

pub type Search {
  pub readonly first: Remainder,
  pub readonly second: Remainder,
  pub readonly tolerance: F64,
  pub readonly min_length: F64,
  pub readonly direction: Direction,

  // The second path's samples, in the order of the columns.
  pub readonly columns: List<Point>,
}
  claim identical(@first.spread.reach, 4.0 * @tolerance)
  claim identical(@second.spread.reach, 4.0 * @tolerance)
  claim @columns.size == @second.path.samples.size and every column, point in @columns {
    identical(point, @second.path.samples[mirrored(column, @columns.size, @direction)])
  }

pub fn Search.new(paths: Paths) -> Search {
  Paths { first, second, tolerance, min_length, .. } = paths
  Search {
    first: Remainder(first, tolerance),
    second: Remainder(second, tolerance),
    tolerance,
    min_length,
    direction: :same_way,
    columns: second.samples,
  }
}

pub fn Search.face(edit self, direction: Direction) {
  if direction != @direction { @columns.reverse() }
  @direction = direction
}

pub fn Search.use_up(edit self, first: Span, second: Span) {
  require first.start <= first.end <= @first.path.samples.size
  require second.start <= second.end <= @second.path.samples.size

  @first.use_up(first)
  @second.use_up(second)
}

// Turns a column into a sample of the second path, or a sample into its column.
pub fn Search.mirror(self, index: Size) -> Size {
  require index < @columns.size

  if @direction == :reversed { @columns.size - 1 - index } else { index }
}

// Returns the earliest and the latest sample that a run has of each path.
fn Search.bounds(self, run: Run) -> Run {
  proved require @holds(run)

  (from, to) = (@mirror(run.start.second), @mirror(run.end.second))
  Run {
    start: Pair { ..run.start, second: min(from, to) },
    end: Pair { ..run.end, second: max(from, to) },
  }
}

pub fn Search.spans(self, run: Run) -> (Span, Span) {
  proved require @holds(run)

  Run { start, end } = @bounds(run)
  (@first.path.span(start.first, end.first + 1), @second.path.span(start.second, end.second + 1))
}

// Whether a run is as long as a shared stretch has to be. If so, any run that contains it is too.
pub fn Search.is_long(self, run: Run) -> Bool {
  proved require @holds(run)
  claim if result { @outlasts_a_crossing(run) }

  @is_wide(run) == (true, true) and @bounds(run).has_length(@first.path, @second.path, @min_length)
}

// Whether a run has two samples that are four tolerances apart, for each path.
pub fn Search.is_wide(self, run: Run) -> (Bool, Bool) {
  proved require @holds(run)

  Run { start, end } = @bounds(run)
  (
    @first.spread.is_wide(start.first, end.first + 1),
    @second.spread.is_wide(start.second, end.second + 1),
  )
}

// Whether a run may go through a pair.
pub fn Search.is_open(self, row: Int, column: Int) -> Bool {
  0 <= row < @first.path.samples.size
    and 0 <= column < @columns.size
    and not @first.is_used[row]
    and not @second.is_used[@mirror(column)]
    and distance(@first.path.samples[row], @columns[column]) <= @tolerance
}

// The columns `from..end` of a row, which a run from `start` can get to.
data Front { start: Pair, from: Size, end: Int }

// Returns the longest run from any of some starts, or none if no run is long enough. The starts are
// in order, by row and then by column. A tie goes to the run with more samples, so it can't go on
// any farther.
pub fn Search.longest_from(self, starts: [Pair]) -> Run? {
  claim if result is some(run) {
    @reaches(run.start, run.end.first, run.end.second) and @outlasts_a_crossing(run)
  }

  var longest: Run? = none, most = (0.0, 0), fronts = List<Front>(), next = 0
  for row in (try starts.first()).first..@first.path.samples.size {
    invariant every front in fronts { @is_front(front, row - 1) }

    var ways_in = fronts.map(front => Front { ..front, end: front.end + 1 })
    while starts.get(next) is some(start) and start.first == row {
      invariant every way in ways_in { @is_way_in(way, row) }

      ways_in.push(Front { start, from: start.second, end: start.second + 1 })
      next += 1
    }

    if ways_in.is_empty() and next == starts.size { break }
    ways_in.sort_by(front => front.from)
    fronts = @fronts_in(row, ways_in)
    for front in fronts {
      run = Run { start: front.start, end: Pair { first: row, second: front.end - 1 } }
      extent = @extent(run)
      if extent > most and @is_long(run) { (longest, most) = (run, extent) }
    }
  }

  longest
}

// Returns a run's length on the first path, and then its steps on both.
fn Search.extent(self, run: Run) -> (F64, Int) {
  proved require @holds(run)

  Run { start, end } = run
  length = @first.path.span(start.first, end.first + 1).length()
  (length, end.first - start.first + end.second - start.second)
}

// Returns a row's fronts from left to right, given the columns at which each run can come into it.
fn Search.fronts_in(self, row: Size, ways_in: [Front]) -> List<Front> {
  proved require every way in ways_in { @is_way_in(way, row) }
  claim every front in result { @is_front(front, row) }

  var fronts = List<Front>(), column = 0
  for at, leftmost in ways_in {
    column = max(column, leftmost.from)
    while column < leftmost.end {
      var end = column
      while @is_open(row, end) {
        decreases max(@columns.size - end, 0)

        end += 1
      }

      for way in ways_in[at..] {
        from = max(way.from, column)
        if from >= end { break }
        if from >= way.end { continue }
        proof @goes_along(way.start, row, from, end)
        add_front(edit fronts, Front { start: way.start, from, end })
      }

      column = end + 1
    }
  }

  fronts
}

// Where runs merge, more than one may go on, since the longer on the first path could turn out to
// be too short on the second. The rest have to go, or they'd double at each gap that runs go round.
fn add_front(edit fronts: List<Front>, front: Front) {
  claim every kept in fronts { kept == front or (old fronts).has(kept) }

  for at in reverse 0..fronts.size {
    if fronts[at].outdoes(front) { return }
    if fronts[at].from < front.from { break }
    if front.outdoes(fronts[at]) { _ = fronts.remove(at) }
  }

  fronts.push(front)
}

// Whether it gets to all of the other's columns, from a start that's no later on either path.
fn Front.outdoes(self, other: Front) -> Bool {
  @from <= other.from
    and @end >= other.end
    and @start.first <= other.start.first
    and @start.second <= other.start.second
}

// The claims above are written in terms of these definitions, which are never compiled.

// What `mirror` returns.
pub spec fn mirrored(index: Int, count: Int, direction: Direction) -> Int {
  if direction == :reversed { count - 1 - index } else { index }
}

// Whether it has the same paths and settings.
pub spec fn Search.is_like(self, other: Search) -> Bool {
  identical(@first.path, other.first.path)
    and identical(@second.path, other.second.path)
    and identical(@tolerance, other.tolerance)
    and identical(@min_length, other.min_length)
}

pub spec fn Search.holds(self, run: Run) -> Bool { run.is_on(@first.path, @second.path) }

pub spec fn Search.outlasts_a_crossing(self, run: Run) -> Bool {
  @holds(run)
    and @bounds(run).goes_far(@first.path, @second.path, 4.0 * @tolerance)
    and @bounds(run).is_long(@first.path, @second.path, @min_length)
}

// Whether the paths stay together over unused samples, from `start` as far as a pair.
pub spec fn Search.reaches(self, start: Pair, row: Int, column: Int) -> Bool {
  start.first <= row < @first.path.samples.size
    and start.second <= column < @columns.size
    and stay_together(@first.path.samples, @columns, @tolerance, start, row, column)
    and (every sample in start.first..=row { not @first.is_used[sample] })
    and every sample, is_used in @second.is_used {
      if start.second <= mirrored(sample, @columns.size, @direction) <= column { not is_used }
    }
}

spec fn Search.is_front(self, front: Front, row: Int) -> Bool {
  front.from < front.end <= @columns.size
    and every column in front.from..front.end { @reaches(front.start, row, column) }
}

spec fn Search.is_way_in(self, way: Front, row: Int) -> Bool {
  every column in way.from..way.end {
    if @is_open(row, column) { @reaches(way.start, row, column) }
  }
}

proof fn Search.goes_along(self, start: Pair, row: Size, from: Size, end: Size) {
  require @reaches(start, row, from), every column in from..end { @is_open(row, column) }
  claim every column in from..end { @reaches(start, row, column) }
  decreases end

  if end > from + 1 { @goes_along(start, row, from, end - 1) }
}
