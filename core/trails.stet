// Follows every way in which two paths travel together, whether or not it's in the best chain. A
// row holds the trails that reach one sample of the first path, in the second path's order.

import ./grid { Grid }
import ./pairing { Pair }
import ./paths { Paths }
import ./plane { distance }
import ./runs { Run }

// A run that's still open.
pub data Trail { run: Run, has_left_start: Bool }

// Two paths, with a grid of the second's samples.
pub type Tracker { pub readonly paths: Paths, pub readonly grid: Grid }
  claim identical(@grid.points, @paths.second.samples[..])
  claim identical(@grid.radius, @paths.tolerance)

pub fn Tracker.new(paths: Paths) -> Tracker {
  Tracker { paths, grid: Grid(paths.second.samples, paths.tolerance) }
}

// Whether a trail has gone far enough to be shared.
pub fn Tracker.is_shareable(self, trail: Trail) -> Bool {
  proved require @paths.holds(trail.run)

  trail.has_left_start and @paths.is_long_enough(trail.run)
}

// Returns the row for `sample`. Where trails meet, the oldest goes on. A pair that none reaches
// starts a new one, if it may.
pub fn Tracker.next_row(
  self,
  above: [Trail],
  sample: Size,
  may_start: pure fn(Pair) -> Bool,
) -> List<Trail> {
  require sample < @paths.first.samples.size
  proved require @is_sound(above, sample - 1)
  claim @is_sound(result, sample)
  claim every trail in result {
    may_start(trail.run.start) or any other in above { other.run.start == trail.run.start }
  }

  claim every column in 0..@paths.second.samples.size {
    if @finds(sample, column) {
      carries_on(above, result, column)
        and if may_start(Pair { first: sample, second: column }) { stage_at(result, column) > 0 }
    }
  }

  partners = @grid.near(@paths.first.samples[sample])
  var row = List<Trail>(), at = 0
  for done, partner in partners {
    invariant @is_sound(row, sample)
    invariant every trail in row { done > 0 and trail.run.end.second <= partners[done - 1] }

    invariant every passed in 0..at {
      done > 0 and above[passed].run.end.second < partners[done - 1] - 1
    }

    invariant every column in partners[..done] {
      carries_on(above, row, column)
        and if may_start(Pair { first: sample, second: column }) { stage_at(row, column) > 0 }
    }

    end = Pair { first: sample, second: partner }
    while at < above.size and above[at].run.end.second < partner - 1 { at += 1 }

    if oldest_neighbor(above[at..], row, partner) is some(trail) {
      start = trail.run.start
      has_left_start = trail.has_left_start or @paths.is_far(start, end, @paths.reach())
      proof @goes_on(trail, end)
      row.push(Trail { run: Run { start, end }, has_left_start })
    } else if may_start(end) {
      row.push(Trail { run: Run { start: end, end }, has_left_start: false })
    }
  }

  row
}

// Returns the oldest trail that leads to `partner`. That's one of the first two in `above`, or the
// last in `row` so far.
fn oldest_neighbor(above: [Trail], row: [Trail], partner: Size) -> Trail? {
  proved require is_in_order(above), above.is_empty() or above[0].run.end.second >= partner - 1
  proved require is_in_order(row), every trail in row { trail.run.end.second < partner }
  claim if result is some(trail) {
    0 <= partner - trail.run.end.second <= 1 and (above.has(trail) or row.has(trail))
  }

  claim stage_of(result)
    >= max(max(stage_at(above, partner - 1), stage_at(above, partner)), stage_at(row, partner - 1))

  var oldest: Trail? = none
  if above.get(0) is some(neighbor) { oldest = older(oldest, neighbor, partner) }
  if above.get(1) is some(neighbor) { oldest = older(oldest, neighbor, partner) }
  if row.last() is some(left) { oldest = older(oldest, left, partner) }
  oldest
}

// Returns the neighbor if it leads to `partner` and is older than the trail that's been found.
fn older(found: Trail?, neighbor: Trail, partner: Size) -> Trail? {
  if not (0 <= partner - neighbor.run.end.second <= 1) { return found }
  if found is some(trail) and trail.rank() <= neighbor.rank() { found } else { neighbor }
}

fn Trail.rank(self) -> (Bool, Int) { (not @has_left_start, @run.start.first + @run.start.second) }

// Whether the paths leave `start` together. Unlike `follow`, this looks no farther than it has to.
pub fn Tracker.sets_out(self, start: Pair) -> Bool {
  var row = List<Trail>()
  for sample in start.first..@paths.first.samples.size {
    row = @next_row(row, sample, pair => pair == start)
    if row.is_empty() { break }
    if row.any(trail => trail.has_left_start) { return true }
  }

  false
}

// Returns the longest run from `start`, or none if the paths part too soon for it to be shared.
pub fn Tracker.follow(self, start: Pair) -> Run? {
  claim if result is some(run) { run.start == start and @paths.may_share(run) }

  claim every end: Pair {
    if @could_share(Run { start, end }) { result is not none }
  }

  var longest: Run? = none, row = List<Trail>()
  for sample in start.first..@paths.first.samples.size {
    invariant @is_sound(row, sample - 1) and every trail in row { trail.run.start == start }
    invariant @keeps_up(row, start, sample - 1)
    invariant if longest is some(run) { run.start == start and @paths.may_share(run) }
    invariant every end: Pair {
      if end.first < sample and @could_share(Run { start, end }) { longest is not none }
    }

    spec above = row
    row = @next_row(row, sample, pair => pair == start)
    prove @keeps_up(row, start, sample) by {
      prove every column in -1..@paths.second.samples.size {
        stage_at(row, column) >= @stage(start, sample, column)
      } by {
        @keeps_up_as_far(above, row, start, sample, column)
      }
    }

    if row.is_empty() {
      prove every end: Pair {
        if end.first >= sample { not @could_share(Run { start, end }) }
      } by {
        if end.second < @paths.second.samples.size {
          @ends_for_good(start, sample, end.first, end.second)
        }
      }

      break
    }

    if row.last_where(trail => @is_shareable(trail)) is some(trail) { longest = trail.run }
  }

  longest
}

// The claims above are written in terms of these definitions, which are never compiled.

// Whether a trail from the run's start could be shareable by its end.
pub spec fn Tracker.could_share(self, run: Run) -> Bool {
  @stage(run.start, run.end.first, run.end.second) == 2
    and run.is_long(@paths.first, @paths.second, @paths.min_length)
}

// What each row keeps true.
pub spec fn Tracker.is_sound(self, row: [Trail], sample: Int) -> Bool {
  is_in_order(row) and every trail in row { trail.run.end.first == sample and @is_true(trail) }
}

spec fn Tracker.is_true(self, trail: Trail) -> Bool {
  Run { start, end } = trail.run
  @paths.stay_together(trail.run)
    and stage_of(trail) <= @stage(start, end.first, end.second)
    and if trail.has_left_start {
      trail.run.goes_far(@paths.first, @paths.second, @paths.reach())
    } else {
      start == end or not @has_left(start, end.first, end.second)
    }
}

spec fn is_in_order(row: [Trail]) -> Bool {
  every later in 0..row.size {
    every earlier in 0..later { row[earlier].run.end.second < row[later].run.end.second }
  }
}

// A pair's stage is 0 if no trail reaches it, 2 if one does that has left its start, and else 1.
spec fn stage_of(found: Trail?) -> Int {
  trail = found else return 0
  if trail.has_left_start { 2 } else { 1 }
}

spec fn stage_at(row: [Trail], column: Int) -> Int {
  if any trail in row { trail.run.end.second == column and trail.has_left_start } { return 2 }
  if any trail in row { trail.run.end.second == column } { 1 } else { 0 }
}

// The best stage that any trail from `start` could have at a pair.
spec fn Tracker.stage(self, start: Pair, row: Int, column: Int) -> Int {
  claim 0 <= result <= 2
  decreases max(row + column + 2, 0)

  if row < start.first or column < start.second or not @finds(row, column) { return 0 }
  if row == start.first and column == start.second { return 1 }
  best = max(
    max(@stage(start, row - 1, column - 1), @stage(start, row - 1, column)),
    @stage(start, row, column - 1),
  )
  if best > 0 and @has_left(start, row, column) { 2 } else { best }
}

spec fn Tracker.finds(self, row: Int, column: Int) -> Bool {
  0 <= row < @paths.first.samples.size
    and 0 <= column < @paths.second.samples.size
    and @grid.finds(@paths.first.samples[row], column)
}

spec fn Tracker.has_left(self, start: Pair, row: Int, column: Int) -> Bool {
  start.first <= row < @paths.first.samples.size
    and start.second <= column < @paths.second.samples.size
    and distance(@paths.first.samples[start.first], @paths.first.samples[row]) >= @paths.reach()
    and distance(@paths.second.samples[start.second], @paths.second.samples[column])
      >= @paths.reach()
}

// Whether a pair's stage is as good as each of its neighbors'.
spec fn carries_on(above: [Trail], row: [Trail], column: Int) -> Bool {
  stage_at(row, column) >= stage_at(above, column - 1)
    and stage_at(row, column) >= stage_at(above, column)
    and stage_at(row, column) >= stage_at(row, column - 1)
}

spec fn Tracker.keeps_up(self, row: [Trail], start: Pair, sample: Int) -> Bool {
  every column in -1..@paths.second.samples.size {
    stage_at(row, column) >= @stage(start, sample, column)
  }
}

proof fn Tracker.goes_on(self, trail: Trail, end: Pair) {
  require @is_true(trail), @finds(end.first, end.second), end != trail.run.end
  require 0 <= end.first - trail.run.end.first <= 1, 0 <= end.second - trail.run.end.second <= 1

  spec has_left_start = trail.has_left_start or @has_left(trail.run.start, end.first, end.second)
  claim @is_true(Trail { run: Run { start: trail.run.start, end }, has_left_start })
}

proof fn Tracker.keeps_up_as_far(
  self,
  above: [Trail],
  row: [Trail],
  start: Pair,
  sample: Size,
  last: Int,
) {
  require @keeps_up(above, start, sample - 1), -1 <= last < @paths.second.samples.size
  require @is_sound(row, sample), every trail in row { trail.run.start == start }
  require every column in 0..@paths.second.samples.size {
    if @finds(sample, column) {
      carries_on(above, row, column)
        and if sample == start.first and column == start.second { stage_at(row, column) > 0 }
    }
  }

  claim stage_at(row, last) >= @stage(start, sample, last)
  decreases last + 1

  if last >= 0 { @keeps_up_as_far(above, row, start, sample, last - 1) }
}

// No trail comes after a row that has none.
proof fn Tracker.ends_for_good(self, start: Pair, empty: Int, row: Int, column: Int) {
  require start.first <= empty <= row, -1 <= column < @paths.second.samples.size
  require every each in -1..@paths.second.samples.size { @stage(start, empty, each) == 0 }
  claim @stage(start, row, column) == 0
  decreases row + column + 1

  if row > empty and column >= 0 {
    @ends_for_good(start, empty, row - 1, column - 1)
    @ends_for_good(start, empty, row - 1, column)
    @ends_for_good(start, empty, row, column - 1)
  }
}
