// Follows every way in which two paths travel together, whether or not it's in the best chain. A
// row holds the trails that reach one sample of the first path, in the second path's order.

import ./grid { Grid }
import ./pairing { Pair }
import ./runs { Run, is_far, is_long_enough, min_reach }
import ./sampling { SampledPath }

// A run that's still open.
pub data Trail { run: Run, has_left_start: Bool }

pub type Tracker {
  pub readonly first: read SampledPath,
  pub readonly second: read SampledPath,
  pub readonly tolerance: F64,
  pub readonly min_length: F64,
  grid: Grid,
}
  claim identical(@grid.points, @second.samples[..]) and identical(@grid.radius, @tolerance)

pub fn Tracker.new(
  first: SampledPath,
  second: SampledPath,
  tolerance: F64,
  min_length: F64,
) -> Tracker {
  Tracker { first, second, tolerance, min_length, grid: Grid(second.samples, tolerance) }
}

pub fn Tracker.reach(self) -> F64 { min_reach * @tolerance }

// Whether a trail has gone far enough to be shared.
pub fn Tracker.is_shareable(self, trail: Trail) -> Bool {
  trail.has_left_start and is_long_enough(@first, @second, trail.run, @min_length)
}

// Returns the row for `sample`. Where trails meet, the oldest goes on. A pair that none reaches
// starts a new one, if it may.
pub fn Tracker.next_row(
  self,
  above: [Trail],
  sample: Size,
  may_start: pure fn(Pair) -> Bool,
) -> List<Trail> {
  claim if @is_sound(above, sample - 1) { @is_sound(result, sample) }
  claim every trail in result {
    may_start(trail.run.start) or any other in above { other.run.start == trail.run.start }
  }

  var row = List<Trail>(), at = 0
  for partner in @grid.near(@first.samples[sample]) {
    invariant if @is_sound(above, sample - 1) { @is_sound(row, sample) }
    invariant every trail in row {
      may_start(trail.run.start) or any other in above { other.run.start == trail.run.start }
    }

    end = Pair { first: sample, second: partner }
    while at < above.size and above[at].run.end.second < partner - 1 { at += 1 }
    var oldest: Trail? = none
    for neighbor in above[at..].first_items(2) { oldest = older(oldest, neighbor, partner) }
    if row.last() is some(left) { oldest = older(oldest, left, partner) }
    if oldest is some(trail) {
      start = trail.run.start
      has_left_start = trail.has_left_start or is_far(@first, @second, start, end, @reach())
      row.push(Trail { run: Run { start, end }, has_left_start })
    } else if may_start(end) {
      row.push(Trail { run: Run { start: end, end }, has_left_start: false })
    }
  }

  row
}

// Returns the neighbor if it leads to `partner` and is older than the trail that's been found.
fn older(found: Trail?, neighbor: Trail, partner: Size) -> Trail? {
  if not (0 <= partner - neighbor.run.end.second <= 1) { return found }
  if found is some(trail) and trail.rank() <= neighbor.rank() { found } else { neighbor }
}

fn Trail.rank(self) -> (Bool, Int) { (not @has_left_start, @run.start.first + @run.start.second) }

// Returns the longest run from `start`, or none if the paths part too soon for it to be shared.
pub fn Tracker.follow(self, start: Pair) -> Run? {
  claim if result is some(run) { run.start == start and @may_share(run) }

  var longest: Run? = none, row = List<Trail>()
  for sample in start.first..@first.samples.size {
    invariant @is_sound(row, sample - 1) and every trail in row { trail.run.start == start }

    row = @next_row(row, sample, pair => pair == start)
    if row.is_empty() { break }
    if row.last_where(trail => @is_shareable(trail)) is some(trail) { longest = trail.run }
  }

  longest
}

pub spec fn Tracker.may_share(self, run: Run) -> Bool {
  run.is_travel(@first, @second, @tolerance, 4.0 * @tolerance, @min_length)
}

// The proofs' term for what each row keeps true.
spec fn Tracker.is_sound(self, row: [Trail], sample: Int) -> Bool {
  every trail in row {
    trail.run.end.first == sample
      and trail.run.stays_within(@first, @second, @tolerance)
      and if trail.has_left_start { trail.run.goes_far(@first, @second, @reach()) }
  }
}
