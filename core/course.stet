// Measures how far apart two places are in the count of laps, for paths that go round some.

import ./grid { Grid }
import ./ground { Ground, Survey, survey }
import ./pairing { Pair }
import ./paths { Paths }
import ./plane { distance }
import ./runs { Run }
import ./sampling { SampledPath }
import ./trails { Tracker }

// Two paths, of which at least one goes round laps.
pub type Course {
  pub readonly tracker: Tracker,
  pub readonly first: Ground,
  pub readonly second: Ground,

  // The tracker has the second path's grid.
  pub readonly first_grid: Grid,

  // The length of the shortest lap on either path.
  lap: F64,
}
  claim identical(@first_grid.points, @tracker.paths.first.samples[..])
  claim @first.fits(@tracker.paths.first, @tracker.paths.second)
    and @second.fits(@tracker.paths.second, @tracker.paths.first)

// Returns none if neither path goes round laps.
pub fn Course.of(paths: Paths) -> Course? {
  claim if result is some(course) { identical(course.paths(), paths) }

  tracker = Tracker(paths)
  Survey { first, second, lap } = try survey(tracker)
  Course { tracker, first, second, first_grid: Grid(paths.first.samples, paths.tolerance), lap }
}

pub fn Course.paths(self) -> read Paths { @tracker.paths }

// Whether a pair is among the samples from `next` on.
pub fn Course.is_ahead(self, next: Pair, pair: Pair) -> Bool {
  next.first <= pair.first < @paths().first.samples.size
    and next.second <= pair.second < @paths().second.samples.size
}

// How much of their progress the two paths leave unshared from `next` on, if a run begins at
// `start`. That counts a detour from a lap, as well as common ground, since it takes a path on
// round the lap.
pub fn Course.passed_over(self, next: Pair, start: Pair) -> F64 {
  require @is_ahead(next, start)

  first = @first.progress_between(next.first, start.first)
  second = @second.progress_between(next.second, start.second)
  if next.first > 0 { return first + second }

  // If the paths start half a lap apart, either could be the late one. A discount settles that.
  head_start = if @does_first_set_out() { first } else { second }
  first + second - min(head_start / 2.0, 1.5 * @paths().tolerance)
}

// Whether laps begin at the first path's start, and not at the second's. A path that ends where it
// began shows where they do. If neither does, it's the one that goes farther.
fn Course.does_first_set_out(self) -> Bool {
  if is_closed(@paths().first, @paths().tolerance) { return true }
  if is_closed(@paths().second, @paths().tolerance) { return false }
  @first.total_progress() >= @second.total_progress()
}

fn is_closed(path: SampledPath, tolerance: F64) -> Bool {
  distance(path.samples[0], path.samples[path.samples.size - 1]) <= tolerance
}

// Whether a run may begin at `start`, after the samples before `next`, without being a lap out.
pub fn Course.may_start(self, next: Pair, start: Pair) -> Bool {
  if not @is_ahead(next, start) { return false }
  (first, second) = @gaps(next, start)
  not @finishes_a_lap_behind(first, second) and not @finishes_a_lap_behind(second, first)
}

// Whether one path has gone round again to meet the other, less than a lap before the laps
// end. That happens when a detour takes in the end of the last lap that they share, so that there's
// no nearer run to choose.
fn Course.finishes_a_lap_behind(self, behind: Gap, ahead: Gap) -> Bool {
  half = @lap / 2.0
  if ahead.progress() <= half + min(behind.progress(), half) { return false }
  if behind.leads_to_return(@lap) and ahead.leads_to_return(@lap) { return false }

  // This looks a little way on, since the survey only sees a return once a trail has left its
  // start, and goes on seeing it for up to two tolerances of fresh ground.
  behind.leads_to_return(2.0 * @paths().tolerance)
    or behind.leads_to_return(@paths().reach())
    or ahead.leads_to_return(@paths().reach())
}

// The samples of one path between two runs.
pub type Gap { pub readonly ground: read Ground, pub readonly from: Size, pub readonly to: Size }
  claim @from <= @to < @ground.sample_count()

// Returns each path's gap between two pairs.
pub fn Course.gaps(self, from: Pair, to: Pair) -> (Gap, Gap) {
  proved require @is_ahead(from, to)

  (
    Gap { ground: @first, from: from.first, to: to.first },
    Gap { ground: @second, from: from.second, to: to.second },
  )
}

pub fn Gap.progress(self) -> F64 { @ground.progress_between(@from, @to) }

fn Gap.leads_to_return(self, lead: F64) -> Bool { @ground.has_returned(@to, lead) }

pub spec fn Course.may_follow(self, next: Pair, run: Run) -> Bool {
  @is_ahead(next, run.start) and @paths().may_share(run)
}
