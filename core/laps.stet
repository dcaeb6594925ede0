// Counts laps from the start.
//
// Any lap of one path can be matched with any lap of the other, and the best chain of runs takes
// whichever happens to fit best. So where there are laps, that chain is only a guide. Each run is
// followed until the paths part. The next is the guide's next, unless there's one on a lap that
// passes over less of the ground that the paths have in common. Going back isn't a lap, so a path
// that retraces its steps to where they parted takes up the other one there.

import ./grid { Grid }
import ./ground { Ground, Survey, survey }
import ./pairing { Pair }
import ./paths { Paths }
import ./plane { distance }
import ./retracing { is_out_and_back, leaves_old_ground, way_back }
import ./runs { Run, pair_after }
import ./sampling { SampledPath }
import ./trails { Tracker, Trail }
import ./visits { with_first_visits }

// Returns the runs in travel order. They're the guide's own unless a path covers some ground again.
pub fn count_from_start(take guide: List<Run>, paths: Paths) -> List<Run> {
  proved require paths.may_share_all(guide)

  claim paths.may_share_all(result)

  // The survey reads every pair again, and most chains skip nothing that could be a lap.
  if not skips_common_ground(guide, paths)
      and not skips_common_ground(guide.map(run => run.swapped()), paths.swapped()) {
    return guide
  }

  // Part of a lap counts even if it's too short to be shared.
  lenient = Tracker(paths.without_minimum())
  course = Course.of(lenient) else return with_first_visits(guide, paths, (_, _) => true)

  runs = course.long_runs_along(guide, paths)
  with_first_visits(runs, paths, (next, start) => course.may_start(next, start))
}

// Counts the laps on a course that has no minimum length, and returns the runs that have this one.
fn Course.long_runs_along(self, guide: [Run], strict: Paths) -> List<Run> {
  proved require identical(@tracker.paths, strict.without_minimum()), strict.may_share_all(guide)
  claim strict.may_share_all(result)

  counted = @runs_along(guide)
  long = long_runs(counted, strict)
  if long.size == counted.size { return long }

  // Without the short runs, later visits can take over their ground. That mustn't cost a long run,
  // or move anything to another lap.
  tracker = Tracker(strict)
  chosen = Course.of(tracker).map(other => other.runs_along(guide)) else guide
  keeps_long_runs = long.all(run => {
    @ending_with(chosen, run) is some(kept)
      and (kept.start.first <= run.start.first or @is_same_meeting(kept.start, run.start))
  })

  changes_lap =
    chosen.any(run => @is_on_laps_of_both(run.end) and @ending_with(counted, run) is none)
  if keeps_long_runs and not changes_lap { chosen } else { long }
}

fn long_runs(runs: [Run], paths: Paths) -> List<Run> {
  proved require paths.without_minimum().may_share_all(runs)
  claim paths.may_share_all(result)

  var long = List<Run>()
  for at, run in runs {
    invariant if long.last() is some(last) {
      at > 0
        and last.end.first <= runs[at - 1].end.first
        and last.end.second <= runs[at - 1].end.second
    }

    if paths.is_long_enough(run) { long.push(run) }
  }

  long
}

// Returns none if neither path goes round laps.
fn Course.of(tracker: Tracker) -> Course? {
  Survey { first, second, lap } = try survey(tracker)
  first_grid = Grid(tracker.paths.first.samples, tracker.paths.tolerance)
  Course { tracker, first, second, lap, first_grid }
}

// Returns the one of `runs` that ends where `run` does, and so is the same visit.
fn Course.ending_with(self, runs: [Run], run: Run) -> Run? {
  after = runs.partition_point(other => other.end.first < run.end.first)
  runs[max(after - 1, 0)..].first_items(2)
    .first_where(other => @is_same_meeting(other.end, run.end))
}

fn Course.is_on_laps_of_both(self, pair: Pair) -> Bool {
  proved require pair.first < @first.sample_count() and pair.second < @second.sample_count()

  @first.visits_twice(pair.second) and @second.visits_twice(pair.first)
}

// Follows each run until the paths part, and takes the next from the guide or from a nearer lap.
fn Course.runs_along(self, guide: [Run]) -> List<Run> {
  proved require every run in guide { @tracker.paths.may_share(run) }
  claim @tracker.paths.may_share_all(result)

  paths = @tracker.paths
  var runs = List<Run>()
  for suggested in guide {
    invariant paths.may_share_all(runs)

    pairs = paths.pairs_in(suggested) else never
    var rest = pairs[..]
    loop {
      invariant paths.may_share_all(runs)
      decreases paths.first.samples.size - (runs.last()?.end.first else -1)

      next = pair_after(runs)
      rest = rest[rest.find_where(pair => @may_start(next, pair)) else break..]
      run = @next_run(next, rest[0], suggested) else break
      runs.push(@after_going_back(next, run) else run)
    }
  }

  // A guide that was a lap out may have ended too soon.
  loop {
    invariant paths.may_share_all(runs)
    decreases paths.first.samples.size - (runs.last()?.end.first else -1)

    next = pair_after(runs)
    run = @nearest_lap(next, none).map(start => @tracker.follow(start) else never)
    runs.push(@after_going_back(next, run) else run else break)
  }

  runs
}

// Whether the second path travels along any part of the first that's left out before a run.
fn skips_common_ground(runs: [Run], paths: Paths) -> Bool {
  proved require every run in runs { paths.holds(run) }

  tracker = Tracker(paths.without_minimum())
  var next: Size = 0
  for run in runs {
    var row = List<Trail>()
    for sample in next..run.start.first {
      row = tracker.next_row(row, sample, _ => true)
      if row.any(trail => trail.has_left_start) { return true }
    }

    next = run.end.first + 1
  }

  false
}

// Two paths, of which at least one goes round laps.
type Course { tracker: read Tracker, first: Ground, second: Ground, lap: F64, first_grid: Grid }
  claim identical(@first_grid.points, @tracker.paths.first.samples[..])
  claim @first.fits(@tracker.paths.first, @tracker.paths.second)
    and @second.fits(@tracker.paths.second, @tracker.paths.first)

// Returns the first run from `next` on. It takes up the guide's run at `resumed`, unless there's a
// nearer one on a lap. The guide chose its ends so that no junction is displaced, so they aren't
// moved for the sake of a few samples.
fn Course.next_run(self, next: Pair, resumed: Pair, suggested: Run) -> Run? {
  require @is_ahead(next, resumed)
  claim if result is some(run) {
    run.start.first >= next.first
      and run.start.second >= next.second
      and (run == suggested or @tracker.paths.may_share(run))
  }

  slack = @tracker.paths.tolerance / @tracker.paths.first.spacing
  nearest = @nearest_lap(next, resumed) else resumed
  run = try @tracker.follow(if @is_same_meeting(nearest, resumed) { resumed } else { nearest })
  gain = min(run.end.first - suggested.end.first, run.end.second - suggested.end.second)
  if run.start == suggested.start and F64(gain) <= slack { suggested } else { run }
}

// Returns the run that goes on from `next` once one path has gone out and back, unless there's none
// or `rival` is better. That's the run which would come next otherwise.
fn Course.after_going_back(self, next: Pair, rival: Run?) -> Run? {
  proved require if rival is some(run) { @may_follow(next, run) }
  claim if result is some(run) { @may_follow(next, run) }

  if next.first == 0 or next.second == 0 { return none }
  var best: Run? = none
  for start in @ways_back(next) {
    invariant if best is some(run) { @may_follow(next, run) }

    best = @in_place_of(best else rival, next, start) else best
  }

  best
}

// Returns the pair at which each path is back where the last run left the other, if it comes back.
// The one that passes over less comes first.
fn Course.ways_back(self, next: Pair) -> List<Pair> {
  claim every start in result { @is_ahead(next, start) }

  var starts = List<Pair>()
  if not @is_ahead(next, next) { return starts }
  if way_back(@tracker.grid, next.second, @tracker.paths.first.samples[next.first])
      is some(second) {
    starts.push(Pair { ..next, second })
  }

  if way_back(@first_grid, next.first, @tracker.paths.second.samples[next.second]) is some(first) {
    starts.push(Pair { ..next, first })
  }

  if starts.size == 2 and @passed_over(next, starts[1]) < @passed_over(next, starts[0]) {
    starts.swap(0, 1)
  }

  starts
}

// Returns the run from `start`, if a path has come back there the way that it went, and the run is
// better than the rival.
fn Course.in_place_of(self, rival: Run?, next: Pair, start: Pair) -> Run? {
  require @is_ahead(next, start), next.first > 0, next.second > 0
  proved require if rival is some(run) { @may_follow(next, run) }
  claim if result is some(run) { @may_follow(next, run) }

  // Where laps go there and back, a trip that covers half of one is a lap itself.
  trip = @passed_over(next, start)
  did_first_wait = start.first == next.first
  var lap = @lap_at(Pair { first: next.first - 1, second: next.second - 1 }, did_first_wait)
  if rival is some(run) { lap = min(lap, @lap_at(run.end, did_first_wait)) }
  may_be_a_lap = not @turns_against(next, start)
  if may_be_a_lap and trip >= lap / 2.0 { return none }

  // A route that goes there and back comes back to every parting, but heading the other way. That's
  // ruled out first, since it would be slow to walk the whole trip each time.
  if not @tracker.sets_out(start) or not @retraces(next, start) { return none }

  other = rival else return @tracker.follow(start)
  if @is_same_meeting(start, other.start) { return none }
  if trip < @passed_over(next, other.start) { return @tracker.follow(start) }

  // On such laps, a nearer rival only gives way if it's over before the trip is, and doesn't finish
  // a lap.
  if may_be_a_lap and (@is_ahead(start, other.end) or @gets_home(other.end, did_first_wait)) {
    return none
  }

  // A short run mustn't spoil a longer one, unless it's only short because the laps end.
  run = try @tracker.follow(start)
  is_as_long = run.end.first - start.first >= other.end.first - other.start.first
  if is_as_long or (lap.is_finite() and @is_at_a_finish(run.end)) { run } else { none }
}

// Whether a trip between two pairs comes back along the other path but doesn't go out along it, as
// on a one-way track. That's judged by its first and last thirds, which are clear of the turn.
fn Course.turns_against(self, next: Pair, start: Pair) -> Bool {
  require @is_ahead(next, start)

  (first, second) = ((start.first - next.first) / 3, (start.second - next.second) / 3)
  out = @first.in_common_between(next.first, next.first + first)
    + @second.in_common_between(next.second, next.second + second)
  back = @first.in_common_between(start.first - first, start.first)
    + @second.in_common_between(start.second - second, start.second)
  way = @first.length_between(start.first - first, start.first)
    + @second.length_between(start.second - second, start.second)
  out < @tracker.paths.reach() and back - out >= max(@tracker.paths.reach(), way / 2.0)
}

// Whether each path comes back the way that it went between two pairs, if it moves at all.
fn Course.retraces(self, next: Pair, start: Pair) -> Bool {
  require @is_ahead(next, start)

  is_out_and_back(@tracker.paths.first.samples[next.first..start.first], @tracker.paths.tolerance)
    and is_out_and_back(
      @tracker.paths.second.samples[next.second..start.second],
      @tracker.paths.tolerance,
    )
}

// The length of one path's lap through the place where a pair is, or infinity if it has none.
fn Course.lap_at(self, pair: Pair, of_first: Bool) -> F64 {
  proved require pair.first < @first.sample_count() and pair.second < @second.sample_count()

  if of_first { @first.lap_at(pair.second) } else { @second.lap_at(pair.first) }
}

// Whether one path comes to a pair over ground that it has covered before, and then stops or
// leaves.
fn Course.gets_home(self, pair: Pair, of_first: Bool) -> Bool {
  steps = @tracker.paths.steps_in_reach()
  if of_first {
    leaves_old_ground(@first_grid, pair.first, steps)
  } else {
    leaves_old_ground(@tracker.grid, pair.second, steps)
  }
}

// Whether two pairs are within two tolerances of each other along both paths.
fn Course.is_same_meeting(self, a: Pair, b: Pair) -> Bool {
  shift = max((a.first - b.first).abs(), (a.second - b.second).abs())
  F64(shift) <= 2.0 * (@tracker.paths.tolerance / @tracker.paths.first.spacing)
}

// Whether either path has too little left after a pair for any more to be shared.
fn Course.is_at_a_finish(self, pair: Pair) -> Bool {
  left = min(
    @tracker.paths.first.samples.size - pair.first,
    @tracker.paths.second.samples.size - pair.second,
  )
  F64(left) * @tracker.paths.first.spacing <= @tracker.paths.reach()
}

// Returns the start of the run on a lap that passes over the least, if that's less than the guide
// does by going on at `resumed`.
fn Course.nearest_lap(self, next: Pair, resumed: Pair?) -> Pair? {
  require next.second <= @tracker.paths.second.samples.size
  require if resumed is some(pair) { @is_ahead(next, pair) }
  claim if result is some(start) { @is_ahead(next, start) }
  claim if result is some(start) {
    any end: Pair { @tracker.could_share(Run { start, end }) }
  }

  if next.second == @tracker.paths.second.samples.size { return none }
  var least = resumed.map(pair => @passed_over(next, pair)) else F64.infinity()
  var nearest: Pair? = none, row = List<Trail>()
  for sample in next.first..@tracker.paths.first.samples.size {
    invariant @tracker.is_sound(row, sample - 1)
    invariant every trail in row { @is_ahead(next, trail.run.start) }
    invariant if nearest is some(start) {
      any end: Pair { @tracker.could_share(Run { start, end }) }
    }

    if row.is_empty() and @passed_over(next, Pair { ..next, first: sample }) >= least { break }
    row = @tracker.next_row(row, sample, pair => {
      // Most pairs are laps away, and this order rules them out before the costlier test.
      @is_ahead(next, pair) and @passed_over(next, pair) < least and @may_start(next, pair)
    })

    for trail in row {
      invariant if nearest is some(found) {
        any last: Pair { @tracker.could_share(Run { start: found, end: last }) }
      }

      Run { start, end } = trail.run
      if @tracker.is_shareable(trail)
          and @passed_over(next, start) < least
          and @counts_as_lap(trail.run, resumed else start) {
        prove @tracker.could_share(Run { start, end })
        (nearest, least) = (start, @passed_over(next, start))
      }
    }

    row.retain(trail => @passed_over(next, trail.run.start) < least)
  }

  nearest
}

// Whether a run is on a lap of either path, and may be chosen for that in place of the guide's.
fn Course.counts_as_lap(self, run: Run, guide: Pair) -> Bool {
  proved require @tracker.paths.holds(run)

  // A run that begins later than the guide on one path gives up the ground in between.
  Run { start, end } = run
  first = Gap { ground: @first, from: min(guide.first, start.first), to: start.first }
  second = Gap { ground: @second, from: min(guide.second, start.second), to: start.second }
  length = @passed_over(start, end) / 2.0
  lost = if first.followed() > second.followed() {
    first.loss(@second)
  } else {
    second.loss(@first)
  }

  is_worth(lost, length, @first, run) or is_worth(lost, length, @second, run.swapped())
}

// Ground that's given up for a lap. `way` is its length, with any detours, and `lap` is the
// shortest one that it's on itself.
data Loss { followed: F64, way: F64, lap: F64 }

// Whether a run is on one of a path's laps, and isn't just a short meeting that costs more than its
// own length. Here a pair has that path's sample first.
fn is_worth(lost: Loss, length: F64, ground: Ground, run: Run) -> Bool {
  proved require run.start.first <= run.end.first < ground.sample_count()
  proved require run.start.second <= run.end.second < ground.place_count()

  Run { start, end } = run
  lap = ground.lap_through(end.first, end.second) else return false
  if length >= lost.followed { return true }
  if not ground.is_half_followed(lap) { return false }

  // A detour or a late start leaves a lap in pieces, and only costs the smaller part of it.
  if lost.way <= min(lap.length, lost.lap) / 2.0 { return true }

  // The run's middle has to be on the lap too, so that a road which leads there doesn't count.
  middle = Pair { first: (start.first + end.first) / 2, second: (start.second + end.second) / 2 }
  midway = ground.lap_through(middle.first, middle.second) else return false
  length >= max(lap.length, midway.length) / 2.0
}

// How much common ground the two paths leave unshared from `next` on, if a run begins at `start`.
fn Course.passed_over(self, next: Pair, start: Pair) -> F64 {
  require @is_ahead(next, start)

  first = @first.followed_between(next.first, start.first)
  second = @second.followed_between(next.second, start.second)
  if next.first > 0 { return first + second }

  // If the paths start half a lap apart, either could be the late one. A discount settles that.
  head_start = if @does_first_set_out() { first } else { second }
  first + second - min(head_start / 2.0, 1.5 * @tracker.paths.tolerance)
}

// Whether laps begin at the first path's start, and not at the second's. A path that ends where it
// began shows where they do. If neither does, it's the one that goes farther.
fn Course.does_first_set_out(self) -> Bool {
  if is_closed(@tracker.paths.first, @tracker.paths.tolerance) { return true }
  if is_closed(@tracker.paths.second, @tracker.paths.tolerance) { return false }
  @first.followed_in_all() >= @second.followed_in_all()
}

fn is_closed(path: SampledPath, tolerance: F64) -> Bool {
  distance(path.samples[0], path.samples[path.samples.size - 1]) <= tolerance
}

// Whether a pair is among the samples from `next` on.
fn Course.is_ahead(self, next: Pair, pair: Pair) -> Bool {
  next.first <= pair.first < @tracker.paths.first.samples.size
    and next.second <= pair.second < @tracker.paths.second.samples.size
}

fn Course.may_start(self, next: Pair, start: Pair) -> Bool {
  if not @is_ahead(next, start) { return false }
  first = Gap { ground: @first, from: next.first, to: start.first }
  second = Gap { ground: @second, from: next.second, to: start.second }
  not @finishes_a_lap_behind(first, second) and not @finishes_a_lap_behind(second, first)
}

// The samples of one path between two runs.
type Gap { ground: read Ground, from: Size, to: Size }
  claim @from <= @to < @ground.sample_count()

fn Gap.followed(self) -> F64 { @ground.followed_between(@from, @to) }

// `other` is the other path's ground.
fn Gap.loss(self, other: Ground) -> Loss {
  proved require other.place_count() == @ground.sample_count()

  middle = (@from + @to) / 2
  lap = min(@ground.lap_around(middle), other.lap_at(middle))
  Loss { followed: @followed(), way: @ground.length_between(@from, @to), lap }
}

fn Gap.leads_to_return(self, lead: F64) -> Bool { @ground.has_returned(@to, lead) }

// Whether one path has gone round again to meet the other, less than a lap before the laps
// end. That happens when a detour takes in the end of the last lap that they share, so that there's
// no nearer run to choose.
fn Course.finishes_a_lap_behind(self, behind: Gap, ahead: Gap) -> Bool {
  half = @lap / 2.0
  if ahead.followed() <= half + min(behind.followed(), half) { return false }
  if behind.leads_to_return(@lap) and ahead.leads_to_return(@lap) { return false }

  // This looks a little way on, since the survey only sees a return once a trail has left its
  // start, and goes on seeing it for up to two tolerances of fresh ground.
  behind.leads_to_return(2.0 * @tracker.paths.tolerance)
    or behind.leads_to_return(@tracker.paths.reach())
    or ahead.leads_to_return(@tracker.paths.reach())
}

spec fn Course.may_follow(self, next: Pair, run: Run) -> Bool {
  @is_ahead(next, run.start) and @tracker.paths.may_share(run)
}
