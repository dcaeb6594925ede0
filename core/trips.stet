// Keeps a trip back from being counted as a lap. A path that retraces its steps to where the two
// parted takes up the other one there.

import ./course { Course }
import ./pairing { Pair }
import ./paths { Paths }
import ./retracing { is_out_and_back, leaves_old_ground, way_back }
import ./runs { Run }

// Returns the run that goes on from `next` once one path has gone out and back, unless there's none
// or `rival` is better. That's the run which would come next otherwise.
pub fn after_going_back(course: Course, next: Pair, rival: Run?) -> Run? {
  proved require if rival is some(run) { course.may_follow(next, run) }
  claim if result is some(run) { course.may_follow(next, run) }

  if next.first == 0 or next.second == 0 { return none }
  var best: Run? = none
  for back in ways_back(course, next) {
    to_beat = best else rival
    best = Trip(course, next, back, to_beat).run_in_place_of(to_beat) else best
  }

  best
}

// Returns the pair at which each path is back where the last run left the other, if it comes back.
// The one that passes over less comes first.
fn ways_back(course: Course, next: Pair) -> List<Pair> {
  claim every back in result { course.is_ahead(next, back) }

  var ways = List<Pair>()
  if not course.is_ahead(next, next) { return ways }
  paths = course.paths()
  if way_back(course.tracker.grid, next.second, paths.first.samples[next.first]) is some(second) {
    ways.push(Pair { ..next, second })
  }

  if way_back(course.first_grid, next.first, paths.second.samples[next.second]) is some(first) {
    ways.push(Pair { ..next, first })
  }

  if ways.size == 2 and course.passed_over(next, ways[1]) < course.passed_over(next, ways[0]) {
    ways.swap(0, 1)
  }

  ways
}

// One path goes away at the pair `out` and is there again at `back`, while the other waits.
type Trip {
  course: read Course,
  out: Pair,
  back: Pair,

  // How much it passes over.
  length: F64,

  // The waiting path's shortest lap, here or where the rival ends, or infinity if it has none.
  lap: F64,

  // Where laps go there and back, one of them looks just like a trip. On a one-way track, none
  // does.
  may_be_a_lap: Bool,
}
  claim @course.is_ahead(@out, @back)

fn Trip.new(course: Course, out: Pair, back: Pair, rival: Run?) -> Trip {
  proved require course.is_ahead(out, back), out.first > 0, out.second > 0
  proved require if rival is some(run) { course.may_follow(out, run) }
  claim identical(result.course, course) and result.out == out

  did_first_wait = back.first == out.first
  var lap = lap_at(course, Pair { first: out.first - 1, second: out.second - 1 }, did_first_wait)
  if rival is some(run) { lap = min(lap, lap_at(course, run.end, did_first_wait)) }
  may_be_a_lap = not turns_against(course, out, back)
  Trip { course, out, back, length: course.passed_over(out, back), lap, may_be_a_lap }
}

// The length of one path's lap through the place where a pair is, or infinity if it has none.
fn lap_at(course: Course, pair: Pair, of_first: Bool) -> F64 {
  proved require course.paths().holds(Run { start: pair, end: pair })

  if of_first { course.first.lap_at(pair.second) } else { course.second.lap_at(pair.first) }
}

// Whether a trip comes back along the other path but doesn't go out along it, as on a one-way
// track. That's judged by its first and last thirds, which are clear of the turn.
fn turns_against(course: Course, out: Pair, back: Pair) -> Bool {
  require course.is_ahead(out, back)

  (first, second) = ((back.first - out.first) / 3, (back.second - out.second) / 3)
  going = course.first.in_common_between(out.first, out.first + first)
    + course.second.in_common_between(out.second, out.second + second)
  coming = course.first.in_common_between(back.first - first, back.first)
    + course.second.in_common_between(back.second - second, back.second)
  way = course.first.length_between(back.first - first, back.first)
    + course.second.length_between(back.second - second, back.second)
  reach = course.paths().reach()
  going < reach and coming - going >= max(reach, way / 2.0)
}

// Returns the run that goes on after the trip, if that was going back and the run beats the rival.
fn Trip.run_in_place_of(self, rival: Run?) -> Run? {
  proved require if rival is some(run) { @course.may_follow(@out, run) }
  claim if result is some(run) { @course.may_follow(@out, run) }

  if not @is_going_back() { return none }
  other = rival else return @course.tracker.follow(@back)
  if @gives_way_to(other) { return none }
  run = try @course.tracker.follow(@back)
  if @is_nearer_than(other) or @may_replace(run, other) { run } else { none }
}

// Whether the path comes back the way that it went, and goes on with the other.
fn Trip.is_going_back(self) -> Bool {
  // Where laps go there and back, a trip that covers half of one is a lap itself.
  if @may_be_a_lap and @length >= @lap / 2.0 { return false }

  // A route that goes there and back comes back to every parting, but heading the other way. That's
  // ruled out first, since it would be slow to walk the whole trip each time.
  Paths { first, second, tolerance, .. } = @course.paths()
  @course.tracker.sets_out(@back)
    and is_out_and_back(first.samples[@out.first..@back.first], tolerance)
    and is_out_and_back(second.samples[@out.second..@back.second], tolerance)
}

// Whether a rival stands, however long the run after the trip is.
fn Trip.gives_way_to(self, rival: Run) -> Bool {
  proved require @course.may_follow(@out, rival)

  // The rival may be that very run.
  if @course.paths().is_same_meeting(@back, rival.start) { return true }

  // If the trip could be a lap, a nearer rival that outlasts it or finishes a lap shows that it is.
  @may_be_a_lap
    and not @is_nearer_than(rival)
    and (@course.is_ahead(@back, rival.end) or @gets_home(rival.end))
}

fn Trip.is_nearer_than(self, rival: Run) -> Bool {
  proved require @course.may_follow(@out, rival)

  @length < @course.passed_over(@out, rival.start)
}

// Whether the waiting path comes to a pair over ground that it has covered before, and then stops
// or leaves.
fn Trip.gets_home(self, pair: Pair) -> Bool {
  steps = @course.paths().steps_in_reach()
  if @back.first == @out.first {
    leaves_old_ground(@course.first_grid, pair.first, steps)
  } else {
    leaves_old_ground(@course.tracker.grid, pair.second, steps)
  }
}

// A short run mustn't spoil a longer one, unless it's only short because the laps end.
fn Trip.may_replace(self, run: Run, rival: Run) -> Bool {
  run.end.first - run.start.first >= rival.end.first - rival.start.first
    or (@lap.is_finite() and is_at_a_finish(@course.paths(), run.end))
}

// Whether either path has too little left after a pair for any more to be shared.
fn is_at_a_finish(paths: Paths, pair: Pair) -> Bool {
  left = min(paths.first.samples.size - pair.first, paths.second.samples.size - pair.second)
  F64(left) * paths.first.spacing <= paths.reach()
}
