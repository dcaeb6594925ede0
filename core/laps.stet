// Counts laps from the start.
//
// Any lap of one path can be matched with any lap of the other, and the best chain of runs takes
// whichever happens to fit best. So where there are laps, that chain is only a guide. Each run is
// followed until the paths part. The next is the guide's next, unless there's one on a lap that
// passes over less of the ground that the paths have in common. Going back isn't a lap, so a path
// that retraces its steps to where they parted takes up the other one there.

import ./course { Course, Gap }
import ./ground { Ground }
import ./pairing { Pair }
import ./retracing { is_out_and_back, leaves_old_ground, way_back }
import ./runs { Run, pair_after }
import ./trails { Trail }

// Follows each run until the paths part, and takes the next from the guide or from a nearer lap.
pub fn count_laps(course: Course, guide: [Run]) -> List<Run> {
  proved require every run in guide { course.paths().may_share(run) }
  claim course.paths().may_share_all(result)

  paths = course.paths()
  var runs = List<Run>()
  for suggested in guide {
    invariant paths.may_share_all(runs)

    pairs = paths.pairs_in(suggested) else never
    var rest = pairs[..]
    loop {
      invariant paths.may_share_all(runs)
      decreases paths.first.samples.size - (runs.last()?.end.first else -1)

      next = pair_after(runs)
      rest = rest[rest.find_where(pair => course.may_start(next, pair)) else break..]
      run = next_run(course, next, rest[0], suggested) else break
      runs.push(after_going_back(course, next, run) else run)
    }
  }

  // A guide that was a lap out may have ended too soon.
  loop {
    invariant paths.may_share_all(runs)
    decreases paths.first.samples.size - (runs.last()?.end.first else -1)

    next = pair_after(runs)
    run = nearest_lap(course, next, none).map(start => course.tracker.follow(start) else never)
    runs.push(after_going_back(course, next, run) else run else break)
  }

  runs
}

// Returns the first run from `next` on. It takes up the guide's run at `resumed`, unless there's a
// nearer one on a lap. The guide chose its ends so that no junction is displaced, so they aren't
// moved for the sake of a tolerance or less.
fn next_run(course: Course, next: Pair, resumed: Pair, suggested: Run) -> Run? {
  require course.is_ahead(next, resumed)
  claim if result is some(run) {
    run.start.first >= next.first
      and run.start.second >= next.second
      and (run == suggested or course.paths().may_share(run))
  }

  nearest = nearest_lap(course, next, resumed) else resumed
  run = try course.tracker.follow(
    if course.paths().is_same_meeting(nearest, resumed) { resumed } else { nearest }
  )
  gain = min(run.end.first - suggested.end.first, run.end.second - suggested.end.second)
  if run.start == suggested.start and F64(gain) <= course.paths().samples_in(1.0) {
    suggested
  } else {
    run
  }
}

// Returns the run that goes on from `next` once one path has gone out and back, unless there's none
// or `rival` is better. That's the run which would come next otherwise.
fn after_going_back(course: Course, next: Pair, rival: Run?) -> Run? {
  proved require if rival is some(run) { course.may_follow(next, run) }
  claim if result is some(run) { course.may_follow(next, run) }

  if next.first == 0 or next.second == 0 { return none }
  var best: Run? = none
  for start in ways_back(course, next) {
    invariant if best is some(run) { course.may_follow(next, run) }

    best = in_place_of(course, best else rival, next, start) else best
  }

  best
}

// Returns the pair at which each path is back where the last run left the other, if it comes back.
// The one that passes over less comes first.
fn ways_back(course: Course, next: Pair) -> List<Pair> {
  claim every start in result { course.is_ahead(next, start) }

  var starts = List<Pair>()
  if not course.is_ahead(next, next) { return starts }
  if way_back(course.tracker.grid, next.second, course.paths().first.samples[next.first])
      is some(second) {
    starts.push(Pair { ..next, second })
  }

  if way_back(course.first_grid, next.first, course.paths().second.samples[next.second])
      is some(first) {
    starts.push(Pair { ..next, first })
  }

  if starts.size == 2
      and course.passed_over(next, starts[1]) < course.passed_over(next, starts[0]) {
    starts.swap(0, 1)
  }

  starts
}

// Returns the run from `start`, if a path has come back there the way that it went, and the run is
// better than the rival.
fn in_place_of(course: Course, rival: Run?, next: Pair, start: Pair) -> Run? {
  require course.is_ahead(next, start), next.first > 0, next.second > 0
  proved require if rival is some(run) { course.may_follow(next, run) }
  claim if result is some(run) { course.may_follow(next, run) }

  // Where laps go there and back, a trip that covers half of one is a lap itself.
  trip = course.passed_over(next, start)
  did_first_wait = start.first == next.first
  var lap = lap_at(course, Pair { first: next.first - 1, second: next.second - 1 }, did_first_wait)
  if rival is some(run) { lap = min(lap, lap_at(course, run.end, did_first_wait)) }
  may_be_a_lap = not turns_against(course, next, start)
  if may_be_a_lap and trip >= lap / 2.0 { return none }

  // A route that goes there and back comes back to every parting, but heading the other way. That's
  // ruled out first, since it would be slow to walk the whole trip each time.
  if not course.tracker.sets_out(start) or not retraces(course, next, start) { return none }

  other = rival else return course.tracker.follow(start)
  if course.paths().is_same_meeting(start, other.start) { return none }
  if trip < course.passed_over(next, other.start) { return course.tracker.follow(start) }

  // On such laps, a nearer rival only gives way if it's over before the trip is, and doesn't finish
  // a lap.
  if may_be_a_lap
      and (course.is_ahead(start, other.end) or gets_home(course, other.end, did_first_wait)) {
    return none
  }

  // A short run mustn't spoil a longer one, unless it's only short because the laps end.
  run = try course.tracker.follow(start)
  is_as_long = run.end.first - start.first >= other.end.first - other.start.first
  if is_as_long or (lap.is_finite() and is_at_a_finish(course, run.end)) { run } else { none }
}

// Whether a trip between two pairs comes back along the other path but doesn't go out along it, as
// on a one-way track. That's judged by its first and last thirds, which are clear of the turn.
fn turns_against(course: Course, next: Pair, start: Pair) -> Bool {
  require course.is_ahead(next, start)

  (first, second) = ((start.first - next.first) / 3, (start.second - next.second) / 3)
  out = course.first.in_common_between(next.first, next.first + first)
    + course.second.in_common_between(next.second, next.second + second)
  back = course.first.in_common_between(start.first - first, start.first)
    + course.second.in_common_between(start.second - second, start.second)
  way = course.first.length_between(start.first - first, start.first)
    + course.second.length_between(start.second - second, start.second)
  out < course.paths().reach() and back - out >= max(course.paths().reach(), way / 2.0)
}

// Whether each path comes back the way that it went between two pairs, if it moves at all.
fn retraces(course: Course, next: Pair, start: Pair) -> Bool {
  require course.is_ahead(next, start)

  is_out_and_back(course.paths().first.samples[next.first..start.first], course.paths().tolerance)
    and is_out_and_back(
      course.paths().second.samples[next.second..start.second],
      course.paths().tolerance,
    )
}

// The length of one path's lap through the place where a pair is, or infinity if it has none.
fn lap_at(course: Course, pair: Pair, of_first: Bool) -> F64 {
  proved require pair.first < course.first.sample_count()
    and pair.second < course.second.sample_count()

  if of_first { course.first.lap_at(pair.second) } else { course.second.lap_at(pair.first) }
}

// Whether one path comes to a pair over ground that it has covered before, and then stops or
// leaves.
fn gets_home(course: Course, pair: Pair, of_first: Bool) -> Bool {
  steps = course.paths().steps_in_reach()
  if of_first {
    leaves_old_ground(course.first_grid, pair.first, steps)
  } else {
    leaves_old_ground(course.tracker.grid, pair.second, steps)
  }
}

// Whether either path has too little left after a pair for any more to be shared.
fn is_at_a_finish(course: Course, pair: Pair) -> Bool {
  left = min(
    course.paths().first.samples.size - pair.first,
    course.paths().second.samples.size - pair.second,
  )
  F64(left) * course.paths().first.spacing <= course.paths().reach()
}

// Returns the start of the run on a lap that passes over the least, if that's less than the guide
// does by going on at `resumed`.
fn nearest_lap(course: Course, next: Pair, resumed: Pair?) -> Pair? {
  require next.second <= course.paths().second.samples.size
  require if resumed is some(pair) { course.is_ahead(next, pair) }
  claim if result is some(start) { course.is_ahead(next, start) }
  claim if result is some(start) {
    any end: Pair { course.tracker.could_share(Run { start, end }) }
  }

  if next.second == course.paths().second.samples.size { return none }
  var least = resumed.map(pair => course.passed_over(next, pair)) else F64.infinity()
  var nearest: Pair? = none, row = List<Trail>()
  for sample in next.first..course.paths().first.samples.size {
    invariant course.tracker.is_sound(row, sample - 1)
    invariant every trail in row { course.is_ahead(next, trail.run.start) }
    invariant if nearest is some(start) {
      any end: Pair { course.tracker.could_share(Run { start, end }) }
    }

    if row.is_empty() and course.passed_over(next, Pair { ..next, first: sample }) >= least {
      break
    }

    row = course.tracker.next_row(row, sample, pair => {
      // Most pairs are laps away, and this order rules them out before the costlier test.
      course.is_ahead(next, pair)
        and course.passed_over(next, pair) < least
        and course.may_start(next, pair)
    })

    for trail in row {
      invariant if nearest is some(found) {
        any last: Pair { course.tracker.could_share(Run { start: found, end: last }) }
      }

      Run { start, end } = trail.run
      if course.tracker.is_shareable(trail)
          and course.passed_over(next, start) < least
          and counts_as_lap(course, trail.run, resumed else start) {
        prove course.tracker.could_share(Run { start, end })
        (nearest, least) = (start, course.passed_over(next, start))
      }
    }

    row.retain(trail => course.passed_over(next, trail.run.start) < least)
  }

  nearest
}

// Whether a run is on a lap of either path, and may be chosen for that in place of the guide's.
fn counts_as_lap(course: Course, run: Run, guide: Pair) -> Bool {
  proved require course.paths().holds(run)

  // A run that begins later than the guide on one path gives up the ground in between.
  Run { start, end } = run
  from = Pair { first: min(guide.first, start.first), second: min(guide.second, start.second) }
  (first, second) = course.gaps(from, start)
  length = course.passed_over(start, end) / 2.0
  lost = if first.followed() > second.followed() {
    loss_in(first, course.second)
  } else {
    loss_in(second, course.first)
  }

  is_worth(lost, length, course.first, run) or is_worth(lost, length, course.second, run.swapped())
}

// Ground that's given up for a lap. `way` is its length, with any detours, and `lap` is the
// shortest one that it's on itself.
data Loss { followed: F64, way: F64, lap: F64 }

// Whether a run is on one of a path's laps, and isn't just a short meeting that costs more than its
// own length. Here a pair has that path's sample first.
fn is_worth(lost: Loss, length: F64, ground: Ground, run: Run) -> Bool {
  proved require run.start.first <= run.end.first < ground.sample_count()
  proved require run.start.second <= run.end.second < ground.place_count()

  Run { start, end } = run
  lap = ground.lap_through(end.first, end.second) else return false
  if length >= lost.followed { return true }
  if not ground.is_half_followed(lap) { return false }

  // A detour or a late start leaves a lap in pieces, and only costs the smaller part of it.
  if lost.way <= min(lap.length, lost.lap) / 2.0 { return true }

  // The run's middle has to be on the lap too, so that a road which leads there doesn't count.
  middle = Pair { first: (start.first + end.first) / 2, second: (start.second + end.second) / 2 }
  midway = ground.lap_through(middle.first, middle.second) else return false
  length >= max(lap.length, midway.length) / 2.0
}

// `other` is the other path's ground.
fn loss_in(gap: Gap, other: Ground) -> Loss {
  proved require other.place_count() == gap.ground.sample_count()

  middle = (gap.from + gap.to) / 2
  lap = min(gap.ground.lap_around(middle), other.lap_at(middle))
  Loss { followed: gap.followed(), way: gap.ground.length_between(gap.from, gap.to), lap }
}
