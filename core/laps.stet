// Counts laps from the start.
//
// Any lap of one path can be matched with any lap of the other, and the best chain of runs takes
// whichever happens to fit best. So where there are laps, that chain is only a guide. Each run is
// followed until the paths part. The next is the guide's next, unless there's one on a lap that
// passes over less of the paths' progress. A short meeting isn't a lap (meetings.stet), and
// nor is a trip back (trips.stet).

import ./course { Course }
import ./meetings { counts_as_lap }
import ./pairing { Pair }
import ./runs { Run, pair_after }
import ./trails { Trail }
import ./trips { after_going_back }

// Follows each run until the paths part, and takes the next from the guide or from a nearer lap.
pub fn count_laps(course: Course, guide: [Run]) -> List<Run> {
  proved require every run in guide { course.paths().may_share(run) }
  claim course.paths().may_share_all(result)

  paths = course.paths()
  var runs = List<Run>()
  for suggested in guide {
    invariant paths.may_share_all(runs)

    pairs = paths.pairs_in(suggested) else never
    var rest = pairs[..]
    loop {
      invariant paths.may_share_all(runs)
      decreases paths.first.samples.size - (runs.last()?.end.first else -1)

      next = pair_after(runs)
      rest = rest[rest.find_where(pair => course.may_start(next, pair)) else break..]
      run = next_run(course, next, rest[0], suggested) else break
      runs.push(after_going_back(course, next, run) else run)
    }
  }

  // A guide that was a lap out may have ended too soon.
  loop {
    invariant paths.may_share_all(runs)
    decreases paths.first.samples.size - (runs.last()?.end.first else -1)

    next = pair_after(runs)
    run = nearest_lap(course, next, none).map(start => course.tracker.follow(start) else never)
    runs.push(after_going_back(course, next, run) else run else break)
  }

  runs
}

// Returns the first run from `next` on. It takes up the guide's run at `resumed`, unless there's a
// nearer one on a lap. The guide chose its ends so that no junction is displaced, so they aren't
// moved for the sake of a few samples.
fn next_run(course: Course, next: Pair, resumed: Pair, suggested: Run) -> Run? {
  require course.is_ahead(next, resumed)
  claim if result is some(run) {
    run.start.first >= next.first
      and run.start.second >= next.second
      and (run == suggested or course.paths().may_share(run))
  }

  paths = course.paths()
  nearest = nearest_lap(course, next, resumed) else resumed
  start = if paths.is_same_meeting(nearest, resumed) { resumed } else { nearest }
  run = try course.tracker.follow(start)

  // Following gets up to a tolerance past a junction. This allows for just that, and not for the
  // whole slack, since any more is travel that the guide left out.
  gain = min(run.end.first - suggested.end.first, run.end.second - suggested.end.second)
  if run.start == suggested.start and F64(gain) <= paths.samples_in(1.0) { suggested } else { run }
}

// Returns the start of the run on a lap that passes over the least, if that's less than the guide
// does by going on at `resumed`.
fn nearest_lap(course: Course, next: Pair, resumed: Pair?) -> Pair? {
  require next.second <= course.paths().second.samples.size
  require if resumed is some(pair) { course.is_ahead(next, pair) }
  claim if result is some(start) { course.is_ahead(next, start) }
  claim if result is some(start) {
    any end: Pair { course.tracker.could_share(Run { start, end }) }
  }

  if next.second == course.paths().second.samples.size { return none }
  var least = resumed.map(pair => course.passed_over(next, pair)) else F64.infinity()
  var nearest: Pair? = none, row = List<Trail>()
  for sample in next.first..course.paths().first.samples.size {
    invariant course.tracker.is_sound(row, sample - 1)
    invariant every trail in row { course.is_ahead(next, trail.run.start) }
    invariant if nearest is some(start) {
      any end: Pair { course.tracker.could_share(Run { start, end }) }
    }

    if row.is_empty() and course.passed_over(next, Pair { ..next, first: sample }) >= least {
      break
    }

    row = course.tracker.next_row(row, sample, pair => {
      // Most pairs are laps away, and this order rules them out before the costlier test.
      course.is_ahead(next, pair)
        and course.passed_over(next, pair) < least
        and course.may_start(next, pair)
    })

    for trail in row {
      invariant if nearest is some(found) {
        any last: Pair { course.tracker.could_share(Run { start: found, end: last }) }
      }

      Run { start, end } = trail.run
      if course.tracker.is_shareable(trail)
          and course.passed_over(next, start) < least
          and counts_as_lap(course, trail.run, resumed else start) {
        prove course.tracker.could_share(Run { start, end })
        (nearest, least) = (start, course.passed_over(next, start))
      }
    }

    row.retain(trail => course.passed_over(next, trail.run.start) < least)
  }

  nearest
}
