// Applies the minimum length to runs whose laps were counted without it.
//
// Dropping the short runs is always safe, but it may leave out ground that a later visit could take
// over. So the laps are counted a second time, with the minimum, and that choice is used if it
// agrees with the first.

import ./course { Course }
import ./laps { count_laps }
import ./pairing { Pair }
import ./paths { Paths }
import ./runs { Run }

// `counted` is the count along the `guide`, on a course that has the same paths but no minimum.
pub fn with_minimum(counted: [Run], guide: [Run], course: Course, paths: Paths) -> List<Run> {
  proved require identical(course.paths(), paths.without_minimum())
  proved require course.paths().may_share_all(counted), paths.may_share_all(guide)
  claim paths.may_share_all(result)

  long = long_runs(counted, paths)
  if long.size == counted.size { return long }

  // The second choice mustn't cost a long run, or move anything to another lap.
  chosen = Course.of(paths).map(strict => count_laps(strict, guide)) else guide
  keeps_long_runs = long.all(run => {
    ending_with(chosen, run, paths) is some(kept)
      and (kept.start.first <= run.start.first or paths.is_same_meeting(kept.start, run.start))
  })

  changes_lap = chosen.any(run => {
    is_on_laps_of_both(course, run.end) and ending_with(counted, run, paths) is none
  })

  if keeps_long_runs and not changes_lap { chosen } else { long }
}

fn long_runs(runs: [Run], paths: Paths) -> List<Run> {
  proved require paths.without_minimum().may_share_all(runs)
  claim paths.may_share_all(result)

  var long = List<Run>()
  for at, run in runs {
    invariant if long.last() is some(last) {
      at > 0
        and last.end.first <= runs[at - 1].end.first
        and last.end.second <= runs[at - 1].end.second
    }

    if paths.is_long_enough(run) { long.push(run) }
  }

  long
}

// Returns the one of `runs` that ends where `run` does, and so is the same visit.
fn ending_with(runs: [Run], run: Run, paths: Paths) -> Run? {
  after = runs.partition_point(other => other.end.first < run.end.first)
  runs[max(after - 1, 0)..].first_items(2)
    .first_where(other => paths.is_same_meeting(other.end, run.end))
}

fn is_on_laps_of_both(course: Course, pair: Pair) -> Bool {
  proved require course.paths().holds(Run { start: pair, end: pair })

  course.first.visits_twice(pair.second) and course.second.visits_twice(pair.first)
}
