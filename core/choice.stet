// Chooses the runs that become shared stretches. `choose_once` has every step, in order.
//
// Three of the steps deal with a path that goes back, and each takes one case:
// - trips.stet, while laps are counted, takes a path that retraces its steps to where the two
//   parted, and goes on from there so that the trip isn't counted as a lap.
// - visits.stet takes a run that's on a later visit to some ground, and gives that to the first.
// - finishes.stet takes a first visit that turned back too near the other path's end to leave room
//   for another run, and has it give up some ground.

import ./chains { best_chain }
import ./course { Course }
import ./ends { take_in_ends }
import ./finishes { take_in_finish }
import ./laps { count_laps }
import ./minimum { with_minimum }
import ./paths { Paths }
import ./runs { Run }
import ./trails { Tracker, Trail }
import ./visits { with_first_visits }
import ./widening { widen }

// Returns the runs in travel order. No sample is in two of them.
pub fn choose_runs(paths: Paths) -> List<Run> {
  claim paths.may_share_all(result)

  // The later steps change a run's length, so only a finished choice shows whether the minimum
  // rules anything out.
  runs = choose_once(paths.without_minimum())
  if runs.all(run => paths.is_long_enough(run)) { runs } else { choose_once(paths) }
}

fn choose_once(paths: Paths) -> List<Run> {
  claim paths.may_share_all(result)

  // 1. Take the most travel that's in order, on whichever laps and visits score best.
  var runs = best_chain(paths)

  // A run can only be on a later lap or visit than it should be if common ground was left out
  // before it. Most chains leave none out, and are spared steps 2 to 4, which read every pair
  // again.
  if skips_common_ground(runs, paths)
      or skips_common_ground(runs.map(run => run.swapped()), paths.swapped()) {
    // 2. Count any laps from the start. Part of one counts even if it's too short to be shared.
    course = Course.of(paths.without_minimum())
    if course is some(laps) {
      counted = count_laps(laps, runs)

      // 3. Rule out the runs of that count which are under the minimum length.
      runs = with_minimum(counted, runs, laps, paths)
    }

    // 4. Give ground that's covered again back to its first visit, unless that's on the wrong lap.
    runs = with_first_visits(runs, paths, (next, start) => {
      if course is some(laps) { laps.may_start(next, start) } else { true }
    })
  }

  // 5. Share a finish that's reached after going back.
  take_in_finish(edit runs, paths)

  // 6. Widen each run to take in a wait, or to match a path's end with its place on the other.
  widen(edit runs, paths)

  // 7. Take in what's left at either end, if the paths stay together over all of it.
  take_in_ends(edit runs, paths)
  runs
}

// Whether the second path travels along any part of the first that's left out before a run.
fn skips_common_ground(runs: [Run], paths: Paths) -> Bool {
  proved require every run in runs { paths.holds(run) }

  tracker = Tracker(paths.without_minimum())
  var next: Size = 0
  for run in runs {
    var row = List<Trail>()
    for sample in next..run.start.first {
      row = tracker.next_row(row, sample, _ => true)
      if row.any(trail => trail.has_left_start) { return true }
    }

    next = run.end.first + 1
  }

  false
}
