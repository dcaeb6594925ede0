// Tells part of a lap from a short meeting with a track, which mustn't cost longer travel.

import ./course { Course, Gap }
import ./ground { Ground }
import ./pairing { Pair }
import ./runs { Run }

// Whether a run is on a lap of either path, and may be chosen for that in place of the guide's.
pub fn counts_as_lap(course: Course, run: Run, guide: Pair) -> Bool {
  proved require course.paths().holds(run)

  // A run that begins later than the guide on one path gives up the ground in between.
  Run { start, end } = run
  from = Pair { first: min(guide.first, start.first), second: min(guide.second, start.second) }
  (first, second) = course.gaps(from, start)
  length = course.passed_over(start, end) / 2.0
  lost = if first.progress() > second.progress() {
    loss_in(first, course.second)
  } else {
    loss_in(second, course.first)
  }

  is_worth(lost, length, course.first, run) or is_worth(lost, length, course.second, run.swapped())
}

// Ground that's given up for a lap. `way` is its length, with any detours, and `lap` is the
// shortest one that it's on itself.
data Loss { progress: F64, way: F64, lap: F64 }

// Returns what's lost with a gap in one path. `other` is the other path's ground.
fn loss_in(gap: Gap, other: Ground) -> Loss {
  proved require other.place_count() == gap.ground.sample_count()

  middle = (gap.from + gap.to) / 2
  lap = min(gap.ground.lap_around(middle), other.lap_at(middle))
  Loss { progress: gap.progress(), way: gap.ground.length_between(gap.from, gap.to), lap }
}

// Whether a run is on one of a path's laps, and isn't just a short meeting that costs more than its
// own length. Here a pair has that path's sample first.
fn is_worth(lost: Loss, length: F64, ground: Ground, run: Run) -> Bool {
  proved require run.start.first <= run.end.first < ground.sample_count()
  proved require run.start.second <= run.end.second < ground.place_count()

  Run { start, end } = run
  lap = ground.lap_through(end.first, end.second) else return false
  if length >= lost.progress { return true }
  if not ground.is_half_in_common(lap) { return false }

  // A detour or a late start leaves a lap in pieces, and only costs the smaller part of it.
  if lost.way <= min(lap.length, lost.lap) / 2.0 { return true }

  // The run's middle has to be on the lap too, so that a road which leads there doesn't count.
  middle = Pair { first: (start.first + end.first) / 2, second: (start.second + end.second) / 2 }
  midway = ground.lap_through(middle.first, middle.second) else return false
  length >= max(lap.length, midway.length) / 2.0
}
