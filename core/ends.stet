// Moves the first and last runs out to the paths' own ends.
//
// Where one path ends at a place that the other goes on through, `matched_end` matches the two.
// Where both end together, `take_in_ends` leaves nothing over.

import ./edges { Edge, backed_up }
import ./pairing { Pair }
import ./paths { Paths }
import ./plane { Point, distance }
import ./retracing { closest_pass }
import ./runs { Run }
import ./sampling { places_rise, widens }
import ./waits { after_wait, gain, is_wait }

// Returns where a run should end, if its edge's samples lead to the paths' own ends. An end that
// uses up a path beats any other, since it leaves none of that one's markers out.
pub fn matched_end(edge: Edge) -> Pair {
  claim edge.has(result)

  end = at_first_end(edge) else at_second_end(edge) else after_wait(edge)
  if edge.ends_first(end) {
    Pair { ..end, second: up_to(edge.first[end.first], edge.second, end.second, edge.paths) }
  } else if edge.ends_second(end) {
    Pair { ..end, first: up_to(edge.second[end.second], edge.first, end.first, edge.paths) }
  } else {
    end
  }
}

// Returns the pair at which the run can use up the first path, if there's one.
fn at_first_end(edge: Edge) -> Pair? {
  claim if result is some(pair) { edge.has(pair) }

  if edge.choices.last() is some(pair) and edge.ends_first(pair) and is_better(edge, pair) {
    return pair
  }

  if edge.ends_first(edge.known) { edge.known } else { none }
}

// Returns the best pair at which the run can use up the second path, if there's one.
fn at_second_end(edge: Edge) -> Pair? {
  claim if result is some(pair) { edge.has(pair) }

  ends = edge.choices.filter(pair => may_end_second(edge, pair) and is_better(edge, pair))
  if ends.max_by(pair => gain(edge, pair)) is some(pair) { return pair }
  if edge.ends_second(edge.known) { edge.known } else { none }
}

// Whether a pair takes in a wait, or gets to a path's end that the run was short of.
fn is_better(edge: Edge, pair: Pair) -> Bool {
  is_wait(edge, pair)
    or (may_end_first(edge, pair) and not edge.ends_first(edge.known))
    or (may_end_second(edge, pair) and not edge.ends_second(edge.known))
}

// To get to one path's end, the other's may be moved by the slack.
fn may_end_first(edge: Edge, pair: Pair) -> Bool {
  edge.ends_first(pair) and edge.shift(pair) <= edge.paths.slack()
}

// But the first path gives up only the tolerance that it may be ahead, which is half of that.
fn may_end_second(edge: Edge, pair: Pair) -> Bool {
  slack = edge.paths.slack()
  edge.ends_second(pair)
    and edge.shift(pair) <= slack
    and edge.known.first - pair.first <= slack / 2
}

// Goes on from a sample that's in range of a place, unless the path has passed that already. If the
// place is between two samples, this takes in both, since a marker there may go with either.
fn up_to(place: Point, samples: [Point], from: Size, paths: Paths) -> Size {
  require from < samples.size
  claim result < samples.size

  entry = backed_up(samples, from, place, paths)
  closest = entry + (closest_pass(samples[entry..], place, paths.tolerance) else return from)
  is_short = closest > 0
    and closest + 1 < samples.size
    and distance(samples[closest + 1], place)
      < min(distance(samples[closest - 1], place), paths.tolerance)
  max(from, if is_short { closest + 1 } else { closest })
}

// A run may leave out a few samples at the very ends of the paths, where they add nothing to its
// score, and those would be reported as a tiny detour. The whole run is paired again to take them
// in, since its own end may be a stray pair that can't be reached from there.
pub fn take_in_ends(edit runs: List<Run>, paths: Paths) {
  proved require paths.may_share_all(runs)
  claim paths.may_share_all(runs)

  Run { start, end } = paths.whole()
  if edit runs.first() is some(run) {
    if paths.pairs_in(Run { ..run, start }) is not none {
      proof stays_long(paths, run, Run { ..run, start })
      run.start = start
    }
  }

  if edit runs.last() is some(run) {
    if paths.pairs_in(Run { ..run, end }) is not none {
      // As at the start, taking in more samples keeps the run long enough.
      proof stays_long(paths, run, Run { ..run, end })
      run.end = end
    }
  }
}

proof fn stays_long(paths: Paths, run: Run, longer: Run) {
  require longer.start.first <= run.start.first, run.end.first <= longer.end.first
  require longer.start.second <= run.start.second, run.end.second <= longer.end.second

  spec (first, second, length) = (paths.first, paths.second, paths.min_length)
  claim if run.is_long(first, second, length) { longer.is_long(first, second, length) }

  places_rise(first, longer.start.first, run.start.first)
  places_rise(first, run.end.first, longer.end.first)
  places_rise(second, longer.start.second, run.start.second)
  places_rise(second, run.end.second, longer.end.second)
  widens(
    first.place(longer.start.first),
    first.place(run.start.first),
    first.place(run.end.first),
    first.place(longer.end.first),
  )

  // The same goes for the second path.
  widens(
    second.place(longer.start.second),
    second.place(run.start.second),
    second.place(run.end.second),
    second.place(longer.end.second),
  )
}
