// Moves the ends of each run out to where the paths really meet and part.
//
// A run only scores while both paths move on, so it leaves out whatever one of them does alone at
// its ends. That may be a few samples of jitter, or a long wait that would pass for a detour. Where
// one path ends, it may also be the other's last few steps up to that place.

import ./pairing { Pair, farthest_pairs }
import ./paths { Paths }
import ./plane { Point, distance }
import ./retracing { closest_pass }
import ./runs { Run, is_inside }

// To take in one path's wait, the other's end may have to move to be in range of all of it. Each
// sample that it moves costs this many of the wait's, so that jitter can't wear a run away.
const cost_of_moving = 3

pub fn take_in_waits(edit runs: List<Run>, paths: Paths) {
  proved require paths.may_share_all(runs)
  claim paths.may_share_all(runs)

  for at in 0..runs.size {
    invariant paths.may_share_all(runs)

    var room = paths.whole()
    if runs.get(at - 1) is some(before) {
      room.start = Pair { first: before.end.first + 1, second: before.end.second + 1 }
    }

    if runs.get(at + 1) is some(after) {
      room.end = Pair { first: after.start.first - 1, second: after.start.second - 1 }
    }

    wider = widened(runs[at], room, paths)

    // Shared stretches have to alternate with the others.
    leaves_gaps =
      (at == 0 or wider.start != room.start) and (at == runs.size - 1 or wider.end != room.end)
    if wider == runs[at] or not leaves_gaps { continue }
    if paths.is_shareable(wider) { runs[at] = wider }
  }
}

// Returns the run with the best end and then the best start that there's room for.
fn widened(run: Run, room: Run, paths: Paths) -> Run {
  proved require is_inside(run, room), paths.holds(room)
  claim is_inside(result, room)

  Paths { first, second, tolerance, .. } = paths
  slack = paths.slack()
  ahead = best_end(
    first.samples[run.start.first..room.end.first + 1],
    second.samples[run.start.second..room.end.second + 1],
    Pair { first: run.end.first - run.start.first, second: run.end.second - run.start.second },
    Search { tolerance, slack, has_the_ends: room.end.first == first.samples.size - 1 },
  )
  end = Pair { first: run.start.first + ahead.first, second: run.start.second + ahead.second }

  behind = best_end(
    first.samples[room.start.first..end.first + 1].reversed(),
    second.samples[room.start.second..end.second + 1].reversed(),
    ahead,
    Search { tolerance, slack, has_the_ends: room.start.first == 0 },
  )
  Run { start: Pair { first: end.first - behind.first, second: end.second - behind.second }, end }
}

// `has_the_ends` says that the samples being searched lead to the paths' starts or finishes.
data Search { tolerance: F64, slack: Int, has_the_ends: Bool }

// Returns where a run from the first of these samples should end. That's `known`, unless one path
// goes on alone for more than the slack, or either path's own end is in reach.
fn best_end(first: [Point], second: [Point], known: Pair, search: Search) -> Pair {
  require known.first < first.size, known.second < second.size
  claim result.first < first.size and result.second < second.size

  // The search starts a little before the end, so that a long run isn't paired all over again.
  from_first = backed_up(first, known.first, second[known.second], search)
  from_second = backed_up(second, known.second, first[from_first], search)

  // An end that uses up a path beats any other, since it leaves none of that one's markers out.
  last = Pair { first: first.size - 1, second: second.size - 1 }
  var best = known
  var most = (known.first == last.first, search.has_the_ends and known.second == last.second, 0)
  for found in farthest_pairs(first[from_first..], second[from_second..], search.tolerance) {
    pair = Pair { first: from_first + found.first, second: from_second + found.second }
    (first_gain, second_gain) = (pair.first - known.first, pair.second - known.second)
    (waited, moved) = (max(first_gain, second_gain), min(first_gain, second_gain).abs())
    gain = waited - cost_of_moving * moved
    uses_up_first = pair.first == last.first
    is_at_the_ends = search.has_the_ends and moved <= search.slack

    // To reach the second path's end, the first gives up only the tolerance that it may be ahead.
    uses_up_second =
      is_at_the_ends and pair.second == last.second and -first_gain <= search.slack / 2
    reaches_an_end =
      (is_at_the_ends and uses_up_first and first_gain > 0) or (uses_up_second and second_gain > 0)
    if (gain > search.slack or reaches_an_end) and (uses_up_first, uses_up_second, gain) > most {
      (best, most) = (pair, (uses_up_first, uses_up_second, gain))
    }
  }

  if search.has_the_ends and best.first == last.first {
    best.second = up_to(first[last.first], second, best.second, search)
  } else if search.has_the_ends and best.second == last.second {
    best.first = up_to(second[last.second], first, best.first, search)
  }

  best
}

// Goes on from a sample that's in range of a place, unless the path has passed that already. If the
// place is between two samples, this takes in both, since a marker there may go with either.
fn up_to(place: Point, samples: [Point], from: Size, search: Search) -> Size {
  require from < samples.size
  claim result < samples.size

  entry = backed_up(samples, from, place, search)
  closest = entry + (closest_pass(samples[entry..], place, search.tolerance) else return from)
  is_short = closest > 0
    and closest + 1 < samples.size
    and distance(samples[closest + 1], place)
      < min(distance(samples[closest - 1], place), search.tolerance)
  max(from, if is_short { closest + 1 } else { closest })
}

// Goes back from a sample for as long as the path is in range of a place, but only by the slack.
fn backed_up(samples: [Point], from: Size, place: Point, search: Search) -> Size {
  require from < samples.size
  claim result <= from

  var at = from
  while at > 0
      and from - at < search.slack
      and distance(samples[at - 1], place) <= search.tolerance {
    at -= 1
  }

  at
}
