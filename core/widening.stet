// Moves the ends of each run out to where the paths really meet and part.
//
// A run only scores while both paths move on, so it leaves out whatever one of them does alone at
// its ends. That may be a wait (waits.stet), or the last few steps up to the place where the other
// path ends (ends.stet).

import ./edges { Edge }
import ./ends { matched_end }
import ./pairing { Pair }
import ./paths { Paths }
import ./runs { Run, is_inside }
import ./waits { after_wait }

pub fn widen(edit runs: List<Run>, paths: Paths) {
  proved require paths.may_share_all(runs)
  claim paths.may_share_all(runs)

  for at in 0..runs.size {
    invariant paths.may_share_all(runs)

    var room = paths.whole()
    if runs.get(at - 1) is some(before) {
      room.start = Pair { first: before.end.first + 1, second: before.end.second + 1 }
    }

    if runs.get(at + 1) is some(after) {
      room.end = Pair { first: after.start.first - 1, second: after.start.second - 1 }
    }

    wider = widened(runs[at], room, paths)

    // Shared stretches have to alternate with the others.
    leaves_gaps =
      (at == 0 or wider.start != room.start) and (at == runs.size - 1 or wider.end != room.end)
    if wider == runs[at] or not leaves_gaps { continue }
    if paths.is_shareable(wider) { runs[at] = wider }
  }
}

// Returns the run with the best end and then the best start that there's room for. The start is
// found as an end is, on the paths turned round.
fn widened(run: Run, room: Run, paths: Paths) -> Run {
  proved require is_inside(run, room), paths.holds(room)
  claim is_inside(result, room)

  (first, second) = (paths.first.samples[..], paths.second.samples[..])
  forward = Edge(
    first[run.start.first..room.end.first + 1],
    second[run.start.second..room.end.second + 1],
    Pair { first: run.end.first - run.start.first, second: run.end.second - run.start.second },
    paths,
  )
  is_last = room.end == paths.whole().end
  ahead = if is_last { matched_end(forward) } else { after_wait(forward) }
  end = run.start.plus(ahead)

  first_back = first[room.start.first..end.first + 1].reversed()
  second_back = second[room.start.second..end.second + 1].reversed()
  backward = Edge(first_back, second_back, ahead, paths)
  is_first = room.start == paths.whole().start
  behind = if is_first { matched_end(backward) } else { after_wait(backward) }
  Run { start: Pair { first: end.first - behind.first, second: end.second - behind.second }, end }
}
