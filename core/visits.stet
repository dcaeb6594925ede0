// Gives ground that's covered again back to its first visit.
//
// A path that goes back to near where a run could begin covers nearly all of that ground again. One
// run along the second visit then scores more than two, since it saves a fee. So this looks before
// each run for earlier visits to its ground, and the run keeps only what they didn't get to.
//
// The first path is called the route here, and the second is the runner, who may have gone back.

import ./pairing { Pair }
import ./paths { Paths }
import ./plane { distance }
import ./retracing { Strides }
import ./runs { Run, are_in_order, is_inside, pair_after }

// Either path may be the one that went back. `may_start` is given the first unused samples and a
// visit's start, and refuses one that's on the wrong lap.
pub fn with_first_visits(
  runs: [Run],
  paths: Paths,
  may_start: pure fn(Pair, Pair) -> Bool,
) -> List<Run> {
  proved require paths.may_share_all(runs)
  claim paths.may_share_all(result)

  first_strides = Strides(paths.first.samples, paths.tolerance)
  second_strides = Strides(paths.second.samples, paths.tolerance)
  var kept = List<Run>()
  for at, run in runs {
    invariant paths.may_share_all(kept)
    invariant if kept.last() is some(last) {
      at > 0
        and last.end.first <= runs[at - 1].end.first
        and last.end.second <= runs[at - 1].end.second
    }

    found = paths.either_way(run, kept.last(), (view, later, before) => {
      strides: read Strides = if view.is_swapped { first_strides } else { second_strides }
      divided(view, strides, before, later, may_start)
    })

    if found is some(parts) and parts.all(part => paths.is_shareable(part)) {
      _ = kept.pop()
      kept.extend(parts)
    } else {
      kept.push(run)
    }
  }

  kept
}

// Returns the runs that take the place of `run` and of the one `before` it, if the runner had
// already been over the ground where `run` begins. The strides are the runner's.
fn divided(
  paths: Paths,
  strides: Strides,
  before: Run?,
  run: Run,
  may_start: pure fn(Pair, Pair) -> Bool,
) -> List<Run>? {
  proved require are_neighbors(paths, before, run)
  claim if result is some(parts) { fit_in(parts, before, run.end) }

  var parts = visits_before(paths, before, run, may_start)
  parting = (try parts.last()).end
  if parting.first < run.start.first { return none }
  rest = rest_after(paths, parting, run)
  if rest is some(part) { parts.push(part) }

  trip = paths.second.span(parting.second + 1, rest?.start.second else run.end.second)
  if strides.doubles_back(trip) { return parts }

  // The runner came by another way round. That mustn't cost any travel, and a visit that's less
  // than half as long as the way round is only a short meeting.
  way_round = run.start.second - parting.second
  if rest is not none and way_round <= 2 * (parting.first - run.start.first) { parts } else { none }
}

// Returns the run `before`, and then each earlier visit to the ground of `run` that's long enough.
fn visits_before(
  paths: Paths,
  before: Run?,
  run: Run,
  may_start: pure fn(Pair, Pair) -> Bool,
) -> List<Run> {
  proved require are_neighbors(paths, before, run)
  spec last = Pair { first: run.end.first, second: max(run.start.second - 1, 0) }
  claim fit_in(result, before, last) and (result.is_empty() or run.start.second > 0)

  var visits = List<Run>()
  if before is some(known) { visits.push(known) }
  (slack, lenient) = (paths.slack(), paths.without_minimum())
  var next = pair_after(visits), from = next.second, fresh = run.start.first

  // A visit that begins later than this missed ground that the run picks up. Beside a detour, the
  // start of one run may be off by the slack from another's.
  var latest_start = if fresh == next.first { fresh } else { fresh + slack }
  while fresh + slack <= run.end.first and from < run.start.second {
    invariant fit_in(visits, before, last) and (visits.is_empty() or run.start.second > 0)
    invariant next == pair_after(visits) and fresh >= next.first and from >= next.second
    invariant before is none or not visits.is_empty()
    decreases run.start.second - from

    room = Run {
      start: Pair { ..next, second: from },
      end: Pair { first: run.end.first, second: run.start.second - 1 },
    }

    (pass, passed) = first_pass(paths, fresh + slack, room) else break
    from = passed + 1
    longer = if pass.start.second <= next.second + slack {
      joined(paths, visits.last(), pass)
    } else {
      none
    }

    visit = longer else pass
    if visit.start.first > latest_start or not lenient.goes_far_enough(visit) { continue }
    if longer is none and not may_start(paths.unswapped(next), paths.unswapped(visit.start)) {
      continue
    }

    // A visit that's too short for the minimum still didn't miss its ground.
    (fresh, latest_start) = (visit.end.first + 1, visit.end.first + 1)
    if not paths.goes_far_enough(visit) { continue }
    if longer is not none { _ = visits.pop() }
    visits.push(visit)
    next = pair_after(visits)
  }

  visits
}

// Returns the run in which the runner first passes one of the route's samples, as far as there's
// room for it each way. With it comes the runner's last sample on any way on from there.
fn first_pass(paths: Paths, sample: Size, room: Run) -> (Run, Size)? {
  proved require paths.holds(room), room.start.first <= sample <= room.end.first
  claim if result is some((pass, passed)) {
    is_inside(pass, room) and pass.end.second <= passed <= room.end.second
  }

  place = paths.first.samples[sample]
  runner = paths.second.samples[room.start.second..room.end.second + 1]
  steps = try runner.find_where(point => distance(point, place) <= paths.tolerance)
  passing = Pair { first: sample, second: room.start.second + steps }

  start = try paths.meeting(Run { ..room, end: passing })
  partings = paths.partings(Run { ..room, start: passing })
  (Run { start, end: try partings.last() }, (try partings.max_by(pair => pair.second)).second)
}

// Returns the two runs as one, if the paths stay together between them.
fn joined(paths: Paths, earlier: Run?, later: Run) -> Run? {
  proved require are_neighbors(paths, earlier, later)
  claim if result is some(run) {
    earlier is some(known) and run.start == known.start and run.end == later.end
  }

  run = Run { ..later, start: (try earlier).start }
  paths.pairs_in(run).map(_ => run)
}

// Returns what's left of a run beyond the ground of an earlier visit, if that's long enough. It
// begins as soon as the runner is in range again.
fn rest_after(paths: Paths, parting: Pair, run: Run) -> Run? {
  proved require paths.holds(run), parting.second < run.start.second
  claim if result is some(rest) {
    parting.first < rest.start.first <= rest.end.first
      and parting.second < rest.start.second <= rest.end.second
      and rest.end == run.end
  }

  caught_up = try (try paths.pairs_in(run)).first_where(pair => pair.first > parting.first)
  place = paths.first.samples[caught_up.first]
  trip = paths.second.samples[parting.second + 1..caught_up.second]
  away =
    parting.second + 1 + try trip.find_last_where(point => distance(point, place) > paths.tolerance)
  rest = Run { ..run, start: Pair { ..caught_up, second: away + 1 } }
  if paths.goes_far_enough(rest) { rest } else { none }
}

// The claims above are written in terms of these definitions, which are never compiled.

// Whether both runs are on the paths, and in order.
spec fn are_neighbors(paths: Paths, before: Run?, run: Run) -> Bool {
  paths.holds(run)
    and if before is some(known) {
      paths.holds(known)
        and known.end.first < run.start.first
        and known.end.second < run.start.second
    }
}

// Whether the parts are in order, from the start of the run `before` as far as `end`.
spec fn fit_in(parts: [Run], before: Run?, end: Pair) -> Bool {
  start = before?.start else Pair { first: 0, second: 0 }
  are_in_order(parts) and every part in parts { is_inside(part, Run { start, end }) }
}
