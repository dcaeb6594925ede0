// Gives ground that's covered again back to its first visit.
//
// A path that goes back to near where a run could begin covers nearly all of that ground again. One
// run along the second visit then scores more than two, since it saves a fee. So this looks before
// each run for earlier visits to its ground, and the run keeps only what they didn't get to.

import ./pairing { Pair, farthest_pairs, pair_up }
import ./paths { Paths }
import ./plane { Point, distance }
import ./retracing { Strides }
import ./runs { Run, are_in_order, is_inside, pair_after }
import ./sampling { SampledPath }

// Either path may be the one that went back. `may_start` is given the first unused samples and a
// visit's start, and refuses one that's on the wrong lap.
pub fn with_first_visits(
  runs: [Run],
  paths: Paths,
  may_start: pure fn(Pair, Pair) -> Bool,
) -> List<Run> {
  proved require paths.may_share_all(runs)
  claim paths.may_share_all(result)

  Paths { first, second, tolerance, min_length } = paths
  forward = Outing(first, second, tolerance, min_length)
  other_way = Outing(second, first, tolerance, min_length)
  var kept = List<Run>()
  for at, run in runs {
    invariant paths.may_share_all(kept)
    invariant if kept.last() is some(last) {
      at > 0
        and last.end.first <= runs[at - 1].end.first
        and last.end.second <= runs[at - 1].end.second
    }

    if either_divided(forward, other_way, kept.last(), run, may_start) is some(parts)
        and parts.all(part => paths.is_shareable(part)) {
      _ = kept.pop()
      kept.extend(parts)
    } else {
      kept.push(run)
    }
  }

  kept
}

// Tries the second path as the runner, and then the first.
fn either_divided(
  forward: Outing,
  other_way: Outing,
  before: Run?,
  run: Run,
  may_start: pure fn(Pair, Pair) -> Bool,
) -> List<Run>? {
  proved require forward.are_neighbors(before, run)
  proved require other_way.route.samples.size == forward.runner.samples.size
  proved require other_way.runner.samples.size == forward.route.samples.size
  claim if result is some(parts) { fit_in(parts, before, run.end) }

  if forward.divided(before, run, may_start) is some(parts) { return parts }
  parts = try other_way.divided(before.map(it => it.swapped()), run.swapped(), (next, start) => {
    may_start(next.swapped(), start.swapped())
  })

  parts.map(it => it.swapped())
}

// The runner is the path that may have gone back. Here a pair has the route's sample first.
type Outing {
  route: read SampledPath,
  runner: read SampledPath,
  tolerance: F64,
  min_length: F64,

  // The route's samples, from its end to its start.
  backward: List<Point>,

  // The runner's strides.
  strides: Strides,
}
  claim @backward.size == @route.samples.size

fn Outing.new(route: SampledPath, runner: SampledPath, tolerance: F64, min_length: F64) -> Outing {
  require tolerance > 0.0
  claim result.route.samples.size == route.samples.size
  claim result.runner.samples.size == runner.samples.size

  strides = Strides(runner.samples, tolerance)
  Outing { route, runner, tolerance, min_length, backward: route.samples.reversed(), strides }
}

// Returns the runs that take the place of `run` and of the one `before` it, if the runner had
// already been over the ground where `run` begins.
fn Outing.divided(
  self,
  before: Run?,
  run: Run,
  may_start: pure fn(Pair, Pair) -> Bool,
) -> List<Run>? {
  proved require @are_neighbors(before, run)
  claim if result is some(parts) { fit_in(parts, before, run.end) }

  var parts = @visits_before(before, run, may_start)
  parting = (try parts.last()).end
  if parting.first < run.start.first { return none }
  rest = @rest_after(parting, run)
  if rest is some(part) { parts.push(part) }

  trip = @runner.span(parting.second + 1, rest?.start.second else run.end.second)
  if @strides.doubles_back(trip) { return parts }

  // The runner came by another way round. That mustn't cost any travel, and a visit that's less
  // than half as long as the way round is only a short meeting.
  way_round = run.start.second - parting.second
  if rest is not none and way_round <= 2 * (parting.first - run.start.first) { parts } else { none }
}

// Returns the run `before`, and then each earlier visit to the ground of `run` that's long enough.
fn Outing.visits_before(
  self,
  before: Run?,
  run: Run,
  may_start: pure fn(Pair, Pair) -> Bool,
) -> List<Run> {
  proved require @are_neighbors(before, run)
  spec last = Pair { first: run.end.first, second: max(run.start.second - 1, 0) }
  claim fit_in(result, before, last) and (result.is_empty() or run.start.second > 0)

  var visits = List<Run>()
  if before is some(known) { visits.push(known) }
  slack = (2.0 * @tolerance / @route.spacing).ceil().to_int_clamped(0, @route.samples.size)
  var next = pair_after(visits), from = next.second, fresh = run.start.first

  // A visit that begins later than this missed ground that the run picks up. Beside a detour, the
  // start of one run may be off by the slack from another's.
  var latest_start = if fresh == next.first { fresh } else { fresh + slack }
  while fresh + slack <= run.end.first and from < run.start.second {
    invariant fit_in(visits, before, last) and (visits.is_empty() or run.start.second > 0)
    invariant next == pair_after(visits) and fresh >= next.first and from >= next.second
    invariant before is none or not visits.is_empty()
    decreases run.start.second - from

    room = Run {
      start: Pair { ..next, second: from },
      end: Pair { first: run.end.first, second: run.start.second - 1 },
    }

    (pass, passed) = @first_pass(fresh + slack, room) else break
    from = passed + 1
    joined = if pass.start.second <= next.second + slack {
      @joined(visits.last(), pass)
    } else {
      none
    }

    visit = joined else pass
    if visit.start.first > latest_start or not @is_enough(visit, 0.0) { continue }
    if joined is none and not may_start(next, visit.start) { continue }

    // A visit that's too short for the minimum still didn't miss its ground.
    (fresh, latest_start) = (visit.end.first + 1, visit.end.first + 1)
    if not @is_enough(visit, @min_length) { continue }
    if joined is not none { _ = visits.pop() }
    visits.push(visit)
    next = pair_after(visits)
  }

  visits
}

// Returns the run in which the runner first passes one of the route's samples, as far as there's
// room for it each way. With it comes the runner's last sample on any way on from there.
fn Outing.first_pass(self, sample: Size, room: Run) -> (Run, Size)? {
  proved require room.is_on(@route, @runner), room.start.first <= sample <= room.end.first
  claim if result is some((pass, passed)) {
    is_inside(pass, room) and pass.end.second <= passed <= room.end.second
  }

  (route, runner) = (@route.samples[..room.end.first + 1], @runner.samples[..room.end.second + 1])
  meeting = room.start.second + try runner[room.start.second..].find_where(
    point => distance(point, route[sample]) <= @tolerance
  )

  way_in = @backward[@backward.size - 1 - sample..@backward.size - room.start.first]
  behind =
    try farthest_pairs(way_in, runner[room.start.second..meeting + 1].reversed(), @tolerance).last()
  ways_on = farthest_pairs(route[sample..], runner[meeting..], @tolerance)
  ahead = try ways_on.last()
  pass = Run {
    start: Pair { first: sample - behind.first, second: meeting - behind.second },
    end: Pair { first: sample + ahead.first, second: meeting + ahead.second },
  }

  (pass, meeting + (try ways_on.max_by(pair => pair.second)).second)
}

// Returns the two runs as one, if the paths stay together between them.
fn Outing.joined(self, earlier: Run?, later: Run) -> Run? {
  proved require @are_neighbors(earlier, later)
  claim if result is some(run) {
    earlier is some(known) and run.start == known.start and run.end == later.end
  }

  run = Run { ..later, start: (try earlier).start }
  @pairs_in(run).map(_ => run)
}

// Returns what's left of a run beyond the ground of an earlier visit, if that's long enough. It
// begins as soon as the runner is in range again.
fn Outing.rest_after(self, parting: Pair, run: Run) -> Run? {
  proved require run.is_on(@route, @runner), parting.second < run.start.second
  claim if result is some(rest) {
    parting.first < rest.start.first <= rest.end.first
      and parting.second < rest.start.second <= rest.end.second
      and rest.end == run.end
  }

  caught_up = try (try @pairs_in(run)).first_where(pair => pair.first > parting.first)
  place = @route.samples[caught_up.first]
  trip = @runner.samples[parting.second + 1..caught_up.second]
  away = parting.second + 1 + try trip.find_last_where(point => distance(point, place) > @tolerance)
  rest = Run { ..run, start: Pair { ..caught_up, second: away + 1 } }
  if @is_enough(rest, @min_length) { rest } else { none }
}

fn Outing.pairs_in(self, run: Run) -> List<Pair>? {
  proved require run.is_on(@route, @runner)
  claim if result is some(pairs) {
    every pair in pairs {
      run.start.first <= pair.first <= run.end.first
        and run.start.second <= pair.second <= run.end.second
    }
  }

  pair_up(@route.samples, @runner.samples, @tolerance, run.start, run.end)
}

fn Outing.is_enough(self, run: Run, min_length: F64) -> Bool {
  proved require run.is_on(@route, @runner)

  Paths { first: @route, second: @runner, tolerance: @tolerance, min_length }.goes_far_enough(run)
}

// The claims above are written in terms of these definitions, which are never compiled.

// Whether both runs are on the paths, and in order.
spec fn Outing.are_neighbors(self, before: Run?, run: Run) -> Bool {
  run.is_on(@route, @runner)
    and if before is some(known) {
      known.is_on(@route, @runner)
        and known.end.first < run.start.first
        and known.end.second < run.start.second
    }
}

// Whether the parts are in order, from the start of the run `before` as far as `end`.
spec fn fit_in(parts: [Run], before: Run?, end: Pair) -> Bool {
  start = before?.start else Pair { first: 0, second: 0 }
  are_in_order(parts) and every part in parts { is_inside(part, Run { start, end }) }
}
