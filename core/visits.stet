// Gives ground that's covered again back to its first visit.
//
// A path that goes back to near where a run could begin covers nearly all of that ground again. One
// run along the second visit then scores more than two, since it saves a fee. So this looks before
// each run for earlier visits to its ground, and the run keeps only what they didn't get to.

import ./pairing { Pair, farthest_pairs, pair_up }
import ./plane { Point, distance }
import ./retracing { Strides }
import ./runs { Run, flipped, may_be_shared, pair_after }
import ./sampling { SampledPath }
import ./waits { goes_far_enough, is_travel }

// Either path may be the one that went back. `may_start` is given the first unused samples and a
// visit's start, and refuses one that's on the wrong lap.
pub fn with_first_visits(
  runs: [Run],
  first: SampledPath,
  second: SampledPath,
  tolerance: F64,
  min_length: F64,
  may_start: pure fn(Pair, Pair) -> Bool,
) -> List<Run> {
  require tolerance > 0.0
  proved require may_be_shared(runs, first, second, tolerance, min_length)
  claim may_be_shared(result, first, second, tolerance, min_length)

  forward = Outing(first, second, tolerance, min_length)
  swapped = Outing(second, first, tolerance, min_length)
  var kept = List<Run>()
  for run in runs {
    before = kept.last()
    found = forward.divided(before, run, may_start)
      else swapped
        .divided(before.map(flipped), flipped(run), (next, start) => {
          may_start(next.flipped(), start.flipped())
        })
        .map(parts => parts.map(flipped))

    if found is some(parts)
        and parts.all(part => is_travel(part, first, second, tolerance, min_length)) {
      _ = kept.pop()
      kept.extend(parts)
    } else {
      kept.push(run)
    }
  }

  kept
}

// The runner is the path that may have gone back. Here a pair has the route's sample first.
type Outing {
  route: read SampledPath,
  runner: read SampledPath,
  tolerance: F64,
  min_length: F64,

  // The route's samples, from its end to its start.
  backward: List<Point>,

  // The runner's strides.
  strides: Strides,
}

fn Outing.new(route: SampledPath, runner: SampledPath, tolerance: F64, min_length: F64) -> Outing {
  require tolerance > 0.0

  strides = Strides(runner.samples, tolerance)
  Outing { route, runner, tolerance, min_length, backward: route.samples.reversed(), strides }
}

// Returns the runs that take the place of `run` and of the one `before` it, if the runner had
// already been over the ground where `run` begins.
fn Outing.divided(
  self,
  before: Run?,
  run: Run,
  may_start: pure fn(Pair, Pair) -> Bool,
) -> List<Run>? {
  var parts = @visits_before(before, run, may_start)
  parting = (try parts.last()).end
  if parting.first < run.start.first { return none }
  rest = @rest_after(parting, run)
  if rest is some(part) { parts.push(part) }

  trip = @runner.span(parting.second + 1, rest?.start.second else run.end.second)
  if @strides.doubles_back(trip) { return parts }

  // The runner came by another way round. That mustn't cost any travel, and a visit that's less
  // than half as long as the way round is only a short meeting.
  way_round = run.start.second - parting.second
  if rest is not none and way_round <= 2 * (parting.first - run.start.first) { parts } else { none }
}

// Returns the run `before`, and then each earlier visit to the ground of `run` that's long enough.
fn Outing.visits_before(
  self,
  before: Run?,
  run: Run,
  may_start: pure fn(Pair, Pair) -> Bool,
) -> List<Run> {
  var visits = List<Run>()
  if before is some(known) { visits.push(known) }
  slack = (2.0 * @tolerance / @route.spacing).ceil().to_int_clamped(0, @route.samples.size)
  var next = pair_after(visits), from = next.second, fresh = run.start.first

  // A visit that begins later than this missed ground that the run picks up. Beside a detour, the
  // start of one run may be off by the slack from another's.
  var latest_start = if fresh == next.first { fresh } else { fresh + slack }
  while fresh + slack <= run.end.first and from < run.start.second {
    room = Run {
      start: Pair { ..next, second: from },
      end: Pair { first: run.end.first, second: run.start.second - 1 },
    }

    (pass, passed) = @first_pass(fresh + slack, room) else break
    from = passed + 1
    joined = if pass.start.second <= next.second + slack {
      @joined(visits.last(), pass)
    } else {
      none
    }

    visit = joined else pass
    if visit.start.first > latest_start or not @is_enough(visit, 0.0) { continue }
    if joined is none and not may_start(next, visit.start) { continue }

    // A visit that's too short for the minimum still didn't miss its ground.
    (fresh, latest_start) = (visit.end.first + 1, visit.end.first + 1)
    if not @is_enough(visit, @min_length) { continue }
    if joined is not none { _ = visits.pop() }
    visits.push(visit)
    next = pair_after(visits)
  }

  visits
}

// Returns the run in which the runner first passes one of the route's samples, as far as there's
// room for it each way. With it comes the runner's last sample on any way on from there.
fn Outing.first_pass(self, sample: Size, room: Run) -> (Run, Size)? {
  (route, runner) = (@route.samples[..room.end.first + 1], @runner.samples[..room.end.second + 1])
  meeting = room.start.second + try runner[room.start.second..].find_where(
    point => distance(point, route[sample]) <= @tolerance
  )

  way_in = @backward[@backward.size - 1 - sample..@backward.size - room.start.first]
  behind =
    try farthest_pairs(way_in, runner[room.start.second..meeting + 1].reversed(), @tolerance).last()
  ways_on = farthest_pairs(route[sample..], runner[meeting..], @tolerance)
  ahead = try ways_on.last()
  pass = Run {
    start: Pair { first: sample - behind.first, second: meeting - behind.second },
    end: Pair { first: sample + ahead.first, second: meeting + ahead.second },
  }

  (pass, meeting + (try ways_on.max_by(pair => pair.second)).second)
}

// Returns the two runs as one, if the paths stay together between them.
fn Outing.joined(self, earlier: Run?, later: Run) -> Run? {
  run = Run { ..later, start: (try earlier).start }
  @pairs_in(run).map(_ => run)
}

// Returns what's left of a run beyond the ground of an earlier visit, if that's long enough. It
// begins as soon as the runner is in range again.
fn Outing.rest_after(self, parting: Pair, run: Run) -> Run? {
  caught_up = try (try @pairs_in(run)).first_where(pair => pair.first > parting.first)
  place = @route.samples[caught_up.first]
  trip = @runner.samples[parting.second + 1..caught_up.second]
  away = parting.second + 1 + try trip.find_last_where(point => distance(point, place) > @tolerance)
  rest = Run { ..run, start: Pair { ..caught_up, second: away + 1 } }
  if @is_enough(rest, @min_length) { rest } else { none }
}

fn Outing.pairs_in(self, run: Run) -> List<Pair>? {
  pair_up(@route.samples, @runner.samples, @tolerance, run.start, run.end)
}

fn Outing.is_enough(self, run: Run, min_length: F64) -> Bool {
  goes_far_enough(run, @route, @runner, @tolerance, min_length)
}
