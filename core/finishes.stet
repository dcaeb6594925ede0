// Shares a finish that's reached after going back.
//
// Ground that's covered twice is matched with the first visit. If that turned back near the finish,
// it leaves too little for a run, so the last approach takes over as much ground as it needs.

import ./grid { Grid }
import ./ground { survey }
import ./pairing { Pair, farthest_pairs, pair_up }
import ./paths { Paths }
import ./plane { distance }
import ./retracing { Strides, leaves_old_ground, next_pass }
import ./runs { Run, reach_in_tolerances }
import ./sampling { SampledPath }
import ./trails { Tracker }

// Either path may be the one that went back.
pub fn take_in_finish(edit runs: List<Run>, paths: Paths) {
  proved require paths.may_share_all(runs)
  claim paths.may_share_all(runs)

  Paths { first, second, tolerance, min_length, .. } = paths
  forward = Race { route: first, runner: second, tolerance, min_length }
  other_way = Race { route: second, runner: first, tolerance, min_length }

  // The first visit is the last run, or the one before if the last approach is a run already.
  for at in reverse max(runs.size - 2, 0)..runs.size {
    (run, rival) = (runs[at], runs.get(at + 1))
    found = forward.ending(run, rival)
      else other_way.ending(run.swapped(), rival.map(it => it.swapped()))
        .map(ending => ending.swapped())
    Ending { visit, finish } = found else continue
    if not paths.is_shareable(finish) { continue }

    runs.truncate(at)
    if visit is some(kept) and paths.is_shareable(kept) { runs.push(kept) }

    runs.push(finish)
    return
  }
}

// The run to the finish, and what's left of the first visit before it.
data Ending { visit: Run?, finish: Run }

fn Ending.swapped(self) -> Ending {
  Ending { visit: @visit.map(it => it.swapped()), finish: @finish.swapped() }
}

// The runner is the path that may have gone back. Here a pair has the route's sample first.
data Race { route: read SampledPath, runner: read SampledPath, tolerance: F64, min_length: F64 }
  where tolerance > 0.0

fn Race.paths(self) -> Paths {
  Paths { first: @route, second: @runner, tolerance: @tolerance, min_length: @min_length }
}

// Returns how the race ends, if the runner goes back after `run` and then gets to the route's end.
// That takes the place of `run` and of the `rival`, which is the run that follows it so far.
fn Race.ending(self, run: Run, rival: Run?) -> Ending? {
  proved require run.is_on(@route, @runner)
  proved require if rival is some(next) {
    @is_in_order(run.start, Ending { visit: run, finish: next })
  }

  claim if result is some(ending) { @is_in_order(run.start, ending) }

  if not @is_worth_a_look(run, rival) { return none }
  visit = try @followed_from(run.start)
  approach = try @approach_after(visit)
  pairs = try @pairs_in(approach)
  caught_up = pairs.find_last_where(pair => pair.first <= visit.end.first + 1) else 0
  count = pairs[..caught_up + 1].partition_point(start => @is_enough(Run { ..approach, start }))
  finish = Run { ..approach, start: try pairs.get(count - 1) }

  var ending = try @divided(visit, finish, approach)
  if rival is some(next) {
    if next.end.second < finish.start.second or finish.end.second < next.start.second {
      return none
    }

    // The rival is on this approach. It keeps its start if it can, unless it takes more than a
    // tolerance of the first visit that it doesn't need.
    lost = min(visit.end.first - run.end.first, visit.end.second - run.end.second)
    if F64(min(lost, finish.start.first - next.start.first)) * @route.spacing <= @tolerance {
      if next.end.first == finish.end.first { return none }
      extended = Run { ..next, end: finish.end }
      if @paths().is_shareable(extended) { ending = Ending { visit: run, finish: extended } }
    }
  }

  if @goes_back(visit.end, approach, pairs[caught_up].second) { ending } else { none }
}

// Gives the first visit all that comes before `finish`, which is the part of the approach that's
// needed.
fn Race.divided(self, visit: Run, finish: Run, approach: Run) -> Ending? {
  proved require visit.is_on(@route, @runner)

  // A first visit that came within the tolerance of the end keeps it.
  if visit.end.first == finish.end.first { return Ending { visit: none, finish: visit } }

  // If too little of the first visit is left to be shared, the approach takes all that it can.
  if (try @pairs_in(visit)).last_where(pair => pair.first < finish.start.first) is some(end)
      and @is_enough(Run { ..visit, end }) {
    Ending { visit: Run { ..visit, end }, finish }
  } else {
    Ending { visit: none, finish: approach }
  }
}

// A quick test, which spares most comparisons from pairing their last runs again.
fn Race.is_worth_a_look(self, run: Run, rival: Run?) -> Bool {
  proved require run.is_on(@route, @runner)
  proved require if rival is some(next) { next.is_on(@route, @runner) }

  last = @route.samples.size - 1
  if rival is some(next) and next.end.first == last {
    return not @is_well_behind(run.end.first, next.start.first)
  }

  run.end.first < last
    and next_pass(@runner.samples, run.end.second, @route.samples[last], @tolerance) is not none
}

// Returns the run from `start` to where the paths part.
fn Race.followed_from(self, start: Pair) -> Run? {
  proved require start.first < @route.samples.size and start.second < @runner.samples.size
  claim if result is some(run) { run.start == start and run.is_on(@route, @runner) }

  (route, runner) = (@route.samples[start.first..], @runner.samples[start.second..])
  ahead = try farthest_pairs(route, runner, @tolerance).last()
  Run { start, end: Pair { first: start.first + ahead.first, second: start.second + ahead.second } }
}

// Returns all of the runner's next approach to the route's end that's long enough to be shared.
fn Race.approach_after(self, visit: Run) -> Run? {
  proved require visit.is_on(@route, @runner)
  claim if result is some(run) {
    run.is_on(@route, @runner)
      and run.start.first >= visit.start.first
      and run.start.second > visit.end.second
  }

  (route, runner) = (@route.samples[..], @runner.samples[..])
  goal = route[route.size - 1]
  backward = route[visit.start.first..].reversed()
  var from = visit.end.second
  loop {
    decreases runner.size - from

    var arrival = try next_pass(runner, from, goal, @tolerance)
    while arrival + 1 < runner.size and distance(runner[arrival + 1], goal) <= @tolerance {
      arrival += 1
    }

    way_in = runner[from + 1..arrival + 1].reversed()
    behind = try farthest_pairs(backward, way_in, @tolerance).last()
    end = Pair { first: route.size - 1, second: arrival }
    start = Pair { first: end.first - behind.first, second: end.second - behind.second }
    if @is_enough(Run { start, end }) { return Run { start, end } }
    from = arrival
  }
}

// Whether the runner goes back along the route between the parting and its sample `caught_up`,
// where the approach reaches fresh ground. If it comes round in any other way, that's another lap.
fn Race.goes_back(self, parting: Pair, approach: Run, caught_up: Size) -> Bool {
  proved require parting.first < @route.samples.size, approach.is_on(@route, @runner)
  proved require parting.second <= caught_up < @runner.samples.size

  route = Strides(@route.samples, @tolerance)
  trip = Strides(@runner.samples[parting.second..caught_up + 1], @tolerance).along(route)

  // Where the route goes there and back, so does the next lap. That begins if the runner gets home,
  // or leaves the route and so may have gone round its end.
  if trip.both_ways > trip.backward and (trip.strays or @is_home(parting.first)) { return false }

  // An approach that begins at the parting or beyond it needs a clear trip back and forth. Stepping
  // off the route isn't one, and nor is a detour that happens to run against it.
  is_clear =
    not trip.strays and min(trip.backward, trip.forward) >= reach_in_tolerances * @tolerance
  if not is_clear and not @is_well_behind(approach.start.first, parting.first) { return false }

  // At least half of what's run again has to have been gone back over. Strides can miss a way back
  // of two tolerances, and the parting is one more ahead of the turn.
  if trip.backward + trip.both_ways < (trip.forward - 3.0 * @tolerance) / 2.0 { return false }

  // Neither path may gain half of one of the route's laps on the other.
  laps = survey(Tracker(@paths().without_minimum())) else return true
  skipped = F64(max(approach.start.first - parting.first, 0)) * @route.spacing
  gain = (trip.forward - trip.backward - skipped).abs()
  for place in parting.second..approach.end.second {
    if gain >= laps.first.lap_at(place) / 2.0 { return false }
  }

  true
}

// Whether the route ends at a sample, or leaves ground that it has covered twice for a road.
fn Race.is_home(self, sample: Size) -> Bool {
  steps = (reach_in_tolerances * @tolerance / @route.spacing).to_int_clamped(0, 1 << 56)
  left = @route.samples.size - 1 - sample
  left == 0
    or (left >= steps and leaves_old_ground(Grid(@route.samples, @tolerance), sample, steps))
}

// Whether the route gets more than two tolerances from a sample, on the way there from an earlier
// one. A runner who stands still can be in range of anything less.
fn Race.is_well_behind(self, earlier: Size, sample: Size) -> Bool {
  proved require sample < @route.samples.size

  route = @route.samples[..]
  earlier < sample
    and route[earlier..sample].any(point => distance(point, route[sample]) > 2.0 * @tolerance)
}

fn Race.is_enough(self, run: Run) -> Bool {
  proved require run.is_on(@route, @runner)

  @paths().goes_far_enough(run)
}

fn Race.pairs_in(self, run: Run) -> List<Pair>? {
  proved require run.is_on(@route, @runner)
  claim if result is some(pairs) {
    pairs.size > 0 and every pair in pairs {
      run.start.first <= pair.first <= run.end.first
        and run.start.second <= pair.second <= run.end.second
    }
  }

  pair_up(@route.samples, @runner.samples, @tolerance, run.start, run.end)
}

// Whether an ending's runs are on the paths, and in order from `start` on.
spec fn Race.is_in_order(self, start: Pair, ending: Ending) -> Bool {
  Ending { visit, finish } = ending
  finish.is_on(@route, @runner)
    and finish.start.first >= start.first
    and finish.start.second >= start.second
    and if visit is some(run) {
      run.is_on(@route, @runner)
        and run.start == start
        and run.end.first < finish.start.first
        and run.end.second < finish.start.second
    }
}
