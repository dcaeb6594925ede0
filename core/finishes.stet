// Shares a finish that's reached after going back.
//
// Ground that's covered twice is matched with the first visit. If that turned back near the finish,
// it leaves too little for a run, so the last approach takes over as much ground as it needs.
//
// The first path is called the route here, and the second is the runner, who may have gone back.

import ./grid { Grid }
import ./ground { survey }
import ./pairing { Pair }
import ./paths { Paths }
import ./plane { distance }
import ./retracing { Strides, leaves_old_ground, next_pass }
import ./runs { Run, are_in_order, is_inside }
import ./trails { Tracker }

// Either path may be the one that went back.
pub fn take_in_finish(edit runs: List<Run>, paths: Paths) {
  proved require paths.may_share_all(runs)
  claim paths.may_share_all(runs)

  // The first visit is the last run, or the one before if the last approach is a run already.
  for at in reverse max(runs.size - 2, 0)..runs.size {
    parts = paths.either_way(runs[at], runs.get(at + 1), ending) else continue
    finish = parts[parts.size - 1]
    if not paths.is_shareable(finish) { continue }

    runs.truncate(at)
    if parts is [visit, _] and paths.is_shareable(visit) { runs.push(visit) }
    runs.push(finish)
    return
  }
}

// If the runner goes back after `run` and then gets to the route's end, this returns what's left of
// the first visit, if anything, and the run to the finish. They take the place of `run` and of the
// `rival`, which is the run that follows it so far.
fn ending(paths: Paths, run: Run, rival: Run?) -> List<Run>? {
  proved require paths.holds(run)
  proved require if rival is some(next) { is_ending(paths, run.start, [run, next]) }
  claim if result is some(parts) { is_ending(paths, run.start, parts) }

  if not is_worth_a_look(paths, run, rival) { return none }
  retry = try Retry.after(paths, run.start)
  parts = try if rival is some(next) { retry.against(run, next) } else { retry.divided() }
  if retry.goes_back() { parts } else { none }
}

// A quick test, which spares most comparisons from pairing their last runs again.
fn is_worth_a_look(paths: Paths, run: Run, rival: Run?) -> Bool {
  proved require paths.holds(run), if rival is some(next) { paths.holds(next) }

  (route, runner) = (paths.first.samples[..], paths.second.samples[..])
  last = route.size - 1
  if rival is some(next) and next.end.first == last {
    return not is_well_behind(paths, run.end.first, next.start.first)
  }

  run.end.first < last
    and next_pass(runner, run.end.second, route[last], paths.tolerance) is not none
}

// The runner's second try at the route's end.
type Retry {
  paths: Paths,

  // The first visit, as far as the paths stay together.
  visit: Run,

  // All of the approach to the route's end, and the part of that which the finish needs.
  approach: Run,
  needed: Run,

  // The runner's sample at which the approach reaches fresh ground.
  caught_up: Size,
}
  claim @paths.holds(@visit) and @paths.holds(@approach) and is_inside(@needed, @approach)
  claim @approach.start.first >= @visit.start.first and @approach.start.second > @visit.end.second
  claim @needed.end.first == @paths.first.samples.size - 1
  claim @approach.start.second <= @caught_up <= @approach.end.second

// Returns the try that comes after a first visit from `start`, if there's one.
fn Retry.after(paths: Paths, start: Pair) -> Retry? {
  proved require paths.holds(Run { start, end: start })
  claim if result is some(retry) { identical(retry.paths, paths) and retry.visit.start == start }

  visit = Run { start, end: try paths.partings(Run { ..paths.whole(), start }).last() }
  approach = try approach_after(paths, visit)
  pairs = try paths.pairs_in(approach)
  fresh = pairs.find_last_where(pair => pair.first <= visit.end.first + 1) else 0
  count = pairs[..fresh + 1].partition_point(pair => {
    paths.goes_far_enough(Run { ..approach, start: pair })
  })

  needed = Run { ..approach, start: try pairs.get(count - 1) }
  Retry { paths, visit, approach, needed, caught_up: pairs[fresh].second }
}

// Returns all of the runner's next approach to the route's end that's long enough to be shared.
fn approach_after(paths: Paths, visit: Run) -> Run? {
  proved require paths.holds(visit)
  claim if result is some(run) {
    paths.holds(run)
      and run.start.first >= visit.start.first
      and run.start.second > visit.end.second
  }

  (route, runner) = (paths.first.samples[..], paths.second.samples[..])
  goal = route[route.size - 1]
  var from = visit.end.second
  loop {
    decreases runner.size - from

    var arrival = try next_pass(runner, from, goal, paths.tolerance)
    while arrival + 1 < runner.size and distance(runner[arrival + 1], goal) <= paths.tolerance {
      arrival += 1
    }

    end = Pair { first: route.size - 1, second: arrival }
    start = try paths.meeting(Run { start: Pair { ..visit.start, second: from + 1 }, end })
    if paths.goes_far_enough(Run { start, end }) { return Run { start, end } }
    from = arrival
  }
}

// Gives the first visit all that comes before the part of the approach that's needed.
fn Retry.divided(self) -> List<Run>? {
  claim if result is some(parts) { is_ending(@paths, @visit.start, parts) }

  // A first visit that came within the tolerance of the end keeps it.
  if @visit.end.first == @needed.end.first { return [@visit] }

  // If too little of the first visit is left to be shared, the approach takes all that it can.
  if (try @paths.pairs_in(@visit)).last_where(pair => pair.first < @needed.start.first) is some(end)
      and @paths.goes_far_enough(Run { ..@visit, end }) {
    [Run { ..@visit, end }, @needed]
  } else {
    [@approach]
  }
}

// Returns the ending where a rival already follows the first visit's run, or none to keep them.
fn Retry.against(self, run: Run, rival: Run) -> List<Run>? {
  proved require is_ending(@paths, @visit.start, [run, rival])
  claim if result is some(parts) { is_ending(@paths, @visit.start, parts) }

  if not @overlaps(rival) { return none }
  if @is_robbed(run, rival) { return @divided() }

  // The rival keeps its start if it can, and only has to go on to the finish.
  if rival.end.first == @needed.end.first { return none }
  extended = Run { ..rival, end: @needed.end }
  if @paths.is_shareable(extended) { [run, extended] } else { @divided() }
}

// Whether the part of the approach that's needed has any of the runner's samples in a rival.
fn Retry.overlaps(self, rival: Run) -> Bool {
  @needed.start.second <= rival.end.second and rival.start.second <= @needed.end.second
}

// Whether a rival has taken more than a tolerance of the first visit from its run, without need.
fn Retry.is_robbed(self, run: Run, rival: Run) -> Bool {
  lost = min(@visit.end.first - run.end.first, @visit.end.second - run.end.second)
  needless = @needed.start.first - rival.start.first
  F64(min(lost, needless)) * @paths.first.spacing > @paths.tolerance
}

// Whether the runner goes back along the route between the first visit and the fresh ground. If it
// comes round in any other way, that's another lap.
fn Retry.goes_back(self) -> Bool {
  Paths { first, second, tolerance, .. } = @paths
  parting = @visit.end
  route = Strides(first.samples, tolerance)
  trip = Strides(second.samples[parting.second..@caught_up + 1], tolerance).along(route)

  // Where the route goes there and back, so does the next lap. That begins if the runner gets home,
  // or leaves the route and so may have gone round its end.
  if trip.both_ways > trip.backward and (trip.strays or is_home(@paths, parting.first)) {
    return false
  }

  // An approach that begins at the parting or beyond it needs a clear trip back and forth. Stepping
  // off the route isn't one, and nor is a detour that happens to run against it.
  is_clear = not trip.strays and min(trip.backward, trip.forward) >= @paths.reach()
  if not is_clear and not is_well_behind(@paths, @approach.start.first, parting.first) {
    return false
  }

  // At least half of what's run again has to have been gone back over. Strides can miss a way back
  // of two tolerances, and the parting is one more ahead of the turn.
  if trip.backward + trip.both_ways < (trip.forward - 3.0 * tolerance) / 2.0 { return false }

  skipped = F64(max(@approach.start.first - parting.first, 0)) * first.spacing
  not @is_half_a_lap((trip.forward - trip.backward - skipped).abs())
}

// Whether what one path has gained on the other is half of any lap of the route that the runner's
// second try is on.
fn Retry.is_half_a_lap(self, gain: F64) -> Bool {
  laps = survey(Tracker(@paths.without_minimum())) else return false
  for place in @visit.end.second..@approach.end.second {
    if gain >= laps.first.lap_at(place) / 2.0 { return true }
  }

  false
}

// Whether the route ends at a sample, or leaves ground that it has covered twice for a road.
fn is_home(paths: Paths, sample: Size) -> Bool {
  route = paths.first.samples[..]
  (left, steps) = (route.size - 1 - sample, paths.steps_in_reach())
  left == 0 or (left >= steps and leaves_old_ground(Grid(route, paths.tolerance), sample, steps))
}

// Whether the route gets more than two tolerances from a sample, on the way there from an earlier
// one. A runner who stands still can be in range of anything less.
fn is_well_behind(paths: Paths, earlier: Size, sample: Size) -> Bool {
  proved require sample < paths.first.samples.size

  route = paths.first.samples[..]
  earlier < sample
    and route[earlier..sample].any(point => distance(point, route[sample]) > 2.0 * paths.tolerance)
}

// Whether the parts are a finish, after any visit that begins at `start`, in order on the paths.
spec fn is_ending(paths: Paths, start: Pair, parts: [Run]) -> Bool {
  (parts.size == 1 or (parts.size == 2 and parts[0].start == start))
    and are_in_order(parts)
    and every part in parts { is_inside(part, Run { ..paths.whole(), start }) }
}
