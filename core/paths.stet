// The two paths that are being compared, and what a run along them has to meet to be shared.

import ./pairing { Pair, earliest_pair, farthest_pairs, is_unbroken, pair_up }
import ./plane { Point, distance }
import ./runs { Run, are_in_order, is_inside, reach_in_tolerances, spreads }
import ./sampling { SampledPath }

// Both paths have the same spacing.
pub data Paths {
  first: read SampledPath,
  second: read SampledPath,
  tolerance: F64,
  min_length: F64 = 0.0,

  // Whether `first` is the caller's second path.
  is_swapped: Bool = false,
} where tolerance > 0.0 and min_length >= 0.0

pub fn Paths.without_minimum(self) -> Paths { Paths { ..self, min_length: 0.0 } }

pub fn Paths.swapped(self) -> Paths {
  Paths { ..self, first: @second, second: @first, is_swapped: not @is_swapped }
}

// Returns one of these paths' pairs with the caller's first path first.
pub fn Paths.unswapped(self, pair: Pair) -> Pair {
  if @is_swapped { pair.swapped() } else { pair }
}

// Applies a rule that's written for the second path to whichever path it fits, and tries the second
// first. `revise` returns the runs that take the place of a run and its neighbor, or else none.
pub inline fn Paths.either_way(
  self,
  run: Run,
  neighbor: Run?,
  revise: fn(Paths, Run, Run?) -> List<Run>?,
) -> List<Run>? {
  if revise(self, run, neighbor) is some(runs) { return runs }
  runs = try revise(@swapped(), run.swapped(), neighbor.map(it => it.swapped()))
  runs.map(it => it.swapped())
}

// Returns the run from both paths' starts to their ends, whether or not they stay together on it.
pub fn Paths.whole(self) -> Run {
  Run {
    start: Pair { first: 0, second: 0 },
    end: Pair { first: @first.samples.size - 1, second: @second.samples.size - 1 },
  }
}

// How far shared travel has to take each path, in a straight line.
pub fn Paths.reach(self) -> F64 { reach_in_tolerances * @tolerance }

// How many samples there are to some tolerances along a path. It needn't be a whole number.
pub fn Paths.samples_in(self, tolerances: F64) -> F64 { tolerances * @tolerance / @first.spacing }

// Two tolerances in samples, rounded up. The end of a run can be that far from its fork, even where
// nobody waits.
pub fn Paths.slack(self) -> Size { @samples_in(2.0).ceil().to_int_clamped(0, 1 << 56) }

// Whether two pairs are within two tolerances of each other along both paths. That isn't rounded up
// like the slack, which at a wide spacing would take meetings nearly three tolerances apart for
// one.
pub fn Paths.is_same_meeting(self, a: Pair, b: Pair) -> Bool {
  shift = max((a.first - b.first).abs(), (a.second - b.second).abs())
  F64(shift) <= @samples_in(2.0)
}

// How many whole steps from one sample to the next fit in the reach.
pub fn Paths.steps_in_reach(self) -> Size {
  @samples_in(reach_in_tolerances).to_int_clamped(0, 1 << 56)
}

// Returns the closest way to match a run's samples, or none if the paths part along it.
pub fn Paths.pairs_in(self, run: Run) -> List<Pair>? {
  proved require @holds(run)
  claim (result is not none) == @stay_together(run)
  claim if result is some(pairs) {
    is_unbroken(pairs, run.start, run.end) and every pair in pairs {
      is_inside(Run { start: pair, end: pair }, run)
        and distance(@first.samples[pair.first], @second.samples[pair.second]) <= @tolerance
    }
  }

  pair_up(@first.samples, @second.samples, @tolerance, run.start, run.end)
}

// Returns the pairs at which the paths could part, if they set out together from the start of
// `room` and stay inside it. That's the last one that they can get to for each sample of the first.
pub fn Paths.partings(self, room: Run) -> List<Pair> {
  proved require @holds(room)
  claim every end in result { is_inside(Run { ..room, end }, room) }

  Run { start, end } = room
  first = @first.samples[start.first..end.first + 1]
  second = @second.samples[start.second..end.second + 1]
  farthest_pairs(first, second, @tolerance).map(pair => start.plus(pair))
}

// Returns where the paths met, if they come together to the end of `room` from inside it.
pub fn Paths.meeting(self, room: Run) -> Pair? {
  proved require @holds(room)
  claim if result is some(start) { is_inside(Run { ..room, start }, room) }

  Run { start, end } = room
  first = @first.samples[start.first..end.first + 1]
  second = @second.samples[start.second..end.second + 1]
  earliest_pair(first, second, @tolerance).map(pair => start.plus(pair))
}

// Checks all of the rules for a shared stretch, as is needed after a run's ends have been moved.
pub fn Paths.is_shareable(self, run: Run) -> Bool {
  proved require @holds(run)
  claim if result { @may_share(run) }

  @goes_far_enough(run) and @pairs_in(run) is not none
}

// Whether a run has both the reach and the minimum length.
pub fn Paths.goes_far_enough(self, run: Run) -> Bool {
  proved require @holds(run)

  gets_away(@first.samples, run.start.first, run.end.first, @reach())
    and gets_away(@second.samples, run.start.second, run.end.second, @reach())
    and @is_long_enough(run)
}

// Whether one of the samples `from..=to` is `reach` from the first of them or from the last.
fn gets_away(samples: [Point], from: Size, to: Size, reach: F64) -> Bool {
  require from <= to < samples.size
  claim if result { spreads(samples, from, to, reach) }

  for at in from..to + 1 {
    if distance(samples[from], samples[at]) >= reach { return true }
    if distance(samples[at], samples[to]) >= reach { return true }
  }

  false
}

// Whether a run has the minimum length.
pub fn Paths.is_long_enough(self, run: Run) -> Bool {
  proved require @holds(run)
  claim result == run.is_long(@first, @second, @min_length)

  run.has_length(@first, @second, @min_length)
}

// Whether both paths are `reach` in a straight line from where they were at `start`.
pub fn Paths.is_far(self, start: Pair, end: Pair, reach: F64) -> Bool {
  proved require @holds(Run { start, end })

  distance(@first.samples[start.first], @first.samples[end.first]) >= reach
    and distance(@second.samples[start.second], @second.samples[end.second]) >= reach
}

// Claims about two paths are written in terms of these definitions, which are never compiled.

pub spec fn Paths.holds(self, run: Run) -> Bool { run.is_on(@first, @second) }

pub spec fn Paths.stay_together(self, run: Run) -> Bool {
  run.stays_within(@first, @second, @tolerance)
}

// Whether a run meets all of the rules for a shared stretch.
pub spec fn Paths.may_share(self, run: Run) -> Bool {
  run.is_travel(@first, @second, @tolerance, 4.0 * @tolerance, @min_length)
}

pub spec fn Paths.may_share_all(self, runs: [Run]) -> Bool {
  are_in_order(runs) and every run in runs { @may_share(run) }
}
