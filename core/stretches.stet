// Divides two paths into the stretches that they share and those where they're apart.

import ./chains { best_chain }
import ./finishes { take_in_finish }
import ./laps { count_from_start }
import ./pairing { Pair, is_unbroken, pair_up, stay_together }
import ./plane { distance }
import ./retracing { Strides }
import ./runs { Run, is_long_enough, may_be_shared, spreads }
import ./sampling { SampledPath, Span, is_between_its_borders, places_rise }
import ./waits { take_in_waits }

// What the second path did, compared with the first.
pub type Kind =
  | shared         // It stayed within the tolerance.
  | detour         // It went another way that's no shorter, to within a spacing.
  | shortcut       // It went a shorter way, or left this part out.
  | doubling_back  // It mostly went out and back over the same ground, and the first path didn't.

// A part of each path. Unless the stretch is shared, it has no pairs, and one span may be empty.
pub data Stretch { kind: Kind, first: Span, second: Span, pairs: List<Pair> }

// How much farther the second path goes than the first. It's negative for a shortcut.
pub fn Stretch.extra_length(self) -> F64 { @second.length() - @first.length() }

// Returns the stretches in travel order. Every other one is shared.
pub fn divide(
  first: SampledPath,
  second: SampledPath,
  tolerance: F64,
  min_length: F64,
) -> List<Stretch> {
  require tolerance > 0.0, min_length >= 0.0
  claim cover(result, Pair { first: first.samples.size, second: second.samples.size })
  claim every stretch in result { stretch.is_measured_on(first, second) }
  claim every stretch in result {
    if stretch.kind == :shared {
      stretch.is_matched(first, second, tolerance)
    } else {
      stretch.pairs.is_empty()
    }
  }

  claim result.size == 1 or every stretch in result {
    if stretch.kind == :shared {
      stretch.outlasts_a_crossing(first, second, tolerance, min_length)
    }
  }

  claim if never_part(first, second, tolerance) { result.size == 1 and result[0].kind == :shared }

  origin = Pair { first: 0, second: 0 }
  finish = Pair { first: first.samples.size - 1, second: second.samples.size - 1 }

  // Paths that never part aren't crossing, so they needn't be long enough for a run.
  if pair_up(first.samples, second.samples, tolerance, origin, finish) is some(pairs) {
    return [shared_stretch(first, second, Run { start: origin, end: finish }, pairs)]
  }

  // Laps, waits and the finish all change a run's length after it's chosen, so only the finished
  // choice shows whether the minimum rules anything out.
  var runs = choose_runs(first, second, tolerance, 0.0)
  if not runs.all(run => is_long_enough(first, second, run, min_length)) {
    runs = choose_runs(first, second, tolerance, min_length)
  }

  stretches_along(runs, first, second, tolerance, min_length)
}

fn choose_runs(
  first: SampledPath,
  second: SampledPath,
  tolerance: F64,
  min_length: F64,
) -> List<Run> {
  require tolerance > 0.0, min_length >= 0.0
  claim may_be_shared(result, first, second, tolerance, min_length)

  best = best_chain(first, second, tolerance, min_length)
  var runs = count_from_start(best, first, second, tolerance, min_length)
  take_in_finish(edit runs, first, second, tolerance, min_length)
  take_in_waits(edit runs, first, second, tolerance, min_length)
  take_in_ends(edit runs, first, second, tolerance, min_length)
  runs
}

// A run may leave out a few samples at the very ends of the paths, where they add nothing to its
// score, and those would be reported as a tiny detour. The whole run is paired again to take them
// in, since its own end may be a stray pair that can't be reached from there.
fn take_in_ends(
  edit runs: List<Run>,
  first: SampledPath,
  second: SampledPath,
  tolerance: F64,
  min_length: F64,
) {
  proved require may_be_shared(runs, first, second, tolerance, min_length)
  claim may_be_shared(runs, first, second, tolerance, min_length)

  origin = Pair { first: 0, second: 0 }
  finish = Pair { first: first.samples.size - 1, second: second.samples.size - 1 }
  if edit runs.first() is some(run) {
    if pair_up(first.samples, second.samples, tolerance, origin, run.end) is not none {
      proof stays_long(first, second, run, Run { ..run, start: origin }, min_length)
      run.start = origin
    }
  }

  prove may_be_shared(runs, first, second, tolerance, min_length)
  if edit runs.last() is some(run) {
    if pair_up(first.samples, second.samples, tolerance, run.start, finish) is not none {
      // As at the start, taking in more samples keeps the run long enough.
      proof stays_long(first, second, run, Run { ..run, end: finish }, min_length)
      run.end = finish
    }
  }
}

// Returns a shared stretch for each run, and one for each gap.
fn stretches_along(
  runs: [Run],
  first: SampledPath,
  second: SampledPath,
  tolerance: F64,
  min_length: F64,
) -> List<Stretch> {
  require tolerance > 0.0
  proved require may_be_shared(runs, first, second, tolerance, min_length)
  claim cover(result, Pair { first: first.samples.size, second: second.samples.size })
  claim every stretch in result { stretch.is_measured_on(first, second) }
  claim every stretch in result { stretch.suits_its_kind(first, second, tolerance, min_length) }

  leader = Traveler { path: first, strides: Strides(first.samples, tolerance) }
  follower = Traveler { path: second, strides: Strides(second.samples, tolerance) }
  var stretches = List<Stretch>(), next = Pair { first: 0, second: 0 }
  for run in runs {
    invariant cover(stretches, next)

    if run.start != next {
      stretches.push(parted_stretch(leader, follower, next, run.start))
    }

    pairs = pair_up(first.samples, second.samples, tolerance, run.start, run.end) else never
    shared = shared_stretch(first, second, run, pairs)
    proof spans_are_no_shorter(first, run.start.first, run.end.first, min_length)
    proof spans_are_no_shorter(second, run.start.second, run.end.second, min_length)
    prove shared.is_matched(first, second, tolerance)
    prove shared.outlasts_a_crossing(first, second, tolerance, min_length)
    stretches.push(shared)
    next = Pair { first: run.end.first + 1, second: run.end.second + 1 }
  }

  beyond = Pair { first: first.samples.size, second: second.samples.size }
  if next != beyond {
    stretches.push(parted_stretch(leader, follower, next, beyond))
  }

  stretches
}

fn shared_stretch(
  first: SampledPath,
  second: SampledPath,
  run: Run,
  take pairs: List<Pair>,
) -> Stretch {
  proved require run.is_on(first, second)

  Stretch {
    kind: :shared,
    first: first.span(run.start.first, run.end.first + 1),
    second: second.span(run.start.second, run.end.second + 1),
    pairs,
  }
}

// A path, with what's needed to tell where it doubles back.
data Traveler { path: read SampledPath, strides: Strides }

fn parted_stretch(first: Traveler, second: Traveler, start: Pair, beyond: Pair) -> Stretch {
  require start.first <= beyond.first <= first.path.samples.size
  require start.second <= beyond.second <= second.path.samples.size
  claim result.kind != :shared and result.pairs.is_empty() and result.start() == start
  claim start.first <= result.first.end == beyond.first
  claim start.second <= result.second.end == beyond.second
  claim result.is_measured_on(first.path, second.path)

  abandoned = first.path.span(start.first, beyond.first)
  taken = second.path.span(start.second, beyond.second)

  // Sampling can make one of two equal ways a spacing shorter, and rounding a hair more than that.
  is_shorter = abandoned.length() - taken.length() > first.path.spacing * 1.000001
  kind: Kind = if second.strides.doubles_back(taken) and not first.strides.doubles_back(abandoned) {
    :doubling_back
  } else if is_shorter or taken.sample_count() == 0 {
    :shortcut
  } else {
    :detour
  }

  Stretch { kind, first: abandoned, second: taken, pairs: [] }
}

// The claims above are written in terms of these definitions, which are never compiled.

// Whether the stretches take the samples before `beyond` in turn, on both paths.
pub spec fn cover(stretches: [Stretch], beyond: Pair) -> Bool {
  (every stretch in stretches {
    stretch.first.start <= stretch.first.end and stretch.second.start <= stretch.second.end
  })
    and (every at, stretch in stretches { stretch.start() == end_of(stretches, at) })
    and end_of(stretches, stretches.size) == beyond
}

pub proof fn spans_are_in_order(stretches: [Stretch], beyond: Pair) {
  require cover(stretches, beyond)
  claim every stretch in stretches {
    stretch.first.end <= beyond.first and stretch.second.end <= beyond.second
  }

  claim every later in 0..stretches.size {
    every earlier in 0..later {
      stretches[earlier].first.end <= stretches[later].first.start
        and stretches[earlier].second.end <= stretches[later].second.start
    }
  }

  if stretches.last() is some(last) {
    spans_are_in_order(stretches[..stretches.size - 1], last.start())
  }
}

pub spec fn never_part(first: SampledPath, second: SampledPath, tolerance: F64) -> Bool {
  origin = Pair { first: 0, second: 0 }
  stay_together(
    first.samples,
    second.samples,
    tolerance,
    origin,
    first.samples.size - 1,
    second.samples.size - 1,
  )
}

pub spec fn Stretch.start(self) -> Pair { Pair { first: @first.start, second: @second.start } }

// The samples that come after the first `count` stretches.
spec fn end_of(stretches: [Stretch], count: Int) -> Pair {
  last = stretches.get(count - 1) else return Pair { first: 0, second: 0 }
  Pair { first: last.first.end, second: last.second.end }
}

pub spec fn Stretch.is_measured_on(self, first: SampledPath, second: SampledPath) -> Bool {
  @first.is_measured_on(first) and @second.is_measured_on(second)
}

// Whether the pairs go through both spans without skipping a sample.
pub spec fn Stretch.is_paired(self) -> Bool {
  @first.end > 0
    and @second.end > 0
    and is_unbroken(@pairs, @start(), Pair { first: @first.end - 1, second: @second.end - 1 })
}

pub proof fn Stretch.pairs_are_inside(self) {
  require @is_paired()
  claim every pair in @pairs {
    @first.has_sample(pair.first) and @second.has_sample(pair.second)
  }

  claim every later in 0..@pairs.size {
    every earlier in 0..=later { @pairs[earlier].second <= @pairs[later].second }
  }
}

// Whether it's paired, and each pair is within the tolerance.
pub spec fn Stretch.is_matched(
  self,
  first: SampledPath,
  second: SampledPath,
  tolerance: F64,
) -> Bool {
  @is_paired() and every pair in @pairs {
    pair.first < first.samples.size
      and pair.second < second.samples.size
      and distance(first.samples[pair.first], second.samples[pair.second]) <= tolerance
  }
}

// Whether each span has two samples that are four tolerances apart, and has the least length.
pub spec fn Stretch.outlasts_a_crossing(
  self,
  first: SampledPath,
  second: SampledPath,
  tolerance: F64,
  min_length: F64,
) -> Bool {
  spreads(first.samples, @first.start, @first.end - 1, 4.0 * tolerance)
    and spreads(second.samples, @second.start, @second.end - 1, 4.0 * tolerance)
    and @first.to - @first.from >= min_length
    and @second.to - @second.from >= min_length
}

spec fn Stretch.suits_its_kind(
  self,
  first: SampledPath,
  second: SampledPath,
  tolerance: F64,
  min_length: F64,
) -> Bool {
  if @kind == :shared {
    @is_matched(first, second, tolerance)
      and @outlasts_a_crossing(first, second, tolerance, min_length)
  } else {
    @pairs.is_empty()
  }
}

proof fn stays_long(first: SampledPath, second: SampledPath, run: Run, longer: Run, length: F64) {
  require longer.start.first <= run.start.first, run.end.first <= longer.end.first
  require longer.start.second <= run.start.second, run.end.second <= longer.end.second
  claim if run.is_long(first, second, length) { longer.is_long(first, second, length) }

  places_rise(first, longer.start.first, run.start.first)
  places_rise(first, run.end.first, longer.end.first)
  places_rise(second, longer.start.second, run.start.second)
  places_rise(second, run.end.second, longer.end.second)
  widens(
    first.place(longer.start.first),
    first.place(run.start.first),
    first.place(run.end.first),
    first.place(longer.end.first),
  )

  // The same goes for the second path.
  widens(
    second.place(longer.start.second),
    second.place(run.start.second),
    second.place(run.end.second),
    second.place(longer.end.second),
  )
}

pub proof fn spans_are_no_shorter(path: SampledPath, start: Size, end: Size, length: F64) {
  require start <= end < path.samples.size, path.place(end) - path.place(start) >= length
  claim path.border(end + 1) - path.border(start) >= length

  is_between_its_borders(path, start)
  is_between_its_borders(path, end)
  widens(path.border(start), path.place(start), path.place(end), path.border(end + 1))
}

// Rounding can't make a wider interval the shorter.
proof fn widens(earlier: F64, from: F64, to: F64, later: F64) {
  require 0.0 <= earlier <= from, 0.0 <= to <= later, from.is_finite(), later.is_finite()
  claim to - from <= later - earlier

  prove to - from <= later - from
}
