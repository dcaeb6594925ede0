// Divides two paths into the stretches that they share and those where they're apart.

import ./choice { choose_runs }
import ./pairing { Pair, is_unbroken, stay_together }
import ./paths { Paths }
import ./plane { distance }
import ./retracing { Strides }
import ./runs { Run, spreads }
import ./sampling { SampledPath, Span, spans_are_no_shorter }

// What the second path did, compared with the first.
pub type Kind =
  | shared         // It stayed within the tolerance.
  | detour         // It went another way that's no shorter, to within a spacing.
  | shortcut       // It went a shorter way, or left this part out.
  | doubling_back  // It mostly went out and back over the same ground, and the first path didn't.

// A part of each path. Unless the stretch is shared, it has no pairs, and one span may be empty.
pub data Stretch { kind: Kind, first: Span, second: Span, pairs: List<Pair> }

// How much farther the second path goes than the first. It's negative for a shortcut.
pub fn Stretch.extra_length(self) -> F64 { @second.length() - @first.length() }

// Returns the stretches in travel order. Every other one is shared.
pub fn divide(paths: Paths) -> List<Stretch> {
  claim cover(result, Pair { first: paths.first.samples.size, second: paths.second.samples.size })
  claim every stretch in result { stretch.is_measured_on(paths.first, paths.second) }
  claim every stretch in result {
    if stretch.kind == :shared {
      stretch.is_matched(paths.first, paths.second, paths.tolerance)
    } else {
      stretch.pairs.is_empty()
    }
  }

  claim result.size == 1 or every stretch in result {
    if stretch.kind == :shared {
      stretch.outlasts_a_crossing(paths.first, paths.second, paths.tolerance, paths.min_length)
    }
  }

  claim if never_part(paths.first, paths.second, paths.tolerance) {
    result.size == 1 and result[0].kind == :shared
  }

  // Paths that never part aren't crossing, so they needn't be long enough for a run.
  if paths.pairs_in(paths.whole()) is some(pairs) {
    return [shared_stretch(paths, paths.whole(), pairs)]
  }

  stretches_along(choose_runs(paths), paths)
}

// Returns a shared stretch for each run, and one for each gap.
fn stretches_along(runs: [Run], paths: Paths) -> List<Stretch> {
  proved require paths.may_share_all(runs)
  claim cover(result, Pair { first: paths.first.samples.size, second: paths.second.samples.size })
  claim every stretch in result { stretch.is_measured_on(paths.first, paths.second) }
  claim every stretch in result { stretch.suits_its_kind(paths) }

  Paths { first, second, tolerance, .. } = paths
  leader = Traveler { path: first, strides: Strides(first.samples, tolerance) }
  follower = Traveler { path: second, strides: Strides(second.samples, tolerance) }
  var stretches = List<Stretch>(), next = Pair { first: 0, second: 0 }
  for run in runs {
    invariant cover(stretches, next)

    if run.start != next {
      stretches.push(parted_stretch(leader, follower, next, run.start))
    }

    pairs = paths.pairs_in(run) else never
    shared = shared_stretch(paths, run, pairs)
    proof spans_are_no_shorter(first, run.start.first, run.end.first, paths.min_length)
    proof spans_are_no_shorter(second, run.start.second, run.end.second, paths.min_length)
    prove shared.outlasts_a_crossing(paths.first, paths.second, paths.tolerance, paths.min_length)
    stretches.push(shared)
    next = Pair { first: run.end.first + 1, second: run.end.second + 1 }
  }

  beyond = Pair { first: first.samples.size, second: second.samples.size }
  if next != beyond {
    stretches.push(parted_stretch(leader, follower, next, beyond))
  }

  stretches
}

fn shared_stretch(paths: Paths, run: Run, take pairs: List<Pair>) -> Stretch {
  proved require paths.holds(run)

  Stretch {
    kind: :shared,
    first: paths.first.span(run.start.first, run.end.first + 1),
    second: paths.second.span(run.start.second, run.end.second + 1),
    pairs,
  }
}

// A path, with what's needed to tell where it doubles back.
data Traveler { path: read SampledPath, strides: Strides }

fn parted_stretch(first: Traveler, second: Traveler, start: Pair, beyond: Pair) -> Stretch {
  require start.first <= beyond.first <= first.path.samples.size
  require start.second <= beyond.second <= second.path.samples.size
  claim result.kind != :shared and result.pairs.is_empty() and result.start() == start
  claim start.first <= result.first.end == beyond.first
  claim start.second <= result.second.end == beyond.second
  claim result.is_measured_on(first.path, second.path)

  abandoned = first.path.span(start.first, beyond.first)
  taken = second.path.span(start.second, beyond.second)

  // Sampling can make one of two equal ways a spacing shorter, and rounding a hair more than that.
  is_shorter = abandoned.length() - taken.length() > first.path.spacing * 1.000001
  kind: Kind = if second.strides.doubles_back(taken) and not first.strides.doubles_back(abandoned) {
    :doubling_back
  } else if is_shorter or taken.sample_count() == 0 {
    :shortcut
  } else {
    :detour
  }

  Stretch { kind, first: abandoned, second: taken, pairs: [] }
}

// The claims above are written in terms of these definitions, which are never compiled.

// Whether the stretches take the samples before `beyond` in turn, on both paths.
pub spec fn cover(stretches: [Stretch], beyond: Pair) -> Bool {
  (every stretch in stretches {
    stretch.first.start <= stretch.first.end and stretch.second.start <= stretch.second.end
  })
    and (every at, stretch in stretches { stretch.start() == end_of(stretches, at) })
    and end_of(stretches, stretches.size) == beyond
}

pub proof fn spans_are_in_order(stretches: [Stretch], beyond: Pair) {
  require cover(stretches, beyond)
  claim every stretch in stretches {
    stretch.first.end <= beyond.first and stretch.second.end <= beyond.second
  }

  claim every later in 0..stretches.size {
    every earlier in 0..later {
      stretches[earlier].first.end <= stretches[later].first.start
        and stretches[earlier].second.end <= stretches[later].second.start
    }
  }

  if stretches.last() is some(last) {
    spans_are_in_order(stretches[..stretches.size - 1], last.start())
  }
}

pub spec fn never_part(first: SampledPath, second: SampledPath, tolerance: F64) -> Bool {
  origin = Pair { first: 0, second: 0 }
  stay_together(
    first.samples,
    second.samples,
    tolerance,
    origin,
    first.samples.size - 1,
    second.samples.size - 1,
  )
}

pub spec fn Stretch.start(self) -> Pair { Pair { first: @first.start, second: @second.start } }

// The samples that come after the first `count` stretches.
spec fn end_of(stretches: [Stretch], count: Int) -> Pair {
  last = stretches.get(count - 1) else return Pair { first: 0, second: 0 }
  Pair { first: last.first.end, second: last.second.end }
}

pub spec fn Stretch.is_measured_on(self, first: SampledPath, second: SampledPath) -> Bool {
  @first.is_measured_on(first) and @second.is_measured_on(second)
}

// Whether the pairs go through both spans without skipping a sample.
pub spec fn Stretch.is_paired(self) -> Bool {
  @first.end > 0
    and @second.end > 0
    and is_unbroken(@pairs, @start(), Pair { first: @first.end - 1, second: @second.end - 1 })
}

pub proof fn Stretch.pairs_are_inside(self) {
  require @is_paired()
  claim every pair in @pairs {
    @first.has_sample(pair.first) and @second.has_sample(pair.second)
  }

  claim every later in 0..@pairs.size {
    every earlier in 0..=later { @pairs[earlier].second <= @pairs[later].second }
  }
}

// Whether it's paired, and each pair is within the tolerance.
pub spec fn Stretch.is_matched(
  self,
  first: SampledPath,
  second: SampledPath,
  tolerance: F64,
) -> Bool {
  @is_paired() and every pair in @pairs {
    pair.first < first.samples.size
      and pair.second < second.samples.size
      and distance(first.samples[pair.first], second.samples[pair.second]) <= tolerance
  }
}

// Whether each span has two samples that are four tolerances apart, and has the least length.
pub spec fn Stretch.outlasts_a_crossing(
  self,
  first: SampledPath,
  second: SampledPath,
  tolerance: F64,
  min_length: F64,
) -> Bool {
  spreads(first.samples, @first.start, @first.end - 1, 4.0 * tolerance)
    and spreads(second.samples, @second.start, @second.end - 1, 4.0 * tolerance)
    and @first.to - @first.from >= min_length
    and @second.to - @second.from >= min_length
}

spec fn Stretch.suits_its_kind(self, paths: Paths) -> Bool {
  if @kind == :shared {
    @is_matched(paths.first, paths.second, paths.tolerance)
      and @outlasts_a_crossing(paths.first, paths.second, paths.tolerance, paths.min_length)
  } else {
    @pairs.is_empty()
  }
}
