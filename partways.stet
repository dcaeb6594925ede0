// Compares two polylines in travel order, such as a planned route and a recorded one. It finds the
// stretches that they share, says what the second path did in between, and carries distances along
// the first path over to the second. A comparison's coverage adds what was covered backwards or out
// of order, and what was missed.

pub module

must not panic

part coverage, proofs/markers

import ./core/arrivals {
  are_arrivals, arrivals_in, carry, is_beside, landing, lands_beside, lands_in_order,
}
import ./core/carriers { Carrier }
import ./core/moves { are_paired, take_moved }
import ./core/pairing
import ./core/paths { Paths }
import ./core/plane
import ./core/sampling {
  borders_rise, can_be_sampled, is_snapped, places_rise, snap, snaps_in_order,
}
import ./core/search { Search }
import ./core/stretches { cover, divide, never_part, spans_are_in_order }

pub type Point = plane.Point
pub type SampledPath = sampling.SampledPath
pub type Span = sampling.Span
pub type Pair = pairing.Pair
pub type Kind = stretches.Kind
pub type Stretch = stretches.Stretch

// Lengths are in the same unit as the points.
pub data Settings {
  // How far apart the paths may be while they travel together.
  tolerance: F64,

  // The distance between samples, which is at most the tolerance. Half of it is a good choice.
  spacing: F64,

  // A stretch that's shorter than this on either path isn't shared, unless the paths never part.
  // Even at 0, shared travel has to take both paths four tolerances in a straight line.
  min_shared_length: F64 = 0.0,

  // The most samples that a path may have. Set it if the paths come from strangers, since two
  // points can ask for any amount of memory. The default is all that a list can hold.
  max_samples: Size = 1 << 48,

  // How far a marker may be moved along the path that it lands on, to put it on one of that path's
  // own points. It stays inside its stretch.
  snap_distance: F64 = 0.0,
}

pub type Side = first | second

pub type Problem =
  | bad_tolerance
  | bad_spacing
  | bad_min_shared_length
  | bad_snap_distance
  | empty_path(Side)
  | not_finite(Side, Size)
  | too_many_samples(Side)

Problem is Shown {
  fn text(self) -> Text {
    match self {
      :bad_tolerance => "tolerance has to be a finite number above 0"
      :bad_spacing => "spacing has to be above 0, and no more than the tolerance"
      :bad_min_shared_length => "min_shared_length has to be 0 or more"
      :bad_snap_distance => "snap_distance has to be a finite number, and 0 or more"
      :empty_path(side) => "the {side.name} path has no points"
      :not_finite(side, index) => "the {side.name} path's point at index {index} isn't finite"
      :too_many_samples(side) => "the {side.name} path needs more than max_samples at this spacing"
    }
  }
}

pub type Comparison {
  pub readonly first: SampledPath,
  pub readonly second: SampledPath,
  pub readonly tolerance: F64,
  pub readonly min_shared_length: F64,
  pub readonly snap_distance: F64,
  pub readonly stretches: List<Stretch>,

  // For each stretch, where the second path passes each matched sample of the first.
  arrivals: List<List<F64>>,
}
  claim @tolerance > 0.0 and @min_shared_length >= 0.0
  claim 0.0 <= @snap_distance < F64.infinity()
  claim cover(@stretches, Pair { first: @first.samples.size, second: @second.samples.size })
  claim every stretch in @stretches { stretch.is_measured_on(@first, @second) }
  claim every stretch in @stretches {
    if stretch.kind == :shared {
      stretch.is_matched(@first, @second, @tolerance)
    } else {
      stretch.pairs.is_empty()
    }
  }

  claim if never_part(@first, @second, @tolerance) {
    @stretches.size == 1 and @stretches[0].kind == :shared
  }

  // A lone shared stretch means that the paths never part, so they aren't crossing.
  claim @stretches.size == 1 or every stretch in @stretches {
    if stretch.kind == :shared {
      stretch.outlasts_a_crossing(@first, @second, @tolerance, @min_shared_length)
    }
  }

  claim @arrivals.size == @stretches.size and every at, stretch in @stretches {
    if stretch.kind == :shared { are_arrivals(@arrivals[at], stretch, @second) }
  }

// What becomes of a marker on the first path.
pub type Transfer =
  | carried(F64)        // It's at this distance along the second path.
  | displaced(Stretch)  // It's on this stretch, which the second path didn't travel.

// A marker's distance was NaN, or wasn't between 0 and its path's length.
pub data OffPath { along: F64, length: F64 }

OffPath is Shown {
  fn text(self) -> Text { "a marker at {@along} isn't on a path of length {@length}" }
}

// A caller who adds up a path's length may round it differently, so a marker that's past the end by
// this fraction of the length is taken to be at the end.
const length_rounding = 1e-9

// Compares the second path with the first, which is the plan or the older revision.
pub fn compare(first: [Point], second: [Point], settings: Settings) -> Comparison fails Problem {
  claim terminates
  claim succeeds
    == (0.0 < settings.spacing <= settings.tolerance < F64.infinity()
      and settings.min_shared_length >= 0.0
      and 0.0 <= settings.snap_distance < F64.infinity()
      and can_be_sampled(first, settings.spacing, settings.max_samples)
      and can_be_sampled(second, settings.spacing, settings.max_samples))
  claim if succeeds { result.first.follows(first, settings.spacing) }
  claim if succeeds { result.second.follows(second, settings.spacing) }
  claim if succeeds { result.tolerance == settings.tolerance }
  claim if succeeds { result.min_shared_length == settings.min_shared_length }
  claim if succeeds { result.snap_distance == settings.snap_distance }

  if not (settings.tolerance > 0.0 and settings.tolerance.is_finite()) { fail :bad_tolerance }

  // With a wider spacing, paths on the same line would seem to part when their samples fell out of
  // step.
  if not (0.0 < settings.spacing <= settings.tolerance) { fail :bad_spacing }
  if not (settings.min_shared_length >= 0.0) { fail :bad_min_shared_length }
  if not (settings.snap_distance >= 0.0 and settings.snap_distance.is_finite()) {
    fail :bad_snap_distance
  }

  first_path = resample(first, :first, settings)
  second_path = resample(second, :second, settings)
  divided = divide(Paths {
    first: first_path,
    second: second_path,
    tolerance: settings.tolerance,
    min_length: settings.min_shared_length,
  })

  arrivals = divided.map(stretch => {
    arrivals_in(stretch, first_path.samples[stretch.first.start..stretch.first.end], second_path)
  })

  Comparison {
    first: first_path,
    second: second_path,
    tolerance: settings.tolerance,
    min_shared_length: settings.min_shared_length,
    snap_distance: settings.snap_distance,
    stretches: divided,
    arrivals,
  }
}

// Carries a marker, which is a distance along the first path, over to the second.
pub fn Comparison.transfer(self, along: F64) -> Transfer fails OffPath {
  claim terminates
  claim if 0.0 <= along <= @first.length { succeeds }
  claim if succeeds {
    along >= 0.0 and along - @first.length <= @first.length * 1e-9
  }

  claim if succeeds {
    sample = @first.sample_at(along)
    plain = @unsnapped(along)
    every stretch in @stretches {
      if stretch.first.has_sample(sample) {
        if stretch.kind == :shared {
          result is :carried(found)
            and stretch.second.from <= found <= stretch.second.to
            and is_beside(stretch, @second, sample, plain, along - @first.place(sample))
            and is_snapped(found, plain, @second, stretch.second, @snap_distance)
        } else {
          identical(result, Transfer.displaced(stretch))
        }
      }
    }
  }

  proof spans_are_in_order(@stretches, Pair {
    first: @first.samples.size,
    second: @second.samples.size,
  })

  sample = sample_of_marker(@first, along)
  at = @stretch_at(sample)
  stretch = @stretches[at]
  if stretch.kind != :shared { return :displaced(stretch) }
  lead = along - @first.distance_of(sample)
  proof places_rise(@first, sample, sample)
  proof lands_beside(stretch, @arrivals[at], @second, sample - stretch.first.start, lead)
  placed = carry(stretch, @arrivals[at], sample, lead)
  :carried(snap(placed, @second, stretch.second, @snap_distance))
}

// Where a marker in a shared stretch is placed before it's snapped.
spec fn Comparison.unsnapped(self, along: F64) -> F64 {
  sample = @first.sample_at(along)
  at = @stretch_at(sample)
  stretch = @stretches[at]
  landing(stretch, @arrivals[at], sample - stretch.first.start, along - @first.place(sample))
}

fn sample_of_marker(path: SampledPath, along: F64) -> Size fails OffPath {
  if not (along >= 0.0 and along - path.length <= path.length * length_rounding) {
    fail OffPath { along, length: path.length }
  }

  path.sample_at(along)
}

// Returns the position of the stretch that has one of the first path's samples.
fn Comparison.stretch_at(self, sample: Size) -> Size {
  require sample < @first.samples.size
  claim result < @stretches.size and @stretches[result].first.has_sample(sample)

  @stretches.partition_point(stretch => stretch.first.end <= sample)
}

fn resample(points: [Point], side: Side, settings: Settings) -> SampledPath fails Problem {
  require settings.spacing > 0.0, settings.spacing.is_finite()

  sampling.resample(points, settings.spacing, settings.max_samples) catch fault {
    match fault {
      :empty => fail Problem.empty_path(side)
      :not_finite(index) => fail Problem.not_finite(side, index)
      :too_many_samples => fail Problem.too_many_samples(side)
    }
  }
}
