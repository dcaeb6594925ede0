// A run is a way through the pairs of samples that are within the tolerance, on which neither path
// skips a sample or goes back. Those that are chosen become the shared stretches.

import ./pairing { Pair, stay_together }
import ./plane { Point, distance }
import ./sampling { SampledPath }

// The reach is how far shared travel has to take each path. Straight lines that cross at 30° stay
// together for 3.9 tolerances. It's measured as the crow flies, so that dawdling at a crossing
// doesn't count.
pub const reach_in_tolerances = 4.0

// Both ends are in the run.
pub data Run { start: Pair, end: Pair }

// Returns the same run, with the paths the other way round.
pub fn Run.swapped(self) -> Run { Run { start: @start.swapped(), end: @end.swapped() } }

// Returns the first samples that come after all of the runs.
pub fn pair_after(runs: [Run]) -> Pair {
  proved require every run in runs { run.end.first < 1 << 56 and run.end.second < 1 << 56 }

  last = runs.last() else return Pair { first: 0, second: 0 }
  Pair { first: last.end.first + 1, second: last.end.second + 1 }
}

// Whether a run goes at least this far along both paths.
pub fn Run.has_length(self, first: SampledPath, second: SampledPath, length: F64) -> Bool {
  proved require @is_on(first, second)
  claim result == @is_long(first, second, length)

  first.distance_of(@end.first) - first.distance_of(@start.first) >= length
    and second.distance_of(@end.second) - second.distance_of(@start.second) >= length
}

// Claims about runs are written in terms of these definitions, which are never compiled.

// Whether two of the samples `from..=to` are at least `reach` apart in a straight line.
pub spec fn spreads(samples: [Point], from: Int, to: Int, reach: F64) -> Bool {
  0 <= from and to < samples.size and any a in from..=to {
    any b in from..=to { distance(samples[a], samples[b]) >= reach }
  }
}

// Whether a run stays within the tolerance, and takes both paths `reach` in a straight line and
// `length` along themselves.
pub spec fn Run.is_travel(
  self,
  first: SampledPath,
  second: SampledPath,
  tolerance: F64,
  reach: F64,
  length: F64,
) -> Bool {
  @stays_within(first, second, tolerance)
    and @goes_far(first, second, reach)
    and @is_long(first, second, length)
}

pub spec fn Run.stays_within(
  self,
  first: SampledPath,
  second: SampledPath,
  tolerance: F64,
) -> Bool {
  @is_on(first, second)
    and stay_together(first.samples, second.samples, tolerance, @start, @end.first, @end.second)
}

pub spec fn Run.is_on(self, first: SampledPath, second: SampledPath) -> Bool {
  @start.first <= @end.first < first.samples.size
    and @start.second <= @end.second < second.samples.size
}

pub spec fn Run.goes_far(self, first: SampledPath, second: SampledPath, reach: F64) -> Bool {
  spreads(first.samples, @start.first, @end.first, reach)
    and spreads(second.samples, @start.second, @end.second, reach)
}

pub spec fn Run.is_long(self, first: SampledPath, second: SampledPath, length: F64) -> Bool {
  first.place(@end.first) - first.place(@start.first) >= length
    and second.place(@end.second) - second.place(@start.second) >= length
}

pub spec fn are_in_order(runs: [Run]) -> Bool {
  every at in 1..runs.size {
    runs[at - 1].end.first < runs[at].start.first
      and runs[at - 1].end.second < runs[at].start.second
  }
}

pub spec fn is_inside(run: Run, room: Run) -> Bool {
  room.start.first <= run.start.first <= run.end.first <= room.end.first
    and room.start.second <= run.start.second <= run.end.second <= room.end.second
}
