// Surveys the ground that two paths have in common: how much of each one the other follows, on any
// lap, and where each one comes round again.

import ./plane { Point, distance }
import ./runs { Run }
import ./sampling { SampledPath }
import ./trails { Tracker, Trail }

// However long a detour is, it counts as no more than this many times the straight line between its
// ends. That's about the way round half of a circular lap.
const max_winding = 1.5

// `lap` is the length of the shortest lap on either path.
pub data Survey { first: Ground, second: Ground, lap: F64 }

// What's known of one path. A `sample` is one of its own, and a `place` is one of the other path's.
pub type Ground {
  // How far along the path each sample is, and how much of that the other path follows.
  along: List<F64>,
  in_common: List<F64>,

  // How far it has got in the count of laps. That's its common ground, and its detours from laps.
  progress: List<F64>,

  // How far detours have taken the path by each sample.
  strayed: List<F64>,

  // For each sample, whether the path has been there before.
  is_return: List<Bool>,

  // For each sample, the innermost lap that it's in, if it's between two visits to a place.
  laps: List<Lap?>,

  // For each place, this path's visits to it.
  visits: List<Visits?>,
}
  claim @along.size > 0 and @progress.size == @along.size and @strayed.size == @along.size
  claim @is_return.size == @along.size and @in_common.size == @along.size
  claim @laps.size == @along.size and every found in @laps {
    if found is some(lap) { lap.is_before(@along.size) }
  }

  claim every found in @visits {
    if found is some(visits) { visits.are_before(@along.size) }
  }

data Visits { latest: Size, shortest_lap: Lap? }

// The way round from one visit to a place until the next.
pub data Lap { from: Size, to: Size, length: F64 }

// Returns none unless one path has a lap that's worth counting.
pub fn survey(tracker: Tracker) -> Survey? {
  spec given = tracker.paths
  claim if result is some(found) {
    found.first.fits(given.first, given.second) and found.second.fits(given.second, given.first)
  }

  paths = tracker.paths
  var first = Ground(paths.first.samples, paths.second.samples.size, paths.tolerance)
  var second = Ground(paths.second.samples, paths.first.samples.size, paths.tolerance)
  var first_ends = List.filled(first.along.size, Size(0))
  var second_ends = List.filled(second.along.size, Size(0))
  var row = List<Trail>()
  for sample in 0..paths.first.samples.size {
    row = tracker.next_row(row, sample, _ => true)
    for trail in row {
      // Crossing a place, or passing it in the other direction, isn't a visit.
      if not trail.has_left_start { continue }
      Run { start, end } = trail.run
      first.visit(end.first, end.second, paths.reach())
      second.visit(end.second, end.first, paths.reach())
      if tracker.is_shareable(trail) {
        first_ends[start.first] = max(first_ends[start.first], end.first)
        second_ends[start.second] = max(second_ends[start.second], end.second)
      }
    }
  }

  lap = min(first.shortest_lap(), second.shortest_lap())
  first.measure_progress(paths.first.samples, first_ends, second, lap)
  second.measure_progress(paths.second.samples, second_ends, first, lap)
  if not first.has_lap_to_count(second) and not second.has_lap_to_count(first) { return none }
  first.mark_laps()
  second.mark_laps()
  Survey { first, second, lap }
}

// How far the path gets in the count of laps between two samples.
pub fn Ground.progress_between(self, from: Size, to: Size) -> F64 {
  proved require from < @sample_count() and to < @sample_count()

  @progress[to] - @progress[from]
}

// How much of the way between two samples the other path follows.
pub fn Ground.in_common_between(self, from: Size, to: Size) -> F64 {
  proved require from < @sample_count() and to < @sample_count()

  @in_common[to] - @in_common[from]
}

pub fn Ground.total_progress(self) -> F64 { @progress[@progress.size - 1] }

pub fn Ground.visits_twice(self, place: Size) -> Bool {
  proved require place < @place_count()

  @visits[place]?.shortest_lap is not none
}

// The shortest way round from one visit to a place until the next, or infinity if there's none.
pub fn Ground.lap_at(self, place: Size) -> F64 {
  proved require place < @place_count()

  @visits[place]?.shortest_lap?.length else F64.infinity()
}

// The length of the innermost lap that the path is part of the way round at a sample, or infinity.
pub fn Ground.lap_around(self, sample: Size) -> F64 {
  proved require sample < @sample_count()

  @laps[sample]?.length else F64.infinity()
}

// The lap that the path is on as it passes a place. It either passes there twice, or is on its way
// round to somewhere that it does.
pub fn Ground.lap_through(self, sample: Size, place: Size) -> Lap? {
  proved require sample < @sample_count() and place < @place_count()
  claim if result is some(lap) { lap.is_before(@sample_count()) }

  @visits[place]?.shortest_lap else @laps[sample]
}

// Whether the other path, on all of its visits together, follows half of a lap. That lets a piece
// of the lap cost longer travel, so this is the strict test of half a lap, and no detour counts for
// it.
pub fn Ground.is_half_in_common(self, lap: Lap) -> Bool {
  proved require lap.is_before(@sample_count())

  @in_common_between(lap.from, lap.to) >= @strayed[lap.to] - @strayed[lap.from]
}

// How far the path goes between two samples.
pub fn Ground.length_between(self, from: Size, to: Size) -> F64 {
  proved require from < @sample_count() and to < @sample_count()

  @along[to] - @along[from]
}

// Whether the path is on ground that it has covered before, when it's `lead` past the sample.
pub fn Ground.has_returned(self, sample: Size, lead: F64) -> Bool {
  proved require sample < @sample_count()

  ahead = sample + @along[sample..].partition_point(along => along < @along[sample] + lead)
  ahead < @is_return.size and @is_return[ahead]
}

// Lengths are those of a point that the path tows on a rope of one tolerance. Jitter and waiting
// barely move it, so a lap is about as long on one path as on the other.
fn Ground.new(samples: [Point], place_count: Size, tolerance: F64) -> Ground {
  require samples.size > 0
  claim result.sample_count() == samples.size and result.place_count() == place_count

  var along = List<F64>(), towed = samples[0], length = 0.0
  for point in samples {
    gap = distance(towed, point)
    if gap > tolerance {
      towed = point.mix(towed, tolerance / gap)
      length += gap - tolerance
    }

    along.push(length)
  }

  Ground {
    along,
    progress: List.filled(samples.size, 0.0),
    in_common: List.filled(samples.size, 0.0),
    strayed: List.filled(samples.size, 0.0),
    is_return: List.filled(samples.size, false),
    laps: List.filled(samples.size, none),
    visits: List.filled(place_count, none),
  }
}

// A path has to have gone `reach` since it was last at the place for this to be another visit.
fn Ground.visit(edit self, sample: Size, place: Size, reach: F64) {
  proved require sample < @sample_count() and place < @place_count()
  claim @place_count() == (old self).place_count()

  edit visits = @visits[place] else {
    @visits[place] = Visits { latest: sample, shortest_lap: none }
    return
  }

  length = @along[sample] - @along[visits.latest]
  if reach <= length < (visits.shortest_lap?.length else F64.infinity()) {
    visits.shortest_lap = Lap { from: visits.latest, to: sample, length }
  }

  visits.latest = sample
  if visits.shortest_lap is not none { @is_return[sample] = true }
}

fn Ground.shortest_lap(self) -> F64 {
  @visits.filter_map(visits => visits?.shortest_lap?.length).min() else F64.infinity()
}

// Of the laps that a sample is in, the one that began last is the innermost.
fn Ground.mark_laps(edit self) {
  var ahead = @visits.filter_map(visits => visits?.shortest_lap).sorted_by(lap => -lap.from)
  var begun = List<Lap>()
  for sample in 0..@laps.size {
    invariant every lap in ahead { lap.is_before(@along.size) }
    invariant every lap in begun { lap.is_before(@along.size) }

    while ahead.last() is some(next) and next.from <= sample {
      begun.push(next)
      _ = ahead.pop()
    }

    while begun.last() is some(last) and last.to <= sample { _ = begun.pop() }

    @laps[sample] = begun.last()
  }
}

// `ends` says where the longest run from each sample ends, or is 0 if there's none.
fn Ground.measure_progress(edit self, samples: [Point], ends: [Size], other: Ground, lap: F64) {
  require samples.size == @along.size, ends.size == @along.size, other.visits.size == @along.size

  var progress = 0.0, in_common = 0.0, strayed = 0.0, end = ends[0]
  for sample in 1..samples.size {
    if sample <= end {
      step = @along[sample] - @along[sample - 1]
      progress += step
      in_common += step
    } else if ends[sample] > 0 {
      chord = distance(samples[end], samples[sample])
      detour = min(@along[sample] - @along[end], max_winding * chord)
      strayed += detour

      // Once laps are under way, a detour from one is progress too. Otherwise the way round
      // by two long detours would seem to be hardly any way at all. It's counted midway, since runs
      // differ by a few samples in where they end and begin.
      if progress >= lap / 2.0 and (@is_return[end] or other.visits_twice(end)) {
        progress += detour
        @progress[(end + sample + 1) / 2..sample].fill(progress)
      }
    }

    end = max(end, ends[sample])
    @progress[sample] = progress
    @in_common[sample] = in_common
    @strayed[sample] = strayed
  }
}

// Whether half of some lap is progress, or else half of the other path's progress is on one.
// Anything less is only a short meeting. This is more lenient than `is_half_in_common`, since it
// only decides whether laps are counted at all, and each run is then judged by itself. A path that
// runs just part of one lap still has to be matched with the first.
fn Ground.has_lap_to_count(self, other: Ground) -> Bool {
  @visits.any(visits => {
    lap = visits?.shortest_lap else return false
    strayed = @strayed[lap.to] - @strayed[lap.from]
    @progress_between(lap.from, lap.to) >= min(strayed, other.total_progress() / 2.0)
  })
}

// The claims above are written in terms of these definitions, which are never compiled.

pub spec fn Ground.sample_count(self) -> Int { @along.size }

pub spec fn Ground.place_count(self) -> Int { @visits.size }

pub spec fn Ground.fits(self, path: SampledPath, other: SampledPath) -> Bool {
  @sample_count() == path.samples.size and @place_count() == other.samples.size
}

spec fn Visits.are_before(self, count: Int) -> Bool {
  @latest < count and if @shortest_lap is some(lap) { lap.is_before(count) }
}

pub spec fn Lap.is_before(self, count: Int) -> Bool { @from < count and @to < count }
