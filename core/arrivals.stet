// Carries distances along the first path over to the second, within one shared stretch.

import ./plane { Point, distance }
import ./sampling { SampledPath, midway }
import ./stretches { Stretch }

// Returns the distance along the second path at which it passes each of the first path's matched
// samples. The distances never decrease, even where the first path jitters backward.
pub fn arrivals_in(stretch: Stretch, first: SampledPath, second: SampledPath) -> List<F64> {
  var arrivals = List<F64>(), latest = stretch.second.from
  for pairs in stretch.pairs.chunks_by(pair => pair.first) {
    point = first.samples[pairs[0].first]
    closest = pairs.min_by(pair => distance(point, second.samples[pair.second]))
      else panic("a chunk isn't empty")
    latest = max(latest, abreast_of(point, second, closest.second))
    arrivals.push(latest)
  }

  arrivals
}

// Returns the distance at which the path is abreast of a point, within the part that one sample
// stands for. The sample's own distance could be out by half of the spacing.
fn abreast_of(point: Point, path: SampledPath, sample: Size) -> F64 {
  behind = path.samples[max(sample - 1, 0)]
  ahead = path.samples[min(sample + 1, path.samples.size - 1)]
  chord = distance(behind, ahead)
  if chord == 0.0 { return path.distance_of(sample) }

  lead = (point - path.samples[sample]).dot((ahead - behind) / chord)
  own = path.span(sample, sample + 1)
  (path.distance_of(sample) + lead).clamp(own.from, own.to)
}

// Carries a marker that's `lead` past one of the first path's samples. It stays on that sample's
// side of the midpoints between arrivals, which is what keeps markers in order.
pub fn carry(stretch: Stretch, arrivals: [F64], sample: Size, lead: F64) -> F64 {
  at = sample - stretch.first.start
  low = if at == 0 { stretch.second.from } else { midway(arrivals[at - 1], arrivals[at]) }
  high = if at == arrivals.size - 1 {
    stretch.second.to
  } else {
    midway(arrivals[at], arrivals[at + 1])
  }

  (arrivals[at] + lead).clamp(low, high)
}
