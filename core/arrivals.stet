// Carries distances along the first path over to the second, within one shared stretch.

import ./pairing { Pair }
import ./plane { Point, distance }
import ./sampling { SampledPath, borders_rise, is_between_its_borders, midway }
import ./stretches { Stretch }

// Returns the distance along the second path at which it passes each of `points`, which are the
// samples of the stretch's first span. The distances never decrease, even where the first path
// jitters backward.
pub fn arrivals_in(stretch: Stretch, points: [Point], second: SampledPath) -> List<F64> {
  proved require points.size == stretch.first.sample_count(), stretch.second.is_measured_on(second)
  proved require stretch.pairs.is_empty() or stretch.is_paired()
  claim stretch.pairs.is_empty() or are_arrivals(result, stretch, second)

  pairs = stretch.pairs[..]
  var arrivals = List<F64>(), latest = stretch.second.from, closest = 0, least = F64.infinity()
  proof if pairs.size > 0 {
    stretch.pairs_are_inside()
    is_between_its_borders(second, pairs[0].second)
  }

  proof borders_rise(second, stretch.second.start, stretch.second.end)
  for at, pair in pairs {
    invariant 0 <= closest <= at
    invariant if at < pairs.size {
      pairs[closest].first == pairs[at].first
        and arrivals.size == pairs[at].first - stretch.first.start
        and latest <= second.border(pairs[closest].second + 1)
    } else {
      at == 0 or arrivals.size == stretch.first.end - stretch.first.start
    }

    invariant stretch.second.from <= latest <= stretch.second.to
    invariant every arrival in arrivals { stretch.second.from <= arrival <= latest }
    invariant every later in 1..arrivals.size { arrivals[later - 1] <= arrivals[later] }

    point = points[pair.first - stretch.first.start]
    gap = distance(point, second.samples[pair.second])
    proof borders_rise(second, pairs[closest].second + 1, pair.second + 1)
    if gap < least { (closest, least) = (at, gap) }
    if pairs.get(at + 1)?.first == pair.first { continue }

    partner = pairs[closest].second
    proof borders_rise(second, partner + 1, stretch.second.end)
    proof if at + 1 < pairs.size { borders_rise(second, partner + 1, pairs[at + 1].second + 1) }
    latest = max(latest, abreast_of(point, second, partner))
    proof is_beside_a_partner(stretch, second, closest, latest, latest, 0.0)
    arrivals.push(latest)
    (closest, least) = (at + 1, F64.infinity())
  }

  arrivals
}

// Returns the distance at which the path is abreast of a point, within the part that one sample
// stands for. The sample's own distance could be out by half of the spacing.
fn abreast_of(point: Point, path: SampledPath, sample: Size) -> F64 {
  require sample < path.samples.size
  claim path.border(sample) <= result <= path.border(sample + 1)

  proof is_between_its_borders(path, sample)
  behind = path.samples[max(sample - 1, 0)]
  ahead = path.samples[min(sample + 1, path.samples.size - 1)]
  lead = (point - path.samples[sample]).dot((ahead - behind) / distance(behind, ahead))

  // The path has no heading if those two are in the same place.
  if lead.is_nan() { return path.distance_of(sample) }

  own = path.span(sample, sample + 1)
  (path.distance_of(sample) + lead).clamp(own.from, own.to)
}

// Carries a marker that's `lead` past one of the first path's samples. It stays on that sample's
// side of the midpoints between arrivals, which is what keeps markers in order.
pub fn carry(stretch: Stretch, arrivals: [F64], sample: Size, lead: F64) -> F64 {
  require 0 <= sample - stretch.first.start < arrivals.size
  claim identical(result, landing(stretch, arrivals, sample - stretch.first.start, lead))

  at = sample - stretch.first.start
  low = if at == 0 { stretch.second.from } else { midway(arrivals[at - 1], arrivals[at]) }
  high = if at == arrivals.size - 1 {
    stretch.second.to
  } else {
    midway(arrivals[at], arrivals[at + 1])
  }

  (arrivals[at] + lead).clamp(low, high)
}

// The claims above are written in terms of these definitions, which are never compiled.

// Whether a distance is on the part of the second path that one of a sample's partners stands for,
// or no more than `lead` beyond it.
pub spec fn is_beside(
  stretch: Stretch,
  second: SampledPath,
  sample: Int,
  along: F64,
  lead: F64,
) -> Bool {
  any pair in stretch.pairs { is_beside_pair(pair, second, sample, along, lead) }
}

spec fn is_beside_pair(
  pair: Pair,
  second: SampledPath,
  sample: Int,
  along: F64,
  lead: F64,
) -> Bool {
  pair.first == sample
    and pair.second < second.samples.size
    and second.border(pair.second) + min(lead, 0.0) <= along
    and along <= second.border(pair.second + 1) + max(lead, 0.0)
}

pub spec fn are_arrivals(arrivals: [F64], stretch: Stretch, second: SampledPath) -> Bool {
  arrivals.size == stretch.first.end - stretch.first.start
    and are_rising(arrivals, stretch)
    and every at, arrival in arrivals {
      is_beside(stretch, second, stretch.first.start + at, arrival, 0.0)
    }
}

pub spec fn are_rising(arrivals: [F64], stretch: Stretch) -> Bool {
  0.0 <= stretch.second.from
    and stretch.second.to.is_finite()
    and (every arrival in arrivals { stretch.second.from <= arrival <= stretch.second.to })
    and every at in 1..arrivals.size { arrivals[at - 1] <= arrivals[at] }
}

pub spec fn landing(stretch: Stretch, arrivals: [F64], at: Int, lead: F64) -> F64 {
  opaque
  arrival = arrivals.get(at) else return stretch.second.from
  (arrival + lead).clamp(fence(stretch, arrivals, at), fence(stretch, arrivals, at + 1))
}

// The least distance at which the markers by one sample may land, and the most for the one before.
spec fn fence(stretch: Stretch, arrivals: [F64], at: Int) -> F64 {
  if at <= 0 { return stretch.second.from }
  if at >= arrivals.size { return stretch.second.to }
  midway(arrivals[at - 1], arrivals[at])
}

proof fn lands_between_fences(stretch: Stretch, arrivals: [F64], at: Int, lead: F64) {
  require are_rising(arrivals, stretch), 0 <= at < arrivals.size, not lead.is_nan()

  spec (low, high) = (fence(stretch, arrivals, at), fence(stretch, arrivals, at + 1))
  claim stretch.second.from <= low <= arrivals[at] <= high <= stretch.second.to
  claim low <= landing(stretch, arrivals, at, lead) <= high
  claim arrivals[at] + min(lead, 0.0)
    <= landing(stretch, arrivals, at, lead)
    <= arrivals[at] + max(lead, 0.0)
}

pub proof fn lands_beside(
  stretch: Stretch,
  arrivals: [F64],
  second: SampledPath,
  at: Int,
  lead: F64,
) {
  require are_arrivals(arrivals, stretch, second), 0 <= at < arrivals.size, not lead.is_nan()

  spec found = landing(stretch, arrivals, at, lead)
  claim stretch.second.from <= found <= stretch.second.to
  claim is_beside(stretch, second, stretch.first.start + at, found, lead)

  lands_between_fences(stretch, arrivals, at, lead)

  // The arrival itself is beside some partner, with no lead.
  spec partner = stretch.pairs.find_where(pair => {
    is_beside_pair(pair, second, stretch.first.start + at, arrivals[at], 0.0)
  })

  if partner is some(index) {
    is_between_its_borders(second, stretch.pairs[index].second)
    is_beside_a_partner(stretch, second, index, arrivals[at], found, lead)
  }
}

proof fn is_beside_a_partner(
  stretch: Stretch,
  second: SampledPath,
  at: Int,
  arrival: F64,
  along: F64,
  lead: F64,
) {
  require 0 <= at < stretch.pairs.size, stretch.pairs[at].second < second.samples.size

  spec pair = stretch.pairs[at]

  require second.border(pair.second) <= arrival <= second.border(pair.second + 1)
  require arrival + min(lead, 0.0) <= along <= arrival + max(lead, 0.0)

  claim is_beside(stretch, second, pair.first, along, lead)

  is_between_its_borders(second, pair.second)
  adds_in_order(second.border(pair.second), arrival, min(lead, 0.0))

  // The same goes for the far border.
  adds_in_order(arrival, second.border(pair.second + 1), max(lead, 0.0))
}

proof fn adds_in_order(low: F64, high: F64, more: F64) {
  require low <= high, low.is_finite(), high.is_finite(), not more.is_nan()
  claim low + more <= high + more
}

pub proof fn lands_in_order(
  stretch: Stretch,
  arrivals: [F64],
  second: SampledPath,
  at: Int,
  lead: F64,
  later: Int,
  later_lead: F64,
) {
  require are_arrivals(arrivals, stretch, second), 0 <= at <= later < arrivals.size
  require not lead.is_nan(), not later_lead.is_nan(), at < later or lead <= later_lead
  claim landing(stretch, arrivals, at, lead) <= landing(stretch, arrivals, later, later_lead)
  decreases later - at

  lands_between_fences(stretch, arrivals, later, later_lead)
  if at < later {
    // The fence before `later` is between the two samples' markers.
    lands_between_fences(stretch, arrivals, later - 1, lead)
    lands_in_order(stretch, arrivals, second, at, lead, later - 1, lead)
  } else {
    spec (low, high) = (fence(stretch, arrivals, at), fence(stretch, arrivals, at + 1))
    clamps_in_order(arrivals[at], lead, later_lead, low, high)
  }
}

proof fn clamps_in_order(arrival: F64, lead: F64, later_lead: F64, low: F64, high: F64) {
  require arrival.is_finite(), lead <= later_lead, low <= high
  claim (arrival + lead).clamp(low, high) <= (arrival + later_lead).clamp(low, high)

  prove arrival + lead <= arrival + later_lead
}
