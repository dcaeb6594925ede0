// Compares paths of which one starts or finishes at a place that the other goes on through.

import partways { Point, Settings }
import random { Rng }
import ../core/shapes { distances_along, jittered, on_axis }
import ./helpers/answers { carries, carries_from, coarse, compared }

const course = on_axis([0, 1000])
const recording = on_axis([-100, 0, 1000, 1100])

test "a watch that's started early and stopped late has the start and the finish on the line" {
  comparison = compared(course, recording)
  expect carries(comparison, 0, 100) and carries(comparison, 1000, 1100)
  expect comparison.coverage().locate(:second, 1100.0) == :carried(1000.0)
}

test "snapping doesn't take the finish back to an earlier point" {
  comparison = compared(course, on_axis([-100, 0, 980, 1000, 1100]), snap_distance: 20.0)
  expect carries(comparison, 1000, 1100)
}

test "a piece from the middle of the first path is shared to its end" {
  comparison = compared(recording, course)
  expect carries(comparison, 100, 0) and carries(comparison, 1095, 995)
  expect carries(comparison, 1100, 1000)
  expect comparison.transfer(1150.0) is :displaced(_)
}

// A straight or winding route, with a point every 2.5 or every 8.
fn draw_route(edit rng: Rng) -> List<Point> {
  (step, bend) = ([2.5, 8.0][rng.below(2)], 0.3 * F64(rng.below(2)))
  var points = on_axis([0]), heading = 0.0
  for at in 0..300 {
    heading = (heading + bend * (rng.float() - 0.5)).clamp(-1.0, 1.0)
    points.push(points[at] + Point { x: heading.cos(), y: heading.sin() } * step)
  }

  points
}

// Half of the time, this moves each point by up to 1 along both axes.
fn record(points: [Point], edit rng: Rng) -> List<Point> {
  error = F64(rng.below(2))
  points.map(point => jittered(point, error, edit rng))
}

// The piece starts and finishes on points of the whole path, and may take a detour on the way.
fn expect_ends_matched(seed: u64) {
  var rng = random.new(seed)
  route = draw_route(edit rng)
  whole = record(route, edit rng)
  (from, to) = (rng.below(2) * rng.below(80), 300 - rng.below(80))
  var piece = [whole[from]] + record(route[from + 1..to], edit rng) + [whole[to]]
  if rng.below(2) == 0 { piece[piece.size / 2].y += 100.0 }

  spacing = [1.0, 3.3, 5.0, 10.0][rng.below(4)]
  forward = partways.compare(piece, whole, Settings { ..coarse, spacing }).coverage()
  swapped = partways.compare(whole, piece, Settings { ..coarse, spacing }).coverage()
  for (end, point) in [(0.0, from), (distances_along(piece)[piece.size - 1], to)] {
    place = distances_along(whole)[point]
    expect carries_from(forward, :first, end, place, within: 3.0)
    expect carries_from(swapped, :second, end, place, within: 3.0)

    // A marker at the place goes by its nearest sample, which may be beyond the piece's end.
    expect carries_from(forward, :second, place, end, within: 3.0 + spacing / 4.0)
    expect carries_from(swapped, :first, place, end, within: 3.0 + spacing / 4.0)
  }
}

test "each end of a piece is matched with its place on the whole path, both ways" (seed: u64) {
  expect_ends_matched(seed)
}
