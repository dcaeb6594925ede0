// Compares paths of which one goes round laps, and the other only follows a small part of one.

import partways { Point }
import random
import ../core/shapes { line }
import ./helpers/answers { carries, compared, fine }
import ./helpers/tracks { Track, lap, square, square_laps }

test "touching a track doesn't cost the road, however many laps the other path runs" {
  laps = each(6, 7, 10)
  first = square(0, 4 * laps) + line([(0, -500)])
  second = line([(0, 0), (0, -500), (-200, -500), (-200, -50), (20, -50), (20, 0), (70, 0)])
  on_road = F64(400 * laps + 250)
  comparison = compared(first, second)
  expect carries(comparison, on_road, 250)
  expect comparison.transfer(50.0) is :displaced(_)
  expect carries(compared(second, first), 250, on_road)
}

// A square of side 20, which is cut counterclockwise from its lower left corner.
fn cut(x: F64, passes: Size) -> List<Point> {
  square_laps(passes, 20.0).map(corner => corner + Point { x, y: 0.0 })
}

test "a move along the edge of a part that's left out doesn't cost another part" {
  first = cut(30.0, 2) + cut(0.0, 2) + cut(60.0, 2)
  comparison = partways.compare(first, cut(0.0, 1) + cut(60.0, 1), fine)
  expect carries(comparison, 220, 30) and carries(comparison, 440, 170)
  expect comparison.transfer(300.0) is :displaced(_)
}

test "a part isn't lost as a small piece of the long lap that a last move closes" {
  first = cut(90.0, 1) + cut(0.0, 1) + cut(120.0, 2)
  second = cut(90.0, 1) + cut(30.0, 4) + cut(0.0, 1) + cut(120.0, 3)
  expect carries(partways.compare(first, second, fine), 220, 540)
}

// One path runs some laps and then a road. The other runs fewer or none, takes the same road, and
// comes back to follow less than half of a lap, which is also less than the road.
fn expect_road_shared(seed: u64) {
  var rng = random.new(seed)
  (laps, touch) = (2 + rng.below(9), 45 + rng.below(400))
  (run, road) = (rng.below(2) * rng.below(laps), touch + 40 + rng.below(600))
  home = Track.circle.place(0)
  way_out: List<Point> = [home, home + Point { x: F64(road), y: 0.0 }]

  // The way back keeps well outside the track.
  joins_at = 100 + rng.below(lap - 200 - touch)
  way_back = Track.circle.journey([joins_at]).map(point => point * (3.0 + F64(road) / 100.0))
  lapping = Track.circle.journey([lap * laps]) + way_out
  touching = Track.circle.journey([lap * run])
    + way_out
    + line([(way_out[1].x, 100)])
    + way_back[50..]
    + Track.circle.journey([joins_at + touch])[joins_at..]

  forward = compared(lapping, touching)
  swapped = compared(touching, lapping)
  for along in 20..road by 20 {
    (late, early) = (F64(lap * laps + along), F64(lap * run + along))
    expect carries(forward, late, early, within: 5.0)
    expect carries(swapped, early, late, within: 5.0)
  }
}

test "less than half of a lap never costs a longer road" (seed: u64) { expect_road_shared(seed) }

// Whether two of the moves between these places go the same way over any ground. That makes a lap
// of all that's cut in between.
fn repeats_a_move(places: [F64]) -> Bool {
  moves = List.filled_by(places.size - 1, at => (places[at], places[at + 1]))
  [25.0, 55.0, 85.0, 115.0].any(x => {
    moves.count(((from, to)) => from < x < to) > 1 or moves.count(((from, to)) => to < x < from) > 1
  })
}

// The parts are in a row, so moves go along the edges of those in between. The revision leaves some
// out, and may make fewer passes round the others.
fn expect_parts_shared(seed: u64) {
  var rng = random.new(seed), places = List.filled_by(5, at => 30.0 * F64(at))
  rng.shuffle(edit places)
  while repeats_a_move(places) { _ = places.pop() }
  var job = List<Point>(), revision = List<Point>(), kept = List<F64>()
  for x in places {
    passes = 1 + rng.below(4)
    job.append(cut(x, passes))
    if rng.below(3) == 0 and x != places[1] { continue }
    revision.append(cut(x, 1 + rng.below(passes)))
    kept.push(x)
  }

  // The middle of a part's far edge is nowhere near a move.
  for comparison in [partways.compare(job, revision, fine), partways.compare(revision, job, fine)] {
    shared = comparison.stretches
      .filter(stretch => stretch.kind == :shared)
      .flat_map(stretch => copy comparison.first.samples[stretch.first.start..stretch.first.end])
    for x in kept { expect shared.has(Point { x: x + 10.0, y: 20.0 }) }
  }
}

test "each part that both jobs cut is shared, whatever edges their moves follow" (seed: u64) {
  expect_parts_shared(seed)
}
