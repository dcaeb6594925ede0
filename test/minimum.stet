// Times long comparisons with a minimum length that rules something out, and without one.

import partways { Point, Settings }
import ./helpers/common { best_time, point, road }

// README.md promises two to four times as long. This allows for a busy machine.
const max_ratio = 8

data WrongAnswer { name: Text }
data TooSlow { name: Text }

// Returns how many stretches there are with no minimum, and with one.
fn check(name: Str, first: [Point], second: [Point]) -> (Size, Size) {
  (plain, count) = time_and_count(first, second, 0.0)
  (strict, fewer) = time_and_count(first, second, 100.0)
  Console.print("{name}: {count} stretches in {plain}, and {fewer} in {strict} with a minimum")
  if fewer >= count { fail WrongAnswer { name } }
  if strict > plain * max_ratio { fail TooSlow { name } }
  (count, fewer)
}

// Times a comparison, and counts its stretches.
fn time_and_count(first: [Point], second: [Point], min_shared_length: F64) -> (Duration, Size) {
  settings = Settings { tolerance: 10.0, spacing: 5.0, min_shared_length }
  var count: Size = 0
  best = best_time(_ => {
    count = partways.compare(first, second, settings).stretches.size
  })

  (best, count)
}

// A straight road, in blocks of 200.
fn straight(blocks: Size) -> List<Point> { road(200.0 * F64(blocks)) }

// The same road, with a detour in each block.
fn with_detours(blocks: Size) -> List<Point> {
  var points = [point(0.0, 0.0)] + List<Point>()
  for block in 0..blocks {
    (from, to) = (200.0 * F64(block) + 100.0, 200.0 * F64(block) + 160.0)
    points.extend([point(from, 0.0), point(from, 50.0), point(to, 50.0), point(to, 0.0)])
  }

  points + straight(blocks)[1..]
}

// Goes out by `way`, home through the same points, and so on.
fn there_and_back(way: [Point], legs: Size) -> List<Point> {
  var points = List<Point>()
  for leg in 0..legs {
    if leg % 2 == 0 { points.extend(way) } else { points.extend(way.reversed()) }
  }

  points
}

// Whichever path has the detours, and whichever has the more legs.
fn check_all_routes(blocks: Size) {
  (plain, winding) = (straight(blocks), with_detours(blocks))
  for (name, route, recording) in [
    ("one way", copy plain, copy winding),
    ("a leg short", there_and_back(plain, 3), there_and_back(winding, 2)),
    ("a leg over", there_and_back(plain, 2), there_and_back(winding, 3)),
  ] {
    _ = check(name, route, recording)
    _ = check("{name}, swapped", recording, route)
  }
}

fn main() {
  for blocks in [1_000, 2_000] {
    name = "out and home, with {2 * blocks} detours"
    counts =
      check(name, there_and_back(straight(blocks), 3), there_and_back(with_detours(blocks), 2))
    if counts != (4 * blocks + 2, 4 * blocks) { fail WrongAnswer { name } }
  }

  check_all_routes(1_500)
}
