// Compares paths that go round the same ground several times, as a user of the package would.

import partways { Comparison, Kind, Point, Settings }
import random
import ../core/shapes { line }

const settings = Settings { tolerance: 10.0, spacing: 5.0 }

// A square lap's corners, numbered on from lap to lap, so `square(0, 8)` is two laps of 400.
fn square(from: Size, to: Size, wide_by: F64 = 0.0) -> List<Point> {
  (low, high) = (-wide_by, 100.0 + wide_by)
  corners = line([(low, low), (high, low), (high, high), (low, high)])
  List.filled_by(to - from + 1, at => corners[(from + at) % 4])
}

fn expect_answer(
  comparison: Comparison,
  kinds: [Kind],
  carried: [(F64, F64)],
  displaced: [F64] = [],
) {
  expect comparison.stretches.map(stretch => stretch.kind) == kinds
  for (marker, expected) in carried {
    expect comparison.transfer(marker) is :carried(found) and (found - expected).abs() <= 5.0
  }

  for marker in displaced { expect comparison.transfer(marker) is :displaced(_) }
}

test "a runner who drops out misses the last laps" {
  comparison = partways.compare(square(0, 16), square(0, 10, 2.0), settings)
  expect_answer(comparison, [:shared, :shortcut], [(50, 52), (450, 468), (950, 988)], [1250])
}

test "a runner who goes on adds the last laps" {
  comparison = partways.compare(square(0, 10, 2.0), square(0, 16), settings)
  expect_answer(comparison, [:shared, :detour], [(52, 50), (468, 450), (988, 950)])
}

test "a lap with a detour still counts" {
  second = square(0, 1) + line([(100, 30), (140, 30), (140, 70), (100, 70)]) + square(2, 16)
  comparison = partways.compare(square(0, 12), second, settings)
  kinds: List<Kind> = [:shared, :detour, :shared, :detour]
  expect_answer(comparison, kinds, [(50, 50), (450, 530), (1150, 1230)], [150])
}

test "between two roads, the lap that's left over is the last" {
  first = line([(-200, 0)]) + square(0, 12) + line([(0, -200)])
  second = line([(-200, -2)]) + square(0, 8, 2.0) + line([(-2, -200)])
  comparison = partways.compare(first, second, settings)
  kinds: List<Kind> = [:shared, :shortcut, :shared]
  expect_answer(comparison, kinds, [(250, 250), (650, 666), (1500, 1128)], [1050])
}

test "a runner who starts half a lap late is on the first lap" {
  comparison = partways.compare(square(0, 12), square(2, 12, 2.0), settings)
  expect_answer(comparison, [:shortcut, :shared], [(250, 52), (1150, 988)], [50])
}

test "a short early meeting isn't a lap" {
  second = line([(900, 0), (960, 0), (960, 100), (0, 100), (0, 0), (1000, 0)])
  comparison = partways.compare(line([(0, 0), (1000, 0)]), second, settings)
  expect_answer(comparison, [:detour, :shared], [(500, 1720), (930, 2150)])
}

test "ten noisy laps are the first ten of a plan's 25" (seed: u64) {
  var rng = random.new(seed)
  corners = square(0, 41)
  fixes = List.filled_by(1335, fix => {
    along = min(3 * fix, 4000)
    noise = Point { x: rng.float() - 0.5, y: rng.float() - 0.5 } * 6.0
    corners[along / 100].mix(corners[along / 100 + 1], F64(along % 100) / 100.0) + noise
  })

  comparison = partways.compare(square(0, 100), fixes, settings)
  expect_answer(comparison, [:shared, :shortcut], [])
  distances = distances_along(fixes)
  for lap in 0..25 {
    transfer = comparison.transfer(F64(400 * lap + 50))
    if lap < 10 {
      expect transfer is :carried(found)
        and distances[400 * lap / 3] < found < distances[(400 * lap + 100) / 3]
    } else {
      expect transfer is :displaced(_)
    }
  }
}

fn distances_along(points: [Point]) -> List<F64> {
  var distances: List<F64> = [0.0]
  for at in 1..points.size {
    distances.push(distances[at - 1] + (points[at] - points[at - 1]).length())
  }

  distances
}
