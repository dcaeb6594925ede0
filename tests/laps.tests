// Compares paths that go round the same ground several times, as a user of the package would.

import partways { Kind, Point, Settings }
import random
import ../core/shapes { distances_along, jittered, line }
import ./helpers/answers { coarse, compared, expect_rough_answer }
import ./helpers/tracks { square }

test "a runner who drops out misses the last laps" {
  comparison = compared(square(0, 16), square(0, 10, 2.0))
  expect_rough_answer(comparison, [:shared, :shortcut], [(50, 52), (450, 468), (950, 988)], [1250])
}

test "a runner who goes on adds the last laps" {
  comparison = compared(square(0, 10, 2.0), square(0, 16))
  expect_rough_answer(comparison, [:shared, :detour], [(52, 50), (468, 450), (988, 950)])
}

test "a lap with a detour still counts" {
  second = square(0, 1) + line([(100, 30), (140, 30), (140, 70), (100, 70)]) + square(2, 16)
  comparison = compared(square(0, 12), second)
  expected: List<Kind> = [:shared, :detour, :shared, :detour]
  expect_rough_answer(comparison, expected, [(50, 50), (450, 530), (1150, 1230)], [150])
}

test "between two roads, the lap that's left over is the last" {
  first = line([(-200, 0)]) + square(0, 12) + line([(0, -200)])
  second = line([(-200, -2)]) + square(0, 8, 2.0) + line([(-2, -200)])
  comparison = compared(first, second)
  expected: List<Kind> = [:shared, :shortcut, :shared]
  expect_rough_answer(
    comparison,
    expected,
    [(250, 250), (650, 666), (1415, 1043), (1500, 1128)],
    [1050],
  )
}

test "a runner who starts half a lap late is on the first lap" {
  comparison = compared(square(0, 12), square(2, 12, 2.0))
  expect_rough_answer(comparison, [:shortcut, :shared], [(250, 52), (1150, 988)], [50])
}

test "a short early meeting isn't a lap" {
  second = line([(900, 0), (960, 0), (960, 100), (0, 100), (0, 0), (1000, 0)])
  comparison = compared(line([(0, 0), (1000, 0)]), second)
  expect_rough_answer(comparison, [:detour, :shared], [(500, 1720), (930, 2150)])
}

test "ten noisy laps are the first ten of a plan's 25" (seed: u64) {
  var rng = random.new(seed)
  corners = square(0, 41)
  fixes = List.filled_by(1335, fix => {
    along = min(3 * fix, 4000)
    place = corners[along / 100].mix(corners[along / 100 + 1], F64(along % 100) / 100.0)
    jittered(place, 3.0, edit rng)
  })

  comparison = compared(square(0, 100), fixes)
  expect_rough_answer(comparison, [:shared, :shortcut], [])
  distances = distances_along(fixes)
  for lap in 0..25 {
    transfer = comparison.transfer(F64(400 * lap + 50))
    if lap < 10 {
      expect transfer is :carried(found)
        and distances[400 * lap / 3] < found < distances[(400 * lap + 100) / 3]
    } else {
      expect transfer is :displaced(_)
    }
  }
}

test "of two paths that start half a lap apart, the one that isn't whole laps is late" {
  (whole, late) = (square(0, 12), square(2, each(12, 20), each(0.0, 2.0, -2.0)))
  expect compared(whole, late).stretches[0].first.length() > 180.0
  expect compared(late, whole).stretches[0].second.length() > 180.0
}

test "if neither of those is whole laps, the one that goes less far is late" {
  (long, short) = (square(0, 13), square(2, 11, each(0.0, 2.0, -2.0)))
  expect compared(long, short).stretches[0].first.length() > 180.0
  expect compared(short, long).stretches[0].second.length() > 180.0
}

test "half a lap is the first half lap" {
  comparison = compared(square(0, 16), square(0, 2, 2.0))
  expect_rough_answer(comparison, [:shared, :shortcut], [(50, 52)], [250, 450])
}

// Plain laps, with a detour from the second side of one of them.
fn with_detour(count: Size, lap: Size, depth: F64 = 40.0) -> List<Point> {
  aside = line([(100, 30), (100.0 + depth, 30), (100.0 + depth, 70), (100, 70)])
  square(0, 4 * lap + 1) + aside + square(4 * lap + 2, 4 * count)
}

test "a detour that's longer than its lap doesn't change the count" {
  comparison = compared(square(0, each(4, 12)), with_detour(4, 0, 500.0))
  expect_rough_answer(
    comparison,
    [:shared, :detour, :shared, :detour],
    [(50, 50), (250, 1250)],
    [150],
  )
}

test "the same detour on different laps doesn't change the count" {
  comparison = compared(with_detour(5, each(1, 2)), with_detour(3, 0))
  expect comparison.transfer(250.0) == :carried(330.0)
}

test "the end of the last lap isn't carried to the next one when a detour missed it" {
  second = square(0, 11) + line([(-60, 100), (-60, 0)]) + square(12, 16)
  comparison = compared(square(0, 12), second)
  expect_rough_answer(comparison, [:shared, :detour], [(1050, 1050)], [1150])
}

test "a second lap that stops early doesn't make up for a detour on the first" {
  detour = line([(70, 100), (70, 130), (-30, 130), (-30, 60), (0, 60)])
  second = square(0, 2) + detour + square(4, 7) + line([(0, 50)])
  comparison = compared(square(0, 4), second)
  expected: List<Kind> = [:shared, :detour, :shared, :detour]
  expect_rough_answer(comparison, expected, [(200, 200), (380, 500)], [280])

  expected_back: List<Kind> = [:shared, :shortcut, :shared, :shortcut]
  expect_rough_answer(compared(second, square(0, 4)), expected_back, [(500, 380)], [800])
}

test "going back within a lap doesn't start another" {
  second = square(0, 6) + line([(100, 0)]) + square(6, 12)
  comparison = compared(square(0, 20), second)
  expected: List<Kind> = [:shared, :doubling_back, :shared, :shortcut]
  expect_rough_answer(comparison, expected, [(550, 550), (650, 850), (1150, 1350)], [1250])
}

test "two long detours in a row don't make one lap of two" {
  second = square(0, 1)
    + line([(100, 50), (200, 50), (200, 200), (-50, 200), (-50, 70), (0, 70), (0, 0), (60, 0)])
    + line([(60, -50), (150, -50), (150, 60), (100, 60)])
    + square(6, 16)
  comparison = compared(square(0, 12), second)
  expected: List<Kind> = [:shared, :detour, :shared, :detour, :shared, :detour]
  expect_rough_answer(comparison, expected, [(360, 860), (650, 1350)], [250, 500])
}

test "each of two tracks has its own count" {
  next_track = Point { x: 0.0, y: -400.0 }
  first = square(0, 16) + square(0, 8).map(point => point * -1.0 + next_track)
  second = square(0, 8, 2.0) + square(0, 16, 2.0).map(point => point * -1.0 + next_track)
  comparison = compared(first, second)
  expected: List<Kind> = [:shared, :shortcut, :shared, :detour]
  expect_rough_answer(
    comparison,
    expected,
    [(50, 52), (450, 468), (2050, 1280), (2450, 1696)],
    [850, 1250],
  )
}

test "a road that meets the track again is shared, however many laps are left over" {
  road = line([(0, -300), (200, -300), (200, 20), (100, 20), (100, 80), (300, 80)])
  comparison = compared(square(0, 60) + road, square(0, 8) + road)
  expect_rough_answer(comparison, [:shared, :shortcut, :shared], [(450, 450), (6400, 1200)], [850])
}

test "laps are counted afresh after a long road that both paths take back to the track" {
  road = line([(0, -500), (-500, -500), (-500, 0)])
  first = square(0, 12) + road + square(0, 8)
  comparison = compared(first, square(0, 8) + road + square(0, 8))
  expected: List<Kind> = [:shared, :shortcut, :shared]
  expect_rough_answer(comparison, expected, [(450, 450), (2000, 1600), (3250, 2850)], [850])
}

test "part of a lap that's too short to be shared still counts" {
  strict = Settings { ..coarse, min_shared_length: each(200.0, 500.0) }
  comparison = partways.compare(square(0, 12), with_detour(4, 0), strict)
  expect_rough_answer(comparison, [:detour, :shared, :detour], [(250, 330), (1150, 1230)], [50])
}

test "a short early meeting isn't a lap, wherever it is" {
  x = each(0.0, 20.0, 100.0, 500.0)
  second = line([(x, 0), (x + 60.0, 0), (x + 60.0, 100), (0, 100), (0, 0), (1000, 0)])
  comparison = compared(line([(0, 0), (1000, 0)]), second)
  expect comparison.stretches.size == 2 and comparison.stretches[1].first.length() == 1000.0
}

test "a short early meeting with a track isn't its first lap" {
  second = line([(80, 100), (20, 100), (20, 150), (-50, 150), (-50, 0)]) + square(0, 8)
  comparison = compared(square(0, 16), second)
  expect_rough_answer(comparison, [:detour, :shared, :shortcut], [(50, 430), (650, 1030)], [850])
}

test "laps of any shape and size are counted from the start" {
  corners = line(
    each(
      [(0, 0), (100, 100), (100, 0), (0, 100)],
      [(0, 0), (40, 0), (40, 40), (0, 40)],
      [(0, 0), (300, 0), (300, 6), (0, 6)],
    )
  )
  unit = each(1.0, 1e-200, 1e200)
  first = (corners.repeat(5) + [corners[0]]).map(point => point * unit)
  second = first[..13].map(point => point * 1.02 - Point { x: 2.0, y: 2.0 } * unit)
  scaled = Settings { tolerance: 10.0 * unit, spacing: each(2.0, 5.0, 10.0) * unit }
  comparison = partways.compare(first, second, scaled)
  expect_rough_answer(comparison, [:shared, :shortcut], [])
}
