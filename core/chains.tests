import random
import ./pairing { pair_up }
import ./plane { Point }
import ./shapes { Walk, line, sampled, walked }

// Returns the runs as ranges of the first path's samples. The tolerance and the spacing are 1.
fn ranges(a: [Point], b: [Point], min_length: F64 = 0.0) -> List<(Int, Int)> {
  (first, second) = (sampled(a, 1.0), sampled(b, 1.0))
  runs = best_chain(Paths { first, second, tolerance: 1.0, min_length })
  runs.map(run => (Int(run.start.first), Int(run.end.first)))
}

const road: List<Point> = [Point { x: 0.0, y: 0.0 }, Point { x: 100.0, y: 0.0 }]

test "a detour splits the road into two runs" {
  second = line([(0, 0), (30, 0), (30, 9), (60, 9), (60, 0), (100, 0)])
  expect ranges(road, second) == [(0, 30), (60, 100)]
}

test "a run that's shorter than the caller's minimum is left out" {
  second = line([(0, 0), (30, 0), (30, 9), (60, 9), (60, 0), (100, 0)])
  expect ranges(road, second, 30.0) == [(0, 30), (60, 100)]
  expect ranges(road, second, 31.0) == [(60, 100)]
  expect ranges(road, second, 1e300) == []
}

test "a short visit to the far end doesn't spoil the longer run that follows it" {
  second = line([(90, 0), (100, 0), (100, 9), (0, 9), (0, 0), (50, 0)])
  expect ranges(road, second) == [(0, 50)]
}

// What one piece adds to the other may be too short, though the whole of it isn't.
test "two pieces that overlap share at least as much as the longer, if it's long enough" (
  seed: u64,
) {
  var rng = random.new(seed), first = road, second = List<Point>(), longest = 0
  for _ in 0..2 {
    (from, length) = (rng.below(40), 5 + rng.below(50))
    (left, right) = (F64(from), F64(from + length))
    second.append(line([(left, 9), (left, 0), (right, 0), (right, 9)]))
    longest = max(longest, length)
  }

  if each(false, true) { swap(edit first, edit second) }
  found = ranges(first, second, F64(rng.below(longest - 1)))
  expect found.sum(((start, end)) => end - start) >= longest - 2
}

test "travel in the opposite direction isn't shared" { expect ranges(road, road.reversed()) == [] }

test "straight lines that cross at 30° or more share nothing" {
  angle = F64(each(30..331)).to_radians()
  along = Point { x: angle.cos(), y: angle.sin() }
  first = sampled(line([(-5, 0), (5, 0)]), 0.25)
  second = sampled([along * -5.1, along * 5.0], 0.25)
  expect best_chain(Paths { first, second, tolerance: 1.0 }) == []
}

test "dawdling at a crossing isn't travel, and doesn't crowd out a real run" {
  var dawdle = List<Point>()
  for _ in 0..50 {
    dawdle.append(line([(0.4, 0), (0, 0.4), (-0.4, 0), (0, -0.4)]))
  }

  // One path takes the street before the crossing, and the other takes it afterward.
  street = line([(-30, 20), (-10, 20)])
  first = street + line([(-10, 0)]) + dawdle + line([(10, 0)])
  second = line([(0, -10)]) + dawdle + line([(0, 40), (-30, 40)]) + street

  // The first path's next sample after the street is exactly a tolerance from the street's end.
  expect ranges(first, second) == [(0, 21)]
}

// The most steps that both paths take together on a way from `start` to each pair, or -1.
fn plain_steps(first: [Point], second: [Point], start: Pair) -> List<List<Int>> {
  var steps = List.filled(first.size, List.filled(second.size, -1))
  for i in start.first..first.size {
    for j in start.second..second.size {
      if (first[i] - second[j]).length() > 1.01 { continue }
      if i == start.first and j == start.second { steps[i][j] = 0 }
      if i > 0 { steps[i][j] = max(steps[i][j], steps[i - 1][j]) }
      if j > 0 { steps[i][j] = max(steps[i][j], steps[i][j - 1]) }
      if i > 0 and j > 0 and steps[i - 1][j - 1] >= 0 {
        steps[i][j] = max(steps[i][j], steps[i - 1][j - 1] + 1)
      }
    }
  }

  steps
}

// The best score of any chain, found by trying every start with every end. `best` is for the chains
// from a pair on, and `at_once` is for those of them that start in that pair's row.
fn plain_score(first: [Point], second: [Point], fee: Int, rebate: Int) -> Int {
  var best = List.filled(first.size + 1, List.filled(second.size + 1, 0))
  var at_once = List.filled(first.size + 1, List.filled(second.size + 1, Int.min_value()))
  for i in reverse 0..first.size {
    for j in reverse 0..second.size {
      at_once[i][j] = at_once[i][j + 1]
      for end_i, row in plain_steps(first, second, Pair { first: i, second: j }) {
        for end_j, steps in row {
          if steps < 0 { continue }
          rest = max(best[end_i + 1][end_j + 1], at_once[end_i + 1][end_j + 1] + rebate)
          at_once[i][j] = max(at_once[i][j], steps - fee + rest)
        }
      }

      best[i][j] = max(best[i + 1][j], at_once[i][j])
    }
  }

  best[0][0]
}

// The plain search only knows about scores, so these terms ask for no reach and no length.
test "no chain scores higher than the one that's chosen" (a: Walk, b: Walk) {
  (fee, rebate) = each((0, 0), (3, 0), (3, 2))
  first = sampled(walked(a, 2.0), 1.0)
  second = sampled(walked(b, 2.0), 1.0)
  runs = sweep(Paths { first, second, tolerance: 1.01 }, Terms { reach: 0.0, fee, rebate })
  var score = 0
  for at, run in runs {
    expect pair_up(first.samples, second.samples, 1.01, run.start, run.end) is not none
    steps = plain_steps(first.samples, second.samples, run.start)
    score += steps[run.end.first][run.end.second] - fee
    if at > 0 and run.start.first == runs[at - 1].end.first + 1 { score += rebate }
  }

  expect score == plain_score(first.samples, second.samples, fee, rebate)
}
