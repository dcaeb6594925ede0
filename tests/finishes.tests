// Compares a plan with a journey that turns back just short of the finish, and then gets there.

import partways { Comparison, Kind, Point, Settings }
import ../core/shapes { line }
import ./backtracks { shuttle }
import ./laps { expect_answer, square }

fn compare(first: [Point], second: [Point], min_shared_length: F64 = 0.0) -> Comparison {
  partways.compare(first, second, Settings { tolerance: 10.0, spacing: 5.0, min_shared_length })
}

const five_km = shuttle([0, 5000])
const finished: List<Kind> = [:shared, :doubling_back, :shared]
const unfinished: List<Kind> = [:shared, :doubling_back]

test "a runner who turns back just before the finish still finishes" {
  comparison = compare(five_km, shuttle([0, 4970, 4500, 5000]))
  expect_answer(comparison, finished, [(4000, 4000), (4700, 4700), (4990, 5930), (5000, 5940)])
}

test "the first path may be the one that turns back" {
  comparison = compare(shuttle([0, 4970, 4500, 5000]), five_km)
  kinds: List<Kind> = [:shared, :shortcut, :shared]
  expect_answer(comparison, kinds, [(4700, 4700), (5930, 4990), (5940, 5000)], [5200])
}

test "the runner may go on past the finish" {
  comparison = compare(five_km, shuttle([0, 4970, 4500, 5300]))
  expect_answer(comparison, finished + [:detour], [(4700, 4700), (5000, 5940)])
}

test "the last approach has to have the minimum length" {
  journey = shuttle([0, 4900, 4500, 5000])
  carried: List<(F64, F64)> = [(4700, 4700), (4950, 5750), (5000, 5800)]
  expect_answer(compare(five_km, journey, 200.0), finished, carried)
  expect_answer(compare(five_km, journey, 600.0), unfinished, [(4700, 4700)], [4950, 5000])
}

test "turning back at the end of the last lap doesn't lose the finish" {
  comparison =
    compare(square(0, 8), square(0, 7) + line([(0, 30), (0, 100), (50, 100)]) + square(7, 8))
  expect_answer(comparison, finished, [(50, 50), (450, 450), (800, 1040)])
}

test "a finish that's never reached, or only met, is displaced" {
  expect_answer(compare(five_km, shuttle([0, 4970, 4500])), unfinished, [], [5000])

  from_the_side = line([(0, 0), (900, 0), (900, 40), (1000, 40), (1000, 0)])
  expect_answer(compare(shuttle([0, 1000]), from_the_side), [:shared, :detour], [], [1000])
}
