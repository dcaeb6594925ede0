// Pins exact answers that depend on several of the steps that choose what's shared.

import partways { Span }
import ../core/shapes { line, on_axis }
import ./helpers/answers { carries, carries_from, compared, kinds, moves_from }
import ./helpers/tracks { square_laps }

test "both paths may go back, at different places" {
  comparison = compared(on_axis([0, 400, 200, 1000]), on_axis([0, 800, 600, 1000]))
  expect kinds(comparison) == [:shared, :shortcut, :shared, :doubling_back, :shared]
  expect carries(comparison, 300, 300) and carries(comparison, 1100, 700)
  expect carries(comparison, 1300, 1300)
  expect comparison.transfer(500.0) is :displaced(_)
  expect comparison.coverage().locate(:second, 900.0) is :unmatched(_)
}

test "a path that goes back past the other's start keeps its first visit and both ends" {
  (plan, journey) = (on_axis([0, 1000]), on_axis([-100, 600, -50, 1100]))
  (forward, swapped) = (compared(plan, journey), compared(journey, plan))
  expect kinds(forward) == [:detour, :shared, :doubling_back, :shared, :detour]
  expect forward.coverage().missed == []
  for (marker, passed) in [(0.0, 100.0), (500.0, 600.0), (1000.0, 2400.0)] {
    expect carries(forward, marker, passed) and carries(swapped, passed, marker)
  }

  expect swapped.transfer(1000.0) is :displaced(_)
}

test "a piece of some laps is matched from the first lap, at both of its ends" {
  piece = line([(50, 0), (100, 0), (100, 100), (0, 100), (0, 0), (100, 0), (100, 50)])
  comparison = compared(square_laps(3), piece)
  expect kinds(comparison) == [:shortcut, :shared, :shortcut]
  expect carries(comparison, 50, 0) and carries(comparison, 450, 400)
  expect carries(comparison, 550, 500)
  expect comparison.transfer(each(20.0, 950.0)) is :displaced(_)

  coverage = comparison.coverage()
  expect carries_from(coverage, :second, 0, 50) and carries_from(coverage, :second, 500, 550)
}

test "a first visit is kept with a minimum length, and its markers snap" {
  journey = on_axis([0, 503, 601, 15, 1000])
  comparison = compared(on_axis([0, 1000]), journey, 200.0, snap_distance: 5.0)
  expect kinds(comparison) == [:shared, :doubling_back, :shared]
  expect carries(comparison, 500, 503) and carries(comparison, 800, 1972)
}

test "a marker late in one lap may snap on to a point at the start of the next" {
  second = square_laps(1) + on_axis([3]) + square_laps(1)[1..]
  comparison = compared(square_laps(2), second, snap_distance: 5.0)
  expect carries(comparison, 398, 400) and carries(comparison, 402, 403)
}

test "a minimum that's longer than both paths only spares those that never part" {
  journey = on_axis([0, 600, 400, 1000])
  together = compared(journey, journey, 5000.0)
  expect kinds(together) == [:shared] and carries(together, 700, 700)

  parted = compared(on_axis([0, 1000]), on_axis([0, 900]), 5000.0)
  expect kinds(parted) == [:shortcut] and parted.transfer(500.0) is :displaced(_)
  expect parted.coverage().missed == [Span { start: 0, end: 201, from: 0.0, to: 1000.0 }]
}

test "a road that's run backwards shares the part where the runner went back" {
  comparison = compared(on_axis([0, 1000]), on_axis([1000, 400, 600, 0]))
  expect kinds(comparison) == [:detour, :shared, :detour] and carries(comparison, 500, 700)

  coverage = comparison.coverage()
  expect coverage.moved.map(stretch => stretch.direction) == [:reversed, :reversed]
  expect coverage.extra.size == 2 and coverage.missed == []
  expect moves_from(coverage, :first, 100, 1300) and moves_from(coverage, :first, 900, 100)
  expect moves_from(coverage, :second, 100, 900) and moves_from(coverage, :second, 1300, 100)
}
