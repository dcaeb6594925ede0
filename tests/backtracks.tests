// Compares a plan with a journey that goes back at some point, and then runs the rest of the plan.

import partways { Comparison, Kind, Point, Settings }
import ../core/shapes { line }

const settings = Settings { tolerance: 10.0, spacing: 5.0 }

fn kinds(comparison: Comparison) -> List<Kind> { comparison.stretches.map(stretch => stretch.kind) }

// All of the plan is shared, whichever of the two is the first path.
fn expect_nothing_missed(plan: [Point], journey: [Point]) {
  comparison = partways.compare(plan, journey, settings)
  expect kinds(comparison) == [:shared, :doubling_back, :shared]
  expect comparison.stretches[1].first.length() == 0.0
  expect kinds(partways.compare(journey, plan, settings)) == [:shared, :shortcut, :shared]
}

// A path along one line, by the places where it turns.
fn shuttle(turns: [F64]) -> List<Point> { turns.map(x => Point { x, y: 0.0 }) }

test "going back on the way out isn't turning for home" {
  expect_nothing_missed(shuttle([0, 500, 0]), shuttle([0, 400, 200, 500, 0]))
}

test "going back for a missed checkpoint makes up for it" {
  plan = line([(0, 0), (200, 0), (250, 80), (300, 0), (1000, 0)])
  expect_nothing_missed(plan, line([(0, 0), (600, 0)]) + plan[1..])
}

test "going back late in the last lap doesn't lose the finish" {
  laps = line([(0, 0), (100, 0), (100, 100), (0, 100)]).repeat(3)
  expect_nothing_missed(
    laps + line([(0, 0)]),
    laps + line([(0, 60), (0, 100), (50, 100), (0, 100), (0, 0)]),
  )
}
