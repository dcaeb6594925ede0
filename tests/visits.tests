// Checks that ground which is covered again after going back is matched with its first visit.

import partways { Comparison, Kind, Point, Settings }
import ../core/shapes { line }
import ./backtracks { shuttle }

fn compare(first: [Point], second: [Point], min_shared_length: F64 = 0.0) -> Comparison {
  partways.compare(first, second, Settings { tolerance: 10.0, spacing: 5.0, min_shared_length })
}

pub fn expect_carried(comparison: Comparison, markers: [(F64, F64)]) {
  for (marker, expected) in markers {
    expect comparison.transfer(marker) is :carried(found) and found.is_near(expected, 1e-6)
  }
}

fn kinds(comparison: Comparison) -> List<Kind> { comparison.stretches.map(stretch => stretch.kind) }

const five_km = shuttle([0, 5000])

test "going back to near the start keeps the first visit" {
  comparison = compare(five_km, shuttle([0, 1001, 15, 5000]))
  expect kinds(comparison) == [:shared, :doubling_back, :shared]
  expect_carried(comparison, [(0, 0), (500, 500), (990, 990), (2000, 3972)])
  expect comparison.coverage().missed == []
}

test "the first path keeps its first visit too" {
  comparison = compare(shuttle([0, 1001, each(15.0, 40.0), 5000]), five_km)
  expect_carried(comparison, [(0, 0), (500, 500), (990, 990)])
  expect comparison.transfer(1500.0) is :displaced(_)
}

test "going back to near the end of a detour keeps the first visit" {
  journey = line([(0, 0), (300, 0), (300, 100), (500, 100)]) + shuttle([500, 1701, 515, 5000])
  comparison = compare(five_km, journey)
  expect comparison.transfer(400.0) is :displaced(_)
  expect_carried(comparison, [(1000, 1200)])
}

test "a minimum length keeps a first visit that's well over it, after a detour" {
  plan = shuttle([0, 1000])
  journey = line([(0, 0), (330, 0), (330, 100), (430, 100)]) + shuttle([430, 850, 550, 1000])
  minimum = each(100.0, 150.0, 200.0)
  comparison = compare(plan, journey, minimum)
  expect kinds(comparison) == [:shared, :detour, :shared, :doubling_back, :shared]
  expect_carried(comparison, [(500, 700), (700, 900), (1000, 1800)])
  expect_carried(compare(journey, plan, minimum), [(700, 500), (900, 700), (1800, 1000)])
}
