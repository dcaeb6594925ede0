// Checks that `min_shared_length` only rules stretches out.

import partways { Comparison, Kind, Point, Settings }
import ../core/shapes { line }
import ./backtracks { shuttle }
import ./laps { expect_answer }

const fine = Settings { tolerance: 1.0, spacing: 0.5 }
const coarse = Settings { tolerance: 10.0, spacing: 5.0 }

fn compare(
  first: [Point],
  second: [Point],
  settings: Settings,
  min_shared_length: F64,
) -> Comparison {
  partways.compare(first, second, Settings { ..settings, min_shared_length })
}

fn lands_at(comparison: Comparison, marker: F64, expected: F64) -> Bool {
  comparison.transfer(marker) is :carried(found)
    and found.is_near(expected, comparison.first.spacing)
}

const out_of_order = line([(400, 0), (550, 0), (550, 50), (0, 50), (0, 0), (110, 0)])
  + line([(110, -30), (200, -30), (200, 0), (310, 0), (310, -80)])

test "two stretches that are long enough beat one that's longer than either" {
  comparison = compare(shuttle([0, 600]), out_of_order, fine, each(0.0, 100.0))
  expect lands_at(comparison, 50.0, 850.0) and lands_at(comparison, 250.0, 1110.0)
  expect comparison.transfer(450.0) is :displaced(_)
}

test "the longer one is shared once those two are ruled out" {
  comparison = compare(shuttle([0, 600]), out_of_order, fine, 120.0)
  expect lands_at(comparison, 450.0, 50.0)
  expect comparison.transfer(each(50.0, 250.0)) is :displaced(_)
}

test "the stretch between two trips back is shared if it's long enough" {
  journey = shuttle([0, 304, 276, 481, 348, 1000])
  expect_answer(
    compare(shuttle([0, 1000]), journey, coarse, each(0.0, 150.0)),
    [:shared, :doubling_back, :shared, :doubling_back, :shared],
    [(280, 280), (320, 376), (430, 486), (900, 1222)],
  )
}
