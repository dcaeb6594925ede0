// Compares paths of which one starts or finishes at a place that the other goes on through.

import partways { Point, Settings }
import ./backtracks { shuttle }
import ./visits { expect_carried }

const settings = Settings { tolerance: 10.0, spacing: 5.0 }
const course = shuttle([0, 1000])
const recording = shuttle([-100, 0, 1000, 1100])

test "a watch that's started early and stopped late has the start and the finish on the line" {
  comparison = partways.compare(course, recording, settings)
  expect_carried(comparison, [(0, 100), (1000, 1100)])
  expect comparison.coverage().locate(:second, 1100.0) == :carried(1000.0)
}

test "snapping doesn't take the finish back to an earlier point" {
  snapping = Settings { ..settings, snap_distance: 20.0 }
  comparison = partways.compare(course, shuttle([-100, 0, 980, 1000, 1100]), snapping)
  expect_carried(comparison, [(1000, 1100)])
}

test "a piece from the middle of the first path is shared to its end" {
  comparison = partways.compare(recording, course, settings)
  expect_carried(comparison, [(100, 0), (1095, 995), (1100, 1000)])
  expect comparison.transfer(1150.0) is :displaced(_)
}
