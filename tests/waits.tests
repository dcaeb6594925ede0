// Compares paths of which one stands still for a while, as its recording jitters.

import partways { Point }
import random
import ../core/shapes { jittered, line }
import ./helpers/answers { carries, compared, kinds }

// Returns the path with a wait at one of its points. Each fix is up to 2 off along both axes.
fn with_wait(points: [Point], at: Size, fixes: Size, seed: u64) -> List<Point> {
  var rng = random.new(seed)
  wait = List.filled_by(fixes, _ => jittered(points[at], 2.0, edit rng))
  points[..at + 1] + wait + points[at..]
}

test "stopping early is a shortcut, even if the watch is left running" {
  recording = with_wait(line([(0, 0), (600, 0)]), 1, 300, 1)
  comparison = compared(line([(0, 0), (1000, 0)]), recording)
  expect kinds(comparison) == [:shared, :shortcut]
}

test "a finish that the second path runs through is carried, even if the first lingers there" {
  first = with_wait(line([(0, 0), (600, 0)]), 1, 20, 1)
  comparison = compared(first, line([(0, 0), (1000, 0)]))
  expect carries(comparison, comparison.first.length, 600.0, within: 5.0)
}

// The paths meet, part, meet again and part for good, and each has a point at every fork.
fn expect_same_story(seed: u64) {
  var rng = random.new(seed)
  var first = line([(0, 0), (100, 0), (300, 0), (600, 0), (600, 400), (600, 600), (600, 800)])
  var second = line([(100, 0), (300, 0), (600, 400), (600, 600)])
  fork = second[rng.below(4)]
  if rng.below(2) == 0 { swap(edit first, edit second) }
  expected = compared(first, second).stretches

  edit waiting = if rng.below(2) == 0 { first } else { second }
  at = waiting.find(fork) else panic("each path has every fork")
  waiting = with_wait(waiting, at, rng.below(400), seed)
  found = compared(first, second).stretches
  expect found.map(stretch => stretch.kind) == expected.map(stretch => stretch.kind)
  for index, stretch in found {
    if stretch.kind == :shared { continue }

    // A wait is up to 80 tolerances long, and README.md lets four of those be left out.
    expect stretch.first.length().is_near(expected[index].first.length(), 40.0)
    expect stretch.second.length().is_near(expected[index].second.length(), 40.0)
  }
}

test "a wait where the paths meet or part doesn't change what's said of the way between" (
  seed: u64,
) {
  expect_same_story(seed)
}
