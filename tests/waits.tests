// Compares paths of which one stands still for a while, as its recording jitters.

import partways { Point, Settings }
import random
import ../core/shapes { line }

const settings = Settings { tolerance: 10.0, spacing: 5.0 }

// Returns the path with a wait at one of its points. Each fix is up to 2 off along both axes.
fn with_wait(points: [Point], at: Size, fixes: Size, seed: u64) -> List<Point> {
  var rng = random.new(seed)
  wait = List.filled_by(fixes, _ => {
    points[at] + Point { x: rng.float() - 0.5, y: rng.float() - 0.5 } * 4.0
  })

  points[..at + 1] + wait + points[at..]
}

test "stopping early is a shortcut, even if the watch is left running" {
  recording = with_wait(line([(0, 0), (600, 0)]), 1, 300, 1)
  comparison = partways.compare(line([(0, 0), (1000, 0)]), recording, settings)
  expect comparison.stretches.map(stretch => stretch.kind) == [:shared, :shortcut]
}

test "a finish that the second path runs through is carried, even if the first lingers there" {
  first = with_wait(line([(0, 0), (600, 0)]), 1, 20, 1)
  comparison = partways.compare(first, line([(0, 0), (1000, 0)]), settings)
  expect comparison.transfer(comparison.first.length) is :carried(found)
    and found.is_near(600.0, 5.0)
}
