// Compares paths of which one goes round laps, and the other only follows a small part of one.

import partways { Point, Settings }
import ../core/shapes { line }
import ./laps { square }
import ./visits { expect_carried }

const coarse = Settings { tolerance: 10.0, spacing: 5.0 }
const fine = Settings { tolerance: 1.0, spacing: 0.5 }

test "touching a track doesn't cost the road, however many laps the other path runs" {
  laps = each(6, 7, 10)
  first = square(0, 4 * laps) + line([(0, -500)])
  second = line([(0, 0), (0, -500), (-200, -500), (-200, -50), (20, -50), (20, 0), (70, 0)])
  on_road = F64(400 * laps + 250)
  comparison = partways.compare(first, second, coarse)
  expect_carried(comparison, [(on_road, 250)])
  expect comparison.transfer(50.0) is :displaced(_)
  expect_carried(partways.compare(second, first, coarse), [(250, on_road)])
}

// A square of side 20, which is cut counterclockwise from its lower left corner.
fn cut(x: F64, passes: Size) -> List<Point> {
  line([(x, 0), (x + 20.0, 0), (x + 20.0, 20), (x, 20)]).repeat(passes) + line([(x, 0)])
}

test "a move along the edge of a part that's left out doesn't cost another part" {
  first = cut(30.0, 2) + cut(0.0, 2) + cut(60.0, 2)
  comparison = partways.compare(first, cut(0.0, 1) + cut(60.0, 1), fine)
  expect_carried(comparison, [(220, 30), (440, 170)])
  expect comparison.transfer(300.0) is :displaced(_)
}
