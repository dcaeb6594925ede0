// Snaps markers to a path's own points, as a user of the package would.

import partways { Comparison, Coverage, Point, Problem, Settings, Side, Span }
import ../core/shapes { Walk, line, on_axis, walked }

const unsnapped = Settings { tolerance: 10.0, spacing: 5.0 }

fn compared(first: [Point], second: [Point], snap_distance: F64 = 5.0) -> Comparison {
  partways.compare(first, second, Settings { ..unsnapped, snap_distance })
}

// The coverage has to agree with `transfer`.
fn Comparison.carries(self, along: F64, expected: F64) -> Bool {
  @transfer(along) is :carried(found)
    and found.is_near(expected, 1e-9)
    and @coverage().carries(:first, along, expected)
}

fn Coverage.carries(self, side: Side, along: F64, expected: F64) -> Bool {
  @locate(side, along) is :carried(found) and found.is_near(expected, 1e-9)
}

fn Coverage.moves(self, side: Side, along: F64, expected: F64) -> Bool {
  @locate(side, along) is :moved(found, _) and found.is_near(expected, 1e-9)
}

test "a corner's marker lands on the corner of a part that has grown" {
  first = line([(0, 0), (100, 0), (100, 50)])
  second = line([(0, -0.3), (100.3, -0.3), (100.3, 50)])
  settings = Settings { tolerance: 1.0, spacing: 0.5, snap_distance: 0.5 }
  comparison = partways.compare(first, second, settings)
  expect comparison.carries(100, 100.3) and comparison.carries(50, 50)
}

test "a marker takes the nearest point in reach, and none by default" {
  (first, second) = (on_axis([0, 1000]), on_axis([0, 297, 304, 304, 1000]))
  places: List<F64> = [0, 291, 297, 297, 304, 500, 1000]
  for at, along in [3.0, 291.0, 293.0, 300.0, 302.0, 500.0, 996.0] {
    expect compared(first, second).carries(along, places[at])
    expect partways.compare(first, second, unsnapped).carries(along, along)
  }
}

test "a point at just the snap distance is in reach, and the earlier of two wins" {
  (first, second) = (on_axis([0, 1000]), on_axis([0, 496, 504, 1000]))
  expect compared(first, second, 4.0).carries(500, 496)
  expect compared(first, second, 3.0).carries(500, 500)
  expect compared(first, second.reversed(), 4.0).coverage().moves(:first, 500, 496)
}

test "markers snap from either path after a detour, and those on it have no place" {
  second = line([(0, 0), (300, 0), (300, 100), (600, 100), (600, 0), (803, 0), (1000, 0)])
  comparison = compared(on_axis([0, 898, 1000]), second)
  expect comparison.carries(800, 1003)
  expect comparison.transfer(450.0) is :displaced(_)

  coverage = comparison.coverage()
  expect coverage.carries(:second, 1100, 898) and coverage.carries(:second, 1003, 803)
  expect coverage.locate(:second, 402.0) is :unmatched(_)
}

test "moved markers snap from either path" {
  coverage = compared(on_axis([0, 402, 1000]), on_axis([1000, 703, 0])).coverage()
  expect coverage.moves(:first, 700, 297) and coverage.moves(:second, 600, 402)
}

test "a marker doesn't snap to a point at the same place on another lap" {
  lap = line([(100, 0), (100, 100), (0, 100), (0, 0)])
  comparison = compared(on_axis([0]) + lap + lap, on_axis([0]) + lap + on_axis([52]) + lap)
  expect comparison.carries(50, 50) and comparison.carries(450, 452)
}

test "a snap distance that's negative or isn't finite is refused by name" {
  road = on_axis([0, 1000])
  expect compared(road, road, each(-1.0, F64.infinity(), F64.nan())) fails :bad_snap_distance
  expect "{Problem.bad_snap_distance}" == "snap_distance has to be a finite number, and 0 or more"
}

test "the snap distance may be far above the tolerance" {
  comparison = compared(on_axis([0, 1000]), on_axis([0, 600, 1000]), each(300.0, F64.max_value()))
  expect comparison.carries(290, 0) and comparison.carries(310, 600)
}

test "a marker on a path of one point stays there" {
  expect compared(on_axis([0]), on_axis([3])).carries(0, 0)
}

test "a marker by a fork isn't snapped onto the detour" {
  second = line([(0, 0), (100, 0), (300, 12), (300, 200)])
  comparison = compared(on_axis([0, 1000]), second, 50.0)
  expect comparison.stretches[0].second.to < 290.0
  expect comparison.transfer(255.0) is :carried(found) and found.is_near(255.0, 1.0)

  // A farther point that's inside the stretch still counts.
  expect compared(on_axis([0, 1000]), second, 200.0).carries(255, 100)
}

test "a moved marker isn't snapped onto extra or missed ground" {
  (short, long) = (on_axis([0, 1000]), on_axis([1030, 0]))
  expect compared(short, long, 50.0).coverage().moves(:first, 1000, 30)
  expect compared(long, short, 50.0).coverage().moves(:second, 1000, 30)
}

test "snapping moves markers as a slow model does, and nothing else" (a: Walk, b: Walk, c: Walk) {
  (first, second) = (walked(a + b + c, 30.0), walked(c + b.reversed() + a, 31.0))
  plain = partways.compare(first, second, unsnapped).coverage()
  snapped = compared(first, second, each(4.0, 60.0)).coverage()
  expect snapped.comparison.stretches == plain.comparison.stretches
  expect (snapped.moved, snapped.missed, snapped.extra) == (plain.moved, plain.missed, plain.extra)
  for side in Side.all { expect snapped.totals(side) == plain.totals(side) }

  expect_snapped_markers(plain, snapped, :first, second)
  expect_snapped_markers(plain, snapped, :second, first)
}

fn expect_snapped_markers(plain: Coverage, snapped: Coverage, side: Side, onto: [Point]) {
  path = if side == :first { plain.comparison.first } else { plain.comparison.second }
  reach = snapped.comparison.snap_distance
  borders = List.filled_by(path.samples.size, sample => path.span(sample, sample).from)
  evenly = List.filled_by(51, step => path.length * (F64(step) / 50.0))
  var last_carried = 0.0, last_moved = Map<Size, F64>()
  for along in (borders + evenly).sorted() {
    found = snapped.locate(side, along)
    match plain.locate(side, along) {
      :carried(place) => {
        stretch = plain.comparison.stretches.first_where(it => {
          spans_from(side, it.first, it.second).0.has_sample(path.sample_at(along))
        }) else panic("every sample has a stretch")

        expected = slow_snap(place, onto, spans_from(side, stretch.first, stretch.second).1, reach)
        expect found is :carried(landed) and landed == expected and landed >= last_carried
        if side == :first {
          expect snapped.comparison.transfer(along) == :carried(expected)
        }

        last_carried = expected
      }
      :moved(place, stretch) => {
        expected = slow_snap(place, onto, spans_from(side, stretch.first, stretch.second).1, reach)
        expect found is :moved(landed, named)
          and landed == expected
          and named.first == stretch.first
        last = last_moved.get(stretch.first.start) else expected
        expect if stretch.direction == :reversed { expected <= last } else { expected >= last }
        last_moved[stretch.first.start] = expected
      }
      :unmatched(span) => { expect found is :unmatched(named) and named == span }
    }

    if side == :first and found is not :carried(_) {
      expect snapped.comparison.transfer(along) == plain.comparison.transfer(along)
    }
  }
}

// Returns the marker's own span, and then the one that it lands in.
fn spans_from(side: Side, first: Span, second: Span) -> (Span, Span) {
  if side == :first { (first, second) } else { (second, first) }
}

// Measures the caller's points afresh, and tries every one.
fn slow_snap(along: F64, points: [Point], span: Span, reach: F64) -> F64 {
  var places: List<F64> = [0.0]
  for at in 1..points.size {
    step = points[at] - points[at - 1]
    places.push(places[at - 1] + step.x.hypot(step.y))
  }

  places.retain(place => span.from <= place <= span.to and (place - along).abs() <= reach)
  places.min_by(place => ((place - along).abs(), place)) else along
}
