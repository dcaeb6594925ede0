// Snaps markers to a path's own points, as a user of the package would.

import partways { Comparison, Coverage, Point, Problem, Side, Span }
import ../core/shapes { Walk, distances_along, line, on_axis, walked }
import ./helpers/answers { carries, carries_from, compared, fine, moves_from, seen_from }

// The coverage has to agree with `transfer`.
fn both_carry(comparison: Comparison, marker: F64, place: F64) -> Bool {
  carries(comparison, marker, place) and carries_from(comparison.coverage(), :first, marker, place)
}

test "a corner's marker lands on the corner of a part that has grown" {
  first = line([(0, 0), (100, 0), (100, 50)])
  second = line([(0, -0.3), (100.3, -0.3), (100.3, 50)])
  comparison = compared(first, second, snap_distance: 0.5, settings: fine)
  expect both_carry(comparison, 100, 100.3) and both_carry(comparison, 50, 50)
}

test "a marker takes the nearest point in reach, and none by default" {
  (first, second) = (on_axis([0, 1000]), on_axis([0, 297, 304, 304, 1000]))
  places: List<F64> = [0, 291, 297, 297, 304, 500, 1000]
  for at, along in [3.0, 291.0, 293.0, 300.0, 302.0, 500.0, 996.0] {
    expect both_carry(compared(first, second, snap_distance: 5.0), along, places[at])
    expect both_carry(compared(first, second), along, along)
  }
}

test "a point at just the snap distance is in reach, and the earlier of two wins" {
  (first, second) = (on_axis([0, 1000]), on_axis([0, 496, 504, 1000]))
  expect both_carry(compared(first, second, snap_distance: 4.0), 500, 496)
  expect both_carry(compared(first, second, snap_distance: 3.0), 500, 500)

  backwards = compared(first, second.reversed(), snap_distance: 4.0)
  expect moves_from(backwards.coverage(), :first, 500, 496)
}

test "markers snap from either path after a detour, and those on it have no place" {
  second = line([(0, 0), (300, 0), (300, 100), (600, 100), (600, 0), (803, 0), (1000, 0)])
  comparison = compared(on_axis([0, 898, 1000]), second, snap_distance: 5.0)
  expect both_carry(comparison, 800, 1003)
  expect comparison.transfer(450.0) is :displaced(_)

  coverage = comparison.coverage()
  expect carries_from(coverage, :second, 1100, 898) and carries_from(coverage, :second, 1003, 803)
  expect coverage.locate(:second, 402.0) is :unmatched(_)
}

test "moved markers snap from either path" {
  coverage =
    compared(on_axis([0, 402, 1000]), on_axis([1000, 703, 0]), snap_distance: 5.0).coverage()
  expect moves_from(coverage, :first, 700, 297) and moves_from(coverage, :second, 600, 402)
}

test "a marker doesn't snap to a point at the same place on another lap" {
  lap = line([(100, 0), (100, 100), (0, 100), (0, 0)])
  comparison =
    compared(on_axis([0]) + lap + lap, on_axis([0]) + lap + on_axis([52]) + lap, snap_distance: 5.0)
  expect both_carry(comparison, 50, 50) and both_carry(comparison, 450, 452)
}

test "a snap distance that's negative or isn't finite is refused by name" {
  road = on_axis([0, 1000])
  bad = each(-1.0, F64.infinity(), F64.nan())
  expect compared(road, road, snap_distance: bad) fails :bad_snap_distance
  expect "{Problem.bad_snap_distance}" == "snap_distance has to be a finite number, and 0 or more"
}

test "the snap distance may be far above the tolerance" {
  comparison = compared(
    on_axis([0, 1000]),
    on_axis([0, 600, 1000]),
    snap_distance: each(300.0, F64.max_value()),
  )
  expect both_carry(comparison, 290, 0) and both_carry(comparison, 310, 600)
}

test "a marker on a path of one point stays there" {
  expect both_carry(compared(on_axis([0]), on_axis([3]), snap_distance: 5.0), 0, 0)
}

test "a marker by a fork isn't snapped onto the detour" {
  second = line([(0, 0), (100, 0), (300, 12), (300, 200)])
  comparison = compared(on_axis([0, 1000]), second, snap_distance: 50.0)
  expect comparison.stretches[0].second.to < 290.0
  expect carries(comparison, 255.0, 255.0, within: 1.0)

  // A farther point that's inside the stretch still counts.
  expect both_carry(compared(on_axis([0, 1000]), second, snap_distance: 200.0), 255, 100)
}

test "a moved marker isn't snapped onto extra or missed ground" {
  (short, long) = (on_axis([0, 1000]), on_axis([1030, 0]))
  expect moves_from(compared(short, long, snap_distance: 50.0).coverage(), :first, 1000, 30)
  expect moves_from(compared(long, short, snap_distance: 50.0).coverage(), :second, 1000, 30)
}

test "snapping moves markers as a slow model does, and nothing else" (a: Walk, b: Walk, c: Walk) {
  (first, second) = (walked(a + b + c, 30.0), walked(c + b.reversed() + a, 31.0))
  plain = compared(first, second).coverage()
  snapped = compared(first, second, snap_distance: each(4.0, 60.0)).coverage()
  expect snapped.comparison.stretches == plain.comparison.stretches
  expect (snapped.moved, snapped.missed, snapped.extra) == (plain.moved, plain.missed, plain.extra)
  for side in Side.all { expect snapped.totals(side) == plain.totals(side) }

  expect_snapped_markers(plain, snapped, :first, second)
  expect_snapped_markers(plain, snapped, :second, first)
}

fn expect_snapped_markers(plain: Coverage, snapped: Coverage, side: Side, onto: [Point]) {
  (path, _) = seen_from(side, plain.comparison.first, plain.comparison.second)
  snap_distance = snapped.comparison.snap_distance
  borders = List.filled_by(path.samples.size, sample => path.span(sample, sample).from)
  evenly = List.filled_by(51, step => path.length * (F64(step) / 50.0))
  var last_carried = 0.0, last_moved = Map<Size, F64>()
  for along in (borders + evenly).sorted() {
    found = snapped.locate(side, along)
    match plain.locate(side, along) {
      :carried(place) => {
        stretch = plain.comparison.stretches.first_where(it => {
          seen_from(side, it.first, it.second).0.has_sample(path.sample_at(along))
        }) else panic("every sample has a stretch")

        expected =
          slow_snap(place, onto, seen_from(side, stretch.first, stretch.second).1, snap_distance)
        expect found is :carried(landed) and landed == expected and landed >= last_carried
        if side == :first {
          expect snapped.comparison.transfer(along) == :carried(expected)
        }

        last_carried = expected
      }
      :moved(place, stretch) => {
        expected =
          slow_snap(place, onto, seen_from(side, stretch.first, stretch.second).1, snap_distance)
        expect found is :moved(landed, named)
          and landed == expected
          and named.first == stretch.first
        last = last_moved.get(stretch.first.start) else expected
        expect if stretch.direction == :reversed { expected <= last } else { expected >= last }
        last_moved[stretch.first.start] = expected
      }
      :unmatched(span) => { expect found is :unmatched(named) and named == span }
    }

    if side == :first and found is not :carried(_) {
      expect snapped.comparison.transfer(along) == plain.comparison.transfer(along)
    }
  }
}

// Measures the caller's points afresh, and tries every one.
fn slow_snap(along: F64, points: [Point], span: Span, snap_distance: F64) -> F64 {
  var places = distances_along(points)
  places.retain(place => span.from <= place <= span.to and (place - along).abs() <= snap_distance)
  places.min_by(place => ((place - along).abs(), place)) else along
}
