// Asks for the coverage of journeys whose story is known, as a user of the package would.

import partways { Coverage, Direction, OffPath, Point, Side, Span }
import ../core/shapes { line, on_axis }
import ./helpers/answers { carries_from, compared, kinds, moves_from, rounding }
import ./helpers/tracks { square_laps }

type Ends = (F64, F64)

fn expect_spans(spans: [Span], expected: [Ends]) {
  expect spans.size == expected.size
  for at, (from, to) in expected {
    expect spans[at].from.is_near(from, 20.0) and spans[at].to.is_near(to, 20.0)
  }
}

fn expect_moved(coverage: Coverage, expected: [(Direction, Ends, Ends)]) {
  expect coverage.moved.map(stretch => stretch.direction) == expected.map(it => it.0)
  expect_spans(coverage.moved.map(stretch => stretch.first), expected.map(it => it.1))
  expect_spans(coverage.moved.map(stretch => stretch.second), expected.map(it => it.2))
}

test "a road that's run backwards is one reversed stretch" {
  coverage = compared(on_axis([0, 1000]), on_axis([1000, 0])).coverage()
  expect kinds(coverage.comparison) == [:detour]
  expect coverage.comparison.transfer(300.0) is :displaced(_)
  expect_moved(coverage, [(:reversed, (0, 1000), (0, 1000))])
  expect coverage.missed == [] and coverage.extra == []
  expect moves_from(coverage, :first, 0, 1000, within: 5.0)
  expect moves_from(coverage, :first, 300, 700, within: 5.0)
  expect moves_from(coverage, :second, 100, 900, within: 5.0)
  expect coverage.locate(:second, 1001.0) fails OffPath { .. }
}

test "a loop that's taken the other way is reversed" {
  first = line([(-200, 0), (0, 0), (0, 100), (200, 100), (200, -100), (0, -100), (0, 0), (-200, 0)])
  coverage = compared(first, first.map(point => Point { ..point, y: -point.y })).coverage()
  expect_moved(coverage, [(:reversed, (207, 993), (207, 993))])
  expect coverage.missed == [] and coverage.extra == []
  expect carries_from(coverage, :first, 100, 100, within: 5.0)
  expect carries_from(coverage, :first, 1100, 1100, within: 5.0)
  expect moves_from(coverage, :first, 400, 800, within: 5.0)
}

test "a lap that starts at another corner has one side moved" {
  first = line([(0, 0), (400, 0), (400, 400), (0, 400), (0, 0)])
  coverage = compared(first, first[1..] + [first[1]]).coverage()
  expect_moved(coverage, [(:same_way, (0, 393), (1207, 1600))])
  expect moves_from(coverage, :first, 200, 1400, within: 5.0)
  expect carries_from(coverage, :first, 1000, 600, within: 5.0)
  expect carries_from(coverage, :second, 600, 1000, within: 5.0)
  expect moves_from(coverage, :second, 1400, 200, within: 5.0)
}

test "cuts in the opposite order are moved, and the travel between them is missed or extra" {
  coverage = compared(
    line([(0, 0), (800, 0), (800, 300), (0, 300), (0, 600), (400, 600)]),
    line([(0, 600), (900, 600), (900, 300), (-100, 300), (-100, 0), (800, 0)]),
  ).coverage()
  expect coverage.comparison.stretches.map(stretch => stretch.kind == :shared)
    == [false, true, false]
  expect_moved(coverage, [(:same_way, (0, 812), (2588, 3400)), (:same_way, (2188, 2600), (0, 412))])
  expect_spans(coverage.missed, [(812, 1092), (1908, 2188)])
  expect_spans(coverage.extra, [(412, 1292), (2108, 2588)])
  for (totals, unmatched) in [
    (coverage.totals(:first), 560.0),
    (coverage.totals(:second), 1360.0),
  ] {
    expect totals.shared.is_near(815.0, 20.0) and totals.same_way.is_near(1225.0, 40.0)
    expect totals.reversed == 0.0 and totals.unmatched.is_near(unmatched, 40.0)
  }

  expect moves_from(coverage, :first, 400, 3000, within: 5.0)
  expect moves_from(coverage, :first, 2400, 200, within: 5.0)
  expect coverage.locate(:first, 950.0) == :unmatched(coverage.missed[0])
  expect coverage.locate(:second, 650.0) == :unmatched(coverage.extra[0])
}

test "a crossing isn't moved, and nor is a stretch that's under the minimum" {
  first = on_axis([0, 1000])
  second = line([(600, 100), (600, 0), (500, 0), (500, -100), (200, -100), (200, 100)])
  coverage = compared(first, second).coverage()
  expect coverage.moved.map(stretch => stretch.direction) == [:reversed]
  expect moves_from(coverage, :first, 550, 150, within: 5.0)
  expect coverage.locate(:first, 200.0) is :unmatched(_)

  strict = compared(first, second, 200.0).coverage()
  expect strict.moved == []
  expect strict.missed == [Span { start: 0, end: 201, from: 0.0, to: 1000.0 }]
  expect strict.extra == [Span { start: 0, end: 161, from: 0.0, to: 800.0 }]
}

test "covering ground again is extra" {
  coverage = compared(on_axis([0, 1000]), on_axis([0, 600, 400, 1000])).coverage()
  expect coverage.moved == [] and coverage.missed == []
  expect_spans(coverage.extra, [(607, 997)])
  expect coverage.locate(:second, 700.0) is :unmatched(_)
  expect carries_from(coverage, :second, 1200, 800, within: 5.0)
}

test "laps that are run the other way match the first ones, and the last is missed" {
  coverage = compared(square_laps(3), square_laps(2).reversed()).coverage()
  expect_moved(coverage, [(:reversed, (0, 812), (0, 800))])
  expect_spans(coverage.missed, [(812, 1200)])
  expect coverage.extra == []
  expect moves_from(coverage, :first, 50, 750, within: 5.0)
  expect moves_from(coverage, :first, 450, 350, within: 5.0)
  expect coverage.locate(:first, 1050.0) is :unmatched(_)
}

test "a same-way stretch is taken before a longer reversed one" {
  second = line([(1000, 0), (2000, 0), (2000, 100), (500, 100), (500, 0), (0, 0), (300, 0)])
  coverage = compared(on_axis([0, 2000]), second).coverage()
  expect_moved(coverage, [
    (:same_way, (0, 312), (3188, 3500)),
    (:reversed, (312, 512), (2698, 2898)),
  ])
  expect moves_from(coverage, :first, 100, 3300, within: 5.0)
  expect moves_from(coverage, :first, 400, 2800, within: 5.0)
  expect coverage.locate(:first, 700.0) is :unmatched(_)
  expect carries_from(coverage, :first, 1500, 500, within: 5.0)
  expect moves_from(coverage, :second, 2800, 400, within: 5.0)
  expect coverage.locate(:second, 3100.0) is :unmatched(_)
}

test "the earliest laps win on either path, though later ones are slightly longer" {
  (many, two) = (square_laps(each(3, 4, 7)), square_laps(2).reversed())
  expect_moved(compared(many, two).coverage(), [(:reversed, (0, 812), (0, 800))])
  expect_moved(compared(two, many).coverage(), [(:reversed, (0, 800), (0, 812))])
}

test "an earlier visit wins only if it's within two tolerances of the longest" {
  (shortfall, second_span) = each((20.0, (100.0, 380.0)), (25.0, (855.0, 1155.0)))
  second = line([
    (500, 100),
    (500, 0),
    (200.0 + shortfall, 0),
    (200.0 + shortfall, 100),
    (500, 100),
    (500, 0),
    (200, 0),
    (200, 100),
  ])
  coverage = compared(on_axis([0, 1000]), second).coverage()
  expect_spans(coverage.moved.map(stretch => stretch.second), [second_span])
}

test "what's left of a shorter visit is moved too" {
  second = line([(1000, 0), (500, 0), (500, 100), (700, 100), (700, 0), (0, 0)])
  coverage = compared(on_axis([0, 1000]), second).coverage()
  expect_moved(coverage, [(:reversed, (0, 712), (900, 1600)), (:reversed, (712, 1000), (0, 298))])
  expect coverage.missed == []
}

test "a short path that's run backwards gets no exception" {
  (length, count) = each((35.0, 0), (40.0, 1))
  expect compared(on_axis([0, length]), on_axis([length, 0])).coverage().moved.size == count
}

test "a single point that's off the other path is missed" {
  coverage = compared(on_axis([0]), on_axis([50])).coverage()
  expect coverage.missed == [Span { start: 0, end: 1, from: 0.0, to: 0.0 }]
  expect coverage.extra == coverage.missed
}

test "straight lines that cross at 30° or more have nothing moved" {
  angle = F64(each(30..151)).to_radians()
  heading = Point { x: angle.cos(), y: angle.sin() }
  second = [heading * each(-200.0, -201.0, -202.5), heading * 200.0]
  expect compared(on_axis([-200, 200]), second).coverage().moved == []
}

test "a moved marker goes straight across, even between samples" {
  coverage = compared(on_axis([0, 1000]), line([(1102, 8), (-100, 8)])).coverage()
  along = each(0.0, 1.0, 333.3, 999.0, 1000.0)
  expect moves_from(coverage, :first, along, 1102.0 - along)

  // The samples beyond the first path's ends all land on them, and markers have to keep their
  // order.
  within = if 5.0 < along < 995.0 { rounding } else { 2.5 }
  expect moves_from(coverage, :second, 1102.0 - along, along, within)
}

test "a marker off its own path is refused, unless it's only out by rounding" {
  coverage = compared(on_axis([0, 1000]), on_axis([500, 0])).coverage()
  (side, end) = each((Side.first, 1000.0), (Side.second, 500.0))
  along = each(-0.001, end + 0.001, F64.nan(), F64.infinity())
  expect coverage.locate(side, along) fails OffPath { length, .. } and length == end
  expect moves_from(coverage, :second, 500.00000000001, 0, within: 5.0)
}
