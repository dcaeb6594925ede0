import ./core/shapes { Walk, gap, line, walked }
import ./tests/helpers/answers { carries, fine, kinds }
import ./tests/helpers/tracks { square_laps }

const road: List<Point> = [Point { x: 0.0, y: 0.0 }, Point { x: 100.0, y: 0.0 }]

test "the same road with other points, a little to one side, is all shared" {
  expect kinds(compare(road, line([(0.3, 0.5), (17, -0.5), (61.3, 0.7), (100.4, 0)]), fine))
    == [:shared]
}

test "a detour is reported with where it is and how long it is" {
  second = line([(0, 0), (30, 0), (30, 10), (60, 10), (60, 0), (100, 0)])
  expect kinds(compare(road, second, fine)) == [:shared, :detour, :shared]

  // The paths are together until they're a tolerance apart, which is just past each fork.
  detour = compare(road, second, fine).stretches[1]
  expect detour.first == Span { start: 62, end: 119, from: 30.75, to: 59.25 }
  expect detour.second == Span { start: 62, end: 159, from: 30.75, to: 79.25 }
  expect detour.extra_length() == 20.0
}

test "cutting a corner is a shortcut" {
  first = line([(0, 0), (50, 0), (50, 50)])
  second = line([(0, 0), (20, 0), (50, 40), (50, 50)])
  expect kinds(compare(first, second, fine)) == [:shared, :shortcut, :shared]
  expect compare(first, second, fine).stretches[1].extra_length().is_near(-20.0, 0.5)
}

test "another way of the same length is a detour" {
  first = line([(0, 0), (20, 0), (40, 0), (40, 20), (60, 20)])
  second = line([(0, 0), (20, 0), (20, 20), (40, 20), (60, 20)])
  expect kinds(compare(first, second, fine)) == [:shared, :detour, :shared]
}

test "a way that's shorter by less than a spacing is a detour" {
  first = line([(0, 0), (each(100.00000000000001, 100.1), 0)])
  expect kinds(compare(first, line([(0, 0), (50, 0), (50, 50)]), fine)) == [:shared, :detour]
}

test "starting late or stopping early is a shortcut, and going too far is a detour" {
  expect kinds(compare(road, line([(20, 0), (80, 0)]), fine)) == [:shortcut, :shared, :shortcut]
  expect kinds(compare(road, line([(-20, 0), (120, 0)]), fine)) == [:detour, :shared, :detour]
}

test "ends that are within the tolerance belong to the shared stretches beside them" {
  second = line([(-0.9, 0), (30, 0), (30, 10), (60, 10), (60, 0), (100.9, 0)])
  expect kinds(compare(road, second, fine)) == [:shared, :detour, :shared]
}

test "crossing the road during a detour doesn't end it" {
  second = line([(0, 0), (20, 0), (20, 10), (50, 10), (50, -10), (80, -10), (80, 0), (100, 0)])
  expect kinds(compare(road, second, fine)) == [:shared, :detour, :shared]
}

test "leaving from the same place isn't shared travel" {
  expect kinds(compare(road, line([(0, 0), (0, 100)]), fine)) == [:detour]
}

test "a shallow crossing counts unless the minimum length rules it out" {
  second = line([(0, -5), (100, 5)])
  expect kinds(compare(road, second, fine)).has(:shared)
  expect kinds(compare(road, second, Settings { ..fine, min_shared_length: 25.0 })) == [:detour]
}

test "going back for something is doubling back, and abandons nothing" {
  back = each(3.0, 5.0, 20.0)
  second = line([(0, 0), (60, 0), (60.0 - back, 0), (100, 0)])
  expect kinds(compare(road, second, fine)) == [:shared, :doubling_back, :shared]

  stretch = compare(road, second, fine).stretches[1]
  expect stretch.first.length() == 0.0 and stretch.first.from.is_near(60.0, 1.0)
  expect stretch.second.length().is_near(2.0 * back, 2.0)
}

test "a wrong turn and the way back from it is doubling back" {
  second = line([(0, 0), (40, 0), (40, 15), (40, 0), (100, 0)])
  expect kinds(compare(road, second, fine)) == [:shared, :doubling_back, :shared]
  expect kinds(compare(second, road, fine)) == [:shared, :shortcut, :shared]
}

test "giving up and going home is doubling back, though it's shorter" {
  expect kinds(compare(road, line([(0, 0), (30, 0), (0, 0)]), fine)) == [:shared, :doubling_back]
}

const there_and_back: List<Point> = road + [road[0]]

test "on a route that comes back by design, an early turn is a shortcut" {
  expect kinds(compare(there_and_back, there_and_back, fine)) == [:shared]
  expect kinds(compare(there_and_back, line([(0, 0), (70, 0), (0, 0)]), fine))
    == [:shared, :shortcut, :shared]
}

test "drifting wide on the planned way back isn't doubling back" {
  second = line([(0, 0), (100, 0), (99, 1.5), (70, 1.5), (69, 0), (0, 0)])
  expect kinds(compare(there_and_back, second, fine)) == [:shared, :detour, :shared]
}

test "each lap is matched once" {
  expect kinds(compare(square_laps(3, 20.0), square_laps(3, 20.0), fine)) == [:shared]
  expect kinds(compare(square_laps(3, 20.0), square_laps(2, 20.0), fine)) == [:shared, :shortcut]
  expect kinds(compare(square_laps(2, 20.0), square_laps(3, 20.0), fine)) == [:shared, :detour]
}

// Comparing each of these laps with every other would take minutes.
test "thousands of laps that are left over are one detour, and don't take long" {
  expect kinds(compare(square_laps(1, 20.0), square_laps(4000, 20.0), fine)) == [:shared, :detour]
}

test "paths of a single point are shared only if they're close" {
  expect kinds(compare(line([(0, 0)]), line([(0, 1)]), fine)) == [:shared]
  expect kinds(compare(line([(0, 0)]), line([(0, 2)]), fine)) == [:detour]
  expect kinds(compare(road, line([(50, 0)]), fine)) == [:shortcut]
}

test "the unit doesn't matter" {
  unit = each(1e-200, 1e-3, 1e200)
  second = line([(0, 0), (30, 0), (30, 10), (60, 10), (60, 0), (100, 0)])
  settings = Settings { tolerance: unit, spacing: unit / 2.0 }
  found =
    kinds(compare(road.map(point => point * unit), second.map(point => point * unit), settings))
  expect found == [:shared, :detour, :shared]
}

test "bad settings are refused" {
  bad = each(-1.0, F64.nan())
  expect compare(road, road, Settings {
    ..fine,
    tolerance: each(bad, 0.0, F64.infinity()),
  }) fails :bad_tolerance

  expect compare(road, road, Settings { ..fine, spacing: each(bad, 0.0, 1.01) }) fails :bad_spacing
  expect compare(road, road, Settings {
    ..fine,
    min_shared_length: bad,
  }) fails :bad_min_shared_length
}

test "a bad path is refused, and the failure says which" {
  expect compare([], road, fine) fails :empty_path(:first)
  expect compare(road, line([(0, 0), (F64.nan(), 0)]), fine) fails :not_finite(:second, 1)
  expect compare(road, road, Settings { ..fine, max_samples: 200 }) fails :too_many_samples(:first)
  expect "{Problem.not_finite(:second, 1)}" == "the second path's point at index 1 isn't finite"
}

test "a path shares everything with itself, sample for sample" (walk: Walk) {
  points = walked(walk, each(0.1, 3.0))
  comparison = compare(points, points, fine)
  expect comparison.stretches.size == 1
  expect comparison.stretches[0].pairs
    == List.filled_by(comparison.first.samples.size, at => Pair { first: at, second: at })
}

// Checks that the spans list each sample once, in order, and that their distances leave no gap.
fn expect_cover(path: SampledPath, spans: [Span]) {
  var next = 0, along = 0.0
  for span in spans {
    expect span.start == next and span.start <= span.end
    expect span.from == along and span.from <= span.to
    (next, along) = (span.end, span.to)
  }

  expect next == path.samples.size and along == path.length
}

fn widest_gap(points: [Point]) -> F64 {
  points.flat_map(a => points.map(b => gap(a, b))).max() else 0.0
}

test "the rules about stretches hold for any two paths" (a: Walk, between: Walk, b: Walk) {
  cell = each(0.8, 4.0)
  settings = Settings { ..fine, min_shared_length: each(0.0, 7.0) }
  var first = walked(a + b, cell), second = walked(a + between + b, cell)
  if each(false, true) { swap(edit first, edit second) }
  expect_stretch_rules(first, second, settings)
}

test "the rules about stretches hold on laps of any shape" (lap: Walk, detour: Walk, exit: Walk) {
  settings = Settings { ..fine, min_shared_length: each(0.0, 7.0) }
  var first = walked(lap + lap + lap + exit, 3.0), second = walked(lap + detour + lap + exit, 3.1)
  if each(false, true) { swap(edit first, edit second) }
  expect_stretch_rules(first, second, settings)
}

fn expect_stretch_rules(first: [Point], second: [Point], settings: Settings) {
  comparison = compare(first, second, settings)
  found = comparison.stretches
  expect_cover(comparison.first, found.map(stretch => stretch.first))
  expect_cover(comparison.second, found.map(stretch => stretch.second))

  for at, stretch in found {
    expect stretch.first.sample_count() + stretch.second.sample_count() > 0
    if at > 0 {
      expect (stretch.kind == :shared) != (found[at - 1].kind == :shared)
    }

    if stretch.kind == :shortcut {
      expect stretch.extra_length() < 0.0
      expect stretch.extra_length() < -settings.spacing or stretch.second.sample_count() == 0
    }

    if stretch.kind == :detour { expect stretch.extra_length() >= -settings.spacing - 1e-9 }
    if stretch.kind != :shared {
      expect stretch.pairs.is_empty()
      continue
    }

    expect Set.of(stretch.pairs.map(pair => pair.first)).size == stretch.first.sample_count()
    expect Set.of(stretch.pairs.map(pair => pair.second)).size == stretch.second.sample_count()
    for pair in stretch.pairs {
      expect stretch.first.has_sample(pair.first) and stretch.second.has_sample(pair.second)
      here = comparison.first.samples[pair.first]
      expect gap(here, comparison.second.samples[pair.second]) <= settings.tolerance
    }

    if found.size > 1 {
      expect min(stretch.first.length(), stretch.second.length()) >= settings.min_shared_length
      expect widest_gap(comparison.first.samples[stretch.first.start..stretch.first.end]) >= 4.0
      expect widest_gap(comparison.second.samples[stretch.second.start..stretch.second.end]) >= 4.0
    }
  }
}

test "a marker after a detour moves by the extra length, and one on it is displaced" {
  second = line([(0, 0), (30, 0), (30, 10.1), (60, 10.1), (60, 0), (100, 0)])
  comparison = compare(road, second, fine)
  expect carries(comparison, 0.0, 0.0) and carries(comparison, 12.34, 12.34)
  expect carries(comparison, 77.77, 97.97) and carries(comparison, 100.0, 120.2)
  expect comparison.transfer(45.0) == :displaced(comparison.stretches[1])
}

test "a marker is displaced even where the second path crosses it" {
  second = line([(0, 0), (20, 0), (20, 10), (50, 10), (50, -10), (80, -10), (80, 0), (100, 0)])
  expect compare(road, second, fine).transfer(50.0) is :displaced(_)
}

test "a marker goes straight across to a path that runs beside it" {
  comparison = compare(road, line([(-10.2, 0.8), (110, 0.8)]), fine)
  along = each(0.0, 0.1, 33.33, 99.9, 100.0)
  expect carries(comparison, along, along + 10.2)
}

test "a marker on ground that's covered three times goes to the first visit" {
  comparison = compare(road, line([(0, 0), (60, 0), (40, 0), (100, 0)]), fine)
  expect carries(comparison, 50.0, 50.0) and carries(comparison, 70.0, 110.0)
}

test "a marker stays on its own lap" {
  comparison = compare(square_laps(3, 20.0), line([(-7, 0)]) + square_laps(2, 20.0), fine)
  expect carries(comparison, 30.0, 37.0) and carries(comparison, 110.0, 117.0)
  expect comparison.transfer(190.0) is :displaced(_)
}

test "a marker off the first path is refused, unless it's only out by rounding" {
  comparison = compare(road, road, fine)
  expect comparison.transfer(each(-0.001, 100.001, F64.nan(), F64.infinity())) fails OffPath { .. }
  expect compare(road, there_and_back, fine).transfer(150.0) fails OffPath { length, .. }
    and length == 100.0
  expect carries(comparison, 100.00000000001, 100.0)
  expect "{OffPath { along: 7.5, length: 5.0 }}" == "a marker at 7.5 isn't on a path of length 5"
}

test "a marker stays where it is when a path is compared with itself" (walk: Walk, share: u8) {
  points = walked(walk, 3.0)
  comparison = compare(points, points, fine)
  along = comparison.first.length * F64(share) / 255.0
  expect carries(comparison, along, along)
}

test "the rules about markers hold for any two paths" (a: Walk, between: Walk, b: Walk) {
  cell = each(0.8, 4.0)
  var first = walked(a + b, cell), second = walked(a + between + b, cell)
  if each(false, true) { swap(edit first, edit second) }
  expect_marker_rules(first, second, Settings { ..fine, spacing: each(0.5, 0.3, 1.0) })
}

test "the rules about markers hold on laps of any shape" (lap: Walk, detour: Walk, exit: Walk) {
  var first = walked(lap + lap + lap + exit, 3.0), second = walked(lap + detour + lap + exit, 3.1)
  if each(false, true) { swap(edit first, edit second) }
  expect_marker_rules(first, second, Settings { ..fine, spacing: each(0.5, 1.0) })
}

fn expect_marker_rules(first: [Point], second: [Point], settings: Settings) {
  comparison = compare(first, second, settings)
  borders = comparison.stretches.map(stretch => stretch.first.from)
  evenly = List.filled_by(201, step => comparison.first.length * (F64(step) / 200.0))
  var latest = 0.0
  for along in (borders + evenly).sorted() {
    is_abandoned = comparison.stretches.any(stretch => {
      stretch.kind != :shared and stretch.first.from <= along < stretch.first.to
    })

    match comparison.transfer(along) {
      :displaced(stretch) => {
        expect stretch.kind != :shared and stretch.first.from <= along <= stretch.first.to
      }
      :carried(found) => {
        expect not is_abandoned and found >= latest
        latest = found
        before = comparison.first.point_at(along) else panic("the marker is on the first path")
        after = comparison.second.point_at(found) else panic("it lands on the second path")
        expect (after - before).length() <= settings.tolerance + 1.5 * settings.spacing
      }
    }
  }
}
