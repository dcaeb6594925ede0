// Asks the package for answers, and checks where markers land.

import partways { Comparison, Coverage, Kind, Point, Settings, Side }

pub const coarse = Settings { tolerance: 10.0, spacing: 5.0 }
pub const fine = Settings { tolerance: 1.0, spacing: 0.5 }

// A marker's place has to be exact apart from this, unless a test says how near will do.
pub const rounding = 1e-9

pub fn compared(
  first: [Point],
  second: [Point],
  min_shared_length: F64 = 0.0,
  snap_distance: F64 = 0.0,
  settings: Settings = coarse,
) -> Comparison {
  partways.compare(first, second, Settings { ..settings, min_shared_length, snap_distance })
}

pub fn kinds(comparison: Comparison) -> List<Kind> {
  comparison.stretches.map(stretch => stretch.kind)
}

// Whether `transfer` carries a marker to this place.
pub fn carries(comparison: Comparison, marker: F64, place: F64, within: F64 = rounding) -> Bool {
  comparison.transfer(marker) is :carried(found) and found.is_near(place, within)
}

// The same for `locate`, which takes a marker on either path.
pub fn carries_from(
  coverage: Coverage,
  side: Side,
  marker: F64,
  place: F64,
  within: F64 = rounding,
) -> Bool {
  coverage.locate(side, marker) is :carried(found) and found.is_near(place, within)
}

// Whether `locate` finds that a marker has moved to this place.
pub fn moves_from(
  coverage: Coverage,
  side: Side,
  marker: F64,
  place: F64,
  within: F64 = rounding,
) -> Bool {
  coverage.locate(side, marker) is :moved(found, _) and found.is_near(place, within)
}

// Checks the kinds of the stretches, and that each carried marker lands within 5 of its place.
pub fn expect_rough_answer(
  comparison: Comparison,
  expected: [Kind],
  carried: [(F64, F64)],
  displaced: [F64] = [],
) {
  expect kinds(comparison) == expected
  for (marker, place) in carried { expect carries(comparison, marker, place, within: 5.0) }
  for marker in displaced { expect comparison.transfer(marker) is :displaced(_) }
}

// Returns what belongs to a marker's own path, and then what belongs to the other.
pub fn seen_from<T: Copy>(side: Side, first: T, second: T) -> (T, T) {
  if side == :first { (first, second) } else { (second, first) }
}
