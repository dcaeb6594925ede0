// Places markers on paths of a million points, and checks that snapping them takes little longer.

import partways { Coverage, Point, Settings }
import ./helpers/common { best_time, point, road }

const point_count = 1_000_000
const marker_count = 100_000

// Snapping takes up to about three times as long, and a scan of the points would take hundreds.
const max_slowdown = 20

data WrongAnswer { name: Text, along: F64 }
data TooSlow { name: Text }

// The first path is a road along the x axis, and `expected` says where a marker on it should land.
fn check(name: Str, second: [Point], snap_distance: F64, expected: fn(F64) -> F64) {
  first = road(F64(point_count))
  settings = Settings { tolerance: 4.0, spacing: 2.0 }
  plain = partways.compare(first, second, settings).coverage()
  snapped = partways.compare(first, second, Settings { ..settings, snap_distance }).coverage()

  for step in 0..marker_count {
    along = marker(step)
    if place(snapped, along) != expected(along) { fail WrongAnswer { name, along } }
  }

  (placing, snapping) = (time_markers(name, plain), time_markers(name, snapped))
  Console.print("{name}: {marker_count.with_commas()} placed in {placing}, snapped in {snapping}")
  if snapping > placing * max_slowdown { fail TooSlow { name } }
}

// The markers jump about, so that few lookups are cached.
fn marker(step: Int) -> F64 { F64(step * 7919 % point_count) + 0.25 }

fn place(coverage: Coverage, along: F64) -> F64? {
  if coverage.comparison.transfer(along) is :carried(found) { return found }
  if coverage.locate(:first, along) is :moved(found, _) { found } else { none }
}

// Each try has its own markers, so that the optimizer can't reuse the work.
fn time_markers(name: Str, coverage: Coverage) -> Duration {
  best_time(round => {
    for step in 0..marker_count {
      along = marker(round * marker_count + step)
      if place(coverage, along) is none { fail WrongAnswer { name, along } }
    }
  })
}

fn main() {
  dense = List.filled_by(point_count + 1, at => point(F64(at), 0.0))
  check("carried", dense, 0.3, along => along.floor())
  check("moved", dense.reversed(), 0.3, along => F64(point_count) - along.floor())
  check("every point in reach", dense, 1e9, along => along.floor())

  repeated = [dense[0]] + List.filled(point_count, dense[500_000]) + [dense[point_count]]
  check("one point repeated", repeated, 1e9, along => (along / 5e5).round() * 5e5)
}
