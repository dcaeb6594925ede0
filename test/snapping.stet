// Places markers on paths of a million points, and checks that snapping them takes little longer.

import partways { Coverage, Point, Settings }

const point_count = 1_000_000
const marker_count = 100_000

// Snapping takes up to about three times as long, and a scan of the points would take hundreds.
const max_slowdown = 20

data WrongAnswer { name: Text, along: F64 }
data TooSlow { name: Text }

// The first path is a road along the x axis, and `expected` says where a marker on it should land.
fn check(name: Str, second: [Point], snap_distance: F64, expected: fn(F64) -> F64) {
  road = [0.0, F64(point_count)].map(x => Point { x, y: 0.0 })
  settings = Settings { tolerance: 4.0, spacing: 2.0 }
  plain = partways.compare(road, second, settings).coverage()
  snapped = partways.compare(road, second, Settings { ..settings, snap_distance }).coverage()

  for step in 0..marker_count {
    along = marker(step)
    if place(snapped, along) != expected(along) { fail WrongAnswer { name, along } }
  }

  (placing, snapping) = (best_time(name, plain), best_time(name, snapped))
  Console.print("{name}: {marker_count.with_commas()} placed in {placing}, snapped in {snapping}")
  if snapping > placing * max_slowdown { fail TooSlow { name } }
}

// The markers jump about, so that few lookups are cached.
fn marker(step: Int) -> F64 { F64(step * 7919 % point_count) + 0.25 }

fn place(coverage: Coverage, along: F64) -> F64? {
  if coverage.comparison.transfer(along) is :carried(found) { return found }
  if coverage.locate(:first, along) is :moved(found, _) { found } else { none }
}

// Takes the best of three tries, since the machine may be busy. Each has its own markers, so that
// the optimizer can't reuse the work.
fn best_time(name: Str, coverage: Coverage) -> Duration {
  var best = 24h
  for round in 0..3 {
    start = Clock.monotonic()
    for step in 0..marker_count {
      along = marker(round * marker_count + step)
      if place(coverage, along) is none { fail WrongAnswer { name, along } }
    }

    best = min(best, Clock.monotonic() - start)
  }

  best
}

fn main() {
  dense = List.filled_by(point_count + 1, at => Point { x: F64(at), y: 0.0 })
  check("carried", dense, 0.3, along => along.floor())
  check("moved", dense.reversed(), 0.3, along => F64(point_count) - along.floor())
  check("every point in reach", dense, 1e9, along => along.floor())

  repeated = [dense[0]] + List.filled(point_count, dense[500_000]) + [dense[point_count]]
  check("one point repeated", repeated, 1e9, along => (along / 5e5).round() * 5e5)
}
