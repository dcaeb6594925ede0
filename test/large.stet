// Runs long and awkward paths through the built package, and prints how long each took.

import math { tau }
import partways { Kind, Point, Settings }
import random
import ./helpers/common { best_time, laps, point, road }

const settings = Settings { tolerance: 1.0, spacing: 0.5 }

data WrongAnswer { name: Text }
data GrowsTooFast { name: Text }

fn check(
  name: Str,
  first: [Point],
  second: [Point],
  kind: Kind,
  count: Int,
  min_shared_length: F64 = 0.0,
) {
  start = Clock.monotonic()
  comparison = partways.compare(first, second, Settings { ..settings, min_shared_length })
  elapsed = Clock.monotonic() - start
  found = comparison.stretches.count(stretch => stretch.kind == kind)
  samples = comparison.first.samples.size.with_commas()
  Console.print("{name}: {samples} samples, {found} of kind {kind.name}, in {elapsed}")
  if found != count { fail WrongAnswer { name } }
}

// Where only one path repeats itself, 16 times as much of it should take about 16 times as long,
// whichever path that is. Quadratic work would take 256 times, and the limit is between the two.
fn check_growth(name: Str, plain: [Point], repeating: fn(Size) -> List<Point>) {
  small = time_both_ways(plain, repeating(1))
  large = time_both_ways(plain, repeating(16))
  Console.print("{name}: {small}, and {large} for 16 times as much")
  if large > small * 80 { fail GrowsTooFast { name } }
}

fn time_both_ways(a: [Point], b: [Point]) -> Duration {
  best_time(_ => {
    _ = partways.compare(a, b, settings)
    _ = partways.compare(b, a, settings)
  })
}

// A straight road with a side trip every 20 units.
fn with_side_trips(count: Size) -> List<Point> {
  var points = [point(0.0, 0.0)] + List<Point>()
  for trip in 0..count {
    x = F64(trip) * 20.0
    points.extend([point(x + 10.0, 0.0), point(x + 10.0, 6.0), point(x + 10.0, 0.0)])
  }

  points + [point(F64(count) * 20.0, 0.0)]
}

// A pocket that's cut from the inside out, with three units between its turns.
fn spiral(turns: Size) -> List<Point> {
  List.filled_by(turns * 500, step => {
    turn = F64(step) / 500.0
    point((turn * tau).cos(), (turn * tau).sin()) * (5.0 + 3.0 * turn)
  })
}

// Laps with a detour on each.
fn with_detours(count: Size) -> List<Point> {
  detour = [point(0.0, 0.0), point(8.0, 0.0), point(12.0, -5.0), point(16.0, 0.0)]
  (detour + laps(1)[1..]).repeat(count)
}

// A road on which the traveler stands for a while, and the recording jitters.
fn with_wait(seed: u64, fixes: Size, end: Point) -> List<Point> {
  var rng = random.new(seed)
  wait = List.filled_by(fixes, _ => point(50.0 + rng.float() * 0.5, rng.float() * 0.5))
  [point(0.0, 0.0)] + wait + [point(80.0, 0.0), end]
}

fn main() {
  check("side trips", road(1e6), with_side_trips(50_000), :doubling_back, 50_000)

  back_again = [0.0, 99_997.0, 100.0, 1e5].map(x => point(x, 0.0))
  check("back before the finish", road(1e5), back_again, :shared, 2, 20_000.0)

  pocket = spiral(230)
  check("spiral", pocket, pocket[..50_000] + pocket[50_500..], :shortcut, 1)
  check("laps", laps(100), laps(99), :shortcut, 1)
  check("laps with detours", laps(100), with_detours(60) + laps(60), :detour, 61)

  first = with_wait(1, 5_000, point(100.0, 0.0))
  check("waiting together", first, with_wait(2, 5_000, point(80.0, 30.0)), :detour, 1)

  street = [point(0.0, 0.0), point(0.0, -100.0)]
  check_growth("laps left over", laps(1), times => laps(60 * times))
  check_growth("laps elsewhere", street, times => laps(60 * times))
  check_growth("lengths of one street", street, times => street.repeat(30 * times))
  check_growth("tries at the finish", street, times => {
    [street[0], point(0.0, -97.0)].repeat(30 * times) + street
  })

  check_growth("milling about", street, times => {
    with_wait(3, 3_000 * times, point(100.0, 0.0)).map(fix => fix * 4.0)
  })
}
