// Finds the coverage of long and awkward paths, and checks its time against the comparison's.

import math { tau }
import partways { Coverage, Point, Settings }
import random
import ./helpers/common { laps, point, road, tries }

// The coverage usually takes up to three times as long, and the machine may be busy.
const max_slowdown = 8

data WrongAnswer { name: Text }
data TooSlow { name: Text }

// The time includes looking up a thousand markers. Any one try that's quick enough will do, so this
// stops there and doesn't look for the best.
fn check(name: Str, first: [Point], second: [Point], is_right: fn(Coverage) -> Bool) {
  for _ in 0..tries {
    start = Clock.monotonic()
    comparison = partways.compare(first, second, Settings { tolerance: 1.0, spacing: 0.5 })
    compared = Clock.monotonic()
    coverage = comparison.coverage()
    for step in 0..1000 {
      _ = coverage.locate(:second, comparison.second.length * (F64(step) / 1000.0))
    }

    (comparing, covering) = (compared - start, Clock.monotonic() - compared)
    samples = max(comparison.first.samples.size, comparison.second.samples.size).with_commas()
    found = coverage.moved.size
    Console.print("{name}: {samples} samples compared in {comparing}, {found} moved in {covering}")
    if not is_right(coverage) { fail WrongAnswer { name } }
    if covering <= comparing * max_slowdown { return }
  }

  fail TooSlow { name }
}

fn parts(count: Size) -> List<List<Point>> {
  List.filled_by(count, at => {
    laps(1, 20.0).map(corner => corner + point(F64(at % 32), F64(at / 32)) * 30.0)
  })
}

// Travel between two parts can run along the edge of a third, and a shared stretch may take that.
fn cuts_most_of(coverage: Coverage, length: F64) -> Bool {
  totals = coverage.totals(:first)
  totals.same_way > 0.8 * length and totals.shared + totals.same_way > length
}

// Goes along a road in equal pieces, and back a little after each.
fn with_back_steps(count: Size) -> List<Point> {
  List.filled_by(count, at => F64(at) * 20.0).flat_map(x => [point(x, 0.0), point(x + 23.0, 0.0)])
}

fn jittered(count: Size, step: F64, error: F64, seed: u64) -> List<Point> {
  var rng = random.new(seed)
  List.filled_by(count, at => point(F64(at) * step, 0.0) + point(rng.float(), rng.float()) * error)
}

fn circles(count: Size, radius: F64) -> List<Point> {
  List.filled_by(count * 20, step => {
    angle = F64(step) / 20.0 * tau
    point(angle.cos(), angle.sin()) * radius
  })
}

fn main() {
  long = road(5e5)
  check("reversed road", long, long.reversed(), it => it.moved.size == 1 and it.missed == [])
  check("same road", long, long, it => it.moved == [] and it.missed == [])

  var rng = random.new(1), shuffled = parts(1000)
  rng.shuffle(edit shuffled)
  sheet = parts(1000).flat_map(it => it)
  check("shuffled parts", sheet, shuffled.flat_map(it => it), it => cuts_most_of(it, 80_000.0))

  (out, back) = (jittered(100_000, 0.3, 1.4, 1), jittered(100_000, 0.3, 1.4, 2).reversed())
  check(
    "heavy jitter",
    out,
    back,
    it => it.totals(:first).reversed > 0.9 * it.comparison.first.length,
  )
  check("back steps", road(2e5), with_back_steps(10_000).reversed(), it => it.moved.size == 10_000)

  check(
    "reversed laps",
    laps(100),
    laps(70).reversed(),
    it => it.moved.size == 1 and it.extra == [],
  )
  check("one lap of many", laps(1), laps(1000).reversed(), it => it.moved[0].second.start == 0)
  check("small circles", circles(1, 1.9), circles(4000, 1.9).reversed(), it => it.moved == [])

  (west, east) = (point(-50.0, 0.0), point(50.0, 0.0))
  waiting = [west] + jittered(3_000, 0.0, 0.5, 1) + [east]
  check("waiting together", waiting, waiting.reversed(), it => it.missed == [] and it.extra == [])
  check("creeping", road(1000.0).reversed(), jittered(300_000, 0.003, 0.7, 2), it => it.extra == [])
}
