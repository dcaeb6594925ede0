// Checks that ground which is covered again after going back is matched with its first visit.

import partways { Point }
import random { Rng }
import ../core/shapes { gap, jittered, line, on_axis }
import ./helpers/answers { carries, compared, kinds }

const five_km = on_axis([0, 5000])

test "going back to near the start keeps the first visit" {
  comparison = compared(five_km, on_axis([0, 1001, 15, 5000]))
  expect kinds(comparison) == [:shared, :doubling_back, :shared]
  expect carries(comparison, 0, 0) and carries(comparison, 500, 500)
  expect carries(comparison, 990, 990) and carries(comparison, 2000, 3972)
  expect comparison.coverage().missed == []
}

test "the first path keeps its first visit too" {
  comparison = compared(on_axis([0, 1001, each(15.0, 40.0), 5000]), five_km)
  expect carries(comparison, 0, 0) and carries(comparison, 500, 500)
  expect carries(comparison, 990, 990)
  expect comparison.transfer(1500.0) is :displaced(_)
}

test "going back to near the end of a detour keeps the first visit" {
  journey = line([(0, 0), (300, 0), (300, 100), (500, 100)]) + on_axis([500, 1701, 515, 5000])
  comparison = compared(five_km, journey)
  expect comparison.transfer(400.0) is :displaced(_)
  expect carries(comparison, 1000, 1200)
}

test "a minimum length keeps a first visit that's well over it, after a detour" {
  plan = on_axis([0, 1000])
  journey = line([(0, 0), (330, 0), (330, 100), (430, 100)]) + on_axis([430, 850, 550, 1000])
  minimum = each(100.0, 150.0, 200.0)
  comparison = compared(plan, journey, minimum)
  expect kinds(comparison) == [:shared, :detour, :shared, :doubling_back, :shared]
  expect carries(comparison, 500, 700) and carries(comparison, 700, 900)
  expect carries(comparison, 1000, 1800)

  swapped = compared(journey, plan, minimum)
  expect carries(swapped, 700, 500) and carries(swapped, 900, 700)
  expect carries(swapped, 1800, 1000)
}

// A route that's straight, or else bends every 200.
fn place(progress: Int, bends: Bool) -> Point {
  if not bends { return Point { x: F64(progress), y: 0.0 } }
  into_bend = progress.floor_mod(400)
  Point { x: 0.8 * F64(progress), y: 0.6 * F64(min(into_bend, 400 - into_bend)) }
}

// A journey along the route from 0. Each fix is up to `jitter` off along both axes.
type Journey {
  bends: Bool,
  jitter: F64,
  rng: Rng,
  points: List<Point> = [Point { x: 0.0, y: 0.0 }],
  length: F64 = 0.0,
  progress: Int = 0,
  farthest: Int = 0,

  // Each place on the route that has a fix, and how far the journey had gone when it first came.
  first_passes: List<(F64, F64)> = [(0.0, 0.0)],
}

fn Journey.add(edit self, exact: Point) {
  point = jittered(exact, @jitter, edit @rng)
  @length += gap(@points[@points.size - 1], point)
  @points.push(point)
}

// Follows the route forward or back, with a fix at every multiple of 10.
fn Journey.go_to(edit self, stop: Int) {
  while @progress != stop {
    @progress += (stop - @progress).sign()
    if @progress % 10 != 0 and @progress != stop { continue }
    @add(place(@progress, @bends))
    if @progress > @farthest { @first_passes.push((F64(@progress), @length)) }
    @farthest = max(@farthest, @progress)
  }
}

// Leaves the route, and rejoins it `skipped` farther on.
fn Journey.step_aside(edit self, skipped: Int) {
  for progress in [@progress, @progress + skipped] {
    @add(Point { ..place(progress, @bends), y: 300.0 })
  }

  @progress += skipped
  @add(place(@progress, @bends))
}

// The journey goes back up to three times, though never for ground that it missed. Each first visit
// is long enough to be shared, and the last one still is when the finish has taken what it needs.
fn expect_first_visits_kept(seed: u64) {
  var rng = random.new(seed)
  (bends, minimum) = (rng.below(2) == 0, 100 * rng.below(3))
  enough = max(minimum, 40) + 30
  var journey = Journey { bends, jitter: F64(2 * rng.below(2)), rng: random.new(seed ^ 1) }
  var forks = List<Int>(), earliest = -300
  if rng.below(2) == 0 {
    journey.go_to(enough + rng.below(100))
    forks.push(journey.progress)
    journey.step_aside(rng.below(2) * (80 + rng.below(100)))
    earliest = journey.progress
  }

  var fresh_from = journey.progress, finish = 0
  for _ in 0..1 + rng.below(3) {
    turn = fresh_from + enough + rng.below([30, 600][rng.below(2)])
    places = [rng.below(turn + 300) - 300, 0, fresh_from, turn - 40]
    back_to = (places[rng.below(4)] - 40 + rng.below(80)).clamp(earliest, turn - 30)
    journey.go_to(turn)
    journey.go_to(back_to)
    forks.extend([fresh_from, turn])
    finish = max(turn + 30, max(fresh_from + 2 * enough, back_to + enough)) + rng.below(200)
    fresh_from = turn
  }

  journey.go_to(finish)
  var plan = Journey { bends, jitter: 0.0, rng }
  plan.go_to(finish)

  forward = compared(plan.points, journey.points, F64(minimum))
  swapped = compared(journey.points, plan.points, F64(minimum))
  for (marker, passed) in journey.first_passes {
    is_at_a_fork = marker > 0.0 and forks.any(fork => marker.is_near(F64(fork), 25.0))
    if is_at_a_fork or F64(finish - enough) < marker <= F64(fresh_from) { continue }
    expect carries(forward, marker, passed, within: 20.0)
    expect carries(swapped, passed, marker, within: 20.0)
  }
}

test "wherever a journey goes back to, it keeps each first visit that's long enough" (seed: u64) {
  expect_first_visits_kept(seed)
}
