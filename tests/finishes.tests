// Compares a plan with a journey that turns back just short of the finish, and then gets there.

import partways { Comparison, Kind, Point }
import random
import ../core/shapes { jittered, line, on_axis }
import ./helpers/answers { carries, compared, expect_rough_answer }
import ./helpers/tracks { Track, lap, square }

const five_km = on_axis([0, 5000])
const finished: List<Kind> = [:shared, :doubling_back, :shared]
const unfinished: List<Kind> = [:shared, :doubling_back]

test "a runner who turns back just before the finish still finishes" {
  comparison = compared(five_km, on_axis([0, 4970, 4500, 5000]))
  expect_rough_answer(comparison, finished, [
    (4000, 4000),
    (4700, 4700),
    (4990, 5930),
    (5000, 5940),
  ])
}

test "the first path may be the one that turns back" {
  comparison = compared(on_axis([0, 4970, 4500, 5000]), five_km)
  expected: List<Kind> = [:shared, :shortcut, :shared]
  expect_rough_answer(comparison, expected, [(4700, 4700), (5930, 4990), (5940, 5000)], [5200])
}

test "the runner may go on past the finish" {
  comparison = compared(five_km, on_axis([0, 4970, 4500, 5300]))
  expect_rough_answer(comparison, finished + [:detour], [(4700, 4700), (5000, 5940)])
}

test "the last approach has to have the minimum length" {
  journey = on_axis([0, 4900, 4500, 5000])
  carried: List<(F64, F64)> = [(4700, 4700), (4950, 5750), (5000, 5800)]
  expect_rough_answer(compared(five_km, journey, 200.0), finished, carried)
  expect_rough_answer(compared(five_km, journey, 600.0), unfinished, [(4700, 4700)], [4950, 5000])
}

test "turning back at the end of the last lap doesn't lose the finish" {
  comparison =
    compared(square(0, 8), square(0, 7) + line([(0, 30), (0, 100), (50, 100)]) + square(7, 8))
  expect_rough_answer(comparison, finished, [(50, 50), (450, 450), (800, 1040)])
}

test "a finish that's never reached, or only met, is displaced" {
  expect_rough_answer(compared(five_km, on_axis([0, 4970, 4500])), unfinished, [], [5000])

  from_the_side = line([(0, 0), (900, 0), (900, 40), (1000, 40), (1000, 0)])
  expect_rough_answer(compared(on_axis([0, 1000]), from_the_side), [:shared, :detour], [], [1000])
}

test "the way back may be wide, go past the start or step off the plan" {
  way_back = line(
    each(
      [(970, 15), (500, 15), (500, 0)],
      [(970, 60), (900, 60), (900, 0), (500, 0)],
      [(500, 0), (500, 80), (500, 0)],
      [(500, 0), (800, 0), (700, 0)],
      [(-100, 0)],
      [(945, 0)],
    )
  )
  comparison = compared(on_axis([0, 1000]), on_axis([0, 970]) + way_back + on_axis([1000]))
  expect_rough_answer(comparison, finished, [(900, 900), (1000, comparison.second.length)])
}

test "coming round by another way, or back from a wrong turn, isn't going back along the plan" {
  aside = line(
    each([(970, 60), (500, 60), (500, 0)], [(970, 60), (940, 60), (940, 0)], [(970, 80), (970, 0)])
  )
  comparison = compared(on_axis([0, 1000]), on_axis([0, 970]) + aside + on_axis([1050]))
  expect comparison.transfer(1000.0) is :displaced(_)
}

test "going back most of the way round the last lap doesn't lose the finish" {
  journey = square(0, 7) + square(4, 7).reversed() + square(5, 8)
  expect_rough_answer(compared(square(0, 8), journey), finished, [
    (650, 650),
    (750, 1350),
    (800, 1400),
  ])
}

test "where laps go there and back, a trip of half a lap or one from home is still a lap" {
  two_laps = compared(on_axis([0, 500, 0, 500, 0]), on_axis([0, 500, 0, 500, 30, 400, 0]))
  expect_rough_answer(two_laps, unfinished, [(1950, 1950)], [2000])

  with_road = compared(on_axis([0, 500, -100]), on_axis([0, 500, 0, 500, -100]), 200.0)
  expect_rough_answer(with_road, unfinished, [(950, 950)], [1100])
}

test "a first visit that comes within the tolerance of the finish keeps it" {
  journey = on_axis([0, 4992, 4500, 5000])
  expect_rough_answer(compared(five_km, journey), unfinished, [(5000, 4992)])
  expect compared(journey, five_km).stretches[0].second.length() == 5000.0
}

test "the second path's end is shared, though the first turns there for another lap" {
  comparison = compared(on_axis([0, 500, 119, 234, 0, 288]), on_axis([0, 500, 0]))
  expect comparison.stretches[2].second.to == 1000.0
}

test "a detour that runs against the plan's last leg doesn't move the stretches beside it" {
  plan = line([(200, 300), (0, 200), (0, 0), (0, 300)])
  journey = line([(200, 300), (0, 200), (100, 300), (0, 0), (0, 300)])
  parted = compared(plan, journey).stretches[1]
  expect (parted.kind, parted.first.from, parted.second.from) == (:detour, 227.5, 227.5)
}

test "a stretch that's too short, between two trips back, doesn't lose the finish" {
  comparison =
    compared(on_axis([0, 2000]), on_axis([0, 1896, 1554, 1967, each(1903.0, 1920.0), 2180]), 75.0)
  expect comparison.transfer(2000.0) is :carried(_)
}

test "if there's no room for two stretches, the one with the finish is shared" {
  comparison = compared(on_axis([0, 150]), on_axis([0, 120, 40, 150]), 100.0)
  expect_rough_answer(comparison, [:doubling_back, :shared], [(45, 205), (150, 310)], [10])
}

// A journey that turns back short of the finish, once or twice, and ends there or beyond it.
data Ending { track: Track, finish: Int, stops: List<Int>, min_length: Int }

// The last approach is always long enough to be shared. Where laps go there and back, the trip
// passes no turn and is under half a lap, or README.md would count it as one.
fn draw_ending(edit rng: random.Rng) -> Ending {
  track = Track.all[rng.below(3)]
  finish = lap * (1 + rng.below(3))
  min_length = 75 * rng.below(3)
  could_be_a_lap = track == :there_and_back and finish > lap
  var stops = List<Int>()
  for _ in 0..if could_be_a_lap { 1 } else { 1 + rng.below(2) } {
    short = 16 + rng.below(105)
    least = max(30, max(min_length, 40) + 20 - short)
    most = if could_be_a_lap { 220 } else { 350 }
    stops.extend([finish - short, finish - short - least - rng.below(most - least)])
  }

  stops.push(finish + rng.below(2) * rng.below(300))
  Ending { track, finish, stops, min_length }
}

// How far the journey has gone when it first gets to a place, leaving out its first few legs.
fn Ending.passes(self, place: Int, skipped_legs: Int = 0) -> Int {
  var gone = 0, from = 0
  for leg, to in @stops {
    if leg >= skipped_legs and from <= place <= to { return gone + place - from }
    (gone, from) = (gone + (to - from).abs(), to)
  }

  panic("the journey runs all of the plan")
}

fn expect_finish_carried(seed: u64) {
  var rng = random.new(seed)
  ending = draw_ending(edit rng)
  Ending { track, finish, stops, min_length } = ending
  (plan, journey) = (track.journey([finish]), track.journey(stops))
  forward = compared(plan, journey, F64(min_length))
  swapped = compared(journey, plan, F64(min_length))

  needed_from = finish - max(min_length, 40)
  for marker in 0..finish by 10 {
    is_early = marker < min(stops[0], needed_from) - 20
    is_late = marker > max(stops[0], stops[stops.size - 3]) + 20 or marker > needed_from + 20
    if not is_early and not is_late { continue }
    passed = ending.passes(marker, if is_early { 0 } else { stops.size - 1 })
    expect carries(forward, F64(marker), F64(passed), within: 5.0)
    expect carries(swapped, F64(passed), F64(marker), within: 5.0)
  }

  expect carries(forward, forward.first.length, F64(ending.passes(finish)), within: 5.0)
  expect shares_second_end(swapped)
}

fn shares_second_end(comparison: Comparison) -> Bool {
  comparison.stretches.any(stretch => {
    stretch.kind == :shared and stretch.second.end == comparison.second.samples.size
  })
}

test "the last approach takes the finish and what else it needs, and no more" (seed: u64) {
  expect_finish_carried(seed)
}

// Keeps one point in four, and moves it by up to 2 along both axes.
fn record(points: [Point], edit rng: random.Rng) -> List<Point> {
  points.chunks(4).map(chunk => jittered(chunk[chunk.size - 1], 2.0, edit rng))
}

fn expect_noisy_finish_shared(seed: u64) {
  var rng = random.new(seed)
  Ending { track, finish, stops, min_length } = draw_ending(edit rng)
  plan = record(track.journey([finish]), edit rng)
  journey = record(track.journey(stops), edit rng)

  forward = compared(plan, journey, F64(min_length))
  expect forward.transfer(forward.first.length) is :carried(_)
  expect shares_second_end(compared(journey, plan, F64(min_length)))
}

test "noise doesn't let the last approach take more than it needs" {
  var rng = random.new(u64(each(0..200)))
  (turn, back) = (F64(850 + rng.below(90)), F64(40 + rng.below(300)))
  plan = record(Track.road.journey([1000]), edit rng)
  comparison = compared(plan, on_axis([0, turn, turn - back, 1000]))
  expect comparison.stretches[0].second.to.is_near(turn, 20.0)
}

test "the finish is shared through the noise" (seed: u64) { expect_noisy_finish_shared(seed) }

// The journey skirts the finish of the plan's last lap, and gets to it a lap later.
test "going back on a later lap doesn't make up for a finish that was missed" (seed: u64) {
  var rng = random.new(seed)
  finish = lap * (1 + rng.below(2))
  turn = finish + lap - 16 - rng.below(300)
  journey = Track.circle.journey([finish - 16 - rng.below(10)])
    + [Track.circle.place(finish) * 1.5]
    + Track.circle.journey([turn, turn - rng.below(300), finish + lap])[finish + 50..]

  plan = Track.circle.journey([finish])
  min_length = F64(75 * rng.below(3))
  forward = compared(plan, journey, min_length)
  expect forward.transfer(forward.first.length) is :displaced(_)
  swapped = compared(journey, plan, min_length)
  expect swapped.transfer(swapped.first.length) is :displaced(_)
}
