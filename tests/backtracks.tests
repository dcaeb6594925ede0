// Compares a plan with a journey that goes back at some point, and then runs the rest of the plan.

import partways { Point }
import random
import ../core/shapes { line, on_axis }
import ./helpers/answers { carries, compared, kinds }
import ./helpers/tracks { Track, lap }

// All of the plan is shared, whichever of the two is the first path.
fn expect_nothing_missed(plan: [Point], journey: [Point]) {
  comparison = compared(plan, journey)
  expect kinds(comparison) == [:shared, :doubling_back, :shared]
  expect comparison.stretches[1].first.length() == 0.0
  expect kinds(compared(journey, plan)) == [:shared, :shortcut, :shared]
}

test "going back on the way out isn't turning for home" {
  expect_nothing_missed(on_axis([0, 500, 0]), on_axis([0, 400, 200, 500, 0]))
}

test "going back for a missed checkpoint makes up for it" {
  plan = line([(0, 0), (200, 0), (250, 80), (300, 0), (1000, 0)])
  expect_nothing_missed(plan, line([(0, 0), (600, 0)]) + plan[1..])
}

test "going back late in the last lap doesn't lose the finish" {
  laps = line([(0, 0), (100, 0), (100, 100), (0, 100)]).repeat(3)
  expect_nothing_missed(
    laps + line([(0, 0)]),
    laps + line([(0, 60), (0, 100), (50, 100), (0, 100), (0, 0)]),
  )
}

test "a trip that gets home, or covers half of a planned lap, still counts as a lap" {
  home = compared(on_axis([0, 500, 0]), on_axis([0, 400, 0, 500, 0]))
  expect home.transfer(500.0) is :displaced(_) and home.transfer(900.0) == :carried(700.0)

  cut = on_axis([0, 450, 50, 500, 0, 500, 0])
  comparison = compared(on_axis([0, 500, 0, 500, 0]), cut)
  expect comparison.transfer(500.0) is :displaced(_)
  expect comparison.transfer(1400.0) == :carried(1200.0)
}

test "going back for a checkpoint and stopping there doesn't spoil the longer way that was run" {
  plan = line([(0, 0), (200, 0), (250, 80), (300, 0), (1000, 0)])
  journey = line([(0, 0), (150, 0), (50, 0), (800, 0), (200, 0), (250, 80)])
  expect compared(plan, journey).transfer(700.0) is :carried(_)
}

test "a lap that's left over isn't doubling back because of a trip back on the lap before" {
  round = line([(100, 0), (100, 100), (0, 100), (0, 0)])
  journey = line([(0, 0), (100, 0), (100, 100), (60, 100), (100, 100)]) + round + round
  comparison = compared(line([(0, 0)]) + round, journey)
  expect kinds(comparison) == [:shared, :doubling_back, :shared, :detour]
}

// The trip back is within README.md's limits. It's under half a lap in all, passes no turn, and
// leaves over five tolerances to the finish.
fn expect_every_marker_kept(seed: u64) {
  var rng = random.new(seed)
  track = Track.all[rng.below(3)]
  (planned, run) = (lap * (1 + rng.below(3)), lap * (1 + rng.below(3)))
  common = min(planned, run)
  into_leg = 100 + rng.below(340)
  turn = lap / 2 * rng.below(2 * common / lap) + into_leg
  back = 30 + rng.below(min(into_leg - 90, 190))

  (plan, journey) = (track.journey([planned]), track.journey([turn, turn - back, run]))
  expect_markers_kept(plan, journey, common, turn, back)
}

// Both paths run as far as `common`, and the journey goes `back` from the `turn`.
fn expect_markers_kept(plan: [Point], journey: [Point], common: Int, turn: Int, back: Int) {
  forward = compared(plan, journey)
  swapped = compared(journey, plan)
  for marker in 0..common by 10 {
    if (marker - turn).abs() <= 20 { continue }
    passed = if marker < turn { marker } else { marker + 2 * back }
    expect carries(forward, F64(marker), F64(passed), within: 5.0)
    expect carries(swapped, F64(passed), F64(marker), within: 5.0)
  }
}

test "wherever a journey goes back, each marker is carried to where it's first passed" (seed: u64) {
  expect_every_marker_kept(seed)
}

test "going back most of the way round a track isn't skipping ahead to the next lap" {
  journey = Track.circle.journey([1700, 1100, 3000])
  expect_nothing_missed(Track.circle.journey([3000]), journey)
}

// A circle only goes one way, so a trip back is never a lap, however long it is.
fn expect_laps_kept(seed: u64) {
  var rng = random.new(seed)
  planned = lap * (2 + rng.below(2))
  turn = 100 + rng.below(planned - 200)
  back = 50 + rng.below(min(turn, lap - 50) - 50)

  plan = Track.circle.journey([planned])
  journey = Track.circle.journey([turn, turn - back, planned])
  expect_markers_kept(plan, journey, planned, turn, back)
}

test "however far a journey goes back round a track, its markers stay on their laps" (seed: u64) {
  expect_laps_kept(seed)
}
