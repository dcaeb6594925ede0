// Compares noisy recordings of journeys whose story is known, as a user of the package would.

import partways { Kind, Point, Settings }
import random
import ../core/shapes { jittered }
import ./helpers/answers { kinds }

const settings = Settings { tolerance: 10.0, spacing: 3.0 }

type Event = detour | shortcut | backtrack | wrong_turn | crossing | long_wait
type Events = List<Event> where it.size <= 5

// Each event happens on a block that runs from (0, 0) to (400, 0).
const block_length = 400.0

// The noise adds about a third to a recording's length, so the shortcut has to save more than that.
fn planned_corners(event: Event) -> List<(F64, F64)> {
  if event == :shortcut { [(100, 0), (200, 200), (300, 0)] } else { [] }
}

fn actual_corners(event: Event) -> List<(F64, F64)> {
  match event {
    :detour => [(100, 0), (120, 70), (280, 70), (300, 0)]
    :shortcut => []
    :backtrack => [(260, 0), (180, 0)]
    :wrong_turn => [(200, 0), (220, 90), (200, 0)]
    :crossing => [(100, 0), (100, 60), (180, 60), (220, -60), (300, -60), (300, 0)]
    :long_wait => List.filled_by(200, at => (200.0 + F64(at % 2), 0.0))
  }
}

table expected_kind(event: Event) -> Kind? {
  :detour or :crossing      => :detour
  :shortcut                 => :shortcut
  :backtrack or :wrong_turn => :doubling_back
  :long_wait                => none
}

fn route(events: [Event], corners_of: fn(Event) -> List<(F64, F64)>) -> List<Point> {
  var points: List<Point> = [Point { x: 0.0, y: 0.0 }]
  for block, event in events {
    for (x, y) in corners_of(event) + [(block_length, 0.0)] {
      points.push(Point { x: F64(block) * block_length + x, y })
    }
  }

  points
}

// Takes a fix every 4 units or so, each of which is off by up to `error` along both axes.
fn record(points: [Point], error: F64, edit rng: random.Rng) -> List<Point> {
  var fixes: List<Point> = [points[0]]
  for at in 1..points.size {
    count = ((points[at] - points[at - 1]).length() / 4.0).ceil().to_int() else panic("it's finite")
    for fix in 1..=count {
      place = points[at - 1].mix(points[at], F64(fix) / F64(count))
      fixes.push(jittered(place, error, edit rng))
    }
  }

  fixes
}

fn expect_story(events: [Event], first_error: F64, second_error: F64, seed: u64) {
  var rng = random.new(seed)
  first = record(route(events, planned_corners), first_error, edit rng)
  second = record(route(events, actual_corners), second_error, edit rng)
  comparison = partways.compare(first, second, settings)
  found = kinds(comparison).filter(kind => kind != :shared)
  expect found == events.filter_map(expected_kind)

  // These journeys only double back on a road that they go on to finish, so no marker is displaced.
  for stretch in comparison.stretches {
    if stretch.kind == :doubling_back { expect stretch.first.sample_count() == 0 }
  }
}

test "each event is recognized through the noise" (events: Events, seed: u64) {
  expect_story(events, each(0.0, 3.0), each(0.0, 3.0), seed)
}

test "a stray fix just after the start doesn't make a tiny detour" {
  expect_story([:backtrack, :detour, :shortcut, :detour], 0.0, 3.0, u64.max_value())
}

test "a noisy first path keeps the junction where the second took a wrong turn" {
  expect_story([:shortcut, :wrong_turn], 3.0, 0.0, 4)
}

test "going back along a noisy road isn't taken for a lap that's left over" {
  expect_story([:backtrack, :detour, :backtrack], 3.0, 3.0, 0)
}

test "jitter is part of a path's length, so it can turn a slight shortcut into a detour" {
  var rng = random.new(3)
  first = route([:shortcut], _ => [(100, 0), (200, 50), (300, 0)])
  straight = route([:shortcut], actual_corners)
  expect partways.compare(first, straight, settings).stretches[1].kind == :shortcut

  parted = partways.compare(first, record(straight, 3.0, edit rng), settings).stretches[1]
  expect parted.kind == :detour and parted.extra_length() > 0.0
}
