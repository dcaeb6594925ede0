// Draws two journeys over one course, in which each fix knows how far through the race it is. So
// wherever a marker is, there's one right lap for it.

import math { tau }
import partways { Point, Settings }
import random { Rng }

const lap = 400
const road = 200

// Progress is negative on the road in, counts on from lap to lap, and starts from here on the road
// out.
const road_out = 1_000_000

type Track = square | circle | there_and_back

// The road in joins at the start of a lap, and the road out leaves `exit` into one.
data Course { track: Track, has_road_in: Bool, exit: Int? }

// Returns the place that's some way round the track, and `aside` to the outside of it.
fn Track.place(self, progress: Int, aside: F64) -> Point {
  round = progress % lap
  match self {
    :square => {
      along = F64(round % 100 - 50) * (1.0 + aside / 50.0)
      turned(Point { x: along, y: -50.0 - aside }, F64(round / 100) / 4.0)
    }
    :circle => turned(Point { x: F64(lap) / tau + aside, y: 0.0 }, F64(round) / F64(lap))
    :there_and_back => Point { x: F64(min(round, lap - round)), y: aside }
  }
}

fn turned(point: Point, turns: F64) -> Point {
  (sin, cos) = ((turns * tau).sin(), (turns * tau).cos())
  Point { x: point.x * cos - point.y * sin, y: point.x * sin + point.y * cos }
}

data Fix { point: Point, along: F64, progress: Int, is_on_course: Bool }
type Journey { rng: Rng, jitter: F64, fixes: List<Fix> = [] }

fn Journey.add(edit self, place: Point, progress: Int, is_on_course: Bool) {
  point = place + Point { x: @rng.float() - 0.5, y: @rng.float() - 0.5 } * (2.0 * @jitter)
  along = @fixes.last().map(last => last.along + (point - last.point).length()) else 0.0
  @fixes.push(Fix { point, along, progress, is_on_course })
}

data Detour { from: Int, to: Int, depth: Int }

// A detour leaves more than half of its lap, and enough at each end to be shared. It's clear of the
// roads.
fn draw_detour(lap_start: Int, depth: Int, edit rng: Rng) -> Detour {
  loop {
    from = 52 + 4 * rng.below(75)
    to = from + 24 + 4 * rng.below(40)
    if to <= lap - 52 and [from, to].all(progress => 30 <= progress % 100 <= 70) {
      return Detour { from: lap_start + from, to: lap_start + to, depth }
    }
  }
}

// The journey joins its first lap at `start`. With no road out, it stops anywhere.
fn draw_journey(course: Course, start: Int, detours: [Detour], edit rng: Rng) -> List<Fix> {
  finish = lap * (1 + rng.below(5)) + (course.exit else (4 * rng.below(lap / 4)))
  wide = F64(rng.below(3))
  var journey = Journey { rng: random.new(u64(rng.below(1 << 32))), jitter: F64(rng.below(3)) }
  if course.has_road_in {
    for progress in -road..0 by 4 {
      journey.add(course.track.place(0, F64(-progress)), progress, true)
    }
  }

  for progress in start..=finish by 4 {
    detour = detours.first_where(other => other.from <= progress <= other.to < finish) else {
      journey.add(course.track.place(progress, wide), progress, true)
      continue
    }

    for step in 0..=detour.depth by 4 {
      aside = if progress == detour.to { detour.depth - step } else { step }
      if progress == detour.from or progress == detour.to or aside == detour.depth {
        journey.add(course.track.place(progress, F64(aside)), progress, false)
      }
    }
  }

  if course.exit is some(exit) {
    for out in 4..=road by 4 {
      journey.add(course.track.place(exit, F64(out)), road_out + out, true)
    }
  }

  journey.fixes
}

// Returns the first marker that goes wrong, by its progress, and the progress where it lands.
fn first_wrong_marker(first: [Fix], second: [Fix]) -> (Int, Int?)? {
  settings = Settings { tolerance: 10.0, spacing: 5.0 }
  comparison = partways.compare(first.map(fix => fix.point), second.map(fix => fix.point), settings)
  common = followed(first).intersection(followed(second))
  for fix in first {
    match comparison.transfer(fix.along) {
      :carried(along) => {
        landing = second[second.partition_point(other => other.along <= along) - 1].progress
        is_at_exit = is_near_exit(first, fix.progress) or is_near_exit(second, landing)
        if (landing - fix.progress).abs() > 60 and not is_at_exit { return (fix.progress, landing) }
      }
      :displaced(_) => {
        nearby = List.filled_by(17, step => fix.progress + 4 * (step - 8))
        if nearby.all(progress => common.has(progress)) { return (fix.progress, none) }
      }
    }
  }

  none
}

// The end of each journey's last lap is also where the road out begins, so it may go with either.
fn is_near_exit(fixes: [Fix], progress: Int) -> Bool {
  exit = fixes.partition_point(fix => fix.progress < road_out)
  exit < fixes.size and fixes[exit - 1].progress - 40 <= progress <= road_out + 20
}

fn followed(fixes: [Fix]) -> Set<Int> {
  Set.of(fixes.filter(fix => fix.is_on_course).map(fix => fix.progress))
}

fn draw_race(seed: u64) -> (List<Fix>, List<Fix>) {
  var rng = random.new(seed)
  course = Course {
    track: Track.all[rng.below(3)],
    has_road_in: rng.below(2) == 0,
    exit: if rng.below(2) == 0 { 100 * rng.below(4) } else { none },
  }

  // There and back, a detour or a very late start can lose the count, as README.md says.
  is_loop = course.track != :there_and_back
  is_late = not course.has_road_in and rng.below(2) == 0
  start = if is_late {
    4 * rng.below(if is_loop { 46 } else { 41 })
  } else {
    0
  }

  // Only one journey misses part of each lap, so that they have more than half of it in common.
  // Their detours have different depths, since a long one that both took would be a road.
  var detours = List.filled(2, List<Detour>())
  for number in start.ceil_div(lap)..6 {
    owner = rng.below(3)
    if is_loop and owner < 2 {
      detours[owner].push(draw_detour(number * lap, 28 + 60 * owner, edit rng))
    }
  }

  late = draw_journey(course, start, detours[0], edit rng)
  other = draw_journey(course, 0, detours[1], edit rng)
  if rng.below(2) == 0 { (late, other) } else { (other, late) }
}

test "a marker is carried to its own lap, wherever both journeys ran that part of it" (seed: u64) {
  (first, second) = draw_race(seed)
  expect first_wrong_marker(first, second) is none
}
