// Draws two runners' journeys over one course, in which each fix knows how far through the race it
// is. So wherever a marker is, there's one right lap for it.

import math { tau }
import partways { Point }
import random { Rng }
import ../../core/shapes { gap, jittered }

pub const lap = 400
const road = 200

// Progress is negative on the road in, counts on from lap to lap, and starts from here on the road
// out.
pub const road_out = 1_000_000

pub type Circuit = square | circle | there_and_back

// The road in joins at the start of a lap, and the road out leaves `exit` into one.
data Layout { circuit: Circuit, has_road_in: Bool, exit: Int? }

// Returns the place that's some way round the track, and `aside` to the outside of it.
pub fn Circuit.place(self, progress: Int, aside: F64) -> Point {
  round = progress % lap
  match self {
    :square => {
      along = F64(round % 100 - 50) * (1.0 + aside / 50.0)
      turned(Point { x: along, y: -50.0 - aside }, F64(round / 100) / 4.0)
    }
    :circle => turned(Point { x: F64(lap) / tau + aside, y: 0.0 }, F64(round) / F64(lap))
    :there_and_back => Point { x: F64(min(round, lap - round)), y: aside }
  }
}

fn turned(point: Point, turns: F64) -> Point {
  (sin, cos) = ((turns * tau).sin(), (turns * tau).cos())
  Point { x: point.x * cos - point.y * sin, y: point.x * sin + point.y * cos }
}

pub data Fix { point: Point, along: F64, progress: Int, is_on_course: Bool }

// A runner runs the laps from `start` to `finish`, apart from its detours.
pub data Runner {
  start: Int,
  finish: Int,
  detours: List<Detour>,
  rng: Rng,
  jitter: F64,
  fixes: List<Fix> = [],
}

fn Runner.add(edit self, place: Point, progress: Int, is_on_course: Bool) {
  point = jittered(place, @jitter, edit @rng)
  along = @fixes.last().map(last => last.along + gap(last.point, point)) else 0.0
  @fixes.push(Fix { point, along, progress, is_on_course })
}

pub data Detour { from: Int, to: Int, depth: Int }

// A detour leaves more than half of its lap, and enough at each end to be shared. It's clear of the
// roads.
fn draw_detour(lap_start: Int, depth: Int, edit rng: Rng) -> Detour {
  loop {
    from = 52 + 4 * rng.below(75)
    to = from + 24 + 4 * rng.below(40)
    if to <= lap - 52 and [from, to].all(progress => 30 <= progress % 100 <= 70) {
      return Detour { from: lap_start + from, to: lap_start + to, depth }
    }
  }
}

// The runner joins its first lap at `start`. With no road out, it stops anywhere.
fn draw_runner(layout: Layout, start: Int, detours: [Detour], edit rng: Rng) -> Runner {
  finish = lap * (1 + rng.below(5)) + (layout.exit else (4 * rng.below(lap / 4)))
  wide = F64(rng.below(3))
  var runner = Runner {
    start,
    finish,
    detours: detours.filter(detour => detour.to < finish),
    rng: random.new(u64(rng.below(1 << 32))),
    jitter: F64(rng.below(3)),
  }

  if layout.has_road_in {
    for progress in -road..0 by 4 {
      runner.add(layout.circuit.place(0, F64(-progress)), progress, true)
    }
  }

  for progress in start..=finish by 4 {
    detour = runner.detours.first_where(other => other.from <= progress <= other.to) else {
      runner.add(layout.circuit.place(progress, wide), progress, true)
      continue
    }

    for step in 0..=detour.depth by 4 {
      aside = if progress == detour.to { detour.depth - step } else { step }
      if progress == detour.from or progress == detour.to or aside == detour.depth {
        runner.add(layout.circuit.place(progress, F64(aside)), progress, false)
      }
    }
  }

  if layout.exit is some(exit) {
    for out in 4..=road by 4 {
      runner.add(layout.circuit.place(exit, F64(out)), road_out + out, true)
    }
  }

  runner
}

pub data Race { circuit: Circuit, first: Runner, second: Runner }

pub fn draw_race(seed: u64) -> Race {
  var rng = random.new(seed)
  layout = Layout {
    circuit: Circuit.all[rng.below(3)],
    has_road_in: rng.below(2) == 0,
    exit: if rng.below(2) == 0 { 100 * rng.below(4) } else { none },
  }

  is_late = not layout.has_road_in and rng.below(2) == 0
  start = if is_late { 4 * rng.below(46) } else { 0 }

  // Only one runner misses part of each lap, so that they have more than half of it in common.
  // Their detours have different depths, since a long one that both took would be a road.
  var detours = List.filled(2, List<Detour>())
  for number in start.ceil_div(lap)..6 {
    owner = rng.below(3)
    if owner < 2 {
      detours[owner].push(draw_detour(number * lap, 28 + 60 * owner, edit rng))
    }
  }

  late = draw_runner(layout, start, detours[0], edit rng)
  other = draw_runner(layout, 0, detours[1], edit rng)
  (first, second) = if rng.below(2) == 0 { (late, other) } else { (other, late) }
  Race { circuit: layout.circuit, first, second }
}

pub fn race_paths(seed: u64) -> (List<Point>, List<Point>) {
  race = draw_race(seed)
  (race.first.fixes.map(fix => fix.point), race.second.fixes.map(fix => fix.point))
}
