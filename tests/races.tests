// Draws two journeys over one course, in which each fix knows how far through the race it is. So
// wherever a marker is, there's one right lap for it.

import math { tau }
import partways { Point }
import random { Rng }
import ../core/shapes { gap, jittered }
import ./helpers/answers { compared }

const lap = 400
const road = 200

// Progress is negative on the road in, counts on from lap to lap, and starts from here on the road
// out.
const road_out = 1_000_000

type Track = square | circle | there_and_back

// The road in joins at the start of a lap, and the road out leaves `exit` into one.
data Course { track: Track, has_road_in: Bool, exit: Int? }

// Returns the place that's some way round the track, and `aside` to the outside of it.
fn Track.place(self, progress: Int, aside: F64) -> Point {
  round = progress % lap
  match self {
    :square => {
      along = F64(round % 100 - 50) * (1.0 + aside / 50.0)
      turned(Point { x: along, y: -50.0 - aside }, F64(round / 100) / 4.0)
    }
    :circle => turned(Point { x: F64(lap) / tau + aside, y: 0.0 }, F64(round) / F64(lap))
    :there_and_back => Point { x: F64(min(round, lap - round)), y: aside }
  }
}

fn turned(point: Point, turns: F64) -> Point {
  (sin, cos) = ((turns * tau).sin(), (turns * tau).cos())
  Point { x: point.x * cos - point.y * sin, y: point.x * sin + point.y * cos }
}

data Fix { point: Point, along: F64, progress: Int, is_on_course: Bool }

// A journey runs the laps from `start` to `finish`, apart from its detours.
type Journey {
  start: Int,
  finish: Int,
  detours: List<Detour>,
  rng: Rng,
  jitter: F64,
  fixes: List<Fix> = [],
}

fn Journey.add(edit self, place: Point, progress: Int, is_on_course: Bool) {
  point = jittered(place, @jitter, edit @rng)
  along = @fixes.last().map(last => last.along + gap(last.point, point)) else 0.0
  @fixes.push(Fix { point, along, progress, is_on_course })
}

data Detour { from: Int, to: Int, depth: Int }

// A detour leaves more than half of its lap, and enough at each end to be shared. It's clear of the
// roads.
fn draw_detour(lap_start: Int, depth: Int, edit rng: Rng) -> Detour {
  loop {
    from = 52 + 4 * rng.below(75)
    to = from + 24 + 4 * rng.below(40)
    if to <= lap - 52 and [from, to].all(progress => 30 <= progress % 100 <= 70) {
      return Detour { from: lap_start + from, to: lap_start + to, depth }
    }
  }
}

// The journey joins its first lap at `start`. With no road out, it stops anywhere.
fn draw_journey(course: Course, start: Int, detours: [Detour], edit rng: Rng) -> Journey {
  finish = lap * (1 + rng.below(5)) + (course.exit else (4 * rng.below(lap / 4)))
  wide = F64(rng.below(3))
  var journey = Journey {
    start,
    finish,
    detours: detours.filter(detour => detour.to < finish),
    rng: random.new(u64(rng.below(1 << 32))),
    jitter: F64(rng.below(3)),
  }

  if course.has_road_in {
    for progress in -road..0 by 4 {
      journey.add(course.track.place(0, F64(-progress)), progress, true)
    }
  }

  for progress in start..=finish by 4 {
    detour = journey.detours.first_where(other => other.from <= progress <= other.to) else {
      journey.add(course.track.place(progress, wide), progress, true)
      continue
    }

    for step in 0..=detour.depth by 4 {
      aside = if progress == detour.to { detour.depth - step } else { step }
      if progress == detour.from or progress == detour.to or aside == detour.depth {
        journey.add(course.track.place(progress, F64(aside)), progress, false)
      }
    }
  }

  if course.exit is some(exit) {
    for out in 4..=road by 4 {
      journey.add(course.track.place(exit, F64(out)), road_out + out, true)
    }
  }

  journey
}

data Race { track: Track, first: Journey, second: Journey }

fn draw_race(seed: u64) -> Race {
  var rng = random.new(seed)
  course = Course {
    track: Track.all[rng.below(3)],
    has_road_in: rng.below(2) == 0,
    exit: if rng.below(2) == 0 { 100 * rng.below(4) } else { none },
  }

  is_late = not course.has_road_in and rng.below(2) == 0
  start = if is_late { 4 * rng.below(46) } else { 0 }

  // Only one journey misses part of each lap, so that they have more than half of it in common.
  // Their detours have different depths, since a long one that both took would be a road.
  var detours = List.filled(2, List<Detour>())
  for number in start.ceil_div(lap)..6 {
    owner = rng.below(3)
    if owner < 2 {
      detours[owner].push(draw_detour(number * lap, 28 + 60 * owner, edit rng))
    }
  }

  late = draw_journey(course, start, detours[0], edit rng)
  other = draw_journey(course, 0, detours[1], edit rng)
  (first, second) = if rng.below(2) == 0 { (late, other) } else { (other, late) }
  Race { track: course.track, first, second }
}

pub fn race_paths(seed: u64) -> (List<Point>, List<Point>) {
  race = draw_race(seed)
  (race.first.fixes.map(fix => fix.point), race.second.fixes.map(fix => fix.point))
}

// A marker that goes wrong, by its progress, and the progress where it lands if it's carried.
data Mistake { progress: Int, landing: Int? }

fn Race.mistakes(self) -> List<Mistake> {
  (first, second) = (@first.fixes[..], @second.fixes[..])
  comparison = compared(first.map(fix => fix.point), second.map(fix => fix.point))
  common = followed(first).intersection(followed(second))
  var mistakes = List<Mistake>()
  for fix in first {
    match comparison.transfer(fix.along) {
      :carried(along) => {
        landing = second[second.partition_point(other => other.along <= along) - 1].progress
        is_at_exit = is_near_exit(first, fix.progress) or is_near_exit(second, landing)
        if (landing - fix.progress).abs() > 60 and not is_at_exit {
          mistakes.push(Mistake { progress: fix.progress, landing })
        }
      }
      :displaced(_) => if @has_to_share(common, fix.progress) {
        mistakes.push(Mistake { progress: fix.progress, landing: none })
      }
    }
  }

  mistakes
}

// Whether both journeys ran the course on each side of a place, and got well away from where
// they met. Only a turn on the way there and back can keep them from that.
fn Race.has_to_share(self, common: Set<Int>, progress: Int) -> Bool {
  if not List.filled_by(17, step => progress + 4 * (step - 8)).all(near => common.has(near)) {
    return false
  }

  var met = progress, parted = progress
  while common.has(met - 4) { met -= 4 }
  while common.has(parted + 4) { parted += 4 }
  @track != :there_and_back or met < 0 or parted >= road_out or @track.gets_away(met, parted)
}

// Whether part of the track leads far enough from where it begins to be sure of being shared. That
// takes four tolerances, and one more allows for jitter and for where the paths meet.
fn Track.gets_away(self, from: Int, to: Int) -> Bool {
  for progress in from..=to {
    if (@place(progress, 0.0) - @place(from, 0.0)).length() > 50.0 { return true }
  }

  false
}

// The end of each journey's last lap is also where the road out begins, so it may go with either.
fn is_near_exit(fixes: [Fix], progress: Int) -> Bool {
  exit = fixes.partition_point(fix => fix.progress < road_out)
  exit < fixes.size and fixes[exit - 1].progress - 40 <= progress <= road_out + 20
}

fn followed(fixes: [Fix]) -> Set<Int> {
  Set.of(fixes.filter(fix => fix.is_on_course).map(fix => fix.progress))
}

// The cases in which README.md says that the count of laps can be lost.
type Limit =
  | detour_over_the_end
  | detour_just_before_the_end
  | two_detours
  | late_start_and_detour
  | twin_detours
  | there_and_back

// Returns each limit that a race meets, with the progress from which it applies. This only looks at
// how the race was drawn, and never at the comparison.
fn Race.limits(self) -> List<(Limit, Int)> {
  var limits = List<(Limit, Int)>()
  for (journey, other) in [(@first, @second), (@second, @first)] {
    if @track == :there_and_back and journey.start > 160 { limits.push((:there_and_back, 0)) }
    for at, detour in journey.detours {
      cuts_off_a_turn = detour.from / (lap / 2) != detour.to / (lap / 2)
      is_at_the_end = @ends_laps(detour, journey) or @ends_laps(detour, other)
      if @track == :there_and_back and (cuts_off_a_turn or is_at_the_end) {
        limits.push((:there_and_back, detour.from))
      }

      if journey.detours.get(at + 1) is some(next) and miss_half_a_lap(detour, next) {
        limits.push((:two_detours, detour.from))
      }

      if other.finish - other.start < lap and detour.adds_to_late_start(other.start) {
        limits.push((:late_start_and_detour, other.start))
      }

      if other.detours.any(later => later.is_twin_of(detour)) {
        limits.push((:twin_detours, detour.from))
      }

      if @ends_laps(detour, other) and not other.has_run_before(detour.from) {
        limits.push((:detour_over_the_end, detour.from))
      }

      if @ends_laps(detour, journey) and other.detours.any(later => later.rejoins_like(detour)) {
        limits.push((:detour_just_before_the_end, detour.from))
      }
    }
  }

  limits
}

// README.md says that half a lap is judged to within a tolerance or two.
const about_half_a_lap = lap / 2 - 20

fn miss_half_a_lap(detour: Detour, next: Detour) -> Bool {
  detour.to - detour.from + min(next.to, detour.from + lap) - next.from > about_half_a_lap
}

// Whether a detour on the second lap and a late start miss half of the track between them. The
// paths' meeting takes up another two tolerances.
fn Detour.adds_to_late_start(self, start: Int) -> Bool {
  @from / lap == 1 and start + max(@to - max(@from, lap + start), 0) > about_half_a_lap - 20
}

// Whether two long detours leave the track and rejoin it at the same places, on different laps.
fn Detour.is_twin_of(self, earlier: Detour) -> Bool {
  shift = (@from - earlier.from + lap / 2) / lap * lap
  shift > 0
    and @to - @from > lap / 3
    and (@from - earlier.from - shift).abs() <= 20
    and (@to - earlier.to - shift).abs() <= 20
}

// Whether a detour takes in the end of a journey's laps, or leaves too little of them to share.
fn Race.ends_laps(self, detour: Detour, journey: Journey) -> Bool {
  detour.from < journey.finish and not @track.gets_away(detour.to, journey.finish)
}

// Whether a detour comes back to the track at about the same place as another, on a later lap.
fn Detour.rejoins_like(self, earlier: Detour) -> Bool {
  @to - earlier.to > lap / 2 and is_same_place(@to, earlier.to)
}

// Whether a journey ran all of the ground from `from` to its finish on some earlier lap.
fn Journey.has_run_before(self, from: Int) -> Bool {
  List.filled_by(from / lap, at => (at + 1) * lap).any(back => {
    from - back >= @start
      and @detours.all(detour => detour.to < from - back or detour.from > @finish - back)
  })
}

fn is_same_place(a: Int, b: Int) -> Bool { (a - b + 60).floor_mod(lap) <= 120 }

// A limit only excuses the markers from there on, and only their lap. They still have to land on
// the same part of the track.
fn Race.unexcused_mistakes(self) -> List<Mistake> {
  from = @limits().map(((_, start)) => start - 20).min() else return @mistakes()
  @mistakes().filter(mistake => {
    landing = mistake.landing else return not (from <= mistake.progress < road_out)
    not (from <= min(mistake.progress, landing) and is_same_place(mistake.progress, landing))
  })
}

test "a marker is carried to its own lap, apart from the limits that README.md lists" (seed: u64) {
  expect draw_race(seed).unexcused_mistakes() == []
}

// Nearly every race that meets a limit comes out right too, and that shouldn't be lost unnoticed.
test "the first thousand races have no mistake, even where a limit would excuse one" {
  seed = u64(each(0..1000))
  expect draw_race(seed).mistakes() == []
}

test "a lap whose detours mirror each other isn't taken for going back" {
  expect draw_race(u64(each(2304, 2362, 32461, 75980))).mistakes() == []
}

test "looking for a wait doesn't draw the road's stretch back onto another lap" {
  expect draw_race(u64(each(13802, 34311, 38619))).mistakes() == []
}

// If one of these comes right, see whether README.md can drop its limit.
test "each limit is needed by a race that meets no other before its mistake" {
  (seed, limit, first_mistake) = each(
    (1532, Limit.detour_over_the_end, Mistake { progress: 908, landing: 508 }),
    (3278, Limit.detour_just_before_the_end, Mistake { progress: 664, landing: 1068 }),
    (10291, Limit.two_detours, Mistake { progress: 768, landing: none }),
    (204_209, Limit.two_detours, Mistake { progress: 704, landing: none }),
    (662_589, Limit.late_start_and_detour, Mistake { progress: 324, landing: none }),
    (519_641, Limit.twin_detours, Mistake { progress: 1072, landing: none }),
    (19324, Limit.there_and_back, Mistake { progress: 464, landing: 864 }),
  )

  race = draw_race(u64(seed))
  expect race.limits().all(((met, from)) => met == limit or from > first_mistake.progress)
  expect race.mistakes().first() == first_mistake
  expect race.unexcused_mistakes() == []
}
