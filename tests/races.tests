// Checks that markers keep to their laps in drawn races.

import ./helpers/answers { compared }
import ./helpers/racing { Circuit, Detour, Fix, Race, Runner, draw_race, lap, road_out }

// A marker that goes wrong, by its progress, and the progress where it lands if it's carried.
data Mistake { progress: Int, landing: Int? }

fn Race.mistakes(self) -> List<Mistake> {
  (first, second) = (@first.fixes[..], @second.fixes[..])
  comparison = compared(first.map(fix => fix.point), second.map(fix => fix.point))
  common = followed(first).intersection(followed(second))
  var mistakes = List<Mistake>()
  for fix in first {
    match comparison.transfer(fix.along) {
      :carried(along) => {
        landing = second[second.partition_point(other => other.along <= along) - 1].progress
        is_at_exit = is_near_exit(first, fix.progress) or is_near_exit(second, landing)
        if (landing - fix.progress).abs() > 60 and not is_at_exit {
          mistakes.push(Mistake { progress: fix.progress, landing })
        }
      }
      :displaced(_) => if @has_to_share(common, fix.progress) {
        mistakes.push(Mistake { progress: fix.progress, landing: none })
      }
    }
  }

  mistakes
}

// Whether both runners ran the course on each side of a place, and got well away from where
// they met. Only a turn on the way there and back can keep them from that.
fn Race.has_to_share(self, common: Set<Int>, progress: Int) -> Bool {
  if not List.filled_by(17, step => progress + 4 * (step - 8)).all(near => common.has(near)) {
    return false
  }

  var met = progress, parted = progress
  while common.has(met - 4) { met -= 4 }
  while common.has(parted + 4) { parted += 4 }
  @circuit != :there_and_back or met < 0 or parted >= road_out or @circuit.gets_away(met, parted)
}

// Whether part of the track leads far enough from where it begins to be sure of being shared. That
// takes four tolerances, and one more allows for jitter and for where the paths meet.
fn Circuit.gets_away(self, from: Int, to: Int) -> Bool {
  for progress in from..=to {
    if (@place(progress, 0.0) - @place(from, 0.0)).length() > 50.0 { return true }
  }

  false
}

// The end of each runner's last lap is also where the road out begins, so it may go with either.
fn is_near_exit(fixes: [Fix], progress: Int) -> Bool {
  exit = fixes.partition_point(fix => fix.progress < road_out)
  exit < fixes.size and fixes[exit - 1].progress - 40 <= progress <= road_out + 20
}

fn followed(fixes: [Fix]) -> Set<Int> {
  Set.of(fixes.filter(fix => fix.is_on_course).map(fix => fix.progress))
}

// The cases in which README.md says that the count of laps can be lost.
type Limit =
  | detour_over_the_end
  | detour_just_before_the_end
  | two_detours
  | late_start_and_detour
  | twin_detours
  | there_and_back

// Returns each limit that a race meets, with the progress from which it applies. This only looks at
// how the race was drawn, and never at the comparison.
fn Race.limits(self) -> List<(Limit, Int)> {
  var limits = List<(Limit, Int)>()
  for (runner, other) in [(@first, @second), (@second, @first)] {
    if @circuit == :there_and_back and runner.start > 160 { limits.push((:there_and_back, 0)) }
    for at, detour in runner.detours {
      cuts_off_a_turn = detour.from / (lap / 2) != detour.to / (lap / 2)
      is_at_the_end = @ends_laps(detour, runner) or @ends_laps(detour, other)
      if @circuit == :there_and_back and (cuts_off_a_turn or is_at_the_end) {
        limits.push((:there_and_back, detour.from))
      }

      if runner.detours.get(at + 1) is some(next) and miss_half_a_lap(detour, next) {
        limits.push((:two_detours, detour.from))
      }

      if other.finish - other.start < lap and detour.adds_to_late_start(other.start) {
        limits.push((:late_start_and_detour, other.start))
      }

      if other.detours.any(later => later.is_twin_of(detour)) {
        limits.push((:twin_detours, detour.from))
      }

      if @ends_laps(detour, other) and not other.has_run_before(detour.from) {
        limits.push((:detour_over_the_end, detour.from))
      }

      if @ends_laps(detour, runner) and other.detours.any(later => later.rejoins_like(detour)) {
        limits.push((:detour_just_before_the_end, detour.from))
      }
    }
  }

  limits
}

// README.md says that half a lap is judged to within a tolerance or two.
const about_half_a_lap = lap / 2 - 20

fn miss_half_a_lap(detour: Detour, next: Detour) -> Bool {
  detour.to - detour.from + min(next.to, detour.from + lap) - next.from > about_half_a_lap
}

// Whether a detour on the second lap and a late start miss half of the track between them. The
// paths' meeting takes up another two tolerances.
fn Detour.adds_to_late_start(self, start: Int) -> Bool {
  @from / lap == 1 and start + max(@to - max(@from, lap + start), 0) > about_half_a_lap - 20
}

// Whether two long detours leave the track and rejoin it at the same places, on different laps.
fn Detour.is_twin_of(self, earlier: Detour) -> Bool {
  shift = (@from - earlier.from + lap / 2) / lap * lap
  shift > 0
    and @to - @from > lap / 3
    and (@from - earlier.from - shift).abs() <= 20
    and (@to - earlier.to - shift).abs() <= 20
}

// Whether a detour takes in the end of a runner's laps, or leaves too little of them to share.
fn Race.ends_laps(self, detour: Detour, runner: Runner) -> Bool {
  detour.from < runner.finish and not @circuit.gets_away(detour.to, runner.finish)
}

// Whether a detour comes back to the track at about the same place as another, on a later lap.
fn Detour.rejoins_like(self, earlier: Detour) -> Bool {
  @to - earlier.to > lap / 2 and is_same_place(@to, earlier.to)
}

// Whether a runner ran all of the ground from `from` to its finish on some earlier lap.
fn Runner.has_run_before(self, from: Int) -> Bool {
  List.filled_by(from / lap, at => (at + 1) * lap).any(back => {
    from - back >= @start
      and @detours.all(detour => detour.to < from - back or detour.from > @finish - back)
  })
}

fn is_same_place(a: Int, b: Int) -> Bool { (a - b + 60).floor_mod(lap) <= 120 }

// A limit only excuses the markers from there on, and only their lap. They still have to land on
// the same part of the track.
fn Race.unexcused_mistakes(self) -> List<Mistake> {
  from = @limits().map(((_, start)) => start - 20).min() else return @mistakes()
  @mistakes().filter(mistake => {
    landing = mistake.landing else return not (from <= mistake.progress < road_out)
    not (from <= min(mistake.progress, landing) and is_same_place(mistake.progress, landing))
  })
}

test "a marker is carried to its own lap, apart from the limits that README.md lists" (seed: u64) {
  expect draw_race(seed).unexcused_mistakes() == []
}

// Nearly every race that meets a limit comes out right too, and that shouldn't be lost unnoticed.
test "the first thousand races have no mistake, even where a limit would excuse one" {
  seed = u64(each(0..1000))
  expect draw_race(seed).mistakes() == []
}

test "a lap whose detours mirror each other isn't taken for going back" {
  expect draw_race(u64(each(2304, 2362, 32461, 75980))).mistakes() == []
}

test "looking for a wait doesn't draw the road's stretch back onto another lap" {
  expect draw_race(u64(each(13802, 34311, 38619))).mistakes() == []
}

// If one of these comes right, see whether README.md can drop its limit.
test "each limit is needed by a race that meets no other before its mistake" {
  (seed, limit, first_mistake) = each(
    (1532, Limit.detour_over_the_end, Mistake { progress: 908, landing: 508 }),
    (3278, Limit.detour_just_before_the_end, Mistake { progress: 664, landing: 1068 }),
    (10291, Limit.two_detours, Mistake { progress: 768, landing: none }),
    (204_209, Limit.two_detours, Mistake { progress: 704, landing: none }),
    (662_589, Limit.late_start_and_detour, Mistake { progress: 324, landing: none }),
    (519_641, Limit.twin_detours, Mistake { progress: 1072, landing: none }),
    (19324, Limit.there_and_back, Mistake { progress: 464, landing: 864 }),
  )

  race = draw_race(u64(seed))
  expect race.limits().all(((met, from)) => met == limit or from > first_mistake.progress)
  expect race.mistakes().first() == first_mistake
  expect race.unexcused_mistakes() == []
}
