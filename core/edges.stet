// Lists the pairs that one end of a run could be moved to.

import ./pairing { Pair, farthest_pairs }
import ./paths { Paths }
import ./plane { Point, distance }

// One end of a run. Its samples begin at the run's other end, and go on for as far as there's room.
pub type Edge {
  pub readonly first: [Point],
  pub readonly second: [Point],
  pub readonly paths: Paths,

  // Where the run ends now, and where it could, in the first path's order.
  pub readonly known: Pair,
  pub readonly choices: List<Pair>,
}
  claim @has(@known) and every pair in @choices { @has(pair) }

pub fn Edge.new(first: [Point], second: [Point], known: Pair, paths: Paths) -> Edge {
  require known.first < first.size, known.second < second.size
  claim result.first.size == first.size and result.second.size == second.size

  // The search starts a little before the end, so that a long run isn't paired all over again.
  from_first = backed_up(first, known.first, second[known.second], paths)
  from_second = backed_up(second, known.second, first[from_first], paths)
  from = Pair { first: from_first, second: from_second }
  found = farthest_pairs(first[from_first..], second[from_second..], paths.tolerance)
  Edge { first, second, paths, known, choices: found.map(pair => from.plus(pair)) }
}

// Goes back from a sample for as long as the path is in range of a place, but only by the slack.
pub fn backed_up(samples: [Point], from: Size, place: Point, paths: Paths) -> Size {
  require from < samples.size
  claim result <= from

  earliest = max(from - paths.slack(), 0)
  var at = from
  while at > earliest and distance(samples[at - 1], place) <= paths.tolerance { at -= 1 }
  at
}

// Whether a pair has the first path's last sample that there's room for.
pub fn Edge.ends_first(self, pair: Pair) -> Bool { pair.first == @first.size - 1 }

pub fn Edge.ends_second(self, pair: Pair) -> Bool { pair.second == @second.size - 1 }

// How many samples one path takes in by ending at a pair. It's the path that takes in more.
pub fn Edge.taken_in(self, pair: Pair) -> Int {
  max(pair.first - @known.first, pair.second - @known.second)
}

// How many samples the other path's end has to move for that, forward or back.
pub fn Edge.shift(self, pair: Pair) -> Int {
  min(pair.first - @known.first, pair.second - @known.second).abs()
}

pub spec fn Edge.has(self, pair: Pair) -> Bool {
  pair.first < @first.size and pair.second < @second.size
}
