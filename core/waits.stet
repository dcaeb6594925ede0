// Takes a wait into the run beside it, where it would otherwise pass for a detour.

import ./edges { Edge }
import ./pairing { Pair }

// To take in one path's wait, the other's end may have to move to be in range of all of it. Each
// sample that it moves costs this many of the wait's, so that jitter can't wear a run away.
const cost_of_moving = 3

// Returns where a run should end. That's where it does now, unless one path goes on alone there.
pub fn after_wait(edge: Edge) -> Pair {
  claim edge.has(result)

  // An end that uses up the first path's room beats any other, since it leaves no marker out.
  if edge.choices.last() is some(pair) and edge.ends_first(pair) and is_wait(edge, pair) {
    return pair
  }

  if edge.ends_first(edge.known) { return edge.known }
  edge.choices.filter(pair => is_wait(edge, pair)).max_by(pair => gain(edge, pair)) else edge.known
}

// Whether ending at a pair takes in more than there could be if nobody waited.
pub fn is_wait(edge: Edge, pair: Pair) -> Bool { gain(edge, pair) > edge.paths.slack() }

pub fn gain(edge: Edge, pair: Pair) -> Int {
  edge.taken_in(pair) - cost_of_moving * edge.shift(pair)
}
