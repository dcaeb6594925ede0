// Finds the ground that both paths covered, but backwards or out of order.

import ./contest { Contest }
import ./pairing { Pair, pair_up }
import ./sampling { Span }
import ./search { Direction, Search }
import ./starts { find_starts, starts_after }

// The pairs are in the first path's order. If the stretch is reversed, they go through the second
// path's span from its end to its start.
pub data MovedStretch { direction: Direction, first: Span, second: Span, pairs: List<Pair> }

// Returns the moved stretches in the first path's order, and uses up their samples.
pub fn take_moved(edit search: Search) -> List<MovedStretch> {
  var moved = take_all(edit search, :same_way)
  moved.append(take_all(edit search, :reversed))
  moved.sort_by(stretch => stretch.first.start)
  moved
}

fn take_all(edit search: Search, direction: Direction) -> List<MovedStretch> {
  search.face(direction)
  var moved = List<MovedStretch>(), contest = Contest()
  contest.enter(find_starts(search), search)
  while contest.winner(search) is some(bid) {
    walk = pair_up(
      search.first.path.samples, search.columns, search.tolerance, bid.run.start, bid.run.end,
    ) else never
    pairs = walk.map(pair => Pair { ..pair, second: search.flip(pair.second) })
    moved.push(MovedStretch { direction, first: bid.first, second: bid.second, pairs })
    search.use_up(bid.first, bid.second)
    contest.enter(starts_after(search, bid.run), search)
  }

  moved
}
