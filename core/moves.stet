// Finds the ground that both paths covered, but backwards or out of order.

import ./contest { Bid, Contest }
import ./pairing { Pair, is_unbroken, pair_up }
import ./plane { distance }
import ./runs { spreads }
import ./sampling { SampledPath, Span, spans_are_no_shorter }
import ./search { Direction, Search, mirrored }
import ./starts { find_starts, starts_after }

// The pairs are in the first path's order. If the stretch is reversed, they go through the second
// path's span from its end to its start.
pub data MovedStretch { direction: Direction, first: Span, second: Span, pairs: List<Pair> }

// Returns the moved stretches in the first path's order, and uses up their samples.
pub fn take_moved(edit search: Search) -> List<MovedStretch> {
  claim search.is_like(old search)
  claim every stretch in result { stretch.is_sound(search) }
  claim accounts_for(result, old search, search)

  var moved = take_all(edit search, :same_way)
  moved.append(take_all(edit search, :reversed))
  moved.sort_by(stretch => stretch.first.start)
  moved
}

fn take_all(edit search: Search, direction: Direction) -> List<MovedStretch> {
  claim search.is_like(old search)
  claim every stretch in result { stretch.is_sound(search) }
  claim accounts_for(result, old search, search)

  search.face(direction)
  var moved = List<MovedStretch>(), contest = Contest()
  contest.enter(find_starts(search), search)
  while contest.winner(search) is some(bid) {
    // This is why no sample ends up in two stretches, or is lost.
    invariant accounts_for(moved, old search, search)
    decreases search.first.is_used.count(is_used => not is_used)

    moved.push(stretch_for(bid, search))
    search.use_up(bid.first, bid.second)
    contest.enter(starts_after(search, bid.run), search)
  }

  moved
}

fn stretch_for(bid: Bid, search: Search) -> MovedStretch {
  proved require bid.can_be_taken(search)
  claim identical(result.first, bid.first) and identical(result.second, bid.second)
  claim result.is_sound(search)

  Bid { run, first, second, .. } = bid
  proof spans_are_no_shorter(search.first.path, first.start, first.end - 1, search.min_length)
  proof spans_are_no_shorter(search.second.path, second.start, second.end - 1, search.min_length)
  rows = search.first.path.samples[..]
  walk = pair_up(rows, search.columns, search.tolerance, run.start, run.end) else never
  proof stays_between_its_ends(walk, run.start, run.end)
  pairs = walk.map(pair => Pair { ..pair, second: search.mirror(pair.second) })
  prove pairs.size == walk.size and every at, pair in pairs {
    pair.first == walk[at].first
      and pair.second == mirrored(walk[at].second, search.columns.size, search.direction)
  }

  prove are_paired(pairs, first, second, search.direction)
  MovedStretch { direction: search.direction, first, second, pairs }
}

// The claims above are written in terms of these definitions, which are never compiled.

// Whether the pairs go through both spans without skipping a sample, in that direction on the
// second.
pub spec fn are_paired(pairs: [Pair], first: Span, second: Span, direction: Direction) -> Bool {
  (earliest, latest) = (second.start, second.end - 1)
  (from, to, step) = if direction == :reversed {
    (latest, earliest, -1)
  } else {
    (earliest, latest, 1)
  }

  pairs.size > 0
    and pairs[0].first == first.start
    and pairs[0].second == from
    and pairs[pairs.size - 1].first == first.end - 1
    and pairs[pairs.size - 1].second == to
    and (every pair in pairs {
      first.has_sample(pair.first) and second.has_sample(pair.second)
    })
    and every at in 1..pairs.size {
      0 <= pairs[at].first - pairs[at - 1].first <= 1
        and (pairs[at].second == pairs[at - 1].second
          or pairs[at].second == pairs[at - 1].second + step)
    }
}

// Whether it's paired within the tolerance, and each span is as long as a shared one has to be.
pub spec fn MovedStretch.is_travel(
  self,
  first: SampledPath,
  second: SampledPath,
  tolerance: F64,
  min_length: F64,
) -> Bool {
  is_long(@first, first, tolerance, min_length)
    and is_long(@second, second, tolerance, min_length)
    and are_paired(@pairs, @first, @second, @direction)
    and every pair in @pairs {
      pair.first < first.samples.size
        and pair.second < second.samples.size
        and distance(first.samples[pair.first], second.samples[pair.second]) <= tolerance
    }
}

spec fn is_long(span: Span, path: SampledPath, tolerance: F64, min_length: F64) -> Bool {
  span.is_measured_on(path)
    and spreads(path.samples, span.start, span.end - 1, 4.0 * tolerance)
    and span.to - span.from >= min_length
}

spec fn MovedStretch.is_sound(self, search: Search) -> Bool {
  @is_travel(search.first.path, search.second.path, search.tolerance, search.min_length)
}

// Whether each sample that has been used up since `before` is in one stretch, and no other is in
// any.
spec fn accounts_for(moved: [MovedStretch], before: Search, after: Search) -> Bool {
  (every sample, is_used in after.first.is_used {
    Int(before.first.is_used.get(sample) == true) + moved.count(it => it.first.has_sample(sample))
      == Int(is_used)
  })
    and every sample, is_used in after.second.is_used {
      Int(before.second.is_used.get(sample) == true)
          + moved.count(it => it.second.has_sample(sample))
        == Int(is_used)
    }
}

proof fn stays_between_its_ends(walk: [Pair], start: Pair, end: Pair) {
  require is_unbroken(walk, start, end)
  claim every pair in walk {
    start.first <= pair.first <= end.first and start.second <= pair.second <= end.second
  }
}
