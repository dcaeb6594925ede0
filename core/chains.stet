// Finds the chain of runs that has the most travel.
//
// A run scores a point each time that both paths move on, and pays an entry fee of about four
// tolerances. The best chain of runs that's in order on both paths is found in one sweep, as in a
// local alignment of two sequences. So an early encounter can't spoil a longer one, and a run is
// only broken where that gains more than the fee. The caller's minimum length rules runs out, and
// has no part in their scores.
//
// A run gets a rebate if it takes up the first path right where the run before left it. Otherwise
// noise could make it pay to drop a few samples where the second path turns off and comes back, and
// a marker at that junction would be displaced.
//
// Scores can't tell one lap from another, so this is only the first of choice.stet's steps.

import ./grid { Grid }
import ./pairing { Pair, stay_together }
import ./paths { Paths }
import ./runs { Run, are_in_order, reach_in_tolerances }

// A run, and the best runs before it. Chains share their tails, and those that lose are freed.
type Chain { run: Run, score: Int, earlier: Frozen<Chain>? }

// The best way to arrive at a pair, in a run that's still open.
type Cell {
  pair: Pair,
  score: Int,
  start: Pair,
  has_left_start: Bool,
  earlier: Frozen<Chain>?,
  fallback: Frozen<Fallback>? = none,
}

// An older run that gave way to a new one at that one's start, where it scored `lag` less. It can
// go on by the same way, and takes over if the new one ends short of the minimum length.
type Fallback { start: Pair, lag: Size, earlier: Frozen<Chain>?, next: Frozen<Fallback>? }

// How far a run has to go in a straight line, and what it pays.
data Terms { reach: F64, fee: Size, rebate: Size } where rebate <= fee

// Returns the runs in travel order. No sample is in two of them.
pub fn best_chain(paths: Paths) -> List<Run> {
  claim paths.may_share_all(result)

  // A run that just has the reach scores 1. A fee of all the path's steps already rules out every
  // run, so it needn't be higher.
  steps = paths.samples_in(reach_in_tolerances).ceil().to_int_clamped(1, paths.first.samples.size)

  // Dropping samples gains at most about a tolerance's worth of steps on each side of the junction.
  rebate = min(paths.slack(), steps - 1)
  sweep(paths, Terms { reach: paths.reach(), fee: steps - 1, rebate })
}

fn sweep(paths: Paths, terms: Terms) -> List<Run> {
  claim are_in_order(result)
  claim every run in result { terms.are_met(run, paths) }

  Paths { first, second, .. } = paths
  grid = Grid(second.samples, paths.tolerance)
  var best = BestChains(second.samples.size), above = List<Cell>()
  var just_ended = List<Frozen<Chain>>()
  for sample, point in first.samples {
    invariant best.nodes.size == second.samples.size + 1
    invariant best.is_sound(sample, paths, terms)
    invariant every cell in above { cell.is_sound(sample - 1, paths, terms) }
    invariant every chain in just_ended {
      is_sound_before(chain, sample, chain.run.end.second + 1, paths, terms)
    }

    var row = List<Cell>(), at = 0
    for partner in grid.near(point) {
      invariant every cell in row { cell.is_sound(sample, paths, terms) }

      pair = Pair { first: sample, second: partner }
      while at < above.size and above[at].pair.second < partner - 1 { at += 1 }
      opened = open_run(pair, best.before(partner), just_ended, terms)
      var cell = best_cell(opened, going_on(pair, above[at..], row), paths, terms)
      cell.has_left_start = cell.has_left_start or paths.is_far(cell.start, pair, terms.reach)
      row.push(cell)
    }

    // A row's runs are offered after all of its cells are known, so that none can follow another.
    just_ended = chains_ending_in(row, paths, terms)
    for chain in just_ended {
      invariant best.nodes.size == second.samples.size + 1
      invariant best.is_sound(sample + 1, paths, terms)

      best.offer(chain)
    }

    above = row
  }

  runs_of(best.before(second.samples.size))
}

// Returns the chains that can end in a row, leaving out each that scores no more than one which
// ends sooner. So their scores rise.
fn chains_ending_in(row: [Cell], paths: Paths, terms: Terms) -> List<Frozen<Chain>> {
  proved require every cell in row { cell.is_sound(row[0].pair.first, paths, terms) }
  claim every chain in result {
    row.size > 0
      and is_sound_before(chain, row[0].pair.first + 1, chain.run.end.second + 1, paths, terms)
  }

  var chains = List<Frozen<Chain>>()
  for cell in row {
    to_beat = chains.last()?.score else Int.min_value()
    if cell.score <= to_beat or not cell.has_left_start { continue }
    if cell.long_chain(paths, terms) is some(chain) and chain.score > to_beat { chains.push(chain) }
  }

  chains
}

// Ends the cell's run, or else the first of its fallbacks that has the minimum length.
fn Cell.long_chain(self, paths: Paths, terms: Terms) -> Frozen<Chain>? {
  proved require @has_left_start, @is_sound(@pair.first, paths, terms)
  claim is_sound_before(result, @pair.first + 1, @pair.second + 1, paths, terms)
  claim if result is some(chain) { chain.run.end == @pair }

  var run = Run { start: @start, end: @pair }, score = @score, earlier = @earlier, rest = @fallback
  while not paths.is_long_enough(run) {
    invariant run.end == @pair and score <= @score
    invariant paths.stay_together(run)
    invariant run.goes_far(paths.first, paths.second, terms.reach)
    invariant is_sound_before(earlier, run.start.first, run.start.second, paths, terms)
    invariant leads_to(rest, run.start, paths, terms)

    older = try rest

    // A chain that scores less than nothing is never the best.
    if older.lag > score { return none }
    proof joins_up(paths, older.start, run.start, @pair.first, @pair.second)
    (run.start, score, earlier) = (older.start, score - older.lag, older.earlier)
    rest = older.next
  }

  Frozen.of(Chain { run, score, earlier })
}

// Opens a run at `pair`. It follows the best chain so far, unless the rebate makes it better to
// follow one that ended in the row above.
fn open_run(pair: Pair, best: Frozen<Chain>?, just_ended: [Frozen<Chain>], terms: Terms) -> Cell {
  proved require 0 <= score_of(best), every chain in just_ended { chain.score <= pair.first }

  var earlier = best, score = score_of(best)
  count = just_ended.partition_point(chain => chain.run.end.second < pair.second)
  if count > 0 and just_ended[count - 1].score + terms.rebate > score {
    earlier = just_ended[count - 1]
    score = just_ended[count - 1].score + terms.rebate
  }

  Cell { pair, score: score - terms.fee, start: pair, has_left_start: false, earlier }
}

// Returns the best way to go on to `pair` from a neighbor. Those are the first two cells in
// `above`, and the last in `row` so far.
fn going_on(pair: Pair, above: [Cell], row: [Cell]) -> Cell? {
  proved require every cell in above { cell.score <= pair.first }
  claim if result is some(cell) {
    cell.pair == pair
      and ((any neighbor in above {
        cell.carries_on(neighbor, pair.second - neighbor.pair.second)
      })
        or (row.last() is some(left)
          and left.pair.second == pair.second - 1
          and cell.carries_on(left, 0)))
  }

  var best: Cell? = none, most = Int.min_value()
  for neighbor in above.first_items(2) {
    step = pair.second - neighbor.pair.second
    if 0 <= step <= 1 and neighbor.score + step > most {
      most = neighbor.score + step
      best = Cell { ..neighbor, pair, score: most }
    }
  }

  if row.last() is some(left) and left.pair.second == pair.second - 1 and left.score > most {
    best = Cell { ..left, pair }
  }

  best
}

// Chooses between a newly opened run and an older one. A tie goes to the new run, which leaves as
// much as possible to the run before, so ground that's covered twice is matched with the first
// visit.
fn best_cell(take opened: Cell, take ongoing: Cell?, paths: Paths, terms: Terms) -> Cell {
  spec row = (old opened).pair.first
  proved require opened.start == opened.pair, opened.is_sound(row, paths, terms)
  proved require if ongoing is some(cell) {
    cell.pair == opened.pair and cell.is_sound(row, paths, terms)
  }

  claim result.pair == (old opened).pair and result.is_sound(row, paths, terms)

  older = ongoing else return opened
  if older.score > opened.score { return older }
  if paths.min_length <= terms.reach { return opened }

  // A run isn't made long enough at the expense of the one before it. So if both of these follow
  // the same one, the older only passes on its own fallback.
  var fallback = Fallback {
    start: older.start,
    lag: 0,
    earlier: older.earlier,
    next: older.fallback,
  }

  if older.earlier?.run.start == opened.earlier?.run.start {
    passed = older.fallback else return opened
    proof joins_up(paths, passed.start, older.start, row, opened.pair.second)
    fallback = Fallback {
      start: passed.start,
      lag: passed.lag,
      earlier: passed.earlier,
      next: passed.next,
    }
  }

  // A lag that doesn't fit is more than any run could make up.
  fallback.lag = Size.of(fallback.lag + opened.score - older.score) else return opened
  Cell { ..opened, fallback: Frozen.of(fallback) }
}

fn score_of(chain: Frozen<Chain>?) -> Int { chain?.score else 0 }

fn runs_of(take chain: Frozen<Chain>?) -> List<Run> {
  claim result == listed(old chain)

  var runs = List<Run>(), rest = chain
  while rest is some(link) {
    invariant listed(rest) + runs.reversed() == listed(old chain)

    runs.push(link.run)
    rest = link.earlier
  }

  runs.reverse()
  runs
}

// The best chain that ends before each sample of the second path, as a Fenwick tree.
type BestChains { nodes: List<Frozen<Chain>?> }

fn BestChains.new(sample_count: Size) -> BestChains {
  BestChains { nodes: List.filled(sample_count + 1, none) }
}

// Of chains with the same score, this returns one that ends early.
fn BestChains.before(self, sample: Size) -> Frozen<Chain>? {
  require sample < @nodes.size
  claim any node in 0..=sample { node < @nodes.size and identical(result, @nodes[node]) }

  var best = 0, node = sample
  while node > 0 {
    if score_of(@nodes[node]) >= score_of(@nodes[best]) { best = node }
    node -= lowest_bit(node)
  }

  @nodes[best]
}

fn BestChains.offer(edit self, chain: Frozen<Chain>) {
  claim @nodes.size == old @nodes.size
  claim every at, held in @nodes {
    identical(held, (old @nodes)[at])
      or (at > chain.run.end.second
        and identical(held, some(chain))
        and chain.score > score_of((old @nodes)[at]))
  }

  // Each node covers the one before it, so once the chain loses, it would lose from there on.
  var node = chain.run.end.second + 1
  while node < @nodes.size and chain.score > score_of(@nodes[node]) {
    @nodes[node] = chain
    node += lowest_bit(node)
  }
}

fn lowest_bit(number: Size) -> Int {
  claim 0 <= result <= number and (number == 0 or result > 0)

  number & -number
}

// The proofs' terms for what the sweep keeps true.

spec fn Terms.are_met(self, run: Run, paths: Paths) -> Bool {
  run.is_travel(paths.first, paths.second, paths.tolerance, @reach, paths.min_length)
}

spec fn listed(chain: Frozen<Chain>?) -> [Run] {
  link = chain else return []
  listed(link.earlier) + [link.run]
}

// Whether a chain is a good answer that ends before the samples `row` and `column`.
spec fn is_sound_before(
  chain: Frozen<Chain>?,
  row: Int,
  column: Int,
  paths: Paths,
  terms: Terms,
) -> Bool {
  are_in_order(listed(chain))
    and (every run in listed(chain) { terms.are_met(run, paths) })
    and if chain is some(link) {
      link.score <= row and link.run.end.first < row and link.run.end.second < column
    }
}

spec fn BestChains.is_sound(self, row: Int, paths: Paths, terms: Terms) -> Bool {
  every column, chain in @nodes {
    score_of(chain) >= 0 and is_sound_before(chain, row, column, paths, terms)
  }
}

spec fn Cell.is_sound(self, row: Int, paths: Paths, terms: Terms) -> Bool {
  @pair.first == row
    and -terms.fee <= @score <= row + 1
    and paths.stay_together(Run { start: @start, end: @pair })
    and is_sound_before(@earlier, @start.first, @start.second, paths, terms)
    and leads_to(@fallback, @start, paths, terms)
    and if @has_left_start {
      Run { start: @start, end: @pair }.goes_far(paths.first, paths.second, terms.reach)
    }
}

spec fn Cell.carries_on(self, neighbor: Cell, step: Int) -> Bool {
  0 <= step <= 1
    and @score == neighbor.score + step
    and identical(self, Cell { ..neighbor, pair: @pair, score: @score })
}

// Whether each fallback follows a good chain, and stays within the tolerance as far as `pair`.
spec fn leads_to(fallback: Frozen<Fallback>?, pair: Pair, paths: Paths, terms: Terms) -> Bool {
  older = fallback else return true
  paths.stay_together(Run { start: older.start, end: pair })
    and is_sound_before(older.earlier, older.start.first, older.start.second, paths, terms)
    and leads_to(older.next, older.start, paths, terms)
}

// Two ways that meet at a pair make one.
proof fn joins_up(paths: Paths, start: Pair, middle: Pair, row: Int, column: Int) {
  require paths.stay_together(Run { start, end: middle })

  spec (first, second) = (paths.first.samples, paths.second.samples)
  claim if row >= middle.first
      and column >= middle.second
      and stay_together(first, second, paths.tolerance, middle, row, column) {
    stay_together(first, second, paths.tolerance, start, row, column)
  }

  decreases max(row + column + 2, 0)

  if row >= middle.first and column >= middle.second {
    joins_up(paths, start, middle, row - 1, column - 1)
    joins_up(paths, start, middle, row - 1, column)
    joins_up(paths, start, middle, row, column - 1)
  }
}
