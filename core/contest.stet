// Decides which run to take next, where several want the same samples. That's the longest, unless
// an earlier visit is within two tolerances of it.
//
// Each group of starts bids its longest run. Taking one run can only shorten the others, so a bid
// isn't made again until it could win.

import ./pairing { Pair, stay_together }
import ./runs { Run, reach_in_tolerances }
import ./sampling { Span }
import ./search { Search }

// A run, with its span of each path.
pub data Bid { group: Size, run: Run, first: Span, second: Span }

data Group { starts: List<Pair>, bid: Bid? }

pub type Contest {
  groups: List<Group> = [],
  queue: Heap<Bid> = Heap(),
  on_first: Index = Index {},
  on_second: Index = Index {},

  // The longest bid, and then each one that beat the one before. The next round goes on from here,
  // since a row of equal parts would otherwise be gone through again for each of them.
  leaders: List<Bid> = [],
}
  claim every bid in @queue.items() { bid.group < @groups.size }
  claim every bid in @leaders { bid.group < @groups.size }
  claim @on_first.is_below(@groups.size) and @on_second.is_below(@groups.size)

pub fn Contest.new() -> Contest { Contest {} }

pub fn Contest.enter(edit self, take groups: List<List<Pair>>, search: Search) {
  proved require @is_sound(search)
  claim @is_sound(search)

  for starts in take groups {
    @groups.push(Group { starts, bid: none })
    if @make_bid(@groups.size - 1, search) is some(bid) { @queue.push(bid, is_longer) }
  }
}

// Returns the run to take next, or none if there's none left.
pub fn Contest.winner(edit self, search: Search) -> Bid? {
  proved require @is_sound(search)
  claim @is_sound(search)
  claim if result is some(bid) { bid.can_be_taken(search) }

  longest = try @longest(search)
  if @leaders.first() != longest { @leaders.clear() }

  var leader = longest
  while @leaders.pop() is some(last) {
    if @current_bid(last.group, search) is some(bid) and bid == last {
      leader = bid
      break
    }
  }

  // Rounding can make a difference of just two tolerances a hair more.
  least = longest.first.length() - 2.000001 * search.tolerance

  // Visits that overlap in part can beat each other in a circle, so none leads twice in a round.
  var beaten = Set<Size>()
  for _ in 0..@groups.size {
    @leaders.push(leader)
    rivals = @rivals(leader, least, search).filter(rival => not beaten.has(rival.group))
    earliest = rivals.min_by(rival => rival.first.start + rival.second.start) else break
    beaten.add(leader.group)
    leader = earliest
  }

  leader
}

fn Contest.longest(edit self, search: Search) -> Bid? {
  proved require @is_sound(search)
  claim @is_sound(search) and @groups.size == old @groups.size
  claim if result is some(bid) { bid.group < @groups.size and bid.can_be_taken(search) }

  var longest: Bid? = none, checked = List<Bid>()
  while @queue.pop(is_longer) is some(queued) {
    if longest is some(best) and is_longer(best, queued) {
      checked.push(queued)
      break
    }

    bid = @current_bid(queued.group, search) else continue
    checked.push(bid)
    if not (longest is some(best) and is_longer(best, bid)) { longest = bid }
  }

  for bid in checked { @queue.push(bid, is_longer) }
  longest
}

// Returns the bids that beat the leader, and are no shorter than `least`.
fn Contest.rivals(edit self, leader: Bid, least: F64, search: Search) -> List<Bid> {
  proved require @is_sound(search)
  claim @is_sound(search) and @groups.size == old @groups.size
  claim every bid in result { bid.group < @groups.size and bid.can_be_taken(search) }

  var groups = @on_first.around(leader.first) + @on_second.around(leader.second)
  groups.sort()
  groups.dedup()

  var rivals = List<Bid>()
  for group in groups {
    if not (@groups[group].bid is some(known) and known.first.length() >= least) { continue }
    bid = @current_bid(group, search) else continue
    if bid.first.length() >= least and beats(bid, leader, search.tolerance) { rivals.push(bid) }
  }

  rivals
}

// Returns a group's bid, after making it again if any of its samples have been used.
fn Contest.current_bid(edit self, group: Size, search: Search) -> Bid? {
  proved require @is_sound(search), group < @groups.size
  claim @is_sound(search) and @groups.size == old @groups.size
  claim if result is some(bid) { bid.group < @groups.size and bid.can_be_taken(search) }

  bid = try @groups[group].bid
  if search.first.has(bid.first) and search.second.has(bid.second) { return bid }
  @make_bid(group, search)
}

fn Contest.make_bid(edit self, group: Size, search: Search) -> Bid? {
  proved require @is_sound(search), group < @groups.size
  claim @is_sound(search) and @groups.size == old @groups.size
  claim if result is some(bid) { bid.group < @groups.size and bid.can_be_taken(search) }

  @groups[group].bid = none
  run = try search.longest_from(@groups[group].starts)
  (first, second) = search.spans(run)
  bid = Bid { group, run, first, second }
  @groups[group].bid = bid
  @on_first.add(first, group)
  @on_second.add(second, group)
  bid
}

// Every tie is settled, so that the longest stays the same from one round to the next.
fn is_longer(bid: Bid, other: Bid) -> Bool {
  (length, others) = (bid.first.length(), other.first.length())
  if length != others { return length > others }
  (bid.first.start, bid.group) < (other.first.start, other.group)
}

// Whether two bids compete, and this one is the earlier on the path that came more than once.
fn beats(bid: Bid, other: Bid, tolerance: F64) -> Bool {
  first_lead = other.first.from - bid.first.from
  second_lead = other.second.from - bid.second.from
  match (overlap(bid.first, other.first), overlap(bid.second, other.second)) {
    (false, false) => false
    (false, true) => first_lead > 0.0
    (true, false) => second_lead > 0.0

    // These are either laps apart, or one visit with slightly different ends.
    (true, true) => {
      is_one_visit = max(first_lead.abs(), second_lead.abs()) <= reach_in_tolerances * tolerance
      if is_one_visit { is_longer(bid, other) } else { first_lead + second_lead > 0.0 }
    }
  }
}

fn overlap(a: Span, b: Span) -> Bool { a.start < b.end and b.start < a.end }

// The groups that have bid for each block of a path's samples.
data Index { blocks: Map<Int, List<Size>> = Map() }

const block_size = 64

fn Index.add(edit self, span: Span, group: Size) {
  for block in span.start / block_size..span.end.ceil_div(block_size) {
    @blocks.get_or_insert(block, []).push(group)
  }
}

// Returns the groups that may have bid for some of a span, with repeats.
fn Index.around(self, span: Span) -> List<Size> {
  var groups = List<Size>()
  for block in span.start / block_size..span.end.ceil_div(block_size) {
    if @blocks.get(block) is some(found) { groups.extend(found) }
  }

  groups
}

// The claims above are written in terms of these definitions, which are never compiled.

pub spec fn Contest.is_sound(self, search: Search) -> Bool {
  every at, group in @groups {
    if group.bid is some(bid) { bid.group == at and bid.is_sound(search) }
  }
}

// What stays true of a bid when samples are used up.
spec fn Bid.is_sound(self, search: Search) -> Bool {
  Run { start, end } = @run
  search.outlasts_a_crossing(@run)
    and identical((@first, @second), search.spans(@run))
    and stay_together(
      search.first.path.samples, search.columns, search.tolerance, start, end.first, end.second,
    )
}

pub spec fn Bid.can_be_taken(self, search: Search) -> Bool {
  @is_sound(search) and search.first.has(@first) and search.second.has(@second)
}

spec fn Index.is_below(self, count: Int) -> Bool {
  every _, groups in @blocks {
    every group in groups { group < count }
  }
}
