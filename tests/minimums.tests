// Checks that `min_shared_length` only rules stretches out.

import partways { Comparison, Point, Stretch }
import random
import ../core/shapes { Walk, line, on_axis, walked }
import ./helpers/answers { carries, compared, expect_rough_answer, fine }
import ./helpers/racing { race_paths }
import ./helpers/tracks { square }

const out_of_order = line([(400, 0), (550, 0), (550, 50), (0, 50), (0, 0), (110, 0)])
  + line([(110, -30), (200, -30), (200, 0), (310, 0), (310, -80)])

test "two stretches that are long enough beat one that's longer than either" {
  comparison = compared(on_axis([0, 600]), out_of_order, each(0.0, 100.0), settings: fine)
  expect carries(comparison, 50.0, 850.0, within: 0.5)
  expect carries(comparison, 250.0, 1110.0, within: 0.5)
  expect comparison.transfer(450.0) is :displaced(_)
}

test "the longer one is shared once those two are ruled out" {
  comparison = compared(on_axis([0, 600]), out_of_order, 120.0, settings: fine)
  expect carries(comparison, 450.0, 50.0, within: 0.5)
  expect comparison.transfer(each(50.0, 250.0)) is :displaced(_)
}

test "the stretch between two trips back is shared if it's long enough" {
  journey = on_axis([0, 304, 276, 481, 348, 1000])
  expect_rough_answer(
    compared(on_axis([0, 1000]), journey, each(0.0, 150.0)),
    [:shared, :doubling_back, :shared, :doubling_back, :shared],
    [(280, 280), (320, 376), (430, 486), (900, 1222)],
  )
}

test "ruling out the start of the first lap doesn't move the rest to the second" {
  aside = line([(100, 70), (160, 70), (160, 160), (70, 160), (70, 100)])
  second = square(0, 1) + aside + square(3, 16)
  comparison = compared(square(0, 12), second, each(0.0, 200.0))
  expect carries(comparison, 350.0, 590.0, within: 5.0)
  expect carries(comparison, 1150.0, 1390.0, within: 5.0)
}

fn shared(comparison: Comparison) -> List<Stretch> {
  comparison.stretches.filter(stretch => stretch.kind == :shared)
}

// Sets the highest minimum that every shared stretch exceeds by two tolerances.
fn expect_no_change(first: [Point], second: [Point]) {
  free = compared(first, second)
  lengths = shared(free).map(stretch => min(stretch.first.length(), stretch.second.length()))
  minimum = max((lengths.min() else 100.0) - 20.0, 0.0)
  expect compared(first, second, minimum).stretches == free.stretches
}

test "a minimum that rules nothing out changes nothing, on any streets" (
  a: Walk,
  b: Walk,
  c: Walk,
) {
  expect_no_change(walked(a + b + c, 80.0), walked(c + a + b + a, 80.0))
}

test "a minimum that rules nothing out changes nothing, on laps" (seed: u64) {
  (first, second) = race_paths(seed)
  expect_no_change(first, second)
}

// The races are fixed, since about one in 4,000 goes wrong at one of README.md's limits on laps.
test "a minimum that rules out parts of laps leaves the other parts on their laps" {
  (first, second) = race_paths(u64(each(0..500)))
  free = shared(compared(first, second))
  for minimum in [100.0, 200.0] {
    comparison = compared(first, second, minimum)
    for stretch in free {
      if min(stretch.first.length(), stretch.second.length()) < minimum + 20.0 { continue }
      middle = (stretch.first.from + stretch.first.to) / 2.0
      place = (stretch.second.from + stretch.second.to) / 2.0
      expect carries(comparison, middle, place, within: 100.0)
    }
  }
}

// The journey goes back a few times, and then leaves the plan and crosses it at a shallow angle.
test "a minimum that rules out a crossing leaves the other stretches" (seed: u64) {
  var rng = random.new(seed), turns: List<F64> = [0.0], farthest = 0
  for _ in 0..1 + rng.below(4) {
    farthest += 180 + rng.below(120)
    turns.extend([F64(farthest), F64(farthest - 30 - rng.below(120))])
  }

  var first = on_axis([0, 3000])
  var second = on_axis(turns) + line([(1500, 0), (1500, 50), (2000, -50)])
  if rng.below(2) == 0 { swap(edit first, edit second) }

  free = shared(compared(first, second))
  found = shared(compared(first, second, 150.0))
  expect found.size == free.size - 1
  for at, stretch in found {
    for (span, expected) in [(stretch.first, free[at].first), (stretch.second, free[at].second)] {
      expect span.from.is_near(expected.from, 20.0) and span.to.is_near(expected.to, 20.0)
    }
  }
}

// A part of the x axis.
data Piece { from: F64, length: F64 }

// Runs each piece in turn, and keeps well away from the axis in between.
fn tour(pieces: [Piece]) -> List<Point> {
  pieces.flat_map(piece => {
    (from, to) = (piece.from, piece.from + piece.length)
    line([(from, 30), (from, 0), (to, 0), (to, 30)])
  })
}

// The most travel that's in order and long enough, found by trying it with and without each piece.
fn most_travel(pieces: [Piece], from: F64, minimum: F64) -> F64 {
  piece = pieces.first() else return 0.0
  without = most_travel(pieces[1..], from, minimum)
  if piece.from < from or piece.length < minimum { return without }
  max(without, piece.length + most_travel(pieces[1..], piece.from + piece.length, minimum))
}

// Lengths are multiples of 30, so neither a stretch's ends nor its fee can tip the choice.
fn draw_pieces(edit rng: random.Rng, apart: Int) -> List<Piece> {
  var pieces = List.filled_by(5, at => {
    Piece { from: F64(10 + apart * at), length: F64(30 * (1 + rng.below(5))) }
  })

  rng.shuffle(edit pieces)
  pieces
}

fn shared_travel(pieces: [Piece], minimum: F64, is_swapped: Bool) -> F64 {
  var first = on_axis([0, 900]), second = tour(pieces)
  if is_swapped { swap(edit first, edit second) }
  shared(compared(first, second, minimum, settings: fine)).sum(stretch => stretch.first.length())
}

test "of the pieces that are long enough, the most travel that's in order is shared" (seed: u64) {
  var rng = random.new(seed)
  pieces = draw_pieces(edit rng, 170)
  minimum = F64(20 + 30 * rng.below(4))
  found = shared_travel(pieces, minimum, each(false, true))
  expect found.is_near(most_travel(pieces, 0.0, minimum), 14.0)
}
