import random
import ./exhaustive { Model }
import ./paths { Paths }
import ./plane { Point }
import ./shapes { Walk, jittered, sampled, walked }

const tolerance = 1.03

fn overlap(a: Span, b: Span) -> Bool { max(a.start, b.start) < min(a.end, b.end) }

// Whether one choice is an earlier visit to some of another's ground.
fn comes_before(a: (Span, Span), b: (Span, Span)) -> Bool {
  (overlap(a.0, b.0) and a.1.end <= b.1.start) or (overlap(a.1, b.1) and a.0.end <= b.0.start)
}

fn could_stand_for(a: (Span, Span), b: (Span, Span)) -> Bool {
  overlap(a.0, b.0) and overlap(a.1, b.1) and a.0.length() >= b.0.length()
}

fn may_be_next(spans: (Span, Span), choices: [(Span, Span)]) -> Bool {
  longest = choices.map(choice => choice.0.length()).max() else return false
  close = choices.filter(choice => choice.0.length() >= longest - 2.0 * tolerance)

  // One visit can end in several ways, and only competes in the longest of them.
  is_late = close.any(choice => {
    close.all(other => comes_before(other, spans) or not could_stand_for(other, choice))
  })

  is_outdone = close.any(other => {
    lead = max((spans.0.from - other.0.from).abs(), (spans.1.from - other.1.from).abs())
    overlap(other.0, spans.0)
      and overlap(other.1, spans.1)
      and lead <= tolerance
      and other.0.length() > spans.0.length()
  })

  close.has(spans) and not is_late and not is_outdone
}

// Whether the model can take all of these in some order, and then has none left to choose from.
fn can_take(model: Model, found: [(Span, Span)], is_reversed: Bool) -> Bool {
  choices = model.choices(is_reversed)
  if found.is_empty() { return choices.is_empty() }
  found.any(spans => {
    rest = found.filter(other => other != spans)
    may_be_next(spans, choices)
      and can_take(Model { ..model, taken: model.taken + [spans] }, rest, is_reversed)
  })
}

fn expect_chosen_by_the_rules(a: [Point], b: [Point], min_length: F64) {
  (first, second) = (sampled(a, 0.7), sampled(b, 0.7))
  var model = Model { first, second, tolerance, min_length }
  var search = Search(Paths { first, second, tolerance, min_length })
  moved = take_moved(edit search)
  for direction in [Direction.same_way, :reversed] {
    found = moved.filter(it => it.direction == direction).map(it => (it.first, it.second))
    expect can_take(model, found, direction == :reversed)
    model.taken.extend(found)
  }
}

test "stretches are chosen by the rules" (a: Walk, b: Walk, c: Walk) {
  var first = walked(a + b, 2.0), second = walked(b + c + a.reversed(), 2.0)
  if each(false, true) { swap(edit first, edit second) }
  expect_chosen_by_the_rules(first, second, each(0.0, 7.0))
}

test "stretches are chosen by the rules through jitter" (a: Walk, b: Walk, c: Walk, seed: u64) {
  var rng = random.new(seed)
  first = with_jitter(walked(a + b, 2.0), edit rng)
  second = with_jitter(walked(b + c + a.reversed(), 2.0), edit rng)
  expect_chosen_by_the_rules(first, second, each(0.0, 7.0))
}

fn with_jitter(points: [Point], edit rng: random.Rng) -> List<Point> {
  sampled(points, 1.0).samples.map(point => jittered(point, 0.5, edit rng))
}
