// A slow model of moved stretches, which tries every start and every end.

import ./plane { distance }
import ./sampling { SampledPath, Span }

pub data Model {
  first: SampledPath,
  second: SampledPath,
  tolerance: F64,
  min_length: F64,
  taken: List<(Span, Span)> = [],
}

// Returns the spans of each moved stretch that could be taken now, and can't go on at either end.
pub fn Model.choices(self, is_reversed: Bool) -> List<(Span, Span)> {
  step = if is_reversed { -1 } else { 1 }
  moves = [(1, 0), (0, step), (1, step)]
  open = @open_pairs()
  var choices = List<(Span, Span)>()
  for (a, b) in open {
    if moves.any(((down, across)) => open.has((a - down, b - across))) { continue }
    var seen = Set.of([(a, b)]), waiting: List<(Int, Int)> = [(a, b)]
    while waiting.pop() is some((c, d)) {
      onward = moves.map(((down, across)) => (c + down, d + across)).filter(pair => open.has(pair))
      for pair in onward {
        if seen.add(pair) { waiting.push(pair) }
      }

      if not onward.is_empty() { continue }
      spans = (@first.span(a, c + 1), @second.span(min(b, d), max(b, d) + 1))
      if @is_long(@first, spans.0) and @is_long(@second, spans.1) { choices.push(spans) }
    }
  }

  choices
}

fn Model.open_pairs(self) -> Set<(Int, Int)> {
  var open = Set<(Int, Int)>()
  for a, here in @first.samples {
    for b, there in @second.samples {
      if distance(here, there) <= @tolerance
          and not @taken.any(spans => spans.0.has_sample(a) or spans.1.has_sample(b)) {
        open.add((a, b))
      }
    }
  }

  open
}

fn Model.is_long(self, path: SampledPath, span: Span) -> Bool {
  points = path.samples[span.start..span.end]
  path.distance_of(span.end - 1) - path.distance_of(span.start) >= @min_length
    and points.any(a => points.any(b => distance(a, b) >= 4.0 * @tolerance))
}
