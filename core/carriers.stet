// Carries markers across a shared or moved stretch, from either path to the other.

import ./arrivals { are_rising, arrivals_in, carry, landing }
import ./pairing { Pair }
import ./sampling { SampledPath, Span }
import ./search { Direction }
import ./stretches { Stretch }

// A stretch as its markers see it. Their own path is taken as the first, and its span is turned
// round if the stretch is reversed. That makes it like any shared stretch.
pub type Carrier {
  pub readonly stretch: Stretch,
  pub readonly direction: Direction,
  arrivals: List<F64>,
}
  claim @arrivals.size == @stretch.first.sample_count() and are_rising(@arrivals, @stretch)

// Each pair has a sample of `from` and then one of `onto`. They're in the order of `onto`.
pub fn Carrier.new(
  from: Span,
  from_path: SampledPath,
  onto: Span,
  onto_path: SampledPath,
  pairs: [Pair],
  direction: Direction,
) -> Carrier {
  proved require from.is_measured_on(from_path), onto.is_measured_on(onto_path)
  proved require go_through(pairs, from, onto, direction)
  claim identical(result.stretch.first, from) and identical(result.stretch.second, onto)

  turned_pairs = pairs.map(pair => Pair { ..pair, first: turned(pair.first, from, direction) })
  stretch = Stretch { kind: :shared, first: from, second: onto, pairs: turned_pairs }
  points = List.filled_by(from.sample_count(), step => {
    from_path.samples[turned(from.start + step, from, direction)]
  })

  arrivals = arrivals_in(stretch, points, onto_path)
  Carrier { stretch, direction, arrivals }
}

// Carries a marker that's `lead` past one of its path's samples.
pub fn Carrier.place(self, sample: Size, lead: F64) -> F64 {
  proved require @stretch.first.has_sample(sample), not lead.is_nan()
  claim @stretch.second.from <= result <= @stretch.second.to
  claim identical(result, @landing(sample, lead))

  turned_sample = turned(sample, @stretch.first, @direction)
  turned_lead = if @direction == :reversed { -lead } else { lead }
  carry(@stretch, @arrivals, turned_sample, turned_lead)
}

fn turned(sample: Size, span: Span, direction: Direction) -> Size {
  require span.has_sample(sample)

  if direction == :reversed { span.start + (span.end - 1 - sample) } else { sample }
}

// What `place` returns, for use in claims.
pub spec fn Carrier.landing(self, sample: Int, lead: F64) -> F64 {
  if @direction == :reversed {
    landing(@stretch, @arrivals, @stretch.first.end - 1 - sample, -lead)
  } else {
    landing(@stretch, @arrivals, sample - @stretch.first.start, lead)
  }
}

// Whether the pairs skip no sample, as they go forward through `onto` and either way through
// `from`.
spec fn go_through(pairs: [Pair], from: Span, onto: Span, direction: Direction) -> Bool {
  (earliest, latest) = (from.start, from.end - 1)
  (start, end, step) = if direction == :reversed {
    (latest, earliest, -1)
  } else {
    (earliest, latest, 1)
  }

  pairs.size > 0
    and pairs[0].first == start
    and pairs[0].second == onto.start
    and pairs[pairs.size - 1].first == end
    and pairs[pairs.size - 1].second == onto.end - 1
    and (every pair in pairs { from.has_sample(pair.first) })
    and every at in 1..pairs.size {
      0 <= pairs[at].second - pairs[at - 1].second <= 1
        and (pairs[at].first == pairs[at - 1].first
          or pairs[at].first == pairs[at - 1].first + step)
    }
}
