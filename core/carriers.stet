// Carries markers across a shared or moved stretch, from either path to the other.

import ./arrivals { are_arrivals, arrivals_in, carry }
import ./pairing { Pair }
import ./sampling { SampledPath, Span }
import ./search { Direction }
import ./stretches { Stretch }

// A stretch as its markers see it. Their own path is taken as the first, and its span is turned
// round if the stretch is reversed. That makes it like any shared stretch.
pub type Carrier {
  pub readonly stretch: Stretch,
  pub readonly direction: Direction,
  arrivals: List<F64>,
}

// Each pair has a sample of `from` and then one of `onto`. They're in the order of `onto`.
pub fn Carrier.new(
  from: Span,
  from_path: SampledPath,
  onto: Span,
  onto_path: SampledPath,
  pairs: [Pair],
  direction: Direction,
) -> Carrier {
  turned_pairs = pairs.map(pair => Pair { ..pair, first: turned(pair.first, from, direction) })
  stretch = Stretch { kind: :shared, first: from, second: onto, pairs: turned_pairs }
  points = List.filled_by(from.sample_count(), step => {
    from_path.samples[turned(from.start + step, from, direction)]
  })

  arrivals = arrivals_in(stretch, points, onto_path)
  Carrier { stretch, direction, arrivals }
}

// Carries a marker that's `lead` past one of its path's samples.
pub fn Carrier.place(self, sample: Size, lead: F64) -> F64 {
  turned_lead = if @direction == :reversed { -lead } else { lead }
  carry(@stretch, @arrivals, turned(sample, @stretch.first, @direction), turned_lead)
}

fn turned(sample: Size, span: Span, direction: Direction) -> Size {
  require span.has_sample(sample)

  if direction == :reversed { span.start + (span.end - 1 - sample) } else { sample }
}
