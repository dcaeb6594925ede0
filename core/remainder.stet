// Keeps track of the samples of a path that no stretch has yet.

import ./grid { Grid }
import ./plane { Point }
import ./runs { min_reach }
import ./sampling { SampledPath, Span }
import ./spread { Spread }

pub type Remainder {
  pub readonly path: read SampledPath,
  pub readonly is_used: List<Bool>,
  pub readonly spread: Spread,
  grid: Grid,
}
  claim @is_used.size == @path.samples.size
  claim identical(@spread.samples, @path.samples[..]) and identical(@grid.points, @path.samples[..])

pub fn Remainder.new(path: SampledPath, tolerance: F64) -> Remainder {
  require tolerance > 0.0

  Remainder {
    path,
    is_used: List.filled(path.samples.size, false),
    spread: Spread(path.samples, min_reach * tolerance),
    grid: Grid(path.samples, tolerance),
  }
}

pub fn Remainder.use_up(edit self, span: Span) {
  require span.start <= span.end <= @path.samples.size

  for sample in span.start..span.end { @is_used[sample] = true }
}

// Whether all of a span's samples are unused.
pub fn Remainder.has(self, span: Span) -> Bool {
  require span.start <= span.end <= @path.samples.size

  not @is_used[span.start..span.end].has(true)
}

// Returns the unused samples that are within the tolerance of a point, in order.
pub fn Remainder.near(self, point: Point) -> List<Size> {
  claim every sample in result { sample < @path.samples.size }

  var samples = @grid.near(point)
  samples.retain(sample => not @is_used[sample])
  samples
}

// Returns the unused samples in order, as spans that are as long as they can be.
pub fn Remainder.spans(self) -> List<Span> {
  var spans = List<Span>(), start: Size = 0
  for sample, is_used in @is_used {
    if is_used {
      start = sample + 1
    } else if @is_used.get(sample + 1) != false {
      spans.push(@path.span(start, sample + 1))
      start = sample + 1
    }
  }

  spans
}
