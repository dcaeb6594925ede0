// Keeps track of the samples of a path that no stretch has yet.

import ./grid { Grid }
import ./plane { Point }
import ./runs { reach_in_tolerances }
import ./sampling { SampledPath, Span }
import ./spread { Spread }

pub type Remainder {
  pub readonly path: read SampledPath,
  pub readonly is_used: List<Bool>,
  pub readonly spread: Spread,
  grid: Grid,
}
  claim @is_used.size == @path.samples.size
  claim identical(@spread.samples, @path.samples[..]) and identical(@grid.points, @path.samples[..])

pub fn Remainder.new(path: SampledPath, tolerance: F64) -> Remainder {
  require tolerance > 0.0

  Remainder {
    path,
    is_used: List.filled(path.samples.size, false),
    spread: Spread(path.samples, reach_in_tolerances * tolerance),
    grid: Grid(path.samples, tolerance),
  }
}

pub fn Remainder.use_up(edit self, span: Span) {
  require span.start <= span.end <= @path.samples.size
  claim identical(self, Remainder { ..old self, is_used: @is_used })
  claim every sample, is_used in @is_used {
    is_used == ((old @is_used)[sample] or span.has_sample(sample))
  }

  spec unused = (old @is_used).count(is_used => not is_used)
  claim if (old self).has(span) {
    @is_used.count(is_used => not is_used) == unused - span.sample_count()
  }

  for sample in span.start..span.end { @is_used[sample] = true }
}

// Whether all of a span's samples are unused.
pub fn Remainder.has(self, span: Span) -> Bool {
  require span.start <= span.end <= @path.samples.size
  claim result == every sample in span.start..span.end { not @is_used[sample] }

  not @is_used[span.start..span.end].has(true)
}

// Returns the unused samples that are within the tolerance of a point, in order.
pub fn Remainder.near(self, point: Point) -> List<Size> {
  claim result.is_sorted() and every sample in result { sample < @path.samples.size }

  var samples = @grid.near(point)
  samples.retain(sample => not @is_used[sample])
  samples
}

// Returns the unused samples in order, as spans that are as long as they can be.
pub fn Remainder.spans(self) -> List<Span> {
  claim every span in result { span.start < span.end and span.is_measured_on(@path) }
  claim every sample, is_used in @is_used {
    result.count(span => span.has_sample(sample)) == Int(not is_used)
  }

  var spans = List<Span>(), start: Size = 0
  for sample, is_used in @is_used {
    invariant start <= sample and every each in start..sample { not @is_used[each] }
    invariant start == sample or (sample < @is_used.size and not @is_used[sample])
    invariant every each in 0..@is_used.size {
      spans.count(span => span.has_sample(each)) == Int(each < start and not @is_used[each])
    }

    if is_used {
      start = sample + 1
    } else if @is_used.get(sample + 1) != false {
      spans.push(@path.span(start, sample + 1))
      start = sample + 1
    }
  }

  spans
}
