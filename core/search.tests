import random
import ./exhaustive { Model }
import ./pairing { farthest_pairs }
import ./shapes { Walk, jittered, line, sampled, walked }

fn Search.every_pair(self) -> List<Pair> {
  width = @columns.size
  List.filled_by(@first.path.samples.size * width, at => Pair {
    first: at / width,
    second: at % width,
  })
}

fn sample_counts(spans: (Span, Span)) -> (Int, Int) {
  (spans.0.sample_count(), spans.1.sample_count())
}

test "a run gives up some of the first path, if that makes it long enough on the second" {
  first = sampled(line([(-5, 0), (15, 0)]), 1.0)
  second = sampled(line([(0, 5), (0, 0), (10, 0), (10, 5)]), 1.0)
  (min_length, expected) = each((0.0, some((13, 11))), (11.0, some((12, 12))), (12.0, none))
  search = Search(Paths { first, second, tolerance: 1.0, min_length })
  longest = search.longest_from(search.every_pair())
  expect longest.map(run => sample_counts(search.spans(run))) == expected
}

test "the longest run is as long as any that the model finds" (a: Walk, b: Walk, used: u8) {
  first = sampled(walked(a, 2.0), 0.7)
  second = sampled(walked(b, 2.0), 0.7)
  var model = Model { first, second, tolerance: 1.03, min_length: each(0.0, 6.0) }
  var search =
    Search(Paths { first, second, tolerance: model.tolerance, min_length: model.min_length })
  if used < min(first.samples.size, second.samples.size) {
    model.taken.push((first.span(used, used + 1), second.span(used, used + 1)))
    search.use_up(model.taken[0].0, model.taken[0].1)
  }

  search.face(each(Direction.all))
  longest = search.longest_from(search.every_pair())
  choices = model.choices(search.direction == :reversed)
  expect longest.map(run => search.spans(run).0.length())
    == choices.map(spans => spans.0.length()).max()
  if longest is some(run) { expect choices.has(search.spans(run)) }
}

test "a run is measured by its length, to which a path's first sample adds only half a spacing" {
  first = sampled(walked([(1, 0), (3, 3), (1, 0), (0, 3)], 2.0), 0.7)
  second = sampled(walked([(2, 2), (2, 1), (1, 0), (3, 1), (1, 0), (3, 3)], 2.0), 0.7)
  search = Search(Paths { first, second, tolerance: 1.03, min_length: 7.0 })
  starts = [Pair { first: 0, second: 19 }, Pair { first: 1, second: 18 }]
  expect search.longest_from(starts)?.start == starts[1]
}

// Keeping both copies of a run that has gone round a gap would take more memory than there is.
test "runs that part and merge all along a jittery road don't pile up" (seed: u64) {
  var rng = random.new(seed)
  roads = List.filled_by(2, _ => {
    fixes = List.filled_by(1000, at => jittered(Point { x: F64(at) * 0.2, y: 0.0 }, 0.5, edit rng))
    sampled(fixes, 0.35)
  })

  search = Search(Paths { first: roads[0], second: roads[1], tolerance: 0.7 })
  var fronts =
    List.filled_by(4, at => Front { start: Pair { first: 3 - at, second: at }, from: at, end: 20 })

  // The jitter does part the roads in the end.
  together = farthest_pairs(roads[0].samples[3..], roads[1].samples[3..], 0.7).size
  for row in 3..3 + together {
    fronts = search.fronts_in(row, fronts.map(front => Front { ..front, end: front.end + 1 }))
    expect 0 < fronts.size < 100
  }
}
