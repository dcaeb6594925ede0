import ./exhaustive { Model }
import ./shapes { Walk, line, sampled, walked }

fn Search.every_pair(self) -> List<Pair> {
  width = @columns.size
  List.filled_by(@first.path.samples.size * width, at => Pair {
    first: at / width,
    second: at % width,
  })
}

fn sample_counts(spans: (Span, Span)) -> (Int, Int) {
  (spans.0.sample_count(), spans.1.sample_count())
}

test "a run gives up some of the first path, if that makes it long enough on the second" {
  first = sampled(line([(-5, 0), (15, 0)]), 1.0)
  second = sampled(line([(0, 5), (0, 0), (10, 0), (10, 5)]), 1.0)
  (min_length, expected) = each((0.0, some((13, 11))), (11.0, some((12, 12))), (12.0, none))
  search = Search(first, second, 1.0, min_length)
  longest = search.longest_from(search.every_pair())
  expect longest.map(run => sample_counts(search.spans(run))) == expected
}

test "the longest run is as long as any that the model finds" (a: Walk, b: Walk, used: u8) {
  first = sampled(walked(a, 2.0), 0.7)
  second = sampled(walked(b, 2.0), 0.7)
  var model = Model { first, second, tolerance: 1.03, min_length: each(0.0, 6.0) }
  var search = Search(first, second, model.tolerance, model.min_length)
  if used < min(first.samples.size, second.samples.size) {
    model.taken.push((first.span(used, used + 1), second.span(used, used + 1)))
    search.use_up(model.taken[0].0, model.taken[0].1)
  }

  search.face(each(Direction.all))
  longest = search.longest_from(search.every_pair())
  expect longest.map(run => sample_counts(search.spans(run)))
    == model.choices(search.direction == :reversed).map(sample_counts).max()
}
