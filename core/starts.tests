import ./exhaustive { Model }
import ./paths { Paths }
import ./search { Direction }
import ./shapes { Walk, line, sampled, walked }

fn start(first: Size, second: Size) -> Pair { Pair { first, second } }

test "each visit has a group of starts, and gets a new one where it's cut" {
  first = sampled(line([(0, 0), (20, 0)]), 1.0)
  second = sampled(line([(0, 0), (20, 0), (0, 0), (20, 0)]), 1.0)
  var search = Search(Paths { first, second, tolerance: 1.1 })
  expect find_starts(search) == [[start(0, 39), start(1, 38)], [start(0, 0)]]

  run = Run { start: start(0, 0), end: start(9, 9) }
  (first_span, second_span) = search.spans(run)
  search.use_up(first_span, second_span)
  expect starts_after(search, run).map(group => group[0])
    == [start(10, 10), start(10, 29), start(10, 49), start(10, 10)]
}

test "every run that the model finds has its start in one group" (a: Walk, b: Walk) {
  first = sampled(walked(a, 2.0), 0.7)
  second = sampled(walked(b, 2.0), 0.7)
  model = Model { first, second, tolerance: 1.03, min_length: each(0.0, 6.0) }
  var search =
    Search(Paths { first, second, tolerance: model.tolerance, min_length: model.min_length })
  search.face(each(Direction.all))
  groups = find_starts(search)
  for (rows, samples) in model.choices(search.direction == :reversed) {
    column = min(search.mirror(samples.start), search.mirror(samples.end - 1))
    expect groups.count(group => group.has(start(rows.start, column))) == 1
  }
}
