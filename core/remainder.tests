import ./shapes { line, sampled }

test "samples that are used up are no longer found or listed" {
  path = sampled(line([(0, 0), (10, 0)]), 1.0)
  var remainder = Remainder(path, 2.0)
  expect remainder.spans() == [path.span(0, 11)]

  remainder.use_up(path.span(3, 5))
  remainder.use_up(path.span(6, 10))
  expect remainder.spans() == [path.span(0, 3), path.span(5, 6), path.span(10, 11)]
  expect remainder.near(path.samples[4]) == [2, 5]
  expect remainder.has(path.span(0, 3)) and not remainder.has(path.span(0, 4))

  remainder.use_up(path.span(0, 11))
  expect remainder.spans().is_empty()
}
