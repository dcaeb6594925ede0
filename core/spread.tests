import ./shapes { Walk, line, sampled, walked }

test "the two samples needn't be at the ends" {
  path = sampled(line([(2, 0), (0, 0), (4, 0), (2, 0)]), 1.0)
  spread = Spread(path.samples, 4.0)
  expect spread.is_wide(0, 9) and spread.is_wide(2, 7)
  expect not spread.is_wide(3, 9) and not spread.is_wide(0, 6)
}

test "it agrees with measuring between every two samples" (walk: Walk) {
  path = sampled(walked(walk, 1.0), each(0.25, 1.0))
  reach = each(1.03, 2.03, 3.03)
  spread = Spread(path.samples, reach)
  for start in 0..path.samples.size {
    var is_wide = false
    for last in start..path.samples.size {
      is_wide = is_wide
        or path.samples[start..last].any(point => distance(point, path.samples[last]) >= reach)
      expect spread.is_wide(start, last + 1) == is_wide
    }
  }
}
