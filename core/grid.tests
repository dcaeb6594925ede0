import ./shapes { Walk, line, sampled, walked }

test "a point at exactly the radius is found, in every direction" {
  points = line([(0, 0), (5, 0), (-5, 0), (0, 5), (0, -5), (3, -4), (5, 0.1)])
  expect Grid(points, 5.0).near(points[0]) == [0, 1, 2, 3, 4, 5]
}

test "a place that's far away finds nothing" {
  points = line([(-1e308, 0)])
  expect Grid(points, 1e-9).near(Point { x: each(0.0, 1e308), y: each(0.0, -1e300) }).is_empty()
  expect Grid([], 1.0).near(points[0]).is_empty()
}

test "it finds what a look at every point finds" (a: Walk, b: Walk) {
  radius = each(0.1, 0.3, 1.0)
  shift = Point { x: each(0.0, -7e8), y: 0.0 }
  points = sampled(walked(a, 0.3), 0.1).samples.map(point => point + shift)
  grid = Grid(points, radius)
  for center in sampled(walked(b, 0.3), 0.1).samples.map(point => point + shift) {
    indexes = List.filled_by(points.size, index => Size(index))
    expect grid.near(center) == indexes.filter(index => distance(center, points[index]) <= radius)
  }
}
