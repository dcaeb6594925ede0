import ./shapes { Walk, line, sampled, walked }

fn pair_all(first: [Point], second: [Point], tolerance: F64) -> List<(Int, Int)>? {
  end = Pair { first: first.size - 1, second: second.size - 1 }
  pairs = try pair_up(first, second, tolerance, Pair { first: 0, second: 0 }, end)
  pairs.map(pair => (Int(pair.first), Int(pair.second)))
}

test "a path waits while the other one dawdles" {
  first = line([(0, 0), (1, 0), (2, 0)])
  second = line([(0, 0), (1, 0), (1, 0.2), (1, 0), (2, 0)])
  expect pair_all(first, second, 1.0) == [(0, 0), (1, 1), (1, 2), (1, 3), (2, 4)]
}

test "a gap of exactly the tolerance is within it" {
  expect pair_all(line([(0, 0)]), line([(3, 4)]), 5.0) == [(0, 0)]
  expect pair_all(line([(0, 0)]), line([(3, 4)]), 4.999) is none
}

test "one sample that strays leaves no way through" {
  first = line([(0, 0), (1, 0), (2, 0)])
  expect pair_all(first, line([(0, 0), (1, 1.5), (2, 0)]), 1.0) is none
  expect pair_all(first, first.reversed(), 1.0) is none
}

test "only the samples from start to end are paired" {
  points = line([(0, 0), (1, 0), (2, 0), (3, 0)])
  start = Pair { first: 1, second: 2 }
  end = Pair { first: 2, second: 2 }
  expect pair_up(points, points, 5.0, start, end) == [start, end]
}

test "walking back gets as far as walking forward on the reversed paths" (a: Walk, b: Walk) {
  first = sampled(walked(a + [(0, 0)], 1.0), 0.7).samples
  second = sampled(walked(b + [(0, 0)], 1.0), 0.7).samples
  behind = farthest_pairs(first.reversed(), second.reversed(), 1.1).last() else panic("they meet")
  expect earliest_pair(first, second, 1.1)
    == Pair { first: first.size - 1 - behind.first, second: second.size - 1 - behind.second }
}

fn price(a: Point, b: Point) -> F64 { (a - b).length_squared() }

// The textbook algorithm, which fills in the whole table.
fn plain_cost(first: [Point], second: [Point], tolerance: F64) -> F64 {
  var costs = List.filled(first.size + 1, List.filled(second.size + 1, F64.infinity()))
  costs[0][0] = 0.0
  for i, a in first {
    for j, b in second {
      if (a - b).length() > tolerance { continue }
      waiting = min(costs[i][j + 1], costs[i + 1][j]) + price(a, b)
      costs[i + 1][j + 1] = min(waiting, costs[i][j] + 2.0 * price(a, b))
    }
  }

  costs[first.size][second.size]
}

test "the pairs are as close as a search of the whole table finds" (a: Walk, b: Walk) {
  tolerance = each(1.1, 2.1, 3.1)
  first = sampled(walked(a, 1.0), 0.7).samples
  second = sampled(walked(b, 1.0), 0.7).samples
  best = plain_cost(first, second, tolerance)
  pairs = pair_all(first, second, tolerance) else {
    expect best == F64.infinity()
    return
  }

  var cost = 0.0, previous = (-1, -1)
  for (i, j) in pairs {
    cost += F64(i - previous.0 + j - previous.1) * price(first[i], second[j])
    previous = (i, j)
  }

  expect cost.is_near(best, 1e-9)
}
