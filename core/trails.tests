import ./pairing { pair_up }
import ./shapes { Walk, line, sampled, walked }

const origin = Pair { first: 0, second: 0 }

test "a run is followed until the paths part, if it's long enough to be shared" {
  first = sampled(line([(0, 0), (20, 0)]), 1.0)
  second = sampled(line([(0, 0), (10, 0), (10, 10)]), 1.0)
  end = Pair { first: 11, second: 10 }
  expect Tracker(Paths { first, second, tolerance: 1.0 }).follow(origin)
    == Run { start: origin, end }
  expect Tracker(Paths { first, second, tolerance: 1.0 }).follow(Pair { first: 8, second: 8 })
    is none
  expect Tracker(Paths { first, second, tolerance: 1.0, min_length: 12.0 }).follow(origin) is none
}

test "a trail reaches just the pairs that can be paired up from its start" (a: Walk, b: Walk) {
  first = sampled(walked([(0, 0)] + a, 1.0), 1.0)
  second = sampled(walked([(0, 0)] + b, 1.0), 1.0)
  tracker = Tracker(Paths { first, second, tolerance: 1.5 })
  var row = List<Trail>()
  for sample in 0..first.samples.size {
    row = tracker.next_row(row, sample, pair => pair == origin)
    for partner in 0..second.samples.size {
      end = Pair { first: sample, second: partner }
      is_paired = pair_up(first.samples, second.samples, 1.5, origin, end) is not none
      expect row.any(trail => trail.run.end == end) == is_paired
    }
  }
}
