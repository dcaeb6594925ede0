import ./shapes { line, sampled }

fn run(first: (Size, Size), second: (Size, Size)) -> Run {
  Run {
    start: Pair { first: first.0, second: second.0 },
    end: Pair { first: first.1, second: second.1 },
  }
}

// The second path's samples 10 to 30 are a wait. The tolerance and the spacing are 1.
fn with_waits(take runs: List<Run>) -> List<Run> {
  first = sampled(line([(0, 0), (20, 0)]), 1.0)
  second = sampled(line([(0, 0)]) + line([(10, 0), (10.5, 0)]).repeat(21) + line([(20, 0)]), 1.0)
  widen(edit runs, Paths { first, second, tolerance: 1.0 })
  runs
}

test "a run takes in a wait at its start" {
  expect with_waits([run((10, 20), (30, 40))]) == [run((10, 20), (9, 40))]
}

test "a run isn't widened until it touches the next" {
  runs: List<Run> = [run((0, 10), (0, 10)), run((11, 20), (31, 40))]
  expect with_waits(runs) == runs
}
