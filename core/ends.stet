// Moves the first and last runs out to the paths' own ends.

import ./paths { Paths }
import ./runs { Run }
import ./sampling { places_rise, widens }

// A run may leave out a few samples at the very ends of the paths, where they add nothing to its
// score, and those would be reported as a tiny detour. The whole run is paired again to take them
// in, since its own end may be a stray pair that can't be reached from there.
pub fn take_in_ends(edit runs: List<Run>, paths: Paths) {
  proved require paths.may_share_all(runs)
  claim paths.may_share_all(runs)

  Run { start, end } = paths.whole()
  if edit runs.first() is some(run) {
    if paths.pairs_in(Run { ..run, start }) is not none {
      proof stays_long(paths, run, Run { ..run, start })
      run.start = start
    }
  }

  prove paths.may_share_all(runs)
  if edit runs.last() is some(run) {
    if paths.pairs_in(Run { ..run, end }) is not none {
      // As at the start, taking in more samples keeps the run long enough.
      proof stays_long(paths, run, Run { ..run, end })
      run.end = end
    }
  }
}

proof fn stays_long(paths: Paths, run: Run, longer: Run) {
  require longer.start.first <= run.start.first, run.end.first <= longer.end.first
  require longer.start.second <= run.start.second, run.end.second <= longer.end.second

  spec (first, second, length) = (paths.first, paths.second, paths.min_length)
  claim if run.is_long(first, second, length) { longer.is_long(first, second, length) }

  places_rise(first, longer.start.first, run.start.first)
  places_rise(first, run.end.first, longer.end.first)
  places_rise(second, longer.start.second, run.start.second)
  places_rise(second, run.end.second, longer.end.second)
  widens(
    first.place(longer.start.first),
    first.place(run.start.first),
    first.place(run.end.first),
    first.place(longer.end.first),
  )

  // The same goes for the second path.
  widens(
    second.place(longer.start.second),
    second.place(run.start.second),
    second.place(run.end.second),
    second.place(longer.end.second),
  )
}
