# Notes

## Open questions about the spec
- **How brief is a brief crossing?** The spec gives no number. Here, shared travel has to take both paths at least four tolerances from one spot to another, which rules out straight lines that cross at 30° or more. A shallower crossing looks like a merge and a fork, and counts unless the caller raises `min_shared_length`.
- **May the spacing be wider than the tolerance?** Here it's refused. Samples are matched with samples, so two paths on the same line would be reported as apart whenever their samples fell out of step.

## Rules that must always hold
1. Every sample of each path is in exactly one stretch, and the stretches are in travel order on both paths.
2. In a shared stretch, every sample is matched with one on the other path that's within the tolerance.
3. A brief crossing never counts as shared travel.
4. A marker on a stretch that the second path abandoned is reported as displaced, and is never given a place.
5. Every other marker lands beside where it was, and markers keep their order.
6. Paths that never part are one shared stretch.
