# Notes

## Open questions about the spec
- **How brief is a brief crossing?** The spec gives no number. Here, shared travel has to take both paths at least four tolerances from one spot to another, which rules out straight lines that cross at 30° or more. A shallower crossing looks like a merge and a fork, and counts unless the caller raises `min_shared_length`.
- **May the spacing be wider than the tolerance?** Here it's refused. Samples are matched with samples, so two paths on the same line would be reported as apart whenever their samples fell out of step.

## Rules that must always hold
1. Every sample of each path is in exactly one stretch, and the stretches are in travel order on both paths.
2. In a shared stretch, every sample is matched with one on the other path that's within the tolerance.
3. A brief crossing never counts as shared travel.
4. A marker on a stretch that the second path abandoned is reported as displaced, and is never given a place.
5. Every other marker lands beside where it was, and markers keep their order.
6. Paths that never part are one shared stretch.

## Other rules
- Each path has a sample at every multiple of the spacing, and one at its end. One point is a path of length 0.
- A sample stands for the part of its path that's nearer to it than to its neighbors. A marker midway between two samples goes with the later one.
- Samples are matched with samples, so paths side by side are only sure to match if they're within √(tolerance² − (spacing / 2)²), which is 97% of the tolerance at half spacing.
- Shared stretches alternate with the others, so each time that the paths part there's one stretch, of one kind.
- If the paths cover the same places in different orders, only the most travel that's in order on both is shared. Travel in opposite directions is never shared.
- Where the second path covers some ground more than once, one visit is matched. It's the first visit, unless noise makes another fit better.
- Going back by less than about two tolerances is part of the shared stretch.
- For doubling back, the way out and the way back may be up to two tolerances apart, and their headings have to differ by more than 135°.
- A second path that gives up and goes home is doubling back, even though it's the shorter.
- A marker that's past the end of the first path by a billionth of its length or less is taken to be at the end.
