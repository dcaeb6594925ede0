# Notes

## Open questions about the spec
- **Does the count of laps go on when both paths leave a track by the same road, after different numbers of laps, and come back to it?** They can't both share the road and keep the count. Here the count goes on, and the road is a detour on each path, unless the road and the part of the lap that it bypasses are longer than the laps in between. Then the road is shared, and laps are counted afresh after it.
- **Are the limits that README.md lists under Laps acceptable?** They're exceptions to rules 7 and 8 below, and tests/races.tests keeps a race for most of them. Here they're left as they are.
- **Should a second try count, where a path comes round to it by another way, or starts again from home?** Here it's another lap, so what the first try missed stays displaced. A plan of 0 → 500 → 0 against 0 → 400 → 0 → 500 → 0 displaces the turn. The alternative is to match the fullest try when the other path has only one lap.
- **Should a short remainder be shared after going back?** Here it has to be long enough by itself. At a tolerance of 1, a plan of 0 → 100 against 0 → 97 → 40 → 100 displaces the finish. The alternative is to match the second visit, from 40 on.
- **Is a crossing shared if it's all that there is of both paths?** Here it is, by rule 6, so two lines that are a tolerance long and cross at right angles are shared. The alternative makes a path that short a detour from itself.
- **Should `min_shared_length` only rule stretches out?** Here it also weighs against each one, when the paths cover places in different orders. At 100, one stretch of 150 is chosen over two of 110.

## Rules that must always hold
1. Every sample of each path is in exactly one stretch, and the stretches are in travel order on both paths.
2. In a shared stretch, every sample is matched with one on the other path that's within the tolerance.
3. A brief crossing never counts as shared travel.
4. A marker on a stretch that the second path abandoned is reported as displaced, and is never given a place.
5. Every other marker lands beside where it was, and markers keep their order.
6. Paths that never part are one shared stretch.
7. A marker is carried to the same lap that it was on, counting from the start.
8. When one path runs fewer laps than the other, the laps that aren't shared are the last ones.

## Other rules
- Each path has a sample at every multiple of the spacing, and one at its end. One point is a path of length 0.
- A sample stands for the part of its path that's nearer to it than to its neighbors. A marker midway between two samples goes with the later one.
- Samples are matched with samples, so paths side by side are only sure to match if they're within √(tolerance² − (spacing / 2)²), which is 97% of the tolerance at half spacing.
- Shared stretches alternate with the others, so each time that the paths part there's one stretch, of one kind.
- If the paths cover the same places in different orders, only the most travel that's in order on both is shared, except that the count of laps comes first. For that, each stretch counts for its length less the shortest that may be shared. Travel in opposite directions is never shared.
- Where the second path covers some ground more than once, one visit is matched. It's the first visit, unless that was only a short meeting, or the path retraced it to pick up ground that it had missed.
- After laps that are left over, a road has to go four tolerances by itself to be shared.
- Going back by less than about two tolerances is part of the shared stretch.
- For doubling back, the way out and the way back may be up to two tolerances apart, and their headings have to differ by more than 135°. The way out may come just before the stretch, but only ground inside the stretch counts toward its half. Where a path covers ground many times, passes within about a third of a tolerance and 20° of each other may be taken as one.
- A second path that gives up and goes home is doubling back, even though it's the shorter.
- A marker that's past the end of the first path by a billionth of its length or less is taken to be at the end.
