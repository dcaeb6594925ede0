# Notes

## Rules that must always hold
1. Every sample of each path is in exactly one stretch, and the stretches are in travel order on both paths. In a coverage, it's in exactly one shared stretch, moved stretch, or missed or extra span, so each path's totals add up to its length, apart from rounding.
2. In a shared or moved stretch, every sample is matched with one on the other path that's within the tolerance. A brief crossing is never shared or moved.
3. Paths that never part are one shared stretch.
4. A marker on a stretch that the second path abandoned is never carried, and `transfer` reports it as displaced. A marker on missed or extra ground is never given a place at all.
5. A marker that's given a place lands inside its stretch, beside where it was, give or take the snap distance. Carried markers keep their order, and so do those of one moved stretch, backwards if it's reversed. Several may land in one place.
6. Snapping never moves a marker along its path by more than the snap distance. It changes no stretch, span or total, nor which markers are given a place.
7. Laps are counted from the start. So a marker is carried to the lap that it was on, and when one path runs fewer laps, those that aren't shared are the last ones.
8. Less than half of a lap never costs longer travel that's in order on both paths. How half is judged is below.
9. Going back never loses a first visit that's long enough to be shared, wherever it goes back to and whatever the minimum length, apart from the exceptions below and in README.md. A finish that's then reached along the other path is shared, if that last approach is long enough to be shared and isn't another lap.
10. Where either path starts or ends on a shared stretch, at a place that the other goes on through, that end is matched with that place.
11. A minimum length that rules nothing out changes no stretch's kind, and moves no end by more than two tolerances.

## Other rules
These are the ones that neither SPEC.md nor README.md gives.

### Samples and markers
- Each path has a sample at every multiple of the spacing, and one at its end. One point is a path of length 0.
- A marker midway between two samples goes with the later one.
- A point that's exactly at either end of a stretch's span is inside it, so a marker may snap there.
- A marker's lap is settled before it's snapped. Laps have no start line, so a marker late in one lap may snap on to the path's next point, early in the following one. It never jumps to another visit of the same place.

### Choosing what's shared
- If the paths cover the same places in different orders, only the most travel that's in order on both is shared, except that the count of laps comes first. For that, each stretch counts for its length less four tolerances, whatever the minimum length is.
- Where the second path covers some ground more than once, only one visit is matched. Besides the cases in README.md, the first visit gives way if it was only a short meeting. One that the path went back over never is. One that it came round to again by another way is kept if it's at least half as long as that way, and keeping it costs no travel.
- When a first visit is too short for the minimum, the next visit may take over its ground, unless that would change the count of laps.

### Going back
- Going back by less than about two tolerances is part of the shared stretch.
- Going back to within about two tolerances before the place where a detour came back doesn't count as picking up missed ground, unless it makes up for the whole detour.
- Anywhere but at the other path's end, what's left after going back has to be long enough by itself.
- A first visit that comes within the tolerance of the finish keeps it. If a later finish would leave the stretch before it too short, that one is dropped, and the last approach takes its ground.
- A second try at a finish is going back if the path went back along the other, within two tolerances, for about half as far as it runs again. Otherwise it came by another way round. Where the route goes there and back, a trip that leaves the route is another lap too.
- For doubling back, the way out and the way back may be up to two tolerances apart, and their headings have to differ by more than 135°. The way out may come just before the stretch, but only ground inside the stretch counts toward its half. Where a path covers ground many times, passes within about a third of a tolerance and 20° of each other may be taken as one.
- A second path that gives up and goes home is doubling back, even though it's the shorter.

### Laps
- A lap that a detour or a late start leaves in pieces is judged as a whole, on all of the other path's visits together. One of its pieces may then cost more than its own length, but no more than half a lap.
- Where laps only go one way, a trip back along them is never a lap, however far round it goes.
- When both paths leave a track by the same road after different numbers of laps, and come back to it, the count goes on and the road is a detour on each. README.md gives the exception for a long road.
- After laps that are left over, a road has to go four tolerances by itself to be shared.

### Moved stretches
- A moved stretch's four tolerances are between any two of its samples, on each path, so going on round a turn at its end never rules it out. Its minimum length is from its first sample to its last, as for a shared stretch.
- Where a moved stretch could end in several ways, it takes as much of the first path as leaves it long enough on both.
- Moved stretches compete if they have any sample in common. If they have samples of both paths in common, as on laps, the earlier visit is the one whose starts on the two paths add up to less. If those starts are within four tolerances along each path, it's one visit, and the longer wins.
