# partways
This package compares two polylines in travel order, such as a planned route and a recorded one, or two revisions of a cutting path. It finds the stretches that they share, says what the second path did in between, and carries distances along the first path over to the second. It can also tell ground that was covered backwards or out of order from ground that was missed.

This page shows how to use it, and then says [what's proved](#whats-proved) and [what's only tested](#whats-only-tested). After those come the [finer points](#finer-points) and all of the [limits](#limits).

## Comparing two paths
In your own project, run `stet add DIR local/partways`, where DIR is this folder. Then put this in src/main.stet, and run it with `stet run`.

```stet
import local/partways { Point, Settings }

fn path(corners: [(F64, F64)]) -> List<Point> { corners.map(((x, y)) => Point { x, y }) }

fn main() {
  planned = path([(0, 0), (100, 0)])
  recorded = path([(0, 0), (30, 0), (30, 10), (60, 10), (60, 0), (100, 0)])
  comparison = partways.compare(planned, recorded, Settings { tolerance: 1.0, spacing: 0.5 })

  for stretch in comparison.stretches {
    Console.print("{stretch.kind}: {stretch.first.length()} became {stretch.second.length()}")
  }

  for marker in [45.0, 80.0] {
    match comparison.transfer(marker) {
      :carried(along) => Console.print("{marker} is now at {along}")
      :displaced(stretch) => Console.print("{marker} was displaced by a {stretch.kind}")
    }
  }
}
```
```text
shared: 30.75 became 30.75
detour: 28.5 became 48.5
shared: 40.75 became 40.75
45 was displaced by a detour
80 is now at 100
```

The recording left the plan for a while, so there's a detour between two shared stretches. A *marker* is a distance along a path, such as that of a water stop. The one at 45 was on the part that the recording left out, and the one at 80 comes 20 later in the recording. demo/main.stet is a longer example, with every kind of stretch, and a coverage.

### Settings
Both paths are resampled at an even spacing, and their samples are compared. Lengths are in the points' own unit, so project latitudes and longitudes onto a plane first. Jitter in a recording is part of its length, so smooth a noisy path first too.

| Setting | Meaning |
|-|-|
| `tolerance` | Two matched samples may be this far apart. |
| `spacing` | Samples are this far apart along each path. It's at most the tolerance, and half of that is a good choice. |
| `min_shared_length` | A stretch that's shorter than this on either path isn't shared, unless the paths never part. It's 0 by default. |
| `max_samples` | A path may have this many samples at most. There's no limit by default, so set one for paths from strangers. |
| `snap_distance` | A marker may be moved this far along the path that it lands on, to put it on one of that path's own points. It's 0 by default. |

`compare` fails with a `Problem` if a setting is out of range, or a path is empty, has a point that isn't finite or needs too many samples. Two paths of a million samples usually take about a second.

### Stretches
`comparison.stretches` lists the stretches in travel order. Shared ones alternate with the others, so each time that the paths part there's one stretch, of one kind.

| Kind | What the second path did |
|-|-|
| `shared` | It stayed within the tolerance of the first, going the same way. |
| `doubling_back` | It spent at least half of the stretch going out and back over the same ground, and the first path didn't. |
| `shortcut` | It went a shorter way, or left this part out, as when a recording starts late or stops early. |
| `detour` | It went another way that's longer, or the same length to within a spacing, or it went beyond the first path's ends. |

A stretch has a `Span` of each path, `first` and `second`, with the samples `start..end`, the distances `from` and `to`, and a `length()`. Where the paths are apart, one of the spans may be empty. A shared stretch also lists its matched samples, as `pairs`. `comparison.first` and `comparison.second` have each path's `samples` and `length`, and `point_at(distance)`. The comparison also keeps its `tolerance`, `min_shared_length` and `snap_distance`.

A brief crossing isn't shared, and nor is travel in opposite directions. Where a path goes back and covers some ground again, its first visit is matched. Where the paths go round laps, those are counted from the start.

### Markers
`comparison.transfer(distance)` takes a distance along the first path. On a shared stretch it returns `:carried` with the distance at which the second path passes that place, on the same lap if there are several. Anywhere else it returns `:displaced` with the stretch, whose `second` span says where the second path left and came back. It fails with `OffPath` if the distance isn't on the first path.

Set `snap_distance` to have markers land on points, as between two of a cutter's moves. If a part is grown by 0.3, so that a corner at 100 is now at 100.3, a `snap_distance` of 0.5 carries that corner's marker to 100.3.

## Finding what was missed
Shared stretches are in order on both paths, so a loop that's run the other way is a detour, as if it had never been run. `comparison.coverage()` says what was really left out.

```stet
import local/partways { Point, Settings }

fn path(corners: [(F64, F64)]) -> List<Point> { corners.map(((x, y)) => Point { x, y }) }

fn main() {
  planned = path([(0, 0), (100, 0)])
  recorded = path([(100, 0), (40, 0), (40, 20)])
  comparison = partways.compare(planned, recorded, Settings { tolerance: 1.0, spacing: 0.5 })
  coverage = comparison.coverage()

  totals = coverage.totals(:first)
  Console.print("{totals.reversed} was reversed, and {totals.unmatched} was missed")

  for photo in [10.0, 70.0] {
    match coverage.locate(:second, photo) {
      :carried(along) => Console.print("{photo} is at {along} on the plan")
      :moved(along, stretch) => Console.print("{photo} is at {along}, {stretch.direction}")
      :unmatched(span) => Console.print("{photo} is on an extra {span.length()}")
    }
  }
}
```
```text
61.25 was reversed, and 38.75 was missed
10 is at 90, reversed
70 is on an extra 19.75
```

| Part | Meaning |
|-|-|
| `moved` | This lists what both paths covered outside the shared stretches, in the first path's order. Each `MovedStretch` has the spans `first` and `second`, its matched `pairs`, and a `direction`, which is `same_way` or `reversed`. A reversed one's pairs go through the second span from its end to its start. |
| `missed` | This is the rest of the first path, in order, as spans that are as long as they can be. A lap that wasn't run is missed. |
| `extra` | This is the rest of the second path, likewise. Covering ground again is extra. |
| `totals(side)` | This says how much of the `:first` or `:second` path is `shared`, moved the `same_way`, `reversed`, and `unmatched`, which is missed or extra. |
| `comparison` | This is the comparison that it came from. |

`coverage.locate(side, distance)` looks up a marker on either path. It belongs with its nearest sample, and the call fails with `OffPath` if the distance isn't on that path.

| Answer | Where the marker is |
|-|-|
| `:carried(along)` | It's in a shared stretch, at this distance on the other path. From the first path, that's exactly what `transfer` gives. |
| `:moved(along, stretch)` | It's in this moved stretch, at this distance on the other path. `transfer` still reports it as displaced. |
| `:unmatched(span)` | It's in this missed or extra span. |

Carried markers keep their order. So do the markers of one moved stretch, backwards if it's reversed. With a `snap_distance`, both kinds are snapped to the other path's points.

## What's proved
In short, it's proved that no sample is lost or reported twice, that matched samples are within the tolerance, and that a marker on abandoned ground is never carried. But if the paths part anywhere, it isn't proved that the ground they have in common is found. So a marker that's given no place could still be on ground that both paths covered.

The following hold for any input. proved.stet and proofs/markers.stet state several of them as laws.

**Calls**
- `compare`, `transfer`, `coverage`, `totals` and `locate` never panic, and always come to an end. They can still run out of memory, or take a long time. A sampled path's `distance_of` and `span` do panic if they're asked for samples that it doesn't have.
- `compare` succeeds exactly when the settings are in range and each path has points, all finite, and fits in `max_samples`. Each sampled path keeps the points that it was given, and its length is the sum of the distances between them.
- `transfer` accepts every distance from 0 to the first path's length, and refuses any that's off it by more than a billionth of that length. `locate` does the same for either path.

**Stretches**
- Every sample of each path is in exactly one stretch, and the stretches are in order on both paths.
- The spans' distances run from 0 to each path's length, with no gap or overlap. They meet midway between samples, no length is negative, and a span with no samples has none.
- Every sample in a shared stretch is matched with one of the other path's in that stretch, in order, and matched samples are within the tolerance.
- If the two paths' samples can be walked from start to end without being more than the tolerance apart, they're one shared stretch.
- Unless it's the only stretch, a shared stretch has two samples on each path that are at least four tolerances apart, and is at least `min_shared_length` long on each.

**Markers from `transfer`**
- A marker is displaced, and reported with its stretch, exactly when its nearest sample isn't in a shared stretch. So one that's inside an abandoned span is never given a place.
- A carried marker lands on the second path, within its own stretch, and carried markers keep their order, whatever the snap distance is.
- Before it's snapped, it lands beside a sample that its own nearest sample is matched with: within about one spacing, measured along the second path. That may not be where the second path comes closest to it.

**Coverage**
- Every sample of each path is in exactly one shared stretch, moved stretch, or missed or extra span. No missed or extra span is empty.
- A moved stretch's pairs go through both of its spans in its direction, skip no sample, and are within the tolerance.
- A moved stretch has two samples on each path that are at least four tolerances apart, and is at least `min_shared_length` long on each.
- `locate` answers for the stretch or span that has the marker's nearest sample, and any place that it gives is within that stretch. So a marker on missed or extra ground is never given a place.

**Snapping**
- A carried or moved marker takes the nearest of the other path's own points that's inside its stretch and within the snap distance, or the earlier of two. If there's none, it stays where it was placed.
- Snapping never moves a marker along its path by more than the snap distance.
- The snap distance changes no stretch or span, nor whether a marker is carried, moved or given no place.

## What's only tested
The proofs know nothing of geometry, and take the distance between two points from the same function as the code does. Nor do they say that the best answer is chosen. Tests check the following, apart from the cases under [Limits](#limits).

**Geometry**
- The distance between two points is right, and so are the points at which the samples and `point_at` fall.
- A carried marker is therefore within the tolerance plus one and a half spacings of where it was, in the plane, apart from rounding. Snapping can add the snap distance to that.
- Straight lines that cross at 30° or more share nothing, and have nothing moved.

**Stretches**
- Shared travel is found where the paths do part somewhere, the best of it is chosen, and the closest samples are matched. The searches are compared with slow, exhaustive ones.
- Shared stretches alternate with the others. Detours, shortcuts and doubling back are told apart, even on noisy recordings.
- A wait at a fork is shared, and a path's start and end are matched with their places on a path that goes on through them.
- A path that goes back keeps its first visit, and takes up the other where it left off. Its finish is still shared, and takes no more of the second visit than it needs.
- Laps are counted from the start, on drawn races with roads, late starts, detours and jitter. Less than half of a lap doesn't cost longer travel.
- A `min_shared_length` that rules nothing out changes nothing, and one that does rule something out leaves the other stretches on their laps.

**Coverage**
- Moved stretches are found until none is left, go on as far as they can, and are chosen in the right order. That's compared with a slow, exhaustive search.
- A coverage's lists are in order, and its missed and extra spans are as long as they can be. Its totals are right, add up and don't depend on the snap distance.
- The markers that `locate` places keep their order and are as near as carried ones, and it agrees with `transfer`.

**Calls**
- A refusal names the right `Problem`.
- Long paths don't take too long, with a minimum length or without.

## Finer points
### Crossings, forks and ends
To be shared, a stretch has to take both paths at least four tolerances in a straight line from where they met, so straight lines that cross at 30° or more share nothing. Raise `min_shared_length` to rule out shallower crossings too. It only rules stretches out, and the choice among the rest is made as at 0. Paths that never part are one shared stretch, however short they are.

The paths count as together until they're a tolerance apart, so a stretch's ends can be about that far from a fork. Where one path starts or ends at a place that the other goes on through, that end is matched with that place. A wait at a fork is part of the shared stretch, except for up to about four tolerances of its length.

A marker that's past the end of its path by a billionth of that path's length or less is taken to be at the end.

### Going back
Where a path goes back and covers some ground again, the first visit is matched, however far back it goes, unless it goes back for ground that it had missed. If it then follows the other path to its end, that end is shared, however near to it the path turned back. The last approach has to be long enough to be shared, and takes only as much ground from the first visit as that needs.

Going back isn't a lap. A path that retraces its steps to where the two parted takes up the other one there, as when a runner goes back for a glove or a missed checkpoint. On a route that itself goes there and back, such a trip does count as a lap if it gets home, or if the other path runs several laps and it covers half of one. A second try by another way round is another lap.

### Laps
The first lap of one path goes with the first of the other, the second with the second, and so on, and the laps that either path has left over are its last ones. That also holds where a road leads to the laps or away from them. Jitter, running wide and a detour within a lap don't change the count, and part of a lap still counts if `min_shared_length` rules it out.

Where less than half of a lap was followed, it may or may not be counted, and it doesn't cost longer travel that's in order on both paths. Half is judged to within a tolerance or two. If the paths start half a lap apart, the one that ends where it began is taken to have started on time, or if neither does, the one that goes farther.

### Snapping
The snap distance can be any finite number from 0 up, even one above the tolerance. A marker is placed as usual, and then takes the distance of the nearest point that's no more than `snap_distance` from there, measured along the path that it landed on. So it can end up that much farther from where it was.
- The points are those that you gave, with both ends, and not the samples. They needn't be corners.
- Of two that are equally near, the earlier on that path wins. Several markers may land on one point.
- Only points inside the marker's stretch count, so a marker by a fork is never snapped onto the detour.
- Snapping changes no stretch, span or total, nor which markers are given a place.

### Moved stretches
A moved stretch has to be as long as a shared one on both paths, with no exception for short paths, and goes on for as long as the paths stay together over samples that no other stretch has. Same-way stretches are taken first, and then reversed ones, each time the longest on the first path. Where several within two tolerances of the longest compete for the same ground, the earliest visit wins, on whichever path came more than once.

Laps aren't counted from the start in a moved stretch. A reversed stretch of several laps matches one path's first lap with the other's last.

## Limits
The odds here were measured on paths that were drawn at random.

### Sampling, rounding and jitter
- Paths that are only just within the tolerance may share nothing, since samples are matched with samples. Paths side by side are only sure to match within √(tolerance² − (spacing / 2)²), which is 97% of the tolerance at half spacing.
- Snapping compares distances as F64s, so rounding can break a tie, or rule out a point that's just the snap distance away. A `snap_distance` of 0.3 doesn't take a marker from 10 to 10.3, so allow a little extra.
- A marker at the place where the other path starts or ends may land about a quarter of a spacing short of that end. With heavy jitter, about one in 2,000 is given no place.
- Heavy jitter can make even a large shortcut a detour.
- On noisy recordings, about one finish in 10,000 is lost after going back, and a few take a little more of the second visit than they need.
- A slight meeting can leave scraps of a reversed stretch missed. It takes samples out of that stretch, and what's left beside it may be too short to be moved.

### Cutting paths
- Passes that are closer together than the tolerance may count as laps, as a fine raster's rows do.
- A cutter's move along a part's edge may count as a pass, and two moves over the same ground make a lap of all that's cut between them. About one sheet of parts in 400 loses a part, nearly always to such a lap.

### Counting laps
A marker can land on the wrong lap, or be displaced from one that both paths ran, in these cases:
- It's in the last four tolerances before a road that both paths leave by, which may be matched along with the road.
- One path's detour takes in the place where the other's laps end, or comes back within five tolerances of it, and the other hasn't run all of that ground on an earlier lap. What the detour missed may then be matched with a later lap.
- A path comes back from a detour within five tolerances of where its own laps end, and on a later lap the other comes back from one at about the same place. Those two may then be matched.
- Two detours in a row miss about half of one lap's length between them, or more. So do a late start and a detour on the other path's second lap, where the late path runs less than a lap.
- On different laps, both paths leave the track and rejoin it at the same two places, which are over a third of a lap apart.
- The laps go there and back along one line, and a start is nearly half a lap late, or a detour cuts off a turn, or after a detour one path's laps end without getting five tolerances from it.
- A path goes back within five tolerances of a turn or of where either path's laps end, or the paths part again before it has gone on as far as it went back. That doesn't lose a finish that it then follows the other path to. Heavy jitter can also hide a trip back, though rarely.
- Both paths take the same detour on different laps, and with the part that it bypasses, it's longer than the laps in between. It's then shared as a road, and laps are counted afresh after it.

About three races in ten meet one of those limits, and from there on the test lets a marker be displaced or on another lap. Of all races, about one in 650 does go wrong. A fixed thousand of them have to be right whatever limits they meet.

On routes that go there and back, a `min_shared_length` that rules something out can also move another stretch off its lap. That happens in one race in 4,000 at a minimum of half a lap, and one in 800 at a whole lap.

### Time and memory
Time and memory grow with the number of pairs of samples that are within the tolerance, which is usually a few for each sample. It's quadratic where both paths stay in one place or go round many laps, so those may be slow, and `max_samples` doesn't bound that tightly. A wait of 2,600 samples on both takes a second, as ordinary paths of a million samples do. Counting laps can nearly double the time, and so can doubling back along the route, which has to be told apart from a lap. A `min_shared_length` that rules something out takes two to four times as long as 0 does, since the choice is made again.

Placing a marker on a path of a million points takes about a microsecond, or two to three with snapping.

Finding the coverage takes up to about three times as long as comparing. That's a second for a reversed path of a million samples, and half that for a thousand shuffled parts. Two kinds of input can take 10 to 15 times as long, since comparing them is so quick. One is paths that never meet, at a very fine spacing, where it's still about a second for a million samples. The other is a reversed spiral whose turns are within the tolerance of each other. That takes about as long as comparing the spiral with itself, so the ratio grows with the number of turns.
