# Reviews

## 2027-01-08, at 4b4110e
The tolerance is 10 and the spacing is 5, unless a case says otherwise. Numbers joined by arrows are points on the x axis.

### What was tried
Everything went through a built caller, which isn't committed.
- The snapping ticket's cases 1 to 6, a negative and a huge snap distance, and the corners of 4,000 grown or shrunk rectangles. All were right.
- 6,000 pairs made of each other's pieces, with laps, reversals and jitter, with and without snapping. About 245,000 placed markers kept their order, stayed near where they were and snapped as README.md says. `locate` agreed with `transfer`, and the totals added up.
- Paths with known answers: 22,500 street routes with a detour, a spur or a trip back, 12,000 pairs of routes against their longest common sequence of streets, about 11,000 sheets with parts or passes left out, and 22,000 noisy recordings.
- Paths of one point, scales of 1e-200 and 1e200, 200,000 detours on 8 million samples (12 s), and 19 shapes at three sizes each. Nothing panicked, and only what README.md calls quadratic was slow.

### Bugs
**1. A short meeting with a track costs a much longer stretch that both paths ran.**

A lap goes (0, 0), (100, 0), (100, 100), (0, 100) and back to (0, 0). The first path is ten laps, and then a road to (0, -500). The second runs that road and no lap, and comes home along 50 of the track: (0, 0), (0, -500), (-200, -500), (-200, -50), (20, -50), (20, 0), (70, 0).
- Right: the road's 500 is shared, and marker 4250 is carried to 250. NOTES.md says that the most travel that's in order is shared. It lets the count of laps come first, but an eighth of a lap needn't be counted, and the ticket on laps says that "a short early meeting still doesn't spoil longer shared travel".
- Seen: only 7.5 to 82.5 of the first path is shared. Marker 4250 is displaced by a shortcut, and the coverage calls the road moved.
- It's right with up to six laps, and wrong with seven to ten. It's also wrong with the paths swapped, and 25 laps lose a road of 1500.

Two laps are enough on a cutting path, with a tolerance of 1 and a spacing of 0.5. A part is a square of side 20, cut counterclockwise from its lower left corner, with straight moves between parts. The first path cuts the parts at (30, 0), (0, 0) and (60, 0) twice each. The second cuts those at (0, 0) and (60, 0) once each. Marker 220, on the first pass round (0, 0), should be carried to 30. It's displaced with all of that part: about 110 of shared travel is given up for the 21 where the second path moves along the omitted part's edge.

**2. Where one path is a piece from the middle of the other, the shared stretch ends before that piece does.**

The first path is -100 → 0 → 1000 → 1100, and the second is 0 → 1000, as when a recording starts late and stops at a checkpoint.
- Right: markers 1095 and 1100 are carried to 995 and 1000. The second path goes exactly through both places, and README.md says that the paths count as together until they're a tolerance apart.
- Seen: the shared stretch ends at 1092.5, and both markers are displaced by a shortcut. Markers 100 and 105, at the other end, are carried.

With the paths swapped, it's a watch that was started before the course and stopped after it.
- Right: the finish, marker 1000, is carried to 1100, which is one of the second path's own points. The second path's marker 1100 is carried to 1000.
- Seen: the finish is carried to 1092.5, or to 1090.5 at a spacing of 1. It stays there with a snap distance of 20 or 50, against the snapping ticket. The second path's marker 1100, a photo on the finish line, is unmatched.
- If the second path also has a point at 980, a snap distance of 20 moves the finish back to that one, and gives 1080.

The marker at the piece's end was lost in 863 of 1,000 drawn routes with a way in and a way out, and in none of 1,000 with only a way out.

### For the owner to decide
These are gaps that README.md or NOTES.md names. The limits under Laps, the four tolerances and the two slow coverages were accepted in earlier tickets.
1. **Should a marker snap to a point outside its stretch?** This is NOTES.md's open question. The first path is 0 → 315 → 1000, and the second goes (0, 0), (300, 0), (300, 100), (600, 100), (600, 0), (1000, 0). With a snap distance of 20, the second path's marker 300 is carried to 300, where the ticket gives 315. A cutter gets a place in the middle of a move, with no sign of that.
2. **Should the snap distance allow for rounding?** With a tolerance of 1, a spacing of 0.5 and a snap distance of 0.3, marker 10 on 0 → 20 isn't snapped to 10.3 on 0 → 10.3 → 20. On 1,000 rectangles grown by 0.3, a snap distance of 0.3 missed 1,139 of 5,000 corners, and 0.3000001 missed none.
3. **Should a move along a part's edge count as a pass round it?** It's within the accepted limit on less than half a lap, but here both paths make the same number of passes. With the parts and settings of bug 1, the first path cuts (30, 0), (90, 0), (60, 30) and (60, 0) twice each, and the second cuts only (60, 0), twice. Marker 642.43, on that part's first pass, is carried to 110, on the second pass, and not to 30. Marker 722.43, on its second pass, is displaced.
4. **Is quadratic time acceptable for a job of many layers?** With a tolerance of 0.2 and a spacing of 0.1, 500 laps of a square of side 20, against 499 and a way out, took 136 s. That's 2,001 points and 400,000 samples. A wait of 10,000 samples on both paths took 24 s, so `max_samples` is little protection from a stranger's paths.
5. **Should paths just inside the tolerance always be shared?** 0 → 1000 against (2.5, 9.8), (1002.5, 9.8) is one detour, with everything missed. At a spacing of 10, so is (5, 8.7), (1005, 8.7). Only NOTES.md warns of this.
6. **Should jitter be able to turn a large shortcut into a detour?** README.md says that it can for a slight one. A corner cut from 400 to 283 was a detour in all of 500 recordings with a fix every 3 that's off by up to 4 along each axis. With errors of up to 2, or a fix every 10, it was always a shortcut.

## 2027-01-08, a second review, at 9bfcdc0
The code is as it was above, so those bugs and questions are still open. The tolerance is 10 and the spacing is 5, unless a case says otherwise.

### What was tried
Everything went through a built caller, which isn't committed. This review looked at going back, the minimum length, other spacings and tightly packed cutting paths.
- 24,000 winding routes with several trips back, spurs and detours, at spacings from 1 to 10, and about 35,000 with one trip back that ends near the start. These found bug 1.
- 8,000 such routes with and without a minimum, and about 29,000 straight ones that turn back near the finish. These found bug 2.
- 24,000 winding routes with a wait at a fork or an end, or a finish after going back. All were right.
- 9,360 rasters, spirals, pockets, combs, switchbacks and figures of eight, with passes 4 to 75 apart, each shifted, cut short or given a spur, a detour, a way in or a way out. In 38, some markers near a spur or a detour differed from the drawn answer. In those that I looked at, it had run along the path itself. Identical paths carried every marker exactly.
- 6,000 sheets with their parts shuffled and reversed. Of 194,000 markers, none landed too far from where it was, and 329 were unmatched (see question 2).
- Warm-ups, false starts and giving up, by hand, and the times for 20 shapes at three sizes and with four minimums. These found bug 3. Nothing panicked.

### Bugs
**1. Going back to near the start can lose all of the first visit.**

The first path is 0 → 5000, and the second is 0 → 1001 → 15 → 5000, as when a runner goes back to the car for something.
- Right: markers 0, 500 and 990 are carried to 0, 500 and 990. README.md says that "where a path goes back and covers some ground again, the first visit is matched". This visit is no short meeting, and it missed nothing. The plan has no laps or turns, so the limits under Laps don't apply.
- Seen: the answer begins with doubling back for 1982.5. Markers 500 and 990 are carried to 2472 and 2962, so their splits are wrong, with no sign of that. Marker 0 is displaced, and the coverage calls it missed, though both paths start there.
- It's right if the runner turns at 1000 and not 1001.
- With the paths swapped, every marker on the first visit is displaced by a shortcut. That way round, it also happens on going back to 40.
- It also happens on going back to near the end of a detour. With (0, 0), (300, 0), (300, 100), (500, 100) and then 500 → 1701 → 515 → 5000 as the second path, marker 1000 is carried to 3572, and not to 1200.

Take recordings with a fix every 10 that's off by up to 2 along each axis, which turn back between 500 and 2000. Marker 250 was wrong in 116 of 500 that went back to 15, in 20 of 500 that went back to 0, and in none that went back to 30 or 60.

**2. A minimum length drops a first visit that's well over it, after a detour.**

The first path is 0 → 1000. The second goes (0, 0), (330, 0), (330, 100), (430, 100), and then 430 → 850 → 550 → 1000. The minimum is 200.
- Right: the stretches are shared, detour, shared, doubling back, shared, and markers 500, 700 and 1000 are carried to 700, 900 and 1800. README.md says that the minimum only rules stretches out, and that the last approach "takes only as much ground from the first visit as that needs". It needs 800 to 1000, which leaves the first visit about 370.
- Seen: the stretches are shared, doubling back, shared. Marker 500 is displaced, and 700 is carried to 1500. The coverage calls 337.5 to 547.5 missed, though the runner covered it from 430 on, in order.
- It's right at a minimum of 0 or 100, and wrong at 150 and 200. At 200 it's wrong with the paths swapped too.

After that detour, 57 of 522 trips back near the finish went wrong at a minimum of 200. None of 2,232 did without the detour.

**3. A minimum length takes quadratic time on a route that goes there and back.**

The first path is 0 → 200n → 0 → 200n. The second goes out from 0 to 200n with a detour in each 200, from (100, 0) by (100, 50) and (160, 50) to (160, 0), and comes home through the same points. A minimum of 100 rules out just one stretch, at the turn.

| n | Samples on each path | At 0 | At 100 |
|-|-|-|-|
| 250 | 30,001 | 0.08 s | 0.75 s |
| 1,000 | 120,001 | 0.33 s | 8.9 s |
| 4,000 | 480,001 | 1.4 s | 147 s |

- Right: a few seconds. README.md says that a minimum which rules something out "takes two to four times as long as 0 does". There's no wait, and no ground is covered more than three times, so this isn't the quadratic case that it names.
- Seen: 100 times as long at the largest size. Laps of a loop with the same detours took at most about four times as long.

### For the owner to decide
Both follow from rules that README.md gives, and both report ground as missed that was cut.
1. **Should passes that are closer than the tolerance count as laps?** The tolerance is 1 and the spacing is 0.5. The first path is a raster of 20 rows, each 50 long and 0.4 from the last. The second is that job resumed: exactly its last 14 rows. It's matched two rows early, so marker 327.4 is carried to 125.8 and not to 25, and the last two rows are reported as missed. With rows 0.6 apart it's right.
2. **Should the scraps that a slight meeting leaves be missed?** With the same settings, the first path goes (0, 0), (20, 0), (20, 4), (0, 4), (0, 8), (20, 8), (20, -50). The second cuts the first six of those points backwards. The first path's way out shares 5.5 with it, which splits the reversed stretch in two. So 19.75 to 23.25 is missed and marker 22 is unmatched, though the second path goes exactly through it.
