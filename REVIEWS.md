# Reviews

## 2027-01-08, at 4b4110e
The tolerance is 10 and the spacing is 5, unless a case says otherwise. Numbers joined by arrows are points on the x axis.

### What was tried
Everything went through a built caller, which isn't committed.
- The snapping ticket's cases 1 to 6, a negative and a huge snap distance, and the corners of 4,000 grown or shrunk rectangles. All were right.
- 6,000 pairs made of each other's pieces, with laps, reversals and jitter, with and without snapping. About 245,000 placed markers kept their order, stayed near where they were and snapped as README.md says. `locate` agreed with `transfer`, and the totals added up.
- Paths with known answers: 22,500 street routes with a detour, a spur or a trip back, 12,000 pairs of routes against their longest common sequence of streets, about 11,000 sheets with parts or passes left out, and 22,000 noisy recordings.
- Paths of one point, scales of 1e-200 and 1e200, 200,000 detours on 8 million samples (12 s), and 19 shapes at three sizes each. Nothing panicked, and only what README.md calls quadratic was slow.

### Bugs
**1. A short meeting with a track costs a much longer stretch that both paths ran.**

A lap goes (0, 0), (100, 0), (100, 100), (0, 100) and back to (0, 0). The first path is ten laps, and then a road to (0, -500). The second runs that road and no lap, and comes home along 50 of the track: (0, 0), (0, -500), (-200, -500), (-200, -50), (20, -50), (20, 0), (70, 0).
- Right: the road's 500 is shared, and marker 4250 is carried to 250. NOTES.md says that the most travel that's in order is shared. It lets the count of laps come first, but an eighth of a lap needn't be counted, and the ticket on laps says that "a short early meeting still doesn't spoil longer shared travel".
- Seen: only 7.5 to 82.5 of the first path is shared. Marker 4250 is displaced by a shortcut, and the coverage calls the road moved.
- It's right with up to six laps, and wrong with seven to ten. It's also wrong with the paths swapped, and 25 laps lose a road of 1500.

Two laps are enough on a cutting path, with a tolerance of 1 and a spacing of 0.5. A part is a square of side 20, cut counterclockwise from its lower left corner, with straight moves between parts. The first path cuts the parts at (30, 0), (0, 0) and (60, 0) twice each. The second cuts those at (0, 0) and (60, 0) once each. Marker 220, on the first pass round (0, 0), should be carried to 30. It's displaced with all of that part: about 110 of shared travel is given up for the 21 where the second path moves along the omitted part's edge.

**2. Where one path is a piece from the middle of the other, the shared stretch ends before that piece does.**

The first path is -100 → 0 → 1000 → 1100, and the second is 0 → 1000, as when a recording starts late and stops at a checkpoint.
- Right: markers 1095 and 1100 are carried to 995 and 1000. The second path goes exactly through both places, and README.md says that the paths count as together until they're a tolerance apart.
- Seen: the shared stretch ends at 1092.5, and both markers are displaced by a shortcut. Markers 100 and 105, at the other end, are carried.

With the paths swapped, it's a watch that was started before the course and stopped after it.
- Right: the finish, marker 1000, is carried to 1100, which is one of the second path's own points. The second path's marker 1100 is carried to 1000.
- Seen: the finish is carried to 1092.5, or to 1090.5 at a spacing of 1. It stays there with a snap distance of 20 or 50, against the snapping ticket. The second path's marker 1100, a photo on the finish line, is unmatched.
- If the second path also has a point at 980, a snap distance of 20 moves the finish back to that one, and gives 1080.

The marker at the piece's end was lost in 863 of 1,000 drawn routes with a way in and a way out, and in none of 1,000 with only a way out.

### For the owner to decide
These are gaps that README.md or NOTES.md names. The limits under Laps, the four tolerances and the two slow coverages were accepted in earlier tickets.
1. **Should a marker snap to a point outside its stretch?** This is NOTES.md's open question. The first path is 0 → 315 → 1000, and the second goes (0, 0), (300, 0), (300, 100), (600, 100), (600, 0), (1000, 0). With a snap distance of 20, the second path's marker 300 is carried to 300, where the ticket gives 315. A cutter gets a place in the middle of a move, with no sign of that.
2. **Should the snap distance allow for rounding?** With a tolerance of 1, a spacing of 0.5 and a snap distance of 0.3, marker 10 on 0 → 20 isn't snapped to 10.3 on 0 → 10.3 → 20. On 1,000 rectangles grown by 0.3, a snap distance of 0.3 missed 1,139 of 5,000 corners, and 0.3000001 missed none.
3. **Should a move along a part's edge count as a pass round it?** It's within the accepted limit on less than half a lap, but here both paths make the same number of passes. With the parts and settings of bug 1, the first path cuts (30, 0), (90, 0), (60, 30) and (60, 0) twice each, and the second cuts only (60, 0), twice. Marker 642.43, on that part's first pass, is carried to 110, on the second pass, and not to 30. Marker 722.43, on its second pass, is displaced.
4. **Is quadratic time acceptable for a job of many layers?** With a tolerance of 0.2 and a spacing of 0.1, 500 laps of a square of side 20, against 499 and a way out, took 136 s. That's 2,001 points and 400,000 samples. A wait of 10,000 samples on both paths took 24 s, so `max_samples` is little protection from a stranger's paths.
5. **Should paths just inside the tolerance always be shared?** 0 → 1000 against (2.5, 9.8), (1002.5, 9.8) is one detour, with everything missed. At a spacing of 10, so is (5, 8.7), (1005, 8.7). Only NOTES.md warns of this.
6. **Should jitter be able to turn a large shortcut into a detour?** README.md says that it can for a slight one. A corner cut from 400 to 283 was a detour in all of 500 recordings with a fix every 3 that's off by up to 4 along each axis. With errors of up to 2, or a fix every 10, it was always a shortcut.
