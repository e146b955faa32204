# Notes

## Rules that must always hold
1. A gentle average never hides a short stretch that's over my limit for steepness or sideways tilt.
2. My report names the first obstacle in my direction of travel, turns included, and says that I get through only if there's none.
3. I'm never told that I get through if I'd have to go farther than I can without a level rest.
4. Ground that the grid has no heights for is never called suitable.
5. Suggested switchbacks stay on permitted land and within the chosen grade, all along the line.
6. The trail that we drew isn't lost, and a suggestion changes it only once we accept it.
7. I'm never told that I get through a sharp turn with no pad where the ground is over one of my limits or has no heights.
8. A bench never hides ground that's too steep to bench, however short the piece.
9. A pad that doesn't hold never gets me through.
10. Once we accept the pads from `f`, and if my range is at least 2 m, I lack a rest or a pad to turn on only where barred ground leaves no way to give me one.
11. Saving the trail and opening it again changes no pad and no verdict.
12. Every stake is on the trail's line, and its mark means the same place as in the description.
13. Printing the stake sheet changes none of our files.
14. A bend that the switchbacks add never faces me straight up or down ground that's over the chosen grade, unless it has a pad that holds.
15. No printout passes a moved line, or ground with no heights, without saying so.
16. Putting a waypoint back changes nothing.

## Other rules
- A waypoint in a trail file goes to the nearest grid point, or north and east if it's halfway, and one that's off the grid is refused. The trail that's printed and saved is the one that was judged, on grid points.
- The line "Moved to grid points" counts no pad along a stretch. In the description it comes straight after the totals, or after the words for a trail with no length. It goes at the first accepted change to the trail, and an undo doesn't bring it back. The screen shows it until the first key or drag.
- A heading in a CSV file has to be spelled exactly. So a trail file with a filled column of its own is refused unless it has both `rest_pad` and `benched`, and the message names that column. Blank rows are skipped.
- Heights and the cell size are rounded to a millimeter. A slope is rounded up to 0.1%, a limit is rounded down, and a slope that equals a limit suits. There's no margin for the rounding of heights.
- A hiker's one limit for steepness serves for up and down.
- A line along the edge between two triangles takes the worse of them. So one along the rim of the grid has no height data.
- A triangle is permitted only if all three of its corners are. Closed land is reported for the whole trail, and doesn't stop a hiker.
- Distances are along the ground. A level rest is a pad that holds, or at least 1.5 m of trail whose grade and tilt are both 3% or less. Both ends of the trail count as rests.
- A stretch is natural ground until it's marked as benched. A bench tilts 2%, and keeps the ground's grade.
- Deleting a waypoint joins two stretches, and the new one is benched only if both were.
- A bench holds only where the ground tilts 70% or less. On any part that tilts more, the ground's own tilt counts, for hikers and for rests. The description lists those parts as "TOO STEEP TO BENCH", and the screen says so of the selected stretch.
- A pad holds unless a triangle that touches its point is steeper than 70%, straight downhill. Beside ground with no heights, it's judged by the triangles that have them. One that doesn't hold is no rest and serves no turn, and the description follows its line with "TOO STEEP FOR A PAD" and the steepest slope.
- A pad can lie along a stretch, where it's a rest in both directions and serves no turn. Its place is rounded to a millimeter along the ground, so one that's that near an edge touches both sides. One that falls on a waypoint is that waypoint's pad.
- `R` adds a pad at the selected stretch's nearest point to the cursor. If there's one there, `R` removes it. Failing that, it removes the nearest pad that's in the cursor's character on the map, of any stretch or waypoint.
- Whatever moves, splits, joins, deletes or replaces a stretch removes the pads along it, and says how many once that's accepted.
- A waypoint that's dropped where it was picked up changes nothing, and leaves nothing to undo. For the mouse, that's anywhere in the character where it was, even if keys nudged it meanwhile.
- In the trail file, a pad along a stretch is a row between its waypoints, with `along` under `rest_pad` and a blank `benched`. It goes to the stretch's nearest point. Such rows are put in order, and two at one place are one pad. The file is refused if one has no stretch, is over one cell from it or is marked as benched. The message names the row, counting the headings as row 1.
- The description's totals count every pad that it lists and the whole length of every benched stretch, whether or not they hold.
- `f` plans pads for the whole trail, whatever other obstacles it has. It moves no waypoint, changes no bench and removes no pad. A place is barred unless every triangle that touches it has heights, is permitted and would hold a pad. It plans for the shortest of the hikers' ranges, or 2 m if that's longer, in this order:
  1. Each sharp turn that would stop someone gets a pad, unless it's barred.
  2. Where a run of barred ground with no rest is too long to cross within the range, a pad goes as near to each end of it as it can, unless a rest is there.
  3. Every other gap between rests gets the fewest pads that bring it within the range, spaced so that its longest part is as short as it can be.
- The message from `f` names whoever would still lack a rest or a pad to turn on anywhere on the trail, even past their first obstacle, or counts them if the names don't fit. It answers within a second on a 10 km trail.
- A turn of 90° or more with no pad that holds has the slope of the steepest triangle that touches its waypoint, taken straight downhill, bench or no bench. If that's over either of a hiker's limits, it stops them in both directions. If a touching triangle has no heights, as on the rim of the grid, it stops everyone with "no height data".
- The trail's ends aren't turns. Consecutive waypoints at one point make one turn, and a pad on any of them serves.
- The description lists everyone whom a turn would stop, even past their first obstacle, under the first of its waypoints. The map and the profile show a turn that stops the chosen hiker in place of its waypoint: `@`, or `?` if it has no height data.
- Where obstacles start at one place, the report names a turn first, then steepness, then tilt, then a missing rest.
- Whether a stretch suits someone counts all of the trail since their last rest, and is given even past their first obstacle. It doesn't count the turns at its ends.
- The panel shows a hiker's whole distance and its unit, up to 999999.9 of either unit.
- Hikers who don't fit on the screen are counted below the others, with how many of them turn back. Where flags crowd the map, the chosen hiker's is placed first.
- The switchbacks' grade starts at the strictest hiker's limit, and can be 0% to 100%.
- A suggestion benches each leg that's too tilted for anyone, and has a rest pad at each new waypoint where it turns by 90° or more. A gentler one gets a pad only if a heading that it turns through, or that of either leg, is straight up or down a triangle that touches it and is known to be over the chosen grade. The suggestion can cross the rest of the trail. It can also leave someone short of a rest, or a sharp turn with no pad at either of its ends, and its verdicts show those.
- A suggestion crosses no ground that's too steep to bench, and adds no bend that needs a pad where one wouldn't hold. At its two ends, that goes only for a turn of 90° or more, and not if the trail already turned that sharply there.
- The search prefers few hairpins. Its headings are at most 2.25° apart, and a leg on the finest of them takes up to 26 cells. It climbs a plain bank of up to 70%, whichever way that faces, if the grid's triangles leave a way up. README.md says what it can miss. It has no time limit, and Escape stops it.
- `--stakes` reads and refuses the same files as `--print`, and can't be given with it. Its spacing is written as a hiker's range is, and is at least 1 m. It's kept to a micrometer, so that one in feet doesn't drift, and each multiple is rounded to a millimeter.
- There's a stake at waypoint 1, at every multiple of the spacing that's at least 0.5 m short of the end, and at the end. A trail with no length has none.
- A stake's mark and height are in feet with `--feet`, and its easting and northing are always the grid's own. Numbers have one decimal place and no unit, and are never "-0.0".
- A stake on a grid point needs only that point's height, and one on a triangle's edge needs only those of the edge's ends. A height that isn't known is blank, and so is the grade to it and from it. A grade is the rise to the next stake over the level distance along the trail.
- The sheet names a hiker, in their file's order, if any piece of the way to the next stake is over their limit for steepness, whatever the `grade` is. A piece that rounds to no length at a stake counts on both sides of it. Where the description has "no height data", the slope from each known height to the next one counts, over the level distance along the trail, on every row that it passes through. Tilt, turns and rests don't.
- `no_heights` is `yes` if any piece of the way to the next stake has no height data, as one along the rim of the grid or of a gap does even though its heights are printed. It's blank in the last row. It goes by pieces, and turns belong to the description: a sharp turn that only touches a triangle with no heights gets no `yes`.
- A waypoint that's still being dragged, a suggestion or a plan of pads that isn't accepted, a reversed direction and the chosen grade aren't saved.
- The trail file is rewritten whole, a quarter of a second after a change and at exit. If anything else has changed the file meanwhile, the save fails, until that file is moved away. A save that fails is tried again, even if the change is undone. If it can't be saved at exit, it's printed.
- A grid is refused if it has a height below -500 m or above 9,000 m, which is taken for an undeclared mark for a gap. A mark that could be a height, such as 0, has to be declared as NODATA_value.
- A grid has 2 to 32,768 cells on a side and at most 2^29 in all, and its cells are 10 cm to 1 km wide.
- The exit code is 1 for a bad file or a failed save, 2 for a bad command line, 101 for output that can't be written and 130 after Ctrl-C.
