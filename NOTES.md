# Notes

## Open questions about the spec
There are none.

## Rules that must always hold
1. Neither a gentle average nor a bench that wouldn't hold ever hides ground that's over my limit for steepness or sideways tilt, however short the piece.
2. My report names the first obstacle in my direction of travel, turns included, and says that I get through only if there's none.
3. I'm never told that I get through if I'd have to go farther than I can without a level rest, or take a sharp turn with no pad where the ground is over one of my limits or has no heights. A pad that doesn't hold counts for neither.
4. Ground that the grid has no heights for is never called suitable, and no printout passes it, or a moved line, without saying so.
5. Suggested switchbacks stay on permitted land and within the chosen grade, all along the line. A bend that they add never faces me straight up or down ground that's over that grade, unless it has a pad that holds.
6. The trail that we drew isn't lost. A suggestion changes it only once we accept it, putting a waypoint back changes nothing, and printing the stake sheet changes none of our files.
7. Once we accept the pads from `f`, and if my range is at least 2 m, I lack a rest or a pad to turn on only where barred ground leaves no way to give me one.
8. Saving the trail and opening it again changes no pad and no verdict.
9. Every stake is on the trail's line, and its mark means the same place as in the description.

## Other rules
These are the ones that neither SPEC.md nor README.md gives.

### Files
- A grid has 2 to 32,768 cells on a side and at most 2^29 in all, and its cells are 10 cm to 1 km wide. One that's cut short inside its last number can't be told from a whole one, and is read.
- A grid is refused if it has a height below -500 m or above 9,000 m, which is taken for an undeclared mark for a gap. A mark that could be a height, such as 0, has to be declared as NODATA_value.
- A heading in a CSV file has to be spelled exactly, and a file that's refused for a column of its own has that column named. An empty column is ignored, and so is a blank row, but not a row of spaces. A file that isn't UTF-8 is refused.
- A waypoint that's halfway between grid points goes north and east, and one that's off the grid is refused.
- A pad's row in the trail file goes to its stretch's nearest point. Such rows are put in order, and two at one place are one pad. The file is refused if one has no stretch, is too far from it or is marked as benched. The message names the row, counting the headings as row 1.
- The line "Moved to grid points" counts no pad along a stretch. In the description it comes straight after the totals, or after the words for a trail with no length, and undoing an edit doesn't bring it back. The screen shows it until the first key or drag.
- The trail file is rewritten whole, a quarter of a second after a change and at exit. If anything else has changed the file meanwhile, the save fails, until that file is moved away. A save that fails is tried again, even if the change is undone. If it can't be saved at exit, it's printed.
- A waypoint that's still being dragged, a suggestion or a plan of pads that isn't accepted, a reversed direction and the chosen grade aren't saved.
- The exit code is 1 for a bad file or a failed save, 2 for a bad command line, 101 for output that can't be written and 130 after Ctrl-C.

### Judging a trail
- A slope is rounded up to 0.1%, a limit is rounded down, and a slope that equals a limit suits. There's no margin for the rounding of heights. A hiker's one limit for steepness serves for up and down.
- Both ends of the trail count as rests, and aren't turns.
- A stretch is natural ground until it's marked as benched. A bench tilts 2%, and keeps the ground's grade. Where it doesn't hold, the ground's own tilt counts, for hikers and for rests.
- A pad along a stretch is placed to a millimeter along the ground, so one that's that near an edge touches both sides. One that falls on a waypoint is that waypoint's pad.
- Consecutive waypoints at one point make one turn, and a pad on any of them serves. A turn's slope is that of the steepest triangle that touches it, bench or no bench. One that touches a triangle with no heights is reported as "no height data".
- Where obstacles start at one place, steepness is named after a turn, then tilt, then a missing rest.
- Closed land is reported for the whole trail, and doesn't stop a hiker.

### The description
- Its totals count every pad that it lists and the whole length of every benched stretch, whether or not they hold. It lists the parts where a bench doesn't hold as "TOO STEEP TO BENCH", and follows a pad that doesn't with "TOO STEEP FOR A PAD" and the steepest slope.
- It goes on past a hiker's first obstacle. Whether a stretch suits them counts all of the trail since their last rest, and everyone whom a turn would stop is listed under the first of its waypoints.

### The stake sheet
- `--stakes` reads and refuses the same files as `--print`, and can't be given with it. Its spacing is kept to a micrometer, so that one in feet doesn't drift, and each multiple is rounded to a millimeter. A trail with no length has no stakes.
- A stake's easting and northing are always the grid's own. Numbers have one decimal place and no unit, and are never "-0.0".
- A stake on a grid point needs only that point's height, and one on a triangle's edge needs only those of the edge's ends. A grade is the rise to the next stake over the level distance along the trail.
- Hikers are named in their file's order. A piece that rounds to no length at a stake counts on both sides of it. A climb across a gap is the slope from one known height to the next, over the level distance along the trail.
- `no_heights` goes by pieces, and turns belong to the description, so a sharp turn that only touches a triangle with no heights gets no `yes`. It's blank in the last row.

### Editing
- Deleting a waypoint joins two stretches, and the new one is benched only if both were.
- An edit that removes pads along a stretch says how many, once it's accepted.
- The pad that `R` removes from under the cursor is the nearest one in the cursor's character on the map, of any stretch or waypoint.
- Putting a waypoint back leaves nothing to undo. For the mouse, that's letting go anywhere in the character where it was, even if keys nudged it meanwhile. Of several waypoints in one character, the mouse picks up the first.

### The pads from `f`
- `f` plans for the whole trail, whatever other obstacles it has, and answers within a second on one of 10 km. A place is barred unless every triangle that touches it has heights, is permitted and would hold a pad. It plans for the shortest of the hikers' ranges, or 2 m if that's longer, in this order:
  1. Each sharp turn that would stop someone gets a pad, unless it's barred.
  2. Where a run of barred ground with no rest is too long to cross within the range, a pad goes as near to each end of it as it can, unless a rest is there.
  3. Every other haul between rests gets the fewest pads that bring it within the range, spaced so that its longest part is as short as it can be.
- Its message names whoever would still lack a rest or a pad to turn on, even past their first obstacle, or counts them if the names don't fit.

### Switchbacks
- Their grade starts at the strictest hiker's limit, and can be 0% to 100%, in steps of 0.5%.
- The search prefers few hairpins, and a leg on the finest of its headings takes up to 26 cells. It climbs a plain bank whichever way that faces, if the grid's triangles leave a way up. It has no time limit, and Escape stops it.
- A suggestion can cross the rest of the trail. It can also leave someone short of a rest, or a sharp turn with no pad at either of its ends, and its verdicts show those.
- A suggestion adds no turn of 90° or more at either of its ends where a pad wouldn't hold, unless the trail already turned that sharply there.

### The screen
- The map and the profile show a turn that stops the chosen hiker in place of its waypoint, as `?` if it has no height data. The profile's chart is blank over a gap.
- The screen says if the selected stretch is too steep for its bench.
- The panel shows a hiker's whole distance and its unit, up to 999999.9 of either unit. Hikers who don't fit are counted below the others, with how many of them turn back. Where flags crowd the map, the chosen hiker's is placed first.
- `=` zooms in as `+` does, and zooming out stops at the whole grid.
