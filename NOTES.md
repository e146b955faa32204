# Notes

## Open questions about the spec
- **Is the tread cut into the hill?** A path that climbs a 25% hillside at 8% tilts sideways by about 24%, which suits no wheelchair, so real switchbacks are built on a bench. A stretch is judged as natural ground until the user marks it as benched, and then its tilt counts as 2%. Its grade is still the ground's.
- **What is a level rest?** Here it's at least 1.5 m of trail whose grade and tilt are both 3% or less, or a rest pad that the user plans at a waypoint. The group should confirm those two numbers.
- **Is steepness the same up and down?** Each hiker has one limit for both, so that nobody is sent down a slope that they can't climb back up.

## Rules that must always hold
1. A gentle average never hides a short stretch that's over my limit for steepness or sideways tilt.
2. My report names the first obstacle in my direction of travel, and says that I get through only if there's none.
3. I'm never told that I get through if I'd have to go farther than I can without a level rest.
4. Ground that the grid has no heights for is never called suitable.
5. Suggested switchbacks stay on permitted land and within the chosen grade, all along the line.
6. The trail that we drew isn't lost, and a suggestion changes it only once we accept it.

## Other rules
- A waypoint is on a grid point. One in a trail file goes to the nearest, and one that's off the grid is refused.
- Heights and the cell size are rounded to a millimeter. A slope is rounded up to 0.1%, a limit is rounded down, and a slope that equals a limit suits.
- A line along the edge between two triangles takes the worse of them. So one along the rim of the grid has no height data.
- A triangle is permitted only if all three of its corners are. Closed land is marked and reported, but isn't a hiker's obstacle.
- Only straight stretches are judged. Turning at a waypoint isn't.
- Distances are along the ground. Both ends of the trail count as rests.
- Where obstacles start at one place, the report names steepness before tilt, and either before a missing rest.
- Whether a stretch suits someone counts all of the trail since their last rest, and is given even past their first obstacle.
- Hikers who don't fit on the screen are counted below the others, with how many of them turn back. Where flags crowd the map, the chosen hiker's is placed first.
- The switchbacks' grade starts at the strictest hiker's limit, and can be 0% to 100%.
- A suggestion benches each leg that's too tilted for anyone, and has a rest pad at each turn of 90° or more. It doesn't add pads for anyone's range, or avoid crossing the rest of the trail.
- The search prefers few hairpins. Its headings are at most 2.25° apart, and a leg on the finest of them takes up to 26 cells. So it can miss a narrow way, or one up a hillside that's over 25 times as steep as the grade. It has no time limit, and Escape stops it.
- A waypoint that's still being dragged, a suggestion that isn't accepted, a reversed direction and the chosen grade aren't saved.
- The trail file is rewritten whole, a quarter of a second after a change and at exit. If anything else has changed the file meanwhile, the save fails, until that file is moved away. A save that fails is tried again, even if the change is undone. If it can't be saved at exit, it's printed.
- A grid is refused if it has a height below -500 m or above 9,000 m, which is taken for an undeclared mark for a gap. A mark that could be a height, such as 0, has to be declared as NODATA_value.
- A grid has 2 to 32,768 cells on a side and at most 2^29 in all, and its cells are 10 cm to 1 km wide.
- The exit code is 1 for a bad file or a failed save, 2 for a bad command line and 130 after Ctrl-C.
