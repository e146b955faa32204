# Notes

## Open questions about the spec
- **Is the tread cut into the hill?** A path that climbs a 25% hillside at 8% tilts sideways by about 24%, which suits no wheelchair, so real switchbacks are built on a bench. A stretch is judged as natural ground until the user marks it as benched, and then its tilt counts as 2%. Its grade is still the ground's.
- **What is a level rest?** Here it's at least 1.5 m of trail whose grade and tilt are both 3% or less, or a rest pad that the user plans at a waypoint. The group should confirm those two numbers.
- **Is steepness the same up and down?** Each hiker has one limit for both, so that nobody is sent down a slope that they can't climb back up.

## Rules that must always hold
1. A gentle average never hides a short stretch that's over my limit for steepness or sideways tilt.
2. My report names the first obstacle in my direction of travel, and says that I get through only if there's none.
3. I'm never told that I get through if I'd have to go farther than I can without a level rest.
4. Ground that the grid has no heights for is never called suitable.
5. Suggested switchbacks stay on permitted land and within the chosen grade, all along the line.
6. The trail that we drew isn't lost, and a suggestion changes it only once we accept it.
