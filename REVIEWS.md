# Reviews

## 2027-01-07, at 5b4a819
One small bug. I found no case where a hiker is wrongly told that they get through the trail that's shown, and no panic.

Unless a case says otherwise, the grid has 241 by 241 points, 1 m apart, and (x, y) is E 468000 + x, N 4398000 + y. Ana has 8%, 3% and 60 m, and Dev has 10%, 5% and 90 m.

### What I tried
- 3,000 random grids and trails through `--print` and `--stakes`. The 2,041 that have some length and touch no gap or rim were compared with a model of my own, for each hiker's turn-back distance and each stake's row. Ten grades differed, nine by under 0.1 and one by 1.0 on ground of several hundred percent, which I put down to marks being rounded to a millimeter.
- 400 sessions of random keys, drags and resizes on rough grids with gaps and closed land. Each ended cleanly, and its file read back with the same waypoints, stretches and pads.
- The demo by hand, and screens from 1 by 1 to 300 by 90.
- Saving through a link, a dangling link and a missing folder, with the file replaced or deleted meanwhile, and after Ctrl-C or a hangup.
- Files that were cut short, doubled, piped in or oddly headed, odd spacings, and a sheet given as the trail.
- A 1,500 by 1,500 grid. With 20,000 waypoints and 30 hikers, `--print` took 2.6 s. A search across 1.8 km took 30 s, and one that a fence blocked gave up after 23 s.

### Bugs
1. **Along the grid's north or west rim, or just south of a gap, marks are level distances.**
   - Input: a plane that's 2,400 m high at x = 0 and rises 20% to the east, the trail (10, 240), (210, 240), and `--stakes 50m`.
   - Right answer: the second stake at E 468059.0, and six stakes in all, ending at 204.0. Stakes are spaced along the ground, as TICKET.md and NOTES.md say, and every height on this line is known and printed. The same trail at y = 239 or y = 0 gets that answer.
   - What it did: five stakes, at E 468010.0, 468060.0 and so on, ending at 200.0. Each row shows a grade of 20.0, so they're really 51.0 m apart, and nothing on the sheet warns of it. `--print` also says 200.0 m.
   - The same happens at y = 20 if the row y = 21 has no heights, but not if y = 19 has none. On a plane that rises to the north, `--print` gives 200.0 m along x = 0 and 204.0 m along x = 240.

### For the owner to decide
README.md or NOTES.md allows each of these, but each could hurt. The worst are first.
1. **A surveyed line is moved before it's judged, and neither printout says so.** Take a level 10 m grid with one point 3 m higher, at E 468030, N 4398050. The trail E 468010, N 4398044.9 to E 468210, N 4398024.9 crosses that mound's 30% side. `--print` moves the line 4.9 m south and says "Gets through", and `--stakes` flags the moved line. A straight 233 m track with a point every 2.3 m becomes a staircase of 296.7 m.
2. **A bend just under 90° isn't judged.** On a plane that rises 11% to the north, Ana gets through the benched trail (10, 10), (50, 51), (10, 92), given the range for it, though she faces straight up 11% at its corner with no pad. With (50, 50), (10, 90) she's stopped there.
3. **The stake sheet can be silent about a gap.** With no heights from x = 40 to 50, the level trail (10, 20), (110, 20) prints a clean sheet at 25 m. That's the open question in NOTES.md. Also, a closer spacing can lose a warning. With no heights from x = 55 to 65, and ground 5 m higher beyond, `--stakes 40m` names Ana and Dev. `--stakes 25m` puts a stake in the gap, leaves two grades blank and names nobody.
4. **Marks drift on a grid in feet,** since its cell size is rounded to a millimeter. With `--grid-feet --feet --stakes 100ft`, a level mile ends at 5283.5 on 1 ft or 2 ft cells, and at 5277.7 on 3 ft cells. The last stakes are 2 to 3 ft from their places. Heights are rounded too, so on 1 ft cells an exact 8% plane stops Ana as "too steep (8.2%)".
5. **A pad has no size.** With x = 40 to 105 closed, on a 5% plane, `f` puts pads on the trail (10, 20), (130, 20) at x = 38.999 and 106.001, a millimeter from the triangles that it bars. A real pad there would overlap them.
6. **A trail file that's replaced or deleted after the last save isn't noticed.** Press `b`, copy another trail over the file, and press `q`. The program exits with 0 and no message, and the trail that was on the screen is gone. It's noticed only if there's another edit.
7. **Two oddities in reading.** A grid that's cut inside its last number is accepted, so 2412.000 became a height of 24 m. A row that has only spaces isn't skipped as blank, so the hikers or trail file is refused, with that line's number.
