# Reviews

## 2027-01-07, at 5b4a819
One small bug. I found no case where a hiker is wrongly told that they get through the trail that's shown, and no panic.

Unless a case says otherwise, the grid has 241 by 241 points, 1 m apart, and (x, y) is E 468000 + x, N 4398000 + y. Ana has 8%, 3% and 60 m, and Dev has 10%, 5% and 90 m.

### What I tried
- 3,000 random grids and trails through `--print` and `--stakes`. The 2,041 that have some length and touch no gap or rim were compared with a model of my own, for each hiker's turn-back distance and each stake's row. Ten grades differed, nine by under 0.1 and one by 1.0 on ground of several hundred percent, which I put down to marks being rounded to a millimeter.
- 400 sessions of random keys, drags and resizes on rough grids with gaps and closed land. Each ended cleanly, and its file read back with the same waypoints, stretches and pads.
- The demo by hand, and screens from 1 by 1 to 300 by 90.
- Saving through a link, a dangling link and a missing folder, with the file replaced or deleted meanwhile, and after Ctrl-C or a hangup.
- Files that were cut short, doubled, piped in or oddly headed, odd spacings, and a sheet given as the trail.
- A 1,500 by 1,500 grid. With 20,000 waypoints and 30 hikers, `--print` took 2.6 s. A search across 1.8 km took 30 s, and one that a fence blocked gave up after 23 s.

### Bugs
1. **Along the grid's north or west rim, or just south of a gap, marks are level distances.**
   - Input: a plane that's 2,400 m high at x = 0 and rises 20% to the east, the trail (10, 240), (210, 240), and `--stakes 50m`.
   - Right answer: the second stake at E 468059.0, and six stakes in all, ending at 204.0. Stakes are spaced along the ground, as TICKET.md and NOTES.md say, and every height on this line is known and printed. The same trail at y = 239 or y = 0 gets that answer.
   - What it did: five stakes, at E 468010.0, 468060.0 and so on, ending at 200.0. Each row shows a grade of 20.0, so they're really 51.0 m apart, and nothing on the sheet warns of it. `--print` also says 200.0 m.
   - The same happens at y = 20 if the row y = 21 has no heights, but not if y = 19 has none. On a plane that rises to the north, `--print` gives 200.0 m along x = 0 and 204.0 m along x = 240.

### For the owner to decide
README.md or NOTES.md allows each of these, but each could hurt. The worst are first.
1. **A surveyed line is moved before it's judged, and neither printout says so.** Take a level 10 m grid with one point 3 m higher, at E 468030, N 4398050. The trail E 468010, N 4398044.9 to E 468210, N 4398024.9 crosses that mound's 30% side. `--print` moves the line 4.9 m south and says "Gets through", and `--stakes` flags the moved line. A straight 233 m track with a point every 2.3 m becomes a staircase of 296.7 m.
2. **A bend just under 90° isn't judged.** On a plane that rises 11% to the north, Ana gets through the benched trail (10, 10), (50, 51), (10, 92), given the range for it, though she faces straight up 11% at its corner with no pad. With (50, 50), (10, 90) she's stopped there.
3. **The stake sheet can be silent about a gap.** With no heights from x = 40 to 50, the level trail (10, 20), (110, 20) prints a clean sheet at 25 m. That's the open question in NOTES.md. Also, a closer spacing can lose a warning. With no heights from x = 55 to 65, and ground 5 m higher beyond, `--stakes 40m` names Ana and Dev. `--stakes 25m` puts a stake in the gap, leaves two grades blank and names nobody.
4. **Marks drift on a grid in feet,** since its cell size is rounded to a millimeter. With `--grid-feet --feet --stakes 100ft`, a level mile ends at 5283.5 on 1 ft or 2 ft cells, and at 5277.7 on 3 ft cells. The last stakes are 2 to 3 ft from their places. Heights are rounded too, so on 1 ft cells an exact 8% plane stops Ana as "too steep (8.2%)".
5. **A pad has no size.** With x = 40 to 105 closed, on a 5% plane, `f` puts pads on the trail (10, 20), (130, 20) at x = 38.999 and 106.001, a millimeter from the triangles that it bars. A real pad there would overlap them.
6. **A trail file that's replaced or deleted after the last save isn't noticed.** Press `b`, copy another trail over the file, and press `q`. The program exits with 0 and no message, and the trail that was on the screen is gone. It's noticed only if there's another edit.
7. **Two oddities in reading.** A grid that's cut inside its last number is accepted, so 2412.000 became a height of 24 m. A row that has only spaces isn't skipped as blank, so the hikers or trail file is refused, with that line's number.

## 2027-01-07, at 6ebbca7
A second look at the same code, mostly at the switchbacks, the mouse and the screen. One more small bug. I found no panic, and no wrong "gets through" by the rules in NOTES.md. The bug and the questions above are still open.

The grid, Ana and Dev are as above, and the screen is 80 by 24.

### What I tried
- 1,600 searches in the built program, on 400 random hills with closed land, at 5%, 8% and 10%, and with the ends swapped. No route was lost by raising the grade or swapping the ends. Each of the 1,195 suggestions was accepted, given pads with `f`, saved and printed. Every hairpin had its pad, and the screen and the printout agreed on whether Ana gets through. She did on all but one, which crosses ground that's too steep for a pad, and `f` said so.
- 20 easements, 4 to 20 m wide, each laid around a known route that's just within the grade. The search found a way up them all.
- Grades of 0% and 100%, cells of 10 cm and 1 km, and a range of 0 m. Editing keys, Escape, SIGTERM and a kill during a search lost no edit.
- 30 odd hikers and trail files, with a byte-order mark, repeated headings, ragged rows, TRUE in capitals or a pad at NaN. Each was read correctly or refused. Names with wide characters, a line break or an escape code didn't upset the screen.
- A 10,000 by 10,000 grid with a land map. It opened in 7 s and 2.3 GB, and switchbacks for a 200 m stretch took 2 s.
- Long searches, on open hillsides of 2,000 by 2,000 points. A 300 m stretch up 50% took 32 s, and one of 2 km up 15% took 99 s. Escape stopped that one within a second.

### Bugs
1. **A waypoint that the mouse drops where it picked it up is moved, and its stretch loses its pads.**
   - Input: a plane that rises 5% to the east, and the trail (10, 20), (210, 20). Press `f` and Enter, which adds three pads. Press the mouse button on waypoint 1, drag one character to the right and back, and let go.
   - Right answer: no change. NOTES.md says "A waypoint that's dropped where it was picked up moves nothing", and a click on that character with no drag moves nothing.
   - What it did: it saved waypoint 1 at (8, 24), removed all three pads, and turned Ana and Dev back for want of a rest. The screen reports the pads but not the move, and the waypoint is drawn where it was. `u` undoes it, until the program is closed.
   - On the demo trail, the same gesture moves four of the five waypoints, by 4 to 9 m, and there are no pads to report.

### For the owner to decide
No rule in README.md or NOTES.md forbids these, but each could hurt. The worst are first.
1. **The switchbacks themselves make the bend that isn't judged** (item 2 above), so nobody has to draw it. On a plane that rises 11% to the north, press `s` on (120, 20), (120, 120). It suggests one bend of 88.9°, at (71, 71), with no pad, and `f` adds none there. Ana and Dev both get through, though each faces straight up or down 11% in that bend, which is over both of their limits.
2. **Switchbacks put pads on ground that `f` calls barred.** On a plane that rises 20% to the north, permit only x = 100 to 140, and press `s` on (120, 20), (120, 120). Six hairpins get pads at x = 100 or 140, half a meter from closed land, under the title "All on permitted land". Given hairpins at two of those points, `f` refuses them pads and says "Still short of one: Ana, Dev". If the ground outside the strip has no heights instead, the same six pads are on the rim of the gap. README.md says to check such a pad on foot, but the description doesn't say which they are.
3. **On a long trail, pads cover the map's marks.** Take a 4 km trail at 5%, with one step of 25% and one strip of closed land. The map shows a `^` and a `!`. After `f` and Enter the whole line is `R`, and only the color of one `R` shows each place until you zoom in. The profile still shows the step, and the title still counts the stretch that leaves permitted land.
4. **The mouse can pick up a waypoint that's hidden under another.** On the loop (20, 20), (200, 20), (200, 200), (20, 20), press `N` to select waypoint 4, and drag its `◆`. Waypoint 1 moves instead.
5. **Deleting a waypoint can drop a bench with no message.** Take (10, 20), (60, 20), (60, 20), (110, 20), with both long stretches benched and the empty one not. Press `x` on waypoint 2. The line is the same, but its first 50 m is no longer benched. The verdicts show that, but NOTES.md doesn't say what joining two stretches does to their benches.
