# Trail Grade Sketcher

This program helps a hiking group to plan a trail for its members' wheelchairs and handcycles. You give it a grid of heights, and each hiker's limits for steepness, sideways tilt and the distance between level rests, which is their *range*. Then you draw the trail over a contour map in the terminal, and it shows where each person would have to turn back.

It can suggest switchbacks for the steep parts, and level rest pads for the long ones. When you're done, it prints a stretch-by-stretch description to check on the ground, or a sheet of stakes for flagging the line.

## Trying it on the demo
The program needs a UTF-8 terminal, and looks best at 80 by 24 or more. Run these commands from the project's folder. They build it, and open a copy of the demo trail, which is on a made-up hill.

    stet build
    cp demo/trail.csv tmp/trail.csv
    tmp/main demo/hill.asc demo/hikers.csv tmp/trail.csv --land demo/land.asc

A trail is a row of *waypoints* joined by straight *stretches*. The first stretch here averages 2%, but Ana turns back at a short bank in it.

1. Press `s` for a way up the bank, and Enter to accept it.
2. Press `s` and Enter again for a way up the hill.
3. Press `f` and Enter for the rest pads that she still needs. Now everyone gets through.
4. Press `q` to quit. The trail was saved as you worked.

This prints the description of the trail that you just made, here in feet:

    tmp/main demo/hill.asc demo/hikers.csv tmp/trail.csv --land demo/land.asc --feet --print

This prints a stake sheet as CSV, with a stake every 25 m along the ground and one at each end. It uses the original demo trail, which still goes straight up the bank.

    tmp/main demo/hill.asc demo/hikers.csv demo/trail.csv --stakes 25m

The sheet begins with these rows:

```
mark,easting,northing,height,grade,too_steep_for,no_heights
0.0,468018.0,4398038.0,2410.4,1.3,,
25.0,468042.4,4398043.5,2410.7,2.2,Ana; Dev,
```

A spacing is written like `25m` or `100ft`, and has to be at least 1 m. A *mark* is a distance along the ground from the first waypoint. Marks and heights are in meters, or in feet with `--feet`.
- `grade` is the average to the next stake, in percent. A height that isn't known is blank, and so is a grade that needs it.
- `too_steep_for` goes by the steepest part of the way to the next stake, so the second row names two hikers for the short bank. A climb across a *gap*, where the grid has no heights, names its hikers on every row that it passes through.
- `no_heights` is `yes` if any of the way to the next stake has no height data.

**A row with no names and no `yes` may still not suit everyone**, since tilt, turns and rests are only in the description.

## Drawing a trail
| Key | What it does |
|-|-|
| arrows, Shift-arrows | Move the cursor by a character, or by one grid point. |
| `a`, `x` or Delete, Tab | Add a waypoint after the selected one, delete it, or select the next. |
| Space, or the mouse | Pick up a waypoint, drag it and drop it. Putting it back changes nothing. |
| `r`, `b` | Plan a level rest pad at the waypoint, or a *bench* that levels its stretch from side to side. |
| `R` | Add a pad along the selected stretch, at its nearest point to the cursor, or remove the one that's there or under the cursor. |
| `f` | Suggest the missing pads for the whole trail. |
| `s`, `z`, `[` `]` | Suggest switchbacks for the next steep stretch or for the selected one, and choose their grade. |
| `w`, `d` | Mark the line for the next hiker, or reverse their direction. |
| `p` | Read the description. Press it again to quit and print it. |
| `+` `-`, or the mouse wheel | Zoom in and out. |
| `u` `U`, `?`, `q` | Undo and redo, list the keys and marks, or quit. |

A turn of 90° or more needs a pad wherever the ground around it is over either of a hiker's limits, and is marked `@` until it has one. Switchbacks bring a pad for each such turn that they add, and for each gentler bend in which you'd face straight up or down ground that's over their grade. A bench holds only where the ground tilts 70% or less, and a pad only where none of the ground that touches it is steeper than 70%. Switchbacks keep to both limits.

A pad along a stretch is a rest, but serves no turn. Moving, splitting, joining or replacing the stretch removes it, so plan the pads last. `f` puts none on *barred* ground, which is closed, has no heights or is too steep, and it names anyone who's left short by that.

On a long trail, pads can cover the map's marks until you zoom in.

The search for switchbacks climbs an open hillside or a plain bank of up to 70%, but **"Found no way" doesn't prove that there's none**. It can miss three kinds of way:
- It can miss a way up ground that's over 25 times as steep as the grade.
- It can miss a narrow way, or one that needs an exact heading. Its headings are up to 2.25° apart, and it tries the finest of them only where few others are clear, or from a point that touches a bank.
- It can miss a way that has to come to a point from just one direction, because a pad wouldn't hold there.

## Your own files
- **The heights** are an Esri ASCII grid, which QGIS and GDAL export. It has to be in meters, as UTM is, or wholly in feet with `--grid-feet`. Don't use Web Mercator, whose stretched meters make Colorado's slopes look a fifth gentler than they are.
- **The land map** (`--land`) is a grid with the same cells, and 1 where the trail may go. The rest is *closed*. Without one, all land counts as permitted, and the screen and the description say so.
- **The hikers** are a CSV file like the one below. A `direction` of `back` starts at the last waypoint. That column can be left out, unless you add columns of your own.
- **The trail** is a CSV file of eastings and northings. It's created if it's missing, and saved as you work. A file with columns of your own can't be edited, since saving would erase them. It can be printed if it has both the `rest_pad` and the `benched` column. A pad along a stretch is a row between its waypoints, with `along` under `rest_pad` and a blank `benched`, and has to be within one cell of that stretch.

```
name,steepness,tilt,rest_every,direction
Ana,8%,3%,60 m,out
Dev,10%,5%,300 ft,back
```

**Keep a copy of a surveyed trail file before you edit it.** Reading it moves every waypoint to the nearest grid point, up to 7 m away on a 10 m grid, and that's the line that's judged, staked and saved. If any waypoint moves more than 0.1 m, measured level, you get a line like `Moved to grid points: 2 waypoints, by up to 4.9 m.` It's on the screen at opening, in the description until you edit the trail, and on standard error with `--stakes`.

A trail file that's replaced or deleted after the last save isn't noticed at exit, so leave the file alone while it's open.

## What to check on foot
- **Look for small steps and ruts.** The program can't see one that's smaller than the grid's cells.
- **Check the gentle bends that you drew,** and those at either end of a suggestion. A bend of under 90° isn't judged, even where several close together make a hairpin.
- **Check that each pad has room.** A pad is taken to be a point, so the ground under the rest of a real one isn't checked. It can be planned right at the edge of closed land or of a gap.
- **Check the slope under a pad that's beside a gap.** It's judged only by the ground that has heights.
- **Walk a narrow bank where the search found no way.** One that runs aslant of the grid can become a row of steps on it, with no way up that the heights allow.
- **Check the marks and slopes if your grid is in feet.** Marks can drift by a few feet in a mile, and an exact 8% can read as 8.2%, since cells and heights are rounded to a millimeter.
- **Check the marks wherever there's no height data.** A line across a gap is measured as if it were level, so the marks beyond it fall short. So is one along the grid's north or west rim, or along a gap's south or east rim, even though its heights are printed.

## What's proved
The compiler proves the rules below for every grid, trail and group of hikers. The ground is taken to be flat triangles between the grid's points, and a *piece* is the part of a stretch that's on one triangle. A piece along an edge is judged by the triangles on both sides, so along the rim of the grid or of a gap it counts as having no heights.

All of the rules below stop at the same places:
- They start once the files are read. That rounds the heights and the cell size to a millimeter, and moves each waypoint to the nearest grid point. So **they're about the moved line, not a surveyed one**, even with `--print` or `--stakes`. Saying that it was moved is only tested.
- Each piece's length is only tested, and every distance and mark is a sum of those. A piece with no heights may be measured as if it were level.
- They're about the answers that the program works out. Wording, drawing and printing those are only tested, as are all coordinates. Nor is it proved that the program never crashes.

The rules are:
- **Slopes and gaps.** If a hiker gets through, every piece has heights and is within their limits for steepness and tilt, however short it is. A bench changes the tilt only where the ground tilts 70% or less.
- **Turns.** A turn of 90° or more with no pad that holds stops a hiker if a triangle that touches it has no heights, or is over either of their limits straight downhill. No other turn stops anyone.
- **Rests.** Up to where a hiker turns back, they never go beyond their range without a rest. A rest is a pad that holds, or 1.5 m of trail whose grade and tilt are 3% or less. Nobody is turned back for want of a rest that's in reach.
- **Pads.** A pad holds unless a triangle that touches it is known to be steeper than 70%. Only a pad that holds is a rest, or serves its waypoint's turn.
- **The pads from `f`.** The plan moves no waypoint, changes no bench and removes no pad. Between two rests, its pads avoid the ground that was found to be barred, and leave no distance over the range unless all of that distance is barred. Finding barred ground, choosing the range, putting the pads on the trail and at turns, and using the fewest are only tested.
- **The first obstacle.** A hiker's obstacle is the first place in their direction that has no heights, is over one of their limits, is a turn that stops them or is beyond their range. Its reason, slope, distance and mark are those of that place. If there are several reasons there, a turn comes first.
- **Each stretch.** A stretch suits a hiker exactly when all of it has heights and is within their limits and their range. **That leaves out the turns at its ends**, so every stretch can suit someone who doesn't get through. The list of troubles behind the map and the profile misses nothing, turns included. The description's lists of what's wrong in a stretch or at a turn are only tested.
- **Stakes.** A trail with any length has a stake at each end. The others are at just the multiples of the spacing that are at least 0.5 m short of the end. If a piece has heights and is too steep for a hiker, however short it is, the stake before it names them. A stake is flagged for `no_heights` exactly when a piece of the way to the next has none, and no such piece goes unflagged. A stake that isn't flagged names only those for whom a piece is too steep. Who's named for a climb across a gap, the order of the names, and a stake's height and grade are only tested.
- **Permission.** The words "All on permitted land" are chosen exactly when there's a land map, and it permits all three corners of every triangle under the trail. Showing where a trail leaves that land is only tested.
- **Suggested switchbacks** change only the selected stretch, and accepting them keeps the very trail that's shown. Every piece of them is permitted, within the chosen grade and not too steep to bench. A bend between their ends has a pad exactly when it turns by 90° or more, or when you'd face straight up or down a triangle that touches it and is known to be over that grade, on either leg or in turning. Each of those pads holds. That rests on a check of the search's route, described below. A leg is benched exactly when it's too tilted. Choosing the strictest hiker's tilt for that is only tested, and so are the turns at the two ends.
- **The accepted trail.** During a drag, a search or a suggestion, nothing but accepting changes the accepted trail or its undo history. Which keys and clicks accept is only tested. Undo and redo lose no version.
- **The verdicts** behind the screen are always those of the trail and the hikers that it shows. When the trail changes, the last message is cleared, or replaced by a count of the pads that the change removed.

## What's checked as it runs
- The search itself isn't proved. Each route that it finds goes through a proved check that it joins the two waypoints and keeps to the land, the grade and the limits for benches and pads.
- No edit, undo or redo starts during a drag, a search or a suggestion.

If either check failed, the program would stop, and the file would keep the trail that was last saved.

## What's only tested
Besides the jobs named above, tests alone cover reading the files, finding a route when there is one, what each edit does, putting a waypoint back, the description's totals and saving. Lengths, slopes and turns are compared with a separate model of the ground, and so are the stakes and the pads from `f`, whose spacing is also compared with trying every choice. Pads are saved and read back on generated grids. Saving is tested with a kill, a full disk, a failing one and two copies of the program on one file.
