# Trail Grade Sketcher

Draw a trail over a contour map in the terminal, and see which stretches suit each hiker's wheelchair or handcycle. As you drag a waypoint, the line and its profile show where each person would have to turn back. It suggests switchbacks for the steep parts and rest pads for the long ones, and prints a stretch-by-stretch description to check on the ground, or a sheet of stakes for flagging the line.

## Running it
Build it, and open a copy of the demo trail, which is on a made-up hill. It needs a UTF-8 terminal, and looks best at 80 by 24 or more.

    stet build
    cp demo/trail.csv tmp/trail.csv
    tmp/main demo/hill.asc demo/hikers.csv tmp/trail.csv --land demo/land.asc

The first stretch averages 2%, but Ana turns back at a short bank in it. Press `s` for a way up the bank, and Enter to accept it. Do that again for the hill. Then press `f` and Enter for the rest pads that she still needs.

| Key | What it does |
|-|-|
| arrows, Shift-arrows | Move the cursor by a character, or by one grid point |
| `a`, `x`, Tab | Add a waypoint after the selected one, delete it, select the next |
| Space, or the mouse | Pick up a waypoint, drag it and drop it |
| `r`, `b` | Plan a level rest pad at the waypoint, or a bench that levels its stretch from side to side |
| `R` | Add a pad along the selected stretch, at its nearest point to the cursor, or remove the one that's there or under the cursor |
| `f` | Suggest the missing pads for the whole trail |
| `s`, `z`, `[` `]` | Suggest switchbacks for the next steep stretch or for the selected one, and choose their grade |
| `w`, `d` | Mark the line for the next hiker, or reverse their direction |
| `p` | Read the description. Press it again to quit and print it |
| `+` `-`, `u` `U`, `?`, `q` | Zoom, undo and redo, list the keys and marks, quit |

To print the description without opening the map, here in feet:

    tmp/main demo/hill.asc demo/hikers.csv tmp/trail.csv --land demo/land.asc --feet --print

To print a stake sheet as CSV, with a stake every 25 m along the ground and one at each end:

    tmp/main demo/hill.asc demo/hikers.csv tmp/trail.csv --stakes 25m > tmp/stakes.csv

```
mark,easting,northing,height,grade,too_steep_for
0.0,468018.0,4398038.0,2410.4,1.3,
25.0,468042.4,4398043.5,2410.7,2.2,Ana; Dev
```

The spacing is like `25m` or `100ft`, and at least 1 m. Marks and heights are in meters, or in feet with `--feet`. `grade` is the average to the next stake, in percent, but `too_steep_for` goes by the steepest part of that way, so the second row names two hikers for a short bank. A height that isn't known is blank, and so is a grade that needs it. **A row with no names may still not suit everyone**: tilt, turns, rests and gaps in the heights are in the description.

A turn of 90° or more needs a pad wherever the ground around it is over either of a hiker's limits, and is marked `@` until it has one. Gentler bends aren't judged, even where several close together make a hairpin, so check those on the ground. A bench holds only where the ground tilts 70% or less, and a pad only where no triangle that touches it is steeper than 70%. Switchbacks keep to both limits. A pad beside ground with no heights is judged only by the triangles that have them, so **check such a pad on foot**.

A pad along a stretch is a rest, but serves no turn. Moving, splitting, joining or replacing the stretch removes it, so plan the pads last. `f` puts none on barred ground, which is closed, has no heights or is too steep, and it names anyone who's left short by that.

## The files
- **The heights** are an Esri ASCII grid, which QGIS and GDAL export. It has to be in meters, as UTM is, or wholly in feet with `--grid-feet`. Don't use Web Mercator, whose stretched meters make Colorado's slopes look a fifth gentler than they are. The program can't see a step or a rut that's smaller than the grid's cells.
- **The land map** (`--land`) is a grid with the same cells, and 1 where the trail may go. Without one, all land counts as permitted, and the screen and the description say so.
- **The hikers** are a CSV file like the one below. A `direction` of `back` starts at the last waypoint. That column can be left out, unless you add columns of your own.
- **The trail** is a CSV file of eastings and northings. It's created if it's missing, and saved as you work. Saving moves every waypoint to the nearest grid point, up to 7 m away on a 10 m grid, so **keep a copy of a surveyed file before you edit it**. One with columns of your own can't be edited, since saving would erase them. It can be printed if it has both the `rest_pad` and the `benched` column. A pad along a stretch is a row between its waypoints, with `along` under `rest_pad` and a blank `benched`, and has to be within one cell of that stretch.

```
name,steepness,tilt,rest_every,direction
Ana,8%,3%,60 m,out
Dev,10%,5%,300 ft,back
```

## What's proved
The ground is taken to be flat triangles between the grid's points. The proofs start from the heights, limits and waypoints once they've been read, which rounds heights to a millimeter and moves waypoints to the nearest grid point. They're about the answers that the program gives, and don't show that it never crashes.
- **Slopes and gaps.** If a hiker has no obstacle, then every triangle under the trail has heights and is within their limits for steepness and tilt, however little of it the trail crosses. Along an edge, that's both triangles. On a benched stretch, the tilt is the bench's only on triangles that tilt 70% or less. On any other, it's the ground's own, for rests too.
- **Turns.** Nobody is told that they get past a turn of 90° or more with no pad that holds, if a triangle that touches it has no heights, or is over either of their limits straight downhill. No other turn stops anyone.
- **Rests.** As far as a hiker is told that they get, every part of the trail that's longer than their range has a rest in it: a planned pad that holds, or 1.5 m of trail that's level all along. Nobody is turned back for want of a rest that's in reach. Measuring the length of each piece of trail is only tested.
- **Pads.** A pad counts as a rest, or serves its waypoint's turn, exactly when no triangle that touches it is known to be steeper than 70%. One with no heights doesn't count against it, and a place along a stretch is taken to the millimeter. A pad's coordinates, its lines in the description and the totals are only tested.
- **The pads from `f`.** The plan that's shown moves no waypoint, changes no bench and removes no pad. Given a gap between rests, its barred places and a range, the pads that are spaced in it avoid those places, and leave no part longer than the range unless all of that part is barred. Finding the barred places, choosing the range, putting those pads on the trail and the pads at turns are only tested, as is that the pads are the fewest and the best spaced.
- **The first obstacle.** The pieces of the trail are in order, with no gap. A hiker's obstacle is the first place in their direction that has no heights, is over one of their limits, is such a turn or is beyond their range. Its reason, slope, distance and mark are those of that place, and a turn is named before anything else there. Putting them into words, and finding the mark's coordinates, are only tested.
- **Each stretch.** No trouble is found in a stretch exactly when all of it suits the hiker, and the list that the map and the profile are drawn from leaves out no unsuitable part. Drawing and printing those are only tested, as are a turn's mark and its lines in the description, and the list of what's too steep to bench.
- **Stakes.** A trail with any length has a stake at each end, and between those, at just the multiples of the spacing that are at least 0.5 m from the end, to the millimeter. Wherever a piece of it has heights and is too steep for a hiker, however short the piece, the stake before it names them. Nobody else is named, unless the way to the next stake touches ground with no heights. Who's named for that ground, the order of the names, a stake's coordinates, height and grade, and writing the sheet are only tested.
- **Permission.** The words "All on permitted land" are chosen exactly when there's a land map, and it permits all three corners of every triangle under the trail.
- **Suggestions.** The trail that's shown as a suggestion differs from the accepted one only in the selected stretch. Every triangle under its new legs is permitted, within the chosen grade and not too steep to bench, a pad would hold at every hairpin between them, and accepting it keeps that very trail. That rests on a check of the search's route, described below. A leg is marked as benched exactly when it's too tilted, though choosing the strictest hiker's limit for that is only tested. So is that it adds no hairpin at either end where a pad wouldn't hold.
- **The accepted trail.** Starting, continuing or discarding a drag, a search or a suggestion of switchbacks or pads leaves the accepted trail and its undo history as they were. Only accepting changes them then. Which keys and clicks accept is only tested. A step of undo or redo loses no version.
- **The verdicts** that the screen is drawn from are always those of the trail and the hikers that it shows. No message stays up once the trail has changed, other than that change's own count of the pads that it removed.

## What's checked as it runs
- The search itself isn't proved. Each route that it finds goes through a proved check that it joins the two waypoints and keeps to the land, the grade and the limits for benches and pads.
- No edit, undo or redo starts during a drag, a search or a suggestion.

If either check failed, the program would stop, and the file would keep the trail that was last saved.

## What's only tested
Besides the jobs named above: reading the files, finding a route when there is one, the pads that switchbacks bring, what each edit does, the screen, the description's text and saving. Lengths, slopes and turns are compared with a separate model of the ground, and so are the stakes and the pads from `f`, whose spacing is also compared with trying every choice. Pads are saved and read back on generated grids. Saving is tested with a kill, a full disk, a failing one and two copies of the program on one file.
