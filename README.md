# Trail Grade Sketcher

Draw a trail over a contour map in the terminal, and see which stretches suit each hiker's wheelchair or handcycle. As you drag a waypoint, the line and its profile show where each person would have to turn back. It suggests switchbacks for the steep parts, and prints a stretch-by-stretch description to check on the ground.

## Running it
Build it, and open a copy of the demo trail, which is on a made-up hill. It needs a UTF-8 terminal, and looks best at 80 by 24 or more.

    stet build
    cp demo/trail.csv tmp/trail.csv
    tmp/main demo/hill.asc demo/hikers.csv tmp/trail.csv --land demo/land.asc

The first stretch averages 2%, but Ana turns back at a short bank in it. Press `s` for a way up the bank, and Enter to accept it. Do that again for the hill.

| Key | What it does |
|-|-|
| arrows, Shift-arrows | Move the cursor by a character, or by one grid point |
| `a`, `x`, Tab | Add a waypoint after the selected one, delete it, select the next |
| Space, or the mouse | Pick up a waypoint, drag it and drop it |
| `r`, `b` | Plan a level rest pad at the waypoint, or a bench that levels its stretch from side to side |
| `s`, `z`, `[` `]` | Suggest switchbacks for the next steep stretch or for the selected one, and choose their grade |
| `w`, `d` | Mark the line for the next hiker, or reverse their direction |
| `p` | Read the description. Press it again to quit and print it |
| `+` `-`, `u` `U`, `?`, `q` | Zoom, undo and redo, list the keys and marks, quit |

To print the description without opening the map, here in feet:

    tmp/main demo/hill.asc demo/hikers.csv tmp/trail.csv --land demo/land.asc --feet --print

## The files
- **The heights** are an Esri ASCII grid, which QGIS and GDAL export. It has to be in meters, as UTM is, or wholly in feet with `--grid-feet`. The program can't see a step or a rut that's smaller than the grid's cells.
- **The land map** (`--land`) is a grid with the same cells, and 1 where the trail may go. Without one, all land counts as permitted, and the screen and the description say so.
- **The hikers** are a CSV file like the one below. `direction` is optional, and `back` starts at the last waypoint.
- **The trail** is a CSV file of eastings and northings. It's created if it's missing, and saved as you work.

```
name,steepness,tilt,rest_every,direction
Ana,8%,3%,60 m,out
Dev,10%,5%,300 ft,back
```

## What's proved
The ground is taken to be flat triangles between the grid's points.
- If a hiker has no obstacle, then every triangle under the trail has heights and is within their limits for steepness and tilt, however little of it the trail crosses. On a benched stretch, the tilt is the bench's.
- A hiker's obstacle is the earliest place, in their direction, that's over one of their limits or beyond their range from a rest. Measuring the distances and finding the rests are only tested.

## What's checked on every search
A route is returned only if it joins the two waypoints, and every triangle under it is permitted and within the chosen grade. That check is proved. Finding a route, and putting it into the trail, are only tested.

## What's only tested
Reading the files, working out a triangle's rise and permission from its corners, the screen, the description, undo and saving.
