#!/bin/sh
# Runs the built program on a 2 km square at 1 m, and on the widest grid that it takes. Each is
# level but for one step, which the description has to find.
set -e

grid() {
  awk -v columns="$1" -v rows="$2" -v step="$3" 'BEGIN {
    printf "ncols %d\nnrows %d\nxllcenter 0\nyllcenter 0\ncellsize 1\n", columns, rows
    for (c = 0; c < columns; c++) line = line (c > step ? "2400.09 " : "2400.00 ")
    for (r = 0; r < rows; r++) print line
  }' > hill.asc
}

printf 'name,steepness,tilt,rest_every,direction\nAna,8,3,60 m,out\nDev,8,3,60 m,back\n' > hikers.csv

grid 2000 2000 1500
awk 'BEGIN {
  print "easting,northing"
  for (i = 0; i < 100; i++) print (i % 4 == 1 || i % 4 == 2 ? 1999 : 1) "," (int(i / 2) * 30 + 5)
}' > trail.csv
"$PROGRAM" hill.asc hikers.csv trail.csv --print > description.txt
grep -q 'Turns back after 1499.0 m: too steep (9.0%)' description.txt
test "$(grep -c 'Ana: too steep' description.txt)" = 50

# Half of that trail's corners are on the rim of the grid.
test "$(grep -cx '  Ana: no height data' description.txt)" = 50

# It's 101 km long. The step is just over 1 m along the ground, so each crossing is in two rows.
"$PROGRAM" hill.asc hikers.csv trail.csv --stakes 1m > stakes.csv
test "$(grep -c ',Ana; Dev,$' stakes.csv)" = 100

grid 32768 3 30000
printf 'easting,northing\n0,1\n32767,1\n' > trail.csv
"$PROGRAM" hill.asc hikers.csv trail.csv --print > description.txt
grep -q 'Turns back after 30000.0 m: too steep (9.0%)' description.txt
grep -q 'Turns back after 2766.0 m: too steep (9.0%)' description.txt

"$PROGRAM" hill.asc hikers.csv trail.csv --stakes 1m > stakes.csv
test "$(grep -c '^[0-9]' stakes.csv)" = 32768
grep -qx '30000.0,30000.0,1.0,2400.0,9.0,Ana; Dev,' stakes.csv
test "$(tail -n 1 stakes.csv)" = '32767.0,32767.0,1.0,2400.1,,,'

# The same line, with a pad in every cell. The last of them is past its end, on waypoint 2.
awk 'BEGIN {
  print "easting,northing,rest_pad,benched\n0,1,false,true"
  for (i = 0; i <= 32767; i++) print i ".5,1.25,along,"
  print "32767,1,false,false"
}' > trail.csv
"$PROGRAM" hill.asc hikers.csv trail.csv --print > description.txt
grep -qx 'Pads: 32768. Bench: 32767.0 m.' description.txt
test "$(grep -c 'Build a level rest pad at' description.txt)" = 32767

# Along the rim of the grid, no piece has height data, and the step is a climb between two heights.
printf 'easting,northing\n0,2\n32767,2\n' > trail.csv
"$PROGRAM" hill.asc hikers.csv trail.csv --stakes 1m > stakes.csv
test "$(grep -c ',yes$' stakes.csv)" = 32767
test "$(grep 'Ana' stakes.csv)" = '30000.0,30000.0,2.0,2400.0,9.0,Ana; Dev,yes'
