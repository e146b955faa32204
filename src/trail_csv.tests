import ./raster { Layout, Raster }
import ./samples { at, column_row_trail, grid_of, ground, incline }

test "a trail is saved in the grid's coordinates" {
  var trail = column_row_trail([(1, 0), (3, 2)])
  trail.waypoints[0].is_benched = true
  trail.waypoints[1].has_rest_pad = true
  expect format(trail, ground(4, 3, (_, _) => 0))
    == "easting,northing,rest_pad,benched\n1001,2002,false,true\n1003,2000,true,false\n"
}

test "a saved trail reads back the same" (stops: List<(u8, u8, Bool, Bool)>) {
  land = ground(7, 5, (_, _) => 0)
  waypoints = stops.map(((column, row, has_rest_pad, is_benched)) => {
    Waypoint { point: at(column % 7, row % 5), has_rest_pad, is_benched }
  })

  expect parse(format(Trail { waypoints }, land), land, :editing)
    == LoadedTrail { trail: Trail { waypoints } }
}

test "a saved trail reads back the same on a survey's grid, whose coordinates aren't round" (
  west: i32,
  south: i32,
  cell: u16,
  stop: (u8, u8),
) {
  layout = Layout {
    columns: 40,
    rows: 30,
    west: F64(west) / 97.0,
    south: F64(south) / 97.0,
    cell_size: 0.1 + F64(cell) / 997.0,
  }

  land = Terrain.new(Raster { ..grid_of(40, 30, (_, _) => 0.0), layout }, :meters)
  trail = column_row_trail([(0, 0), (stop.0 % 40, stop.1 % 30), (39, 29)])
  expect parse(format(trail, land), land, :editing) == LoadedTrail { trail }
}

test "a file needs only coordinates, and they have to be on the grid" {
  land = ground(4, 3, (_, _) => 0)
  expect parse("easting,northing\n1001.2, 2001.9\n", land, :editing).trail
    == column_row_trail([(1, 0)])
  expect parse("easting,northing\n1001,2001\n5,5\n", land, :editing) fails TrailError {
    message: "waypoint 2 is off the height grid",
  }
}

fn read_with(rows: Str) -> Trail {
  parse(
    "easting,northing,rest_pad,benched\n468010,4398020,no,no\n{rows}\n468210,4398020,no,no\n",
    incline(50),
    :editing,
  ).trail
}

test "a pad along a stretch is a row between its waypoints, and goes to the nearest point" {
  trail = read_with(each("468069,4398020.5,along,", "468069,4398019, Along ,false"))
  expect trail.waypoints.map(waypoint => waypoint.pads_along) == [[59_074], []]
  expect format(trail, incline(50)).lines()[1..]
    == ["468010,4398020,false,false", "468069,4398020,along,", "468210,4398020,false,false"]
}

test "pads are put in order, and one that falls on a waypoint is that waypoint's" {
  eastings = [468_110.0, 468_210.5, 468_060.0, 468_110.0, 468_010.0004]
  trail = read_with(eastings.map(easting => "{easting},4398020,along,").join("\n"))
  expect trail.waypoints.map(waypoint => (waypoint.has_rest_pad, waypoint.pads_along))
    == [(true, [50_062, 100_125]), (true, [])]
  expect read_with("468010,4398020.5,along,\n468010,4398020,no,no").waypoints[0].has_rest_pad
}

test "a pad that's far from its stretch is refused, as is one that's benched" {
  place = each("468069,4398022", "468069,4398021.001", "468211.1,4398020", "nan,0", "1e308,-1e308")
  expect read_with("{place},along,") fails TrailError { .. }
  expect read_with("\n468069,4398020,along,true") fails TrailError {
    message: "the pad in row 4, at 468069,4398020, has to leave benched blank",
  }
}

test "a waypoint's row still needs its cells filled, and is counted without the pads' rows" {
  expect read_with(each("468069,4398020,,no", "468069,4398020,no,")) fails TrailError { .. }
  expect read_with("468069,4398020,along,\n5,5,no,no") fails TrailError {
    message: "waypoint 2 is off the height grid",
  }
}

test "every pad reads back at the same millimeter, whatever the grid and the ground" (
  corner: (i32, i32),
  cell: u16,
  heights: [u16; 25],
  is_rugged: Bool,
  stops: [(u8, u8); 4],
  places: [u32; 4],
) {
  grid = grid_of(5, 5, (column, row) => {
    drawn = F64(heights[row * 5 + column])
    if drawn == 7.0 {
      none
    } else {
      drawn / if is_rugged { 8.0 } else { 1000.0 }
    }
  })

  (west, south) = (F64(corner.0) / 97.0, F64(corner.1) / 97.0)
  layout = Layout { ..grid.layout, west, south, cell_size: 0.1 + F64(cell) / 997.0 }
  land = Terrain.new(Raster { ..grid, layout }, :meters)
  var trail = column_row_trail(stops.map(((column, row)) => (Int(column) % 5, Int(row) % 5)))
  for waypoint, stretch in Survey.new(land, trail).stretches {
    length = stretch.span.length()
    edges =
      stretch.pieces.flat_map(piece => [piece.span.start + 1, piece.span.end - 1, piece.span.end])
    for offset in edges.map(edge => edge - stretch.span.start)
        + places.map(place => Int(place) % (length + 1)) {
      if 0 < offset < length { trail.add_pad(Site { waypoint, offset }) }
    }
  }

  expect parse(format(trail, land), land, :editing) == LoadedTrail { trail }
}

test "a pad on a sliver of the longest line reads back at the same millimeter" {
  land = ground(32_768, 3, (column, row) => 37 * (column % 5) + 211 * row)
  var trail = column_row_trail([(0, 0), (32_767, 2)])
  pieces = Survey.new(land, trail).stretches[0].pieces
  for piece in pieces.filter(each => each.span.length() < 3) {
    trail.add_pad(Site { waypoint: 0, offset: piece.span.start })
    trail.add_pad(Site { waypoint: 0, offset: piece.span.end })
  }

  expect trail.count_pads_along() > 100
    and parse(format(trail, land), land, :editing) == LoadedTrail { trail }
}
