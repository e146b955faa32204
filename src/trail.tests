import ./raster { Layout, Raster }
import ./samples { at, grid_of, ground, through }

fn Trail.benches(self) -> List<Bool> {
  @waypoints[..@stretch_count()].map(waypoint => waypoint.is_benched)
}

test "a trail is saved in the grid's coordinates" {
  var trail = through([(1, 0), (3, 2)])
  trail.waypoints[0].is_benched = true
  trail.waypoints[1].has_rest_pad = true
  expect trail.to_csv(ground(4, 3, (_, _) => 0))
    == "easting,northing,rest_pad,benched\n1001,2002,false,true\n1003,2000,true,false\n"
}

test "a saved trail reads back the same" (stops: List<(u8, u8, Bool, Bool)>) {
  land = ground(7, 5, (_, _) => 0)
  waypoints = stops.map(((column, row, has_rest_pad, is_benched)) => {
    Waypoint { point: at(column % 7, row % 5), has_rest_pad, is_benched }
  })

  expect Trail.from_csv(Trail { waypoints }.to_csv(land), land) == Trail { waypoints }
}

test "it reads back the same on a survey's grid, whose coordinates aren't round" (
  west: i32,
  south: i32,
  cell: u16,
  stop: (u8, u8),
) {
  layout = Layout {
    columns: 40,
    rows: 30,
    west: F64(west) / 97.0,
    south: F64(south) / 97.0,
    cell_size: 0.1 + F64(cell) / 997.0,
  }

  land = Terrain.new(Raster { ..grid_of(40, 30, (_, _) => 0.0), layout }, :meters)
  trail = through([(0, 0), (stop.0 % 40, stop.1 % 30), (39, 29)])
  expect Trail.from_csv(trail.to_csv(land), land) == trail
}

test "a file needs only coordinates, and they have to be on the grid" {
  land = ground(4, 3, (_, _) => 0)
  expect Trail.from_csv("easting,northing\n1001.2, 2001.9\n", land) == through([(1, 0)])
  expect Trail.from_csv("easting,northing\n1001,2001\n5,5\n", land) fails TrailError {
    message: "waypoint 2 is off the height grid",
  }
}

test "splitting a benched stretch keeps its bench, but extending or joining doesn't spread it" {
  var trail = through([(1, 1), (5, 1)])
  trail.waypoints[0].is_benched = true
  trail.insert(1, at(3, 2))
  trail.insert(3, at(7, 1))
  expect trail.benches() == [true, true, false]
  trail.remove(2)
  expect trail.benches() == [true, false]
}
