// The hikers, ground, trails and helpers that the other tests share.
import ./description { describe }
import ./hiker { Hiker }
import ./raster { Layout, Raster }
import ./terrain { Point, Terrain }
import ./trail { Trail, Waypoint }
import ./zigzag { Search }

// A name has the same limits in every test. To try others, start from one of these.
pub const ana = Hiker { name: "Ana", max_grade: 80, max_tilt: 30, max_haul: 60_000 }
pub const ben = Hiker { name: "Ben", max_grade: 250, max_tilt: 250, max_haul: 200_000 }
pub const cam = Hiker { name: "Cam", max_grade: 200, max_tilt: 80, max_haul: 250_000 }

pub const dev = Hiker {
  name: "Dev",
  max_grade: 100,
  max_tilt: 50,
  max_haul: 90_000,
  direction: :back,
}

pub fn at(column: Int, row: Int) -> Point { Point { column, row } }

// A grid of 1 m cells, whose southwest point is at easting 1000 and northing 2000.
pub fn grid_of(columns: Int, rows: Int, value: fn(Int, Int) -> F64?) -> Raster {
  Raster {
    layout: Layout { columns, rows, west: 1000.0, south: 2000.0, cell_size: 1.0 },
    values: List.filled_by(columns * rows, index => value(index % columns, index / columns)),
  }
}

// `height` gives the millimeters at a column and row, so 80 more in each column is a grade of 8%.
pub fn ground(columns: Int, rows: Int, height: fn(Int, Int) -> Int?) -> Terrain {
  grid = grid_of(columns, rows, (column, row) => height(column, row).map(mm => F64(mm) / 1000.0))
  Terrain.new(grid, :meters) catch e { panic("{e.message}") }
}

pub fn fenced(take land: Terrain, is_permitted: fn(Int, Int) -> Bool) -> Terrain {
  var restricted = land
  map = grid_of(restricted.columns(), restricted.rows(), (column, row) => {
    if is_permitted(column, row) { 1.0 } else { 0.0 }
  })

  restricted.restrict_to(Raster { ..map, layout: restricted.layout }) catch e {
    panic("{e.message}")
  }

  restricted
}

// Its stops are columns and rows, which run east and south from the northwest point of any grid.
pub fn column_row_trail(stops: [(Int, Int)]) -> Trail {
  Trail { waypoints: stops.map(((column, row)) => Waypoint { point: at(column, row) }) }
}

// Three rows that rise to the east by each of these steps in turn. Row 1 is the one to walk along.
pub fn ramp(steps: [Int]) -> Terrain {
  ground(steps.size + 1, 3, (column, _) => steps[..column].sum())
}

// 41 points square, and rising to the east by this many millimeters in each meter.
pub fn plane(rise: Int) -> Terrain { ground(41, 41, (column, _) => rise * column) }

// A meadow in the south, and then a slope that rises to the north at 20%.
pub fn hill() -> Terrain { ground(100, 48, (_, row) => 200 * max(30 - row, 0)) }

// From the meadow straight up the slope, which starts after 15 m.
pub const up_the_hill = column_row_trail([(50, 45), (50, 5)])

// 241 points square, from E 468000 N 4398000. `height` gives the millimeters at a point that's this
// far east and north of there.
pub fn field(height: fn(Int, Int) -> Int?) -> Terrain {
  grid = grid_of(241, 241, (x, row) => height(x, 240 - row).map(mm => F64(mm) / 1000.0))
  layout = Layout { ..grid.layout, west: 468_000.0, south: 4_398_000.0 }
  Terrain.new(Raster { ..grid, layout }, :meters) catch e { panic("{e.message}") }
}

// It's 2,400 m high at x = 0, and rises to the east by this many millimeters in each meter.
pub fn incline(rise: Int) -> Terrain { field((x, _) => 2_400_000 + rise * x) }

pub fn in_field(x: Int, y: Int) -> Point { at(x, 240 - y) }

// Its stops are meters east and north of the southwest point of a `field`.
pub fn east_north_trail(stops: [(Int, Int)]) -> Trail {
  Trail { waypoints: stops.map(((x, y)) => Waypoint { point: in_field(x, y) }) }
}

pub fn benched(take trail: Trail) -> Trail {
  Trail { waypoints: trail.waypoints.map(waypoint => Waypoint { ..waypoint, is_benched: true }) }
}

pub fn with_pad_at(take trail: Trail, waypoint: Size) -> Trail {
  var changed = trail
  changed.waypoints[waypoint].has_rest_pad = true
  changed
}

// 200 m due east.
pub const straight = east_north_trail([(10, 20), (210, 20)])

// Three stretches, with one, two and three pads along them.
pub fn trail_with_pads() -> Trail {
  var trail = east_north_trail([(10, 20), (60, 20), (110, 20), (160, 20)])
  for index in 0..3 {
    trail.waypoints[index].pads_along = List.filled_by(index + 1, each => 10_000 * (each + 1))
  }

  trail
}

// 20 m east to a sharp turn, and back.
pub const spur = east_north_trail([(10, 20), (30, 20), (10, 21)])

// A level field, but for the point just beyond the tip of `spur`.
pub fn level_but_beyond_spur(height: Int?) -> Terrain {
  field((x, y) => if (x, y) == (31, 20) { height } else { 0 })
}

// The whole description, in meters.
pub fn described(land: Terrain, trail: Trail, hikers: [Hiker] = [ana, dev]) -> Text {
  describe(land, trail, hikers, :meters).join("\n")
}

// Returns the route that the search finds, if any. The steps are small, so that it's often resumed.
pub fn run_to_end(edit search: Search, land: Terrain) -> List<Point>? {
  loop {
    match search.advance(land, 10) {
      :searching => {}
      :found(route) => return route
      :no_route => return none
    }
  }
}

// The height anywhere on a grid that's 6 points square, as a weighted mean of the three corners
// around it.
pub fn model_height(heights: [u8; 36], x: F64, y: F64) -> F64 {
  (column, row) = (x.floor().to_int_clamped(0, 4), y.floor().to_int_clamped(0, 4))
  (east, south, first) = (x - F64(column), y - F64(row), row * 6 + column)
  (nw, ne) = (F64(heights[first]), F64(heights[first + 1]))
  (sw, se) = (F64(heights[first + 6]), F64(heights[first + 7]))
  if east + south <= 1.0 { return nw * (1.0 - east - south) + ne * east + sw * south }
  se * (east + south - 1.0) + ne * (1.0 - south) + sw * (1.0 - east)
}
