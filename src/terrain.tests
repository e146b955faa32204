import ./samples { at, fenced, grid_of, ground }

const northwest_half = Facet { column: 0, row: 0, is_southeast: false }
const southeast_half = Facet { column: 0, row: 0, is_southeast: true }

test "each half of a square has its own slope" {
  land = ground(2, 2, (column, row) => [[0, 10], [200, 3000]][row][column])
  expect land.gradient(northwest_half) == Gradient { east: 10, south: 200 }
  expect land.gradient(southeast_half) == Gradient { east: 2800, south: 2990 }
  expect land.height_range() == (0, 3000)
}

test "a facet has no slope if a corner is missing or off the grid" {
  land = ground(2, 2, (column, row) => if column + row == 2 { none } else { 0 })
  expect land.gradient(northwest_half) is not none and land.gradient(southeast_half) is none
  expect land.gradient(Facet { ..northwest_half, column: each(-1, 1) }) is none
}

test "a height is known all over the grid, up to its rim" {
  land = ground(2, 2, (column, row) => [[0, 10], [200, 3000]][row][column])
  (x, y, height) = each(
    (0.0, 0.0, 0.0),
    (1.0, 1.0, 3000.0),
    (0.5, 0.0, 5.0),
    (1.0, 0.5, 1505.0),
    (0.5, 0.25, 55.0),
    (0.75, 0.5, 805.0),
  )
  expect land.height_including_rims(Spot { x, y }) == height
  expect land.height_including_rims(Spot { x: each(-0.001, 1.001), y }) is none
}

test "a height is known on the rim of a gap, but not inside it" {
  land = ground(3, 3, (column, row) => if (column, row) == (1, 1) { none } else { 100 * column })
  noise = each(-1e-12, 0.0, 1e-12)
  expect land.height_including_rims(Spot { x: 0.5 + noise, y: 0.5 }) == 50.0
  expect land.height_including_rims(Spot { x: 2.0 + noise, y: 1.0 + noise }) == 200.0
  expect land.height_including_rims(Spot { x: 0.501, y: 0.5 }) is none
  expect land.height_including_rims(Spot { x: 1.0, y: each(0.001, 1.0, 1.999) }) is none
}

test "a facet is permitted only if all of its corners are" {
  (column, row) = (each(0, 1), each(0, 1))
  land = fenced(ground(2, 2, (_, _) => 0), (x, y) => (x, y) != (column, row))
  expect land.permits(northwest_half) == ((column, row) == (1, 1))
  expect land.permits(southeast_half) == ((column, row) == (0, 0))
}

test "a land map has to line up, and hold only ones and zeros" {
  var land = ground(2, 2, (_, _) => 0)
  expect land.restrict_to(grid_of(3, 2, (_, _) => 1.0)) fails GridError { .. }
  expect land.restrict_to(grid_of(2, 2, (_, _) => 2400.0)) fails GridError { .. }
  land.restrict_to(grid_of(2, 2, (column, _) => if column == 0 { 1.0 } else { none }))
  expect land.is_permitted(0, 0) and not land.is_permitted(1, 0)
}

test "a grid in feet is converted" {
  land = Terrain.new(grid_of(2, 2, (_, _) => 10.0), :feet)
  expect land.cell_size == 305 and land.height(0, 0) == 3048
}

test "a grid in degrees, or with an undeclared mark for gaps, is refused" {
  flat = grid_of(2, 2, (_, _) => 0.0)
  in_degrees = Raster { ..flat, layout: Layout { ..flat.layout, cell_size: 0.0001 } }
  expect Terrain.new(in_degrees, :meters) fails GridError { .. }
  expect Terrain.new(grid_of(2, 2, (_, _) => -32768.0), :meters) fails GridError { .. }
}

test "the first row is the northernmost" {
  land = ground(4, 3, (_, _) => 0)
  expect land.coordinates(at(1, 0).spot()) == (1001.0, 2002.0)
  expect land.point_at(1001.4, 2001.6) == at(1, 0)
  expect land.point_at(999.4, 2000.0) is none and land.point_at(1000.0, 2002.6) is none
}

test "a value is a height exactly when there's ground that high, in either unit" (
  drawn: i16,
  unit: Unit,
) {
  // The Dead Sea's shore is at -440 m and Everest is at 8,849 m.
  for value in [Int(drawn), -32_768, -9999, -501, -500, 9000, 9001, 32_767, 65_535] {
    meters = F64(value) * if unit is :feet { 0.3048 } else { 1.0 }
    grid = grid_of(2, 2, (_, _) => F64(value))
    if -500.0 <= meters <= 9000.0 {
      expect Terrain.new(grid, unit).height(0, 0) is not none
    } else {
      expect Terrain.new(grid, unit) fails GridError { .. }
    }
  }
}
