// The ground: a height at each point of a grid, and which points are on permitted land.
//
// Between the points the ground is made of flat triangles, called facets, two to each square of the
// grid. So along a straight line the slope changes only where the line enters another facet, and
// looking at each of those facets misses nothing.
import ./raster { GridError, Layout, Raster, Side, max_side }
import ./units { Unit }

// These are in millimeters. All dry land is in this range of heights, so any other value is a mark
// for missing data that the header didn't declare. A grid in degrees has cells far below 10 cm.
pub type Height = i32 where -500_000 <= it <= 9_000_000
pub type CellSize = Int where 100 <= it <= 1_000_000

pub type Coordinate = Int where 0 <= it < max_side

// A point of the grid. Columns run east and rows run south.
pub data Point { column: Coordinate, row: Coordinate }

// Any place on the map, in cells east and south of the grid's first point.
pub data Spot { x: F64, y: F64 }

// Half of the square whose northwest corner is at this column and row. It may be off the grid.
pub data Facet { column: Int, row: Int, is_southeast: Bool }

// How far a facet rises across one cell, in millimeters.
pub type Rise = Int where -9_500_000 <= it <= 9_500_000
pub data Gradient { east: Rise, south: Rise }

pub type Terrain {
  pub readonly layout: Layout,
  // The unit of the grid's file, and so of its coordinates.
  pub readonly unit: Unit,
  pub readonly cell_size: CellSize,
  // Without a land map, every point is permitted.
  pub readonly has_land_map: Bool = false,
  heights: List<Height?>,
  permitted: List<Bool>,
} where heights.size == layout.columns * layout.rows and permitted.size == heights.size

// The facet's three corners, which may be off the grid.
spec data Corner { column: Int, row: Int }

spec fn Facet.corners(self) -> (Corner, Corner, Corner) {
  (west, east, north, south) = (@column, @column + 1, @row, @row + 1)
  third = if @is_southeast {
    Corner { column: east, row: south }
  } else {
    Corner { column: west, row: north }
  }

  (Corner { column: east, row: north }, Corner { column: west, row: south }, third)
}

pub spec fn Facet.touches(self, point: Point) -> Bool {
  corner = Corner { column: point.column, row: point.row }
  (a, b, c) = @corners()
  corner == a or corner == b or corner == c
}

spec fn Terrain.has(self, corner: Corner) -> Bool {
  0 <= corner.column < @layout.columns and 0 <= corner.row < @layout.rows
}

spec fn Terrain.height_of(self, corner: Corner) -> Height? {
  if @has(corner) { @heights[corner.row * @layout.columns + corner.column] } else { none }
}

spec fn Terrain.is_open_at(self, corner: Corner) -> Bool {
  @has(corner) and @is_permitted(corner.column, corner.row)
}

// Whether a plane with this gradient goes through the ground at both corners.
spec fn Terrain.fits(self, rise: Gradient, a: Corner, b: Corner) -> Bool {
  (@height_of(a), @height_of(b)) is (some(from), some(to))
    and to - from == rise.east * (b.column - a.column) + rise.south * (b.row - a.row)
}

pub fn Point.spot(self) -> Spot { Spot { x: F64(@column), y: F64(@row) } }

// The six facets that meet at the point. On the rim of the grid, some are off it.
pub fn Point.facets(self) -> [Facet; 6] {
  claim every facet: Facet { facet.touches(self) == result.has(facet) }

  [
    Facet { column: @column, row: @row, is_southeast: false },
    Facet { column: @column - 1, row: @row, is_southeast: false },
    Facet { column: @column - 1, row: @row, is_southeast: true },
    Facet { column: @column, row: @row - 1, is_southeast: false },
    Facet { column: @column, row: @row - 1, is_southeast: true },
    Facet { column: @column - 1, row: @row - 1, is_southeast: true },
  ]
}

pub fn Spot.toward(self, other: Spot, fraction: F64) -> Spot {
  Spot { x: @x + (other.x - @x) * fraction, y: @y + (other.y - @y) * fraction }
}

// In cells.
pub fn Spot.distance_to(self, other: Spot) -> F64 { (other.x - @x).hypot(other.y - @y) }

// Where the straight line between two spots comes nearest to this one, from 0 to 1.
pub fn Spot.fraction_between(self, from: Spot, to: Spot) -> F64 {
  if from == to { return 0.0 }
  (east, south) = (to.x - from.x, to.y - from.y)
  (((@x - from.x) * east + (@y - from.y) * south) / (east * east + south * south)).clamp(0.0, 1.0)
}

pub fn Terrain.new(grid: Raster, unit: Unit) -> Terrain {
  some(some(cell_size)) = unit.to_millimeters(grid.layout.cell_size).map(mm => CellSize.of(mm))
    else fail GridError {
      message: "its cells have to be 10 cm to 1 km wide. If it's in degrees, reproject it",
    }

  heights = grid.values.map(value => value.map(number => to_height(number, unit)))
  permitted = List.filled(heights.size, true)
  Terrain { layout: grid.layout, unit, cell_size, heights, permitted }
}

fn to_height(number: F64, unit: Unit) -> Height {
  if unit.to_millimeters(number) is some(mm) and Height.of(mm) is some(height) { return height }
  fail GridError {
    message: "no ground is at {number} {unit.symbol}. If that marks a gap, set NODATA_value to it",
  }
}

// Permits only the cells that have a 1 in `land`.
pub fn Terrain.restrict_to(edit self, land: Raster) {
  claim if succeeds {
    @has_land_map and every row in 0..@rows() {
      every column in 0..@columns() {
        @is_permitted(column, row) == (land.values[row * land.layout.columns + column] == 1.0)
      }
    }
  }

  if not land.layout.lines_up_with(@layout) {
    fail GridError { message: "it has to have the same cells as the height grid" }
  }

  if land.values.any(value => value is some(number) and number != 0.0 and number != 1.0) {
    fail GridError { message: "it may only hold 1 for permitted land, and 0 or no data" }
  }

  @permitted = land.values.map(value => value == 1.0)
  @has_land_map = true
}

pub fn Terrain.columns(self) -> Side { @layout.columns }
pub fn Terrain.rows(self) -> Side { @layout.rows }

fn Terrain.index(self, column: Int, row: Int) -> Size? {
  if 0 <= column < @columns() and 0 <= row < @rows() { row * @columns() + column } else { none }
}

// This is none off the grid, and where the grid has no data.
pub fn Terrain.height(self, column: Int, row: Int) -> Height? {
  claim result == @height_of(Corner { column, row })

  @heights[try @index(column, row)]
}

pub fn Terrain.is_permitted(self, column: Int, row: Int) -> Bool {
  @index(column, row) is some(index) and @permitted[index]
}

// Returns the lowest and highest heights, or none if the grid has no data at all.
pub fn Terrain.height_range(self) -> (Height, Height)? {
  known = @heights.filter_map(height => height)
  (try known.min(), try known.max())
}

// This is none unless all three of the facet's corners have heights.
pub fn Terrain.gradient(self, facet: Facet) -> Gradient? {
  claim facet.corners() is (a, b, c) and match result {
    some(rise) => @fits(rise, a, b) and @fits(rise, a, c)
    none => @height_of(a) is none or @height_of(b) is none or @height_of(c) is none
  }

  northeast = Int(try @height(facet.column + 1, facet.row))
  southwest = Int(try @height(facet.column, facet.row + 1))
  if facet.is_southeast {
    southeast = Int(try @height(facet.column + 1, facet.row + 1))
    Gradient { east: southeast - southwest, south: southeast - northeast }
  } else {
    northwest = Int(try @height(facet.column, facet.row))
    Gradient { east: northeast - northwest, south: southwest - northwest }
  }
}

// Returns the height at a spot that's on this facet, if all three of its corners have heights.
pub fn Terrain.height_on_facet(self, facet: Facet, spot: Spot) -> F64? {
  rise = try @gradient(facet)
  northeast = try @height(facet.column + 1, facet.row)
  F64(northeast)
    + F64(rise.east) * (spot.x - F64(facet.column + 1))
    + F64(rise.south) * (spot.y - F64(facet.row))
}

// The quick lookup, for drawing the map. It reads just one facet, so a spot that's on the rim of
// the grid or of a gap may get none, even though its height is known.
pub fn Terrain.height_inside_rims(self, spot: Spot) -> F64? {
  column = try spot.x.floor().to_int(0, @columns() - 1)
  row = try spot.y.floor().to_int(0, @rows() - 1)
  is_southeast = spot.x - F64(column) + spot.y - F64(row) > 1.0
  @height_on_facet(Facet { column, row, is_southeast }, spot)
}

// In cells. A spot that's this near to an edge is on it, since its place was worked out in floats.
const edge_width = 1e-9

// The full lookup, for stakes. It needs only the corners that have a share in the spot's height, so
// it has an answer on the rim of the grid, and on the rim of a gap.
pub fn Terrain.height_including_rims(self, spot: Spot) -> F64? {
  (column, row) = (try spot.x.floor().to_int(), try spot.y.floor().to_int())
  (east, south) = (spot.x - F64(column), spot.y - F64(row))
  corner = if east + south > 1.0 { 1 } else { 0 }
  shares = [
    (@height(column + 1, row), min(east, 1.0 - south)),
    (@height(column, row + 1), min(south, 1.0 - east)),
    (@height(column + corner, row + corner), (1.0 - east - south).abs()),
  ]

  var sum = 0.0, total_share = 0.0
  for (height, share) in shares {
    if share < edge_width { continue }
    sum += share * F64(try height)
    total_share += share
  }

  // The last digits are noise, which could tip a height that's halfway between two that are shown.
  (sum / total_share).round_to(4)
}

// A facet overlaps the cells around its three corners, so all of those have to be permitted.
pub fn Terrain.permits(self, facet: Facet) -> Bool {
  claim facet.corners() is (a, b, c)
    and result == (@is_open_at(a) and @is_open_at(b) and @is_open_at(c))

  corner = if facet.is_southeast { 1 } else { 0 }
  @is_permitted(facet.column + 1, facet.row)
    and @is_permitted(facet.column, facet.row + 1)
    and @is_permitted(facet.column + corner, facet.row + corner)
}

// Returns a spot's easting and northing, in the grid's own coordinates.
pub fn Terrain.coordinates(self, spot: Spot) -> (F64, F64) {
  (
    @layout.west + spot.x * @layout.cell_size,
    @layout.south + (F64(@rows() - 1) - spot.y) * @layout.cell_size,
  )
}

// The reverse of `coordinates`. The spot may be off the grid.
pub fn Terrain.spot_at(self, easting: F64, northing: F64) -> Spot {
  Spot {
    x: (easting - @layout.west) / @layout.cell_size,
    y: F64(@rows() - 1) - (northing - @layout.south) / @layout.cell_size,
  }
}

pub fn Terrain.nearest_point(self, spot: Spot) -> Point {
  Point {
    column: spot.x.round().to_int_clamped(0, @columns() - 1),
    row: spot.y.round().to_int_clamped(0, @rows() - 1),
  }
}

// Returns the point whose cell holds these coordinates, or none if they're off the grid.
pub fn Terrain.point_at(self, easting: F64, northing: F64) -> Point? {
  cells_east = ((easting - @layout.west) / @layout.cell_size).round()
  cells_north = ((northing - @layout.south) / @layout.cell_size).round()
  Point {
    column: try cells_east.to_int(0, @columns() - 1),
    row: @rows() - 1 - (try cells_north.to_int(0, @rows() - 1)),
  }
}
