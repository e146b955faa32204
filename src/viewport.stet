// Which part of the map is on the screen. A character is 2 by 4 dots, which are about square.
import ./terrain { Spot, Terrain }

// Zooming in stops once a cell of the grid is this many dots wide.
const max_dots_per_cell = 8.0

pub type Viewport {
  pub readonly columns: Size = 1,
  pub readonly rows: Size = 1,
  grid_width: F64,
  grid_height: F64,
  center: Spot = Spot { x: 0.0, y: 0.0 },
  // At 1, the whole grid fits.
  zoom: F64 = 1.0,
}

pub fn Viewport.new(land: Terrain) -> Viewport {
  Viewport { grid_width: F64(land.columns()), grid_height: F64(land.rows()) }
}

pub fn Viewport.cells_per_dot(self) -> F64 {
  max(@grid_width / F64(2 * @columns), @grid_height / F64(4 * @rows)) / @zoom
}

pub fn Viewport.resize(edit self, columns: Size, rows: Size, focus: Spot) {
  size = (max(columns, 1), max(rows, 1))
  if size == (@columns, @rows) { return }
  (@columns, @rows) = size
  @center_on(focus)
}

pub fn Viewport.zoom_in(edit self, focus: Spot) {
  if @cells_per_dot() * max_dots_per_cell > 1.0 { @zoom *= 2.0 }
  @center_on(focus)
}

pub fn Viewport.zoom_out(edit self, focus: Spot) {
  @zoom = max(@zoom / 2.0, 1.0)
  @center_on(focus)
}

// Scrolls if the spot is at the edge of the screen or beyond it.
pub fn Viewport.follow(edit self, focus: Spot) {
  (column, row) = @character_at(focus)
  if not (1 <= column < @columns - 1 and 1 <= row < @rows - 1) { @center_on(focus) }
}

fn Viewport.center_on(edit self, focus: Spot) {
  @center = Spot {
    x: center_within(focus.x, F64(2 * @columns) * @cells_per_dot(), @grid_width),
    y: center_within(focus.y, F64(4 * @rows) * @cells_per_dot(), @grid_height),
  }
}

// Returns the center that's nearest to `wanted` and wastes no screen beyond the grid.
fn center_within(wanted: F64, shown: F64, size: F64) -> F64 {
  slack = max(size - shown, 0.0) / 2.0
  middle = (size - 1.0) / 2.0
  max(middle - slack, min(wanted, middle + slack))
}

// `x` and `y` are in dots from the top left corner.
pub fn Viewport.spot_at(self, x: F64, y: F64) -> Spot {
  Spot {
    x: @center.x + (x - F64(@columns)) * @cells_per_dot(),
    y: @center.y + (y - F64(2 * @rows)) * @cells_per_dot(),
  }
}

pub fn Viewport.middle_of(self, column: Int, row: Int) -> Spot {
  @spot_at(F64(2 * column + 1), F64(4 * row + 2))
}

// The dot and the character may be off the screen.
pub fn Viewport.dot_at(self, spot: Spot) -> (Int, Int) {
  (
    whole_dots((spot.x - @center.x) / @cells_per_dot()) + @columns,
    whole_dots((spot.y - @center.y) / @cells_per_dot()) + 2 * @rows,
  )
}

pub fn Viewport.character_at(self, spot: Spot) -> (Int, Int) {
  (x, y) = @dot_at(spot)
  (x.floor_div(2), y.floor_div(4))
}

fn whole_dots(dots: F64) -> Int { dots.floor().to_int() else panic("a spot is near the grid") }

// How many grid points it takes to move about one character across, and one down.
pub fn Viewport.stride(self) -> (Int, Int) {
  (
    max(whole_dots(2.0 * @cells_per_dot() + 0.5), 1),
    max(whole_dots(4.0 * @cells_per_dot() + 0.5), 1),
  )
}
