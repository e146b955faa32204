// The state of the interface, and what the user can do to it. There are no ports here.
import ./contours { Relief }
import ./terrain { Point, Terrain }
import ./units { Unit }
import ./viewport { Viewport }

pub type App {
  pub readonly land: Terrain,
  pub readonly relief: Relief,
  pub readonly unit: Unit,
  pub viewport: Viewport,
  pub readonly cursor: Point,
}

pub fn App.new(take land: Terrain, unit: Unit) -> App {
  cursor = Point { column: land.columns() / 2, row: land.rows() / 2 }
  (relief, viewport) = (Relief.new(land), Viewport.new(land))
  App { land, relief, unit, viewport, cursor }
}

// The cursor stops at the edge of the grid.
pub fn App.move_cursor(edit self, east: Int, south: Int) {
  @cursor = Point {
    column: (@cursor.column + east).clamp(0, @land.columns() - 1),
    row: (@cursor.row + south).clamp(0, @land.rows() - 1),
  }

  @viewport.follow(@cursor.spot())
}
