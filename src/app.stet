// The state of the interface, and what the user can do to it. There are no ports here.
import ./contours { Relief }
import ./hiker { Hiker }
import ./obstacles { Assessment, assess }
import ./terrain { Point, Terrain }
import ./trail { Trail }
import ./units { Unit }
import ./viewport { Viewport }

pub type App {
  pub readonly land: Terrain,
  pub readonly relief: Relief,
  pub readonly unit: Unit,
  pub viewport: Viewport,
  pub readonly cursor: Point,
  pub readonly hikers: List<Hiker>,
  // The hiker for whom the line and the profile are colored.
  pub readonly chosen_hiker: Size = 0,
  // The trail on the screen, and what was last worked out for it by `show`.
  pub readonly trail: Trail,
  pub readonly assessment: Assessment,
}

pub fn App.new(take land: Terrain, take hikers: List<Hiker>, take trail: Trail, unit: Unit) -> App {
  require not hikers.is_empty()

  middle = Point { column: land.columns() / 2, row: land.rows() / 2 }
  cursor = trail.waypoints.first()?.point else middle
  (relief, viewport) = (Relief.new(land), Viewport.new(land))
  assessment = assess(land, trail, hikers)
  App { land, relief, unit, viewport, cursor, hikers, trail, assessment }
}

fn App.show(edit self, take trail: Trail) {
  @assessment = assess(@land, trail, @hikers)
  @trail = trail
}

pub fn App.hiker(self) -> read Hiker { @hikers[@chosen_hiker] }

// Returns the range of hikers to list, if there's room for this many. It includes the chosen one.
pub fn App.hikers_in_view(self, room: Size) -> (Size, Size) {
  page = max(room, 1)
  first = max(@chosen_hiker + 1 - page, 0)
  (first, min(first + page, @hikers.size))
}

pub fn App.choose_hiker(edit self, index: Size) {
  if index < @hikers.size { @chosen_hiker = index }
}

pub fn App.turn_hiker_around(edit self) {
  @hikers[@chosen_hiker].direction = @hiker().direction.opposite()
  @show(@trail)
}

// The cursor stops at the edge of the grid.
pub fn App.move_cursor(edit self, east: Int, south: Int) {
  @cursor = Point {
    column: (@cursor.column + east).clamp(0, @land.columns() - 1),
    row: (@cursor.row + south).clamp(0, @land.rows() - 1),
  }

  @viewport.follow(@cursor.spot())
}
