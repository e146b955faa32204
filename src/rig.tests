// Runs the view with no terminal, for the tests of the screen.
import extra/term_ui as ui
import extra/tui
import ./app { App }
import ./hiker { Hiker }
import ./samples { ana, dev, in_field }
import ./terrain { Point, Terrain }
import ./trail { Trail }
import ./trail_csv { LoadedTrail }
import ./units { Unit }
import ./view

pub const up = "\x1b[A"
pub const shift_left = "\x1b[1;2D"
pub const shift_tab = "\x1b[Z"
pub const delete = "\x1b[3~"
pub const escape = "\x1b"

pub type Rig { pub app: App, pub session: ui.Session, map_has_button: Bool = false }

pub fn Rig.new(
  land: Terrain,
  trail: Trail = Trail {},
  hikers: [Hiker] = [ana, dev],
  unit: Unit = :meters,
) -> Rig {
  Rig.showing(App.new(land, hikers, LoadedTrail { trail }, unit))
}

pub fn Rig.showing(take app: App) -> Rig {
  var rig = Rig { app, session: ui.Session.new((80, 24)) }
  _ = rig.screen()
  rig
}

// Reading the screen

pub fn Rig.screen(edit self) -> Text {
  @session.render((edit provider) => with ui.View = edit provider { view.show(edit @app) }).text()
}

// The part of the screen that's left of the hikers' panel.
pub fn Rig.map(edit self) -> Text {
  lines = @screen().lines()[1..1 + @app.viewport.rows].map(line => copy line)
  rows = lines.map(line => line.pad_end(@app.viewport.columns).char_list())
  rows.flat_map(row => row.first_items(@app.viewport.columns).map(char => "{char}")).join("")
}

// The row of the profile that has the waypoints.
pub fn Rig.waypoint_row(edit self) -> Text {
  screen = @screen()
  screen.lines().last_where(line => line.contains("────")) else panic("it isn't shown")
}

// The hiker's strip under the profile, without their name.
pub fn Rig.strip(edit self, name: Str) -> Text {
  screen = @screen()
  line = screen.lines().last_where(each => each.contains(name)) else panic("it isn't shown")
  (line.cut_text(name).1 else "").trim()
}

// How many pads are along each stretch.
pub fn Rig.pad_counts(self) -> List<Size> { @app.trail.waypoints.map(each => each.pads_along.size) }

// Acting on it

// Returns the screen after these keys.
pub fn Rig.press(edit self, typed: Str) -> ignorable Text {
  @session.send_keys(typed)
  @screen()
}

// The same, with the cursor at this place in the field.
pub fn Rig.press_at(edit self, x: Int, y: Int, typed: Str) -> ignorable Text {
  @app.put_cursor(in_field(x, y))
  @press(typed)
}

// Presses the keys, and returns the screen once the search that they start has ended.
pub fn Rig.search(edit self, typed: Str) -> ignorable Text {
  @press(typed)
  while @app.mode is :searching(_) {
    @session.advance(1ms)
    _ = @screen()
  }

  @screen()
}

// Does something with the mouse where a point is drawn, or some characters east and south of that.
pub fn Rig.mouse(edit self, act: tui.MouseAction, point: Point, across: Int = 0, down: Int = 0) {
  (column, row) = @app.viewport.character_at(point.spot())
  @send(:mouse(tui.MouseEvent { act, column: column + across, row: row + down + 1, mods: :plain }))
}

// Sends an event. During a drag, a search or a suggestion, it may change the accepted trail only by
// accepting what's on the screen. Letting go of a waypoint where it was accepts nothing.
pub fn Rig.send(edit self, event: tui.Event) {
  (history, shown) = (@app.history, @app.trail)
  was_browsing = @app.mode is :browsing
  is_accept_key = event is :key(:enter | :char(' '), _)
  is_drop = event is :mouse(mouse) and @releases_on_map(mouse)
  accepts = match @app.mode {
    :browsing | :searching(_) => false
    :dragging => is_accept_key or is_drop
    :suggesting(_) | :suggesting_pads => is_accept_key
  }

  is_put_back = is_drop
    and @app.mode is :dragging
    and event is :mouse(release)
    and @app.viewport.character_at(history.current.waypoints[@app.selected].point.spot())
      == (release.column, release.row - 1)
  @session.send_event(event)
  _ = @screen()
  if is_put_back {
    expect @app.mode is :browsing and @app.history == history
  } else if accepts {
    expect @app.mode is :browsing and @app.history.current == shown
  } else if not was_browsing or @app.mode is not :browsing {
    expect @app.history == history
  }
}

// The map hears of a release that's over it, or that follows a press which it took.
fn Rig.releases_on_map(edit self, mouse: tui.MouseEvent) -> Bool {
  is_over = 0 <= mouse.column < @app.viewport.columns and 1 <= mouse.row <= @app.viewport.rows
  if mouse.act is :press(_) {
    @map_has_button = is_over and @app.mode is :browsing | :dragging
  }

  mouse.act is :release(_) and (replace(edit @map_has_button, false) or is_over)
}

// Lets a search go on, which never changes the accepted trail.
pub fn Rig.wait(edit self) {
  history = @app.history
  @session.advance(1ms)
  _ = @screen()
  expect @app.history == history
}
