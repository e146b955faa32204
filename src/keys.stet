// What each key does.
import extra/term_ui as ui
import extra/tui { Key }
import ./app { App, Page }

pub const help = """
  DRAWING
    arrows, h j k l   move the cursor. With Shift, move one grid point
    a                 add a waypoint at the cursor, after the selected one
    Tab, Shift-Tab    select the next or the previous waypoint (also n, N)
    Space             pick up the nearest waypoint, or drop it. Or use the mouse
    x                 delete the selected waypoint
    r, R              plan a level rest pad at it, or along its stretch
    f                 suggest the missing pads for the whole trail
    b                 bench its stretch, which takes a tilt of up to 70% to 2%
    u, U              undo, redo. Changes are saved as you go
  SWITCHBACKS
    s                 suggest them for the next stretch that's too steep
    z                 search for a zigzag from the selected waypoint to the next
    [ ]               lower or raise their grade
  LOOKING
    w, 1 to 9         choose the hiker that the line is marked for
    d                 reverse that hiker's direction of travel
    + -, p            zoom, or read and print the description
  MARKS
    ^ too steep   / too tilted   ~ needs a rest   ? no height data
    @ a turn of 90° or more needs a pad. Press r at its waypoint
    ● waypoint    ◆ selected     R rest pad       ░ closed land   ! trail on it
    A hiker turns back beside their number on the map, and at X on their strip.
  """.lines()
  .map(line => copy line)

// Half of one percent.
const grade_step = 5

table Heading | arrow: Key | letter: Char | capital: Char | across: Int | down: Int {
  west        | :left      | 'h'          | 'H'           | -1          | 0
  south       | :down      | 'j'          | 'J'           | 0           | 1
  north       | :up        | 'k'          | 'K'           | 0           | -1
  east        | :right     | 'l'          | 'L'           | 1           | 0
}

pub fn handle(edit app: App) {
  ui.intercept_keys(_ => {
    app.clear_notice()
    false
  })

  cursor_keys(edit app)
  viewing_keys(edit app)
  match app.mode {
    :browsing => editing_keys(edit app)
    :dragging | :suggesting(_) | :suggesting_pads => draft_keys(edit app)
    :searching(_) => if ui.is_pressed(:escape) { app.discard() }
  }

  if is_typed('q') { ui.quit() }
}

// The keys that matter most just now.
pub fn hints(app: App) -> Str {
  match app.mode {
    :browsing => "Tab select  Space drag  a add  s switchbacks  w hiker  p print  ? help  q quit"
    :dragging => "arrows drag  Shift-arrows nudge  Space drop  Esc put back"
    :searching(_) => "Esc stop"
    :suggesting(_) | :suggesting_pads => "Enter accept  Esc discard  w next hiker  + - zoom"
  }
}

fn is_typed(letter: Char) -> Bool { ui.is_pressed(:char(letter)) }

fn cursor_keys(edit app: App) {
  for heading in Heading.all {
    if ui.is_pressed(heading.arrow) or is_typed(heading.letter) {
      (across, down) = app.viewport.stride()
      app.move_cursor(heading.across * across, heading.down * down)
    }

    if ui.is_pressed(heading.arrow, mods: :shift) or is_typed(heading.capital) {
      app.move_cursor(heading.across, heading.down)
    }
  }
}

fn viewing_keys(edit app: App) {
  if is_typed('+') or is_typed('=') { app.viewport.zoom_in(app.cursor.spot()) }
  if is_typed('-') { app.viewport.zoom_out(app.cursor.spot()) }
  if is_typed('w') { app.choose_hiker((app.chosen_hiker + 1) % app.hikers.size) }
  if is_typed('d') { app.turn_hiker_around() }
  for index, digit in "123456789".char_list() {
    if is_typed(digit) { app.choose_hiker(index) }
  }
}

fn editing_keys(edit app: App) {
  if ui.is_pressed(:tab) or is_typed('n') { app.select(app.selected + 1) }
  if ui.is_pressed(:tab, mods: :shift) or is_typed('N') { app.select(app.selected - 1) }
  if (is_typed(' ') or ui.is_pressed(:enter)) and app.nearest_waypoint() is some(index) {
    app.select(index)
    app.pick_up(index)
  }

  if is_typed('a') { app.add_waypoint() }
  if is_typed('x') or ui.is_pressed(:delete) { app.remove_waypoint() }
  if is_typed('r') { app.toggle_rest_pad() }
  if is_typed('R') { app.toggle_pad_along() }
  if is_typed('f') { app.suggest_pads() }
  if is_typed('b') { app.toggle_bench() }
  if is_typed('s') { app.suggest_for_next_steep() }
  if is_typed('z') { app.start_search() }
  if is_typed('[') { app.adjust_grade(-grade_step) }
  if is_typed(']') { app.adjust_grade(grade_step) }
  if is_typed('p') { app.page = :description(app.description()) }
  if is_typed('?') { app.page = :help }
  if is_typed('u') { app.undo() }
  if is_typed('U') { app.redo() }
}

fn draft_keys(edit app: App) {
  if is_typed(' ') or ui.is_pressed(:enter) { app.keep() }
  if ui.is_pressed(:escape) { app.discard() }
}

pub fn handle_page(edit app: App, page: Page) {
  if ui.is_pressed(:escape, help: "back to the map") or is_typed('q') { app.page = none }
  if page is :description(_) and ui.is_pressed(:char('p'), help: "quit and print it") {
    app.prints_on_exit = true
    ui.quit()
  }
}
