// What each key does.
import extra/term_ui as ui
import extra/tui { Key }
import ./app { App }

// Half of one percent.
const grade_step = 5

table Heading | arrow: Key | letter: Char | capital: Char | across: Int | down: Int {
  west        | :left      | 'h'          | 'H'           | -1          | 0
  south       | :down      | 'j'          | 'J'           | 0           | 1
  north       | :up        | 'k'          | 'K'           | 0           | -1
  east        | :right     | 'l'          | 'L'           | 1           | 0
}

pub fn handle(edit app: App) {
  ui.intercept_keys(_ => {
    app.notice = none
    false
  })

  cursor_keys(edit app)
  viewing_keys(edit app)
  match app.mode {
    :browsing => editing_keys(edit app)
    :dragging | :suggesting(_) => draft_keys(edit app)
    :searching(_) => if ui.is_pressed(:escape) { app.discard() }
  }

  if is_typed('q') { ui.quit() }
}

// The keys that matter most just now.
pub fn hints(app: App) -> Str {
  match app.mode {
    :browsing => "Tab select  Space drag  a add  x delete  s switchbacks  w next hiker  q quit"
    :dragging => "arrows drag  Shift-arrows nudge  Space drop  Esc put back"
    :searching(_) => "Esc stop"
    :suggesting(_) => "Enter accept  Esc discard  w next hiker  + - zoom"
  }
}

fn is_typed(letter: Char) -> Bool { ui.is_pressed(:char(letter)) }

fn cursor_keys(edit app: App) {
  for heading in Heading.all {
    if ui.is_pressed(heading.arrow) or is_typed(heading.letter) {
      (across, down) = app.viewport.stride()
      app.move_cursor(heading.across * across, heading.down * down)
    }

    if ui.is_pressed(heading.arrow, mods: :shift) or is_typed(heading.capital) {
      app.move_cursor(heading.across, heading.down)
    }
  }
}

fn viewing_keys(edit app: App) {
  if is_typed('+') or is_typed('=') { app.viewport.zoom_in(app.cursor.spot()) }
  if is_typed('-') { app.viewport.zoom_out(app.cursor.spot()) }
  if is_typed('w') { app.choose_hiker((app.chosen_hiker + 1) % app.hikers.size) }
  if is_typed('d') { app.turn_hiker_around() }
  for index, digit in "123456789".char_list() {
    if is_typed(digit) { app.choose_hiker(index) }
  }
}

fn editing_keys(edit app: App) {
  if ui.is_pressed(:tab) or is_typed('n') { app.select(app.selected + 1) }
  if ui.is_pressed(:tab, mods: :shift) or is_typed('N') { app.select(app.selected - 1) }
  if (is_typed(' ') or ui.is_pressed(:enter)) and app.nearest_waypoint() is some(index) {
    app.select(index)
    app.pick_up(index)
  }

  if is_typed('a') { app.add_waypoint() }
  if is_typed('x') or ui.is_pressed(:delete) { app.remove_waypoint() }
  if is_typed('r') { app.toggle_rest_pad() }
  if is_typed('b') { app.toggle_bench() }
  if is_typed('s') { app.suggest_for_next_steep() }
  if is_typed('z') { app.start_search() }
  if is_typed('[') { app.adjust_grade(-grade_step) }
  if is_typed(']') { app.adjust_grade(grade_step) }
  if is_typed('u') { app.undo() }
  if is_typed('U') { app.redo() }
}

fn draft_keys(edit app: App) {
  if is_typed(' ') or ui.is_pressed(:enter) { app.keep() }
  if ui.is_pressed(:escape) { app.discard() }
}
