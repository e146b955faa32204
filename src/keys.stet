// What each key does.
import extra/term_ui as ui
import extra/tui { Key }
import ./app { App }

table Heading | arrow: Key | letter: Char | capital: Char | across: Int | down: Int {
  west        | :left      | 'h'          | 'H'           | -1          | 0
  south       | :down      | 'j'          | 'J'           | 0           | 1
  north       | :up        | 'k'          | 'K'           | 0           | -1
  east        | :right     | 'l'          | 'L'           | 1           | 0
}

pub fn handle(edit app: App) {
  cursor_keys(edit app)
  viewing_keys(edit app)
  if is_typed('q') { ui.quit() }
}

fn is_typed(letter: Char) -> Bool { ui.is_pressed(:char(letter)) }

fn cursor_keys(edit app: App) {
  for heading in Heading.all {
    if ui.is_pressed(heading.arrow) or is_typed(heading.letter) {
      (across, down) = app.viewport.stride()
      app.move_cursor(heading.across * across, heading.down * down)
    }

    if ui.is_pressed(heading.arrow, mods: :shift) or is_typed(heading.capital) {
      app.move_cursor(heading.across, heading.down)
    }
  }
}

fn viewing_keys(edit app: App) {
  if is_typed('+') or is_typed('=') { app.viewport.zoom_in(app.cursor.spot()) }
  if is_typed('-') { app.viewport.zoom_out(app.cursor.spot()) }
  if is_typed('w') { app.choose_hiker((app.chosen_hiker + 1) % app.hikers.size) }
  if is_typed('d') { app.turn_hiker_around() }
  for index, digit in "123456789".char_list() {
    if is_typed(digit) { app.choose_hiker(index) }
  }
}
