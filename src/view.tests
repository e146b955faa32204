// A Session runs the view with no terminal.
import ./samples { at, fenced, ground }
import ./terrain { Terrain }

const up = "\x1b[A"
const shift_left = "\x1b[1;2D"

type Rig { app: App, session: ui.Session }

fn Rig.new(land: Terrain) -> Rig {
  var rig = Rig { app: App.new(land, :meters), session: ui.Session.new((80, 24)) }
  _ = rig.screen()
  rig
}

fn Rig.screen(edit self) -> Text {
  @session.render((edit provider) => with ui.View = edit provider { show(edit @app) }).text()
}

// Returns the screen after these keys.
fn Rig.press(edit self, typed: Str) -> ignorable Text {
  @session.send_keys(typed)
  @screen()
}

// A meadow in the south, and then a slope that rises to the north at 20%.
fn hill() -> Terrain { ground(100, 48, (_, row) => 200 * max(30 - row, 0)) }

fn is_braille(char: Char) -> Bool { char is '\u{2801}'..='\u{28ff}' }

test "contours are drawn on the slope, and not on the meadow" {
  var rig = Rig.new(hill())
  screen = rig.screen()
  expect screen.lines()[..6].any(line => line.char_list().count(is_braille) > 40)
  expect not screen.lines()[16..].any(line => line.char_list().any(is_braille))
}

test "arrows move the cursor by a character, and with Shift by one point" {
  var rig = Rig.new(hill())
  rig.press("{shift_left}H")
  expect rig.app.cursor == at(48, 24)
  expect rig.press(up.repeat(30)).contains("E 1048.0 N 2047.0, height 6.0 m")
}

test "zooming in draws finer contours" {
  var rig = Rig.new(hill())
  expect rig.screen().contains("Contours 1 m") and rig.press("++").contains("Contours 0.2 m")
}

test "a strip of closed land shows, however narrow" {
  wide = ground(900, 40, (_, _) => 0)
  var open = Rig.new(fenced(wide, (_, _) => true))
  var closed = Rig.new(fenced(wide, (column, _) => column != 123))
  expect closed.screen().count("░") > open.screen().count("░")
}
