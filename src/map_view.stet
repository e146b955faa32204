// The map: the ground, and the trail that's drawn over it.
import extra/term_ui as ui
import extra/tui { Color, Frame, MouseEvent, Style }
import ./app { App }
import ./line { Line }
import ./marks { each_mark }
import ./obstacles { Problem, troubles }
import ./palette
import ./survey { Span, runs_where }
import ./terrain { Point }

const cursor_style = Style { color: palette.bright, background: :black, bold: true, reverse: true }

// A glyph for each set of quarters, whose bits go left to right and then down.
const quarter_blocks = " ▘▝▀▖▌▞▛▗▚▐▜▄▙▟█".char_list()

// Where a hiker's flag may stand, from the place where they turn back.
const flag_offsets = [(0, -1), (1, 0), (-1, 0), (0, 1), (1, -1), (-1, -1), (0, -2), (0, 2), (0, -3)]

// What the trail puts in one character. It shows the worst that's there, so that zooming out hides
// no short stretch.
data Ink { quarters: Size = 0, problem: Problem? = none, is_trespass: Bool = false }

pub fn show(edit app: App) {
  ui.with_size((columns, rows) => {
    app.fit_map(columns, rows)
    ui.on_event(event => event is :mouse(mouse) and handle_mouse(edit app, mouse))
    ui.canvas((edit frame) => draw(edit frame, app))
  })
}

// Returns whether the event was used.
fn handle_mouse(edit app: App, mouse: MouseEvent) -> Bool {
  character = (mouse.column, mouse.row)
  point = app.land.nearest_point(app.viewport.middle_of(mouse.column, mouse.row))
  match (mouse.act, app.mode) {
    (:press(:left), :browsing) => {
      app.put_cursor(point)
      if waypoint_in(app, character) is some(index) { app.pick_up(index) }
    }
    (:press(:left) | :drag(:left), :dragging) =>
      app.put_cursor(origin_in(app, character) else point)
    (:release(_), :dragging) => {
      if origin_in(app, character) is some(origin) { app.put_cursor(origin) }
      app.keep()
    }
    (:scroll_up, _) => app.viewport.zoom_in(app.cursor.spot())
    (:scroll_down, _) => app.viewport.zoom_out(app.cursor.spot())
    else => return false
  }

  true
}

// Returns where the dragged waypoint came from, if that's in this character. A character may cover
// many points of the grid, and its middle would be a different one.
fn origin_in(app: App, character: (Int, Int)) -> Point? {
  origin = app.history.current.waypoints[app.selected].point
  if app.viewport.character_at(origin.spot()) == character { origin } else { none }
}

fn waypoint_in(app: App, character: (Int, Int)) -> Size? {
  app.trail.waypoints.find_where(
    waypoint => app.viewport.character_at(waypoint.point.spot()) == character
  )
}

fn draw(edit frame: Frame, app: App) {
  if app.backdrop is some(ground) { frame.put_frame(0, 0, ground.frame) }
  inks = trace_trail(app)
  var glyphs = Map<(Int, Int), (Text, Color)>()
  if app.mode is :suggesting(replaced) {
    for place in characters_along(app, replaced) { glyphs[place] = ("·", palette.bright) }
  }

  for place, ink in inks {
    glyphs[place] = (ink.glyph(), ink.color() else palette.suits)
  }

  each_mark(app, mark => {
    place = app.viewport.character_at(mark.spot)
    glyphs[place] = (mark.glyph(), inks.get(place)?.color() else palette.bright)
  })

  for (column, row), (glyph, color) in glyphs {
    background = app.relief.tint(app.land.height_inside_rims(app.viewport.middle_of(column, row)))
    frame.put(column, row, glyph, Style { color, background, bold: true })
  }

  draw_flags(edit frame, app, Set.of(glyphs.keys()))
  cursor = app.viewport.character_at(app.cursor.spot())
  (under_cursor, color) = glyphs.get(cursor) else ("+", palette.bright)
  frame.put(cursor.0, cursor.1, under_cursor, Style { ..cursor_style, color })
}

fn characters_along(app: App, line: Line) -> List<(Int, Int)> {
  steps = (line.cells() / app.viewport.cells_per_dot()).to_int_clamped(1, 10_000)
  List.filled_by(steps, step => {
    app.viewport.character_at(line.from.spot().toward(line.to.spot(), F64(step) / F64(steps)))
  })
}

fn Ink.glyph(self) -> Text {
  if @is_trespass { return "!" }
  if @problem is some(problem) { problem.mark } else { "{quarter_blocks[@quarters]}" }
}

// This is none if nothing is wrong here.
fn Ink.color(self) -> Color? {
  if @is_trespass { palette.trespass } else { @problem.map(problem => palette.color_of(problem)) }
}

fn trace_trail(app: App) -> Map<(Int, Int), Ink> {
  survey = app.assessment.survey
  var inks = Map<(Int, Int), Ink>()
  for stretch in survey.stretches {
    if stretch.pieces.is_empty() { continue }
    paint(edit inks, app, stretch.span, (edit ink, quarter) => ink.quarters |= quarter)
    for span in runs_where(stretch.pieces, piece => not piece.is_permitted) {
      paint(edit inks, app, span, (edit ink, _) => ink.is_trespass = true)
    }
  }

  for trouble in troubles(survey, app.hiker()) {
    paint(
      edit inks,
      app,
      trouble.span,
      (edit ink, _) => ink.problem = trouble.problem.worse(ink.problem),
    )
  }

  inks
}

// Calls `mark` for each quarter of a character that the span passes through, and at least once.
fn paint(edit inks: Map<(Int, Int), Ink>, app: App, span: Span, mark: fn(edit Ink, Size)) {
  dots = F64(span.length()) / (app.viewport.cells_per_dot() * F64(app.land.cell_size))
  steps = dots.to_int_clamped(0, span.length()) + 1
  for step in 0..=steps {
    spot = app.assessment.survey.spot_at(span.start + span.length() * step / steps)
      else panic("the span is on the trail")
    (x, y) = app.viewport.dot_at(spot)
    if not (0 <= x < 2 * app.viewport.columns and 0 <= y < 4 * app.viewport.rows) { continue }
    mark(edit inks.get_or_insert((x / 2, y / 4), Ink {}), 1 << (x % 2 + y % 4 / 2 * 2))
  }
}

// Puts each hiker's number beside the place where they turn back. There may not be room for all of
// them, so the chosen hiker goes first.
fn draw_flags(edit frame: Frame, app: App, take occupied: Set<(Int, Int)>) {
  var taken = occupied
  indexes = List.filled_by(app.hikers.size, index => index)
  for index in indexes.sorted_by(each => each != app.chosen_hiker) {
    first = app.assessment.obstacles[index] else continue
    spot = app.assessment.survey.spot_at(first.mark(app.hikers[index].direction))
      else panic("an obstacle is on the trail")
    (column, row) = app.viewport.character_at(spot)
    if not is_on_screen(frame, (column, row)) { continue }
    number = "{index + 1}"
    places = flag_offsets.map(((across, down)) => (column + across, row + down))
    place = places.first_where(each => has_room(frame, taken, each, number.size)) else continue

    // The blank on each side keeps flags 1 and 4 from reading as 14.
    for column_taken in place.0 - 1..=place.0 + number.size { taken.add((column_taken, place.1)) }
    color = palette.color_of(first.trouble.problem)
    frame.put(place.0, place.1, number, Style { ..palette.turn_back, color })
  }
}

fn has_room(frame: Frame, taken: Set<(Int, Int)>, start: (Int, Int), width: Size) -> Bool {
  places = List.filled_by(width, offset => (start.0 + offset, start.1))
  places.all(place => is_on_screen(frame, place) and not taken.has(place))
}

fn is_on_screen(frame: Frame, place: (Int, Int)) -> Bool {
  0 <= place.0 < frame.columns and 0 <= place.1 < frame.rows
}
