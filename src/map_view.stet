// The map: the ground, and what's drawn over it.
import extra/term_ui as ui
import extra/tui { Frame, Style }
import ./app { App }
import ./contours

const cursor_style = Style {
  color: :rgb(255, 255, 255),
  background: :black,
  bold: true,
  reverse: true,
}

pub fn show(edit app: App) {
  ui.with_size((columns, rows) => {
    app.viewport.resize(columns, rows, app.cursor.spot())
    ui.canvas((edit frame) => draw(edit frame, app))
  })
}

fn draw(edit frame: Frame, app: App) {
  contours.draw(edit frame, app.land, app.relief, app.viewport, app.unit)
  (column, row) = app.viewport.character_at(app.cursor.spot())
  frame.put(column, row, "+", cursor_style)
}
