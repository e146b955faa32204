// Lays out the screen.
import extra/term_ui as ui
import extra/tui { Style }
import ./app { App }
import ./description { permission }
import ./keys
import ./map_view
import ./profile_view
import ./verdicts

// This runs again after every key or timer, so it changes the state only inside a handler.
pub fn show(edit app: App) {
  keys.handle(edit app)
  ui.label(title_line(app), style: Style { bold: true })
  ui.with_size((_, rows) => {
    ui.row(height: :fill, gap: 1, () => {
      map_view.show(edit app)
      verdicts.show(app)
    })

    profile_view.show(app, rows)
  })

  ui.label(cursor_line(app))
  ui.label("arrows move  + - zoom  w next hiker  d direction  q quit", style: Style { dim: true })
}

fn title_line(app: App) -> Text {
  survey = app.assessment.survey
  if survey.length == 0 { return "Trail Grade Sketcher" }
  "Trail Grade Sketcher  {app.unit.show(survey.length)}. {permission(app.land, survey)}."
}

fn cursor_line(app: App) -> Text {
  (easting, northing) = app.land.coordinates(app.cursor.spot())
  height = app.land.height(app.cursor.column, app.cursor.row)
  height_text = if height is some(known) { "height {app.unit.show(known)}" } else { "no height" }
  interval = app.relief.interval(app.viewport, app.unit)
  "E {easting.to_fixed(1)} N {northing.to_fixed(1)}, {height_text}. Contours {interval} {app.unit.symbol}"
}
