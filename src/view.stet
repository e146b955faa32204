// Lays out the screen.
import extra/term_ui as ui
import extra/tui { Style }
import ./app { App, Page }
import ./description { permission, place_and_height }
import ./keys
import ./map_view
import ./palette
import ./plan { lacks_pad }
import ./profile_view
import ./units { percent }
import ./verdicts

// This runs again after every key or timer, so it changes the state only inside a handler.
pub fn show(edit app: App) {
  if app.page is some(page) { show_page(edit app, page) } else { show_sketch(edit app) }
}

fn show_page(edit app: App, page: Page) {
  lines = match page {
    :help => keys.help
    :description(text) => text
  }

  ui.scroll_list("page", lines.size, index => ui.text(lines[index]))
  keys.handle_page(edit app, page)
  ui.key_help()
}

fn show_sketch(edit app: App) {
  keys.handle(edit app)
  if app.mode is :searching(_) and ui.every("search", 1ms) { app.continue_search() }
  if app.save_error is some(reason) {
    ui.label("NOT SAVED: {reason}", style: palette.turn_back)
  } else {
    ui.label(title_line(app), style: Style { bold: true })
  }

  ui.with_size((_, rows) => {
    ui.row(height: :fill, gap: 1, () => {
      map_view.show(edit app)
      verdicts.show(app)
    })

    profile_view.show(app, rows)
  })

  ui.with_size(height: :fixed(1), (columns, _) => {
    if announcement(app, columns) is some(text) {
      ui.label(text, style: palette.announcement)
    } else {
      ui.label(selection_line(app))
    }
  })

  ui.label(cursor_line(app))
  ui.label(keys.hints(app), style: palette.muted)
}

fn announcement(app: App, columns: Size) -> Text? {
  match app.mode {
    :browsing | :dragging => match try app.notice {
      :said(text) => text
      :pads_removed(count) =>
        "Removed {count.with_noun("pad", "pads")} along the trail. Press u to undo."
      :no_pads_to_add => with_who_lacks_pads("No pads to add.", app, columns)
    }
    :searching(search) => "Searching for switchbacks within {percent(search.grade)}: {search.nodes_tried.with_commas()} places tried"
    :suggesting(_) => {
      added = app.trail.waypoints.size - app.history.current.waypoints.size
      "Suggested: {added.with_noun("bend", "bends")} within {percent(app.grade)}, benched where tilted, with pads at hairpins"
    }
    :suggesting_pads => {
      added = app.trail.count_pads() - app.history.current.count_pads()
      with_who_lacks_pads("Suggested: {added.with_noun("pad", "pads")}.", app, columns)
    }
  }
}

// Adds the names of the hikers who still lack a pad, or their number if the names don't fit.
fn with_who_lacks_pads(opening: Str, app: App, columns: Size) -> Text {
  lacking = app.hikers.filter(hiker => lacks_pad(app.assessment.survey, hiker))
  if lacking.is_empty() { return opening }
  start = "{opening} Still short of one:"
  named = "{start} {lacking.map(hiker => hiker.name).join(", ")}."
  if tui.display_width(named) <= columns { return named }
  "{start} {lacking.size.with_noun("hiker", "hikers")}."
}

fn selection_line(app: App) -> Text {
  index = app.selected_stretch()
    else return "Move the cursor with the arrows, and press a to add a waypoint there."
  stretch = app.assessment.survey.stretches[index]
  var line =
    "Waypoint {app.selected + 1}. Stretch {index + 1}: {app.unit.show(stretch.span.length())}"
  if stretch.worst_slopes() is some(worst) {
    tilt = if stretch.pieces.any(piece => piece.is_too_steep_to_bench()) {
      "too steep to bench"
    } else if app.trail.waypoints[index].is_benched {
      "benched"
    } else {
      "tilt up to {percent(worst.tilt)}"
    }

    line.add(", grade up to {percent(worst.grade)}, {tilt}")
  }

  line
}

fn title_line(app: App) -> Text {
  survey = app.assessment.survey
  if survey.length == 0 { return "Trail Grade Sketcher" }
  "Trail Grade Sketcher  {app.unit.show(survey.length)}. {permission(app.land, survey)}."
}

fn cursor_line(app: App) -> Text {
  place = place_and_height(app.land, app.cursor, app.unit, if_unknown: "no height")
  interval = app.relief.interval(app.viewport, app.unit)
  "{place}. Contours {interval} {app.unit.symbol}. Zigzag [{percent(app.grade)}]"
}
