// The trail's heights from end to end, and under them a strip for each hiker on the same scale.
import extra/term_ui as ui
import extra/tui { Frame, Style }
import ./app { App }
import ./marks { each_mark }
import ./obstacles { Problem, troubles }
import ./palette
import ./survey { Survey }
import ./verdicts

// The heights and the names go in this many columns at the left.
const margin = 12

const eighths = " ▁▂▃▄▅▆▇█".char_list()

// The trail's length, spread over some columns.
data Scale { length: Int, columns: Int } where length > 0 and columns > 0

fn Scale.column(self, distance: Int) -> Size { min(distance * @columns / @length, @columns - 1) }
fn Scale.middle(self, column: Int) -> Int { (2 * column + 1) * @length / (2 * @columns) }

// `screen_rows` is the height that this shares with the map.
pub fn show(app: App, screen_rows: Size) {
  (first, end) = app.hikers_in_view(screen_rows / 5)
  chart_rows = max(screen_rows / 7, 2)
  ui.canvas(height: :fixed(chart_rows + 1 + end - first), (edit frame) => {
    if app.assessment.survey.length == 0 or frame.columns <= margin { return }
    scale = Scale { length: app.assessment.survey.length, columns: frame.columns - margin }
    draw_chart(edit frame, app, scale, chart_rows)
    draw_marks(edit frame, app, scale, chart_rows)
    for index in first..end {
      draw_strip(edit frame, app, scale, index, chart_rows + 1 + index - first)
    }
  })
}

// Each column shows the worst that's in it, so that no short stretch is hidden.
fn problems_by_column(app: App, scale: Scale, hiker_index: Size) -> List<Problem?> {
  var worst: List<Problem?> = List.filled(scale.columns, none)
  for trouble in troubles(app.assessment.survey, app.hikers[hiker_index]) {
    for column in scale.column(trouble.span.start)..=scale.column(trouble.span.end) {
      worst[column] = trouble.problem.worse(worst[column])
    }
  }

  worst
}

fn height_along(survey: Survey, distance: Int) -> Int? {
  piece = try survey.piece_at(distance)
  (first, last) = try piece.heights
  (first + (last - first) * piece.fraction_at(distance)).round().to_int()
}

fn draw_chart(edit frame: Frame, app: App, scale: Scale, rows: Size) {
  heights = List.filled_by(
    scale.columns,
    column => height_along(app.assessment.survey, scale.middle(column)),
  )
  known = heights.filter_map(height => height)
  (some(lowest), some(highest)) = (known.min(), known.max()) else return
  frame.put(0, 0, app.unit.show(highest), palette.muted)
  frame.put(0, rows - 1, app.unit.show(lowest), palette.muted)

  // The chart is at least a meter tall, so that a level trail looks level.
  range = max(highest - lowest, 1000)
  for column, problem in problems_by_column(app, scale, app.chosen_hiker) {
    height = heights[column] else continue
    level = 1 + (height - lowest) * (8 * rows - 1) / range
    style = Style { color: problem.map(each => palette.color_of(each)) else palette.suits }
    for row in 0..rows {
      frame.put(margin + column, rows - 1 - row, "{eighths[(level - 8 * row).clamp(0, 8)]}", style)
    }
  }
}

fn draw_marks(edit frame: Frame, app: App, scale: Scale, row: Size) {
  frame.put(margin, row, "─".repeat(scale.columns), palette.muted)
  selected_column = scale.column(app.assessment.survey.distance_to(app.selected))
  each_mark(app, mark => {
    column = scale.column(mark.distance)
    style = match mark.kind {
      :waypoint(_, is_selected) => Style { reverse: is_selected }
      :pad => Style { reverse: column == selected_column }
      :turn(problem) => Style {
        color: palette.color_of(problem),
        reverse: column == selected_column,
      }
    }

    frame.put(margin + column, row, mark.glyph(), style)
  })
}

// What suits the hiker is a heavy line as far as they get, and a dotted one after that.
fn draw_strip(edit frame: Frame, app: App, scale: Scale, hiker_index: Size, row: Size) {
  name = tui.truncate(verdicts.tag(app, hiker_index), margin - 1)
  frame.put(0, row, name, Style { reverse: hiker_index == app.chosen_hiker })
  direction = app.hikers[hiker_index].direction
  stop = app.assessment.obstacles[hiker_index].map(first => scale.column(first.mark(direction)))
  for column, problem in problems_by_column(app, scale, hiker_index) {
    is_beyond = stop is some(last) and if direction is :out { column > last } else { column < last }
    style = Style { color: problem.map(each => palette.color_of(each)) else palette.suits }
    if stop == column {
      frame.put(margin + column, row, "X", Style { ..palette.turn_back, color: style.color })
    } else {
      frame.put(margin + column, row, problem?.mark else (if is_beyond { "┄" } else { "━" }), style)
    }
  }
}
