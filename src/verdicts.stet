// The panel beside the map, which says how far each hiker gets.
import extra/term_ui as ui
import extra/tui { Run, Style }
import ./app { App }
import ./obstacles { Problem }
import ./palette

const width = 28
const legend_rows = 3

pub fn show(app: App) {
  ui.with_size(width: :fixed(width), (_, rows) => {
    // The legend gives way to the hikers.
    has_legend = rows >= 3 * app.hikers.size + legend_rows
    has_everyone = rows >= 3 * app.hikers.size
    (first, end) =
      app.hikers_in_view(if has_everyone { app.hikers.size } else { max(rows - 1, 0) / 3 })
    for index in first..end { verdict(app, index) }
    if end - first < app.hikers.size { count_unlisted(app, first, end) }
    if has_legend { legend() }
  })
}

// Sums up the hikers outside this range, so that nobody who turns back goes unnoticed.
fn count_unlisted(app: App, first: Size, end: Size) {
  unlisted = app.assessment.obstacles[..first] + app.assessment.obstacles[end..]
  stopped = unlisted.count(obstacle => obstacle is not none)
  if stopped == 0 { return ui.label("{unlisted.size} more") }
  ui.label(
    "{unlisted.size} more: {stopped.with_noun("turns back", "turn back")}",
    style: palette.turn_back,
  )
}

// Such as "→ 1 Ana", where the arrow is their direction along the profile.
pub fn tag(app: App, index: Size) -> Text {
  hiker = app.hikers[index]
  "{if hiker.direction is :out { "→" } else { "←" }} {index + 1} {hiker.name}"
}

fn verdict(app: App, index: Size) {
  ui.label(tag(app, index), style: Style { bold: true, reverse: index == app.chosen_hiker })
  if app.assessment.obstacles[index] is some(first) {
    ui.label(indented("turns back after {app.unit.show(first.distance)}"))
    ui.label(indented(first.reason()), style: Style {
      color: palette.color_of(first.trouble.problem),
    })
  } else if app.assessment.survey.length > 0 {
    ui.label("  gets through", style: Style { color: palette.suits })
    ui.label("")
  }
}

// The indent gives way to a long number, as "turns back after 999999.9 ft" takes the whole width.
fn indented(line: Str) -> Text { line.pad_start(min(line.size + 2, width)) }

fn legend() {
  ui.spacer()
  for problems in [Problem.all[..2], Problem.all[2..]] {
    ui.styled_text(
      problems.map(problem => Run {
        text: "{if problem == problems[0] { "" } else { "  " }}{problem.mark} {problem.short_label}",
        style: Style { color: palette.color_of(problem) },
      }),
      wraps: false,
    )
  }

  ui.label("░ closed   ! trail on it", style: Style { color: palette.trespass })
}
