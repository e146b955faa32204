// The marks that stand on the trail's line, which the map and the profile both draw.
import ./app { App }
import ./obstacles { Problem, turn_trouble }
import ./terrain { Spot }

pub type Kind = waypoint(has_rest_pad: Bool, is_selected: Bool) | pad | turn(Problem)

// `distance` is along the ground from the first waypoint.
pub data Mark { kind: Kind, spot: Spot, distance: Int }

// Each mark covers those before it in the same character, so a pad covers a waypoint, and a turn
// that stops the chosen hiker covers both.
pub fn each_mark(app: App, draw: fn(Mark)) {
  survey = app.assessment.survey
  for index, waypoint in app.trail.waypoints {
    kind = Kind.waypoint(waypoint.has_rest_pad, index == app.selected)
    draw(Mark { kind, spot: waypoint.point.spot(), distance: survey.distance_to(index) })
  }

  for pad in survey.pads {
    draw(Mark { kind: :pad, spot: pad.spot, distance: pad.distance })
  }

  for turn in survey.turns {
    trouble = turn_trouble(turn, app.hiker()) else continue
    spot = app.trail.waypoints[turn.waypoint].point.spot()
    draw(Mark { kind: :turn(trouble.problem), spot, distance: turn.distance })
  }
}

pub fn Mark.glyph(self) -> Str {
  match @kind {
    :waypoint(true, _) | :pad => "R"
    :waypoint(false, true) => "◆"
    :waypoint(false, false) => "●"
    :turn(problem) => problem.mark
  }
}
