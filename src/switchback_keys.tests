// Asking for switchbacks on the screen, with s, z, [ and ].
import ./hiker { Hiker }
import ./rig { Rig, escape }
import ./samples {
  ana, ben, benched, cam, column_row_trail, east_north_trail, fenced, field, ground, hill, incline,
  plane, straight,
}
import ./turns { is_sharp }

test "switchbacks are suggested for the steep stretch, and change the trail only if accepted" {
  stops = [(20, 45), (50, 35), (50, 10)]
  var rig = Rig.new(fenced(hill(), (column, _) => column < 62), column_row_trail(stops), [ana, ben])
  screen = rig.search("s")
  expect screen.contains("Suggested:") and not screen.contains("turns back")
  expect screen.contains("All on permitted land")
  suggested = rig.app.trail
  expect rig.app.history.current == column_row_trail(stops)
  expect rig.press(escape).contains("turns back") and rig.app.trail == column_row_trail(stops)

  rig.search("s")
  expect rig.press("\rs").contains("No stretch is steeper than 8.0%.")
  expect rig.app.history.current == suggested
  expect not rig.press("u").contains("No stretch") and rig.app.trail == column_row_trail(stops)
}

test "the screen says why there are no switchbacks to suggest" {
  var fenced_in = Rig.new(
    fenced(hill(), (_, row) => row != 20),
    column_row_trail([(50, 45), (50, 35), (50, 10)]),
    [ana, ben],
  )
  expect fenced_in.search("z").contains("already within 8.0%")
  expect fenced_in.search("s").contains("Found no way within 8.0%")
  var empty = Rig.new(hill())
  expect empty.search(each("s", "z", "aaz")).contains("needs two different waypoints")
}

test "a search can be stopped" {
  var rig = Rig.new(hill(), column_row_trail([(50, 35), (50, 10)]), [ana, ben])
  expect rig.press("z").contains("Searching") and not rig.press(escape).contains("Searching")
  expect rig.app.trail == column_row_trail([(50, 35), (50, 10)])
}

test "the grade of the switchbacks can be chosen" {
  var rig = Rig.new(hill(), column_row_trail([(50, 35), (50, 10)]), [ana, ben])
  expect rig.search("[[[[[[[]z").contains("within 5.0%")
  expect rig.app.assessment.survey.stretches.all(
    each => each.worst_slopes() is some(worst) and worst.grade <= 50
  )
}

test "the grade of the switchbacks stops at 0% and at 100%" {
  var rig = Rig.new(incline(50), straight)
  expect rig.press("[".repeat(17)).contains("Zigzag [0.0%]")
  expect rig.press("]").contains("Zigzag [0.5%]")
  var steepest = Rig.new(incline(50), straight, [Hiker { ..ana, max_grade: 1500 }])
  expect steepest.screen().contains("Zigzag [100.0%]")
  expect steepest.press("]").contains("Zigzag [100.0%]")
  expect steepest.press("[").contains("Zigzag [99.5%]")
}

test "a suggestion is benched for the strictest hiker, wherever they're listed" {
  var rig = Rig.new(
    hill(),
    column_row_trail([(50, 28), (50, 10)]),
    if each(false, true) { [ana, ben] } else { [ben, ana] },
  )
  expect rig.search("z").contains("Suggested")
  expect rig.app.trail.waypoints[..rig.app.trail.stretch_count()].all(each => each.is_benched)
}

test "a suggestion's verdicts show a turn that it leaves without a pad" {
  // The trail comes south to the second waypoint, so any way up from there turns sharply.
  var rig = Rig.new(hill(), column_row_trail([(50, 20), (50, 28), (50, 10)]), [
    Hiker { ..ana, max_grade: 200 },
  ])
  screen = rig.search("\t[[[[[[[[[[z")
  expect screen.contains("Suggested") and screen.contains("turn needs a pad (20.0%)")
}

test "a bend of under 90° gets a pad where it would face Ana straight up an 11% hillside" {
  var rig = Rig.new(field((_, y) => 2_400_000 + 110 * y), east_north_trail([(120, 20), (120, 120)]))
  rig.search("s")
  rig.press("\r")
  waypoints = rig.app.history.current.waypoints
  expect waypoints.size > 2
  for index in 1..waypoints.size - 1 {
    columns = waypoints[index - 1..index + 2].map(each => each.point.column)
    is_reversal = (columns[1] - columns[0]) * (columns[2] - columns[1]) < 0
    expect waypoints[index].has_rest_pad == is_reversal
  }

  expect rig.press("f\r").count("gets through") == 2
}

test "a bend of under 90° up an 11% hillside isn't judged if we drew it ourselves" {
  trail = benched(east_north_trail([(10, 10), (50, 51), (10, 92)]))
  var rig =
    Rig.new(field((_, y) => 2_400_000 + 110 * y), trail, [Hiker { ..ana, max_haul: 600_000 }])
  expect rig.screen().contains("gets through")
}

test "a gentle bend gets no pad where no ground is over the grade" {
  land = fenced(field((_, y) => 2_400_000 + 50 * y), (x, row) => {
    not (110 <= x <= 130 and 60 <= 240 - row <= 80)
  })

  var rig = Rig.new(land, east_north_trail([(120, 20), (120, 120)]))
  expect rig.search("z").contains("Suggested")
  waypoints = rig.app.trail.waypoints
  for index in 1..waypoints.size - 1 {
    points = waypoints[index - 1..index + 2].map(each => each.point)
    expect waypoints[index].has_rest_pad == is_sharp(points[0], points[1], points[2])
  }
}

test "switchbacks climb a hillside of 70%, but none that's too steep to bench" {
  var steep = Rig.new(field((x, _) => 700 * x), east_north_trail([(20, 5), (24, 35)]), [ana])
  screen = steep.search("s")
  expect screen.contains("Suggested") and screen.contains("gets through")
  var steeper = Rig.new(field((x, _) => 800 * x), east_north_trail([(20, 5), (24, 35)]), [ana])
  expect steeper.search("s").contains("Found no way")
  var short = Rig.new(plane(800), column_row_trail([(20, 35), (22, 35)]), [ana])
  expect short.search("z").contains("Found no way")
}

test "switchbacks climb a plain bank of up to 70% between level ground, and none that's steeper" {
  (step, has_way) = each((500, true), (700, true), (710, false))
  faces_north = each(false, true)
  land = ground(101, 101, (x, row) => {
    2_400_000 + if (if faces_north { 100 - row } else { x }) > 20 { step } else { 0 }
  })

  ends: List<(Int, Int)> = if faces_north { [(30, 85), (30, 65)] } else { [(15, 70), (35, 70)] }
  var rig = Rig.new(land, column_row_trail(if each(false, true) { ends.reversed() } else { ends }))
  screen = rig.search("s")
  expect screen.contains(if has_way { "Suggested" } else { "Found no way within 8.0%" })
  if has_way {
    expect rig.press("\rs").contains("No stretch is steeper than 8.0%")
  }
}

test "switchbacks go around a step that's too steep to bench" {
  land =
    field((x, y) => 200 * x + (if y <= 60 { 600 * (x - 20) } else { 60 * (x - 20) }).clamp(0, 600))
  var rig = Rig.new(land, east_north_trail([(15, 10), (35, 10)]), [cam])
  screen = rig.search("s")
  expect screen.contains("Suggested") and screen.contains("gets through")
  expect rig.app.trail.waypoints.any(waypoint => waypoint.point.row < 240 - 60)
  expect not rig.app.description().any(line => line.contains("TOO STEEP"))
}
