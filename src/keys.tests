import ./rig { Rig, delete, escape, shift_left, shift_tab, up }
import ./samples {
  ana, at, ben, column_row_trail, east_north_trail, ground, hill, in_field, incline,
}

test "arrows move the cursor by a character, and with Shift by one point" {
  var rig = Rig.new(hill())
  rig.press("{shift_left}H")
  expect rig.app.cursor == at(48, 24)
  expect rig.press(up.repeat(30)).contains("E 1048.0 N 2047.0, height 6.0 m")
}

test "a trail is drawn from nothing, a waypoint at a time" {
  var rig = Rig.new(hill())
  expect not rig.press("xrb \tuU").contains("gets through")
  expect rig.press("aLLLaLLa").contains("Stretch 2: 2.0 m, grade up to 0.0%, tilt up to 20.0%")
  expect rig.app.trail == column_row_trail([(50, 24), (53, 24), (55, 24)])
  rig.press("{shift_tab}Ja\tx")
  expect rig.app.trail == column_row_trail([(50, 24), (53, 24), (53, 25)])
}

test "Delete joins two stretches, and the new one is benched only if both were" {
  var trail = east_north_trail([(10, 20), (60, 20), (110, 20), (160, 20), (210, 20)])
  for stretch in [0, 1, 3] { trail.waypoints[stretch].is_benched = true }
  var rig = Rig.new(incline(50), trail)
  rig.press("n{delete}")
  expect rig.app.trail.waypoints[1].point == in_field(110, 20)
  expect rig.app.trail.waypoints[0].is_benched
  rig.press("nn{delete}")
  var joined = east_north_trail([(10, 20), (110, 20), (210, 20)])
  joined.waypoints[0].is_benched = true
  expect rig.app.trail == joined
}

test "the verdicts follow a waypoint as it's dragged, and Escape puts it back" {
  var rig = Rig.new(hill(), column_row_trail([(50, 45), (50, 30)]), [ana, ben])
  expect not rig.press("\t ").contains("turns back")
  expect rig.press("K").contains("turns back after 15.0 m")
  expect rig.app.history.current == column_row_trail([(50, 45), (50, 30)])
  expect not rig.press(escape).contains("turns back") and rig.app.cursor == at(50, 30)
}

test "a whole drag is one step to undo and redo" {
  var rig = Rig.new(hill(), column_row_trail([(50, 45), (50, 30)]), [ana, ben])
  rig.press("\t KKK u")
  expect rig.app.trail == column_row_trail([(50, 45), (50, 30)])
  rig.press("U")
  expect rig.app.trail == column_row_trail([(50, 45), (50, 27)])
}

test "a bench and a rest pad each clear their own obstacle" {
  var rig = Rig.new(
    ground(100, 9, (column, row) => 50 * column + 100 * row),
    column_row_trail([(1, 4), (50, 4), (98, 4)]),
    [ana, ben],
  )
  expect rig.screen().contains("too tilted (10.0%)")
  expect rig.press("b\tb").contains("needs a rest")
  expect not rig.press("r").contains("turns back")
}
