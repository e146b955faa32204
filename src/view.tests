import ./rig { Rig, escape }
import ./samples {
  ana, ben, column_row_trail, dev, field, hill, incline, plane, straight, up_the_hill,
}
import ./trail_csv

test "the selected stretch isn't called benched where it's too steep for that" {
  (rise, ending) = each((700, "0.0%, benched\n"), (701, "0.0%, too steep to bench\n"))
  var rig = Rig.new(plane(rise), column_row_trail([(20, 35), (20, 5)]), [ana, ben])
  expect rig.press("b").contains(ending)
}

test "where a point has no height, the cursor's line and the description each say so" {
  var rig = Rig.new(field((x, _) => if x == 10 { none } else { 0 }), straight)
  expect rig.screen().contains("\nE 468010.0 N 4398020.0, no height. Contours")
  expect rig.app.description().has("Waypoint 1: E 468010.0 N 4398020.0, height unknown")
}

test "the screen says that the line was moved until the first key, and the description still does" {
  land = incline(50)
  loaded =
    trail_csv.parse("easting,northing\n468010.5,4398020.5\n468110.5,4398020.5\n", land, :editing)
  var rig = Rig.showing(App.new(land, [ana, dev], loaded, :meters))

  warning = "Moved to grid points: 2 waypoints, by up to 0.7 m."
  expect rig.screen().contains(warning)
  expect not rig.press("w").contains("Moved") and rig.press("p").contains(warning)
}

test "the description and the help cover the map until Escape" {
  var rig = Rig.new(hill(), up_the_hill, [ana, ben])
  expect rig.press("dp").contains("Ana, from waypoint 2")
  expect rig.press("x\x1b[F").contains("Waypoint 2: E 1050.0")
  expect rig.press(escape).contains("turns back after") and rig.app.trail.waypoints.size == 2
  screen = rig.press("?")
  expect screen.contains("DRAWING") and screen.contains("at X on their strip")
}

test "the help lists the keys for pads" {
  var rig = Rig.new(hill())
  screen = rig.press("?")
  expect screen.contains("r, R  ") and screen.contains("f                 suggest the missing pads")
}
