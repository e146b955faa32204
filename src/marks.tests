import ./rig { Rig }
import ./samples { ana, ben, column_row_trail, ground, plane }

test "a turn that needs a pad is marked until it has one, and undo brings the mark back" {
  var rig = Rig.new(plane(350), column_row_trail([(10, 30), (14, 10), (16, 20)]), [ana])
  screen = rig.press("b\tb")
  expect screen.contains("turns back after 20.4 m") and screen.contains("turn needs a pad (35.0%)")
  expect screen.contains("@ turn needs pad  ? no data")
  expect screen.contains("^ steep  / tilted  ~ no rest")
  expect rig.map().count("@") == 1 and rig.waypoint_row().count("@") == 1
  expect rig.press("r").contains("gets through")
  expect not rig.map().contains("@") and not rig.waypoint_row().contains("@")
  expect rig.press("u").contains("turn needs a pad (35.0%)") and rig.map().contains("@")
  expect rig.press("?").contains("@ a turn of 90° or more needs a pad")
}

test "turns are marked for the chosen hiker, past their first obstacle too" {
  var rig =
    Rig.new(plane(80), column_row_trail([(10, 10), (30, 10), (10, 12), (30, 30)]), [ana, ben])
  expect rig.map().count("@") == 2 and rig.waypoint_row().count("@") == 2
  expect rig.strip("Ana").count("@") == 1 and not rig.strip("Ben").contains("@")
  rig.press("w")
  expect not rig.map().contains("@") and not rig.waypoint_row().contains("@")
}

test "a turn's mark isn't hidden by a pad that shares its character" {
  (beyond, mark) = each((some(100), "@"), (none, "?"))
  land = ground(900, 9, (column, row) => if (column, row) == (801, 4) { beyond } else { 0 })
  var rig = Rig.new(land, column_row_trail([(1, 4), (800, 4), (799, 4), (1, 5)]), [ana, ben])
  rig.press("\t\tr")
  expect rig.map().count(mark) == 1 and rig.waypoint_row().count(mark) == 1
}

test "a pad's mark covers a waypoint that shares its character" {
  var trail = column_row_trail([(1, 4), (800, 4), (898, 4)])
  trail.waypoints[0].pads_along = [798_999]
  var rig = Rig.new(ground(900, 9, (_, _) => 0), trail)
  for drawn in [rig.map(), rig.waypoint_row()] {
    expect drawn.count("R") == 1 and drawn.count("◆") == 1 and drawn.count("●") == 1
  }
}
