import ./samples { ana, at, column_row_trail, fenced, ground, ramp }

// These trails are a few meters long, and so is Ida's range.
const ida = Hiker { ..ana, name: "Ida", max_haul: 3000 }
const eli = Hiker { ..ana, name: "Eli", max_grade: 150, max_tilt: 50, direction: :back }
const cy = Hiker { ..ida, name: "Cy", direction: :back }

test "the description gives each hiker's first obstacle, and then each stretch" {
  land = fenced(ramp([0, 0, 90, 120, 0, -40, -40, -40]), (column, _) => column < 8)
  var trail = column_row_trail([(0, 1), (5, 1), (8, 1)])
  trail.waypoints[1].is_benched = true
  trail.waypoints[2].has_rest_pad = true
  expect describe(land, trail, [ida, eli, cy], :meters).join("\n") == """
    TRAIL DESCRIPTION
    8.0 m in 2 stretches. 1 stretch leaves permitted land.
    Pads: 1. Bench: 3.0 m.
    Marks are distances along the ground from waypoint 1. Bearings are from grid north.
    The grid has a height every 1.0 m. Look for smaller steps and ruts on foot.

    HIKERS
    Ida, from waypoint 1 (grade 8.0%, tilt 3.0%, a rest every 3.0 m)
      Turns back after 2.0 m: too steep (9.0%).
      That's at the 2.0 m mark, E 1002.0 N 2001.0.
    Eli, from waypoint 3 (grade 15.0%, tilt 5.0%, a rest every 60.0 m)
      Gets through.
    Cy, from waypoint 3 (grade 8.0%, tilt 3.0%, a rest every 3.0 m)
      Turns back after 3.0 m: needs a rest.
      That's at the 5.0 m mark, E 1005.0 N 2001.0.

    STRETCH BY STRETCH
    Waypoint 1: E 1000.0 N 2001.0, height 0.0 m
      Stretch 1, 0.0 to 5.0 m: go 5.0 m on bearing 090°
        Climbs 0.2 m overall, an average of 4.2%
        Steepest grade: 12.0%, 3.0 to 4.0 m
        Worst tilt of the ground: 0.0%, 0.0 to 5.0 m
        Level rests: 0.0 to 2.0 m
        Suits: Eli
        Ida: too steep (up to 12.0%), 2.0 to 4.0 m
        Ida: needs a rest, at 5.0 m
        Cy: too steep (up to 12.0%), 2.0 to 4.0 m
        Cy: needs a rest, 2.0 to 5.0 m

    Waypoint 2: E 1005.0 N 2001.0, height 0.2 m
      Stretch 2, 5.0 to 8.0 m: go 3.0 m on bearing 090°
        Drops 0.1 m overall, an average of 4.0%
        Steepest grade: 4.0%, 5.0 to 8.0 m
        Worst tilt of the ground: 0.0%, 5.0 to 8.0 m
        Cut a bench, so that the tread tilts 2.0%.
        OFF PERMITTED LAND: 7.0 to 8.0 m
        Suits: Eli
        Ida: needs a rest, 5.0 to 8.0 m
        Cy: needs a rest, at 5.0 m

    Waypoint 3: E 1008.0 N 2001.0, height 0.1 m
      Build a level rest pad here.
    """
}

test "the printed reason, mark and place are the obstacle's, wherever the waypoints are" {
  // Column 4 spoils the ground from 3 m to 5 m along row 1.
  (beside, middle, reason) = each(
    (some(90), some(90), "too steep (9.0%)"),
    (some(40), some(0), "too tilted (4.0%)"),
    (none, none, "no height data"),
  )
  land =
    ground(10, 3, (column, row) => if column != 4 { 0 } else if row != 1 { beside } else { middle })
  stop = (each(0..10), 1)
  trail = column_row_trail([(0, 1), stop, stop, (9, 1)])
  hiker = Hiker { ..ida, direction: each(:out, :back) }
  (distance, mark) = if hiker.direction is :out { (3, 3) } else { (4, 5) }
  expect describe(land, trail, [hiker], :meters)[8..10] == [
    "  Turns back after {distance}.0 m: {reason}.",
    "  That's at the {mark}.0 m mark, E 100{mark}.0 N 2001.0.",
  ]
}

test "the description says what isn't known" {
  holed = ground(5, 3, (column, _) => if column > 1 { none } else { 0 })
  text =
    describe(holed, column_row_trail([(0, 1), (3, 1), (3, 1), (4, 1)]), [ida], :feet).join("\n")
  expect text.contains("No land map, so permission isn't checked.")
  expect text.contains("Turns back after 3.3 ft: no height data.")
  expect text.contains("height unknown") and not text.contains("Suits: Ida")
}

test "nobody is said to get through a trail that isn't there" {
  expect describe(ramp([0, 0]), column_row_trail([(1, 1), (1, 1)]), [ida], :meters)
    == ["There's no trail yet. It needs two different waypoints."]
}

test "bearings go clockwise from north" {
  ends = [at(5, 0), at(9, 1), at(5, 9), at(0, 5), at(4, 0)]
  expect ends.map(to => bearing(Line { from: at(5, 5), to }))
    == ["000°", "045°", "180°", "270°", "349°"]
}

test "the totals have all that's planned, whether or not it holds" {
  var trail = column_row_trail([(1, 1), (1, 4), (1, 8), (1, 9)])
  for index in [0, 2, 3] { trail.waypoints[index].is_benched = true }
  trail.waypoints[1].has_rest_pad = true
  trail.waypoints[1].pads_along = [1000, 2000]
  rise = each(0, 900)
  land = ground(3, 10, (column, _) => rise * column)
  expect describe(land, trail, [ida], :meters)[2] == "Pads: 3. Bench: 4.0 m."
  expect describe(land, trail, [ida], :feet)[2] == "Pads: 3. Bench: 13.1 ft."
}
