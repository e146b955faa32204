// Rest pads, from the ground to the words that a hiker reads.
import ./hiker { Hiker }
import ./samples {
  ana, described, east_north_trail, field, incline, level_but_beyond_spur, spur, with_pad_at,
}
import ./trail { Trail }

test "a pad serves a turn only if no triangle that touches it is over 70%" {
  text = described(level_but_beyond_spur(490), with_pad_at(spur, 1))
  expect text.count("Gets through.") == 2 and not text.contains("TOO STEEP")

  steeper = described(level_but_beyond_spur(500), with_pad_at(spur, 1))
  expect steeper.count("Turns back after 20.0 m: turn needs a pad (70.8%).") == 2
  expect steeper.contains(
    "N 4398020.0, height 0.0 m\n  Build a level rest pad here.\n  TOO STEEP FOR A PAD (70.8%)\n"
  )
}

test "a pad is a rest on 70%, and not on anything steeper" {
  climber = Hiker { ..ana, max_grade: 800, direction: each(:out, :back) }
  trail = with_pad_at(east_north_trail([(10, 20), (50, 20), (90, 20)]), 1)
  expect described(field((x, _) => 700 * x), trail, [climber]).contains("Gets through.")
  text = described(field((x, _) => 701 * x), trail, [climber])
  expect text.contains("after 60.0 m: needs a rest.") and text.contains("FOR A PAD (70.1%)")
}

test "a gap in the data doesn't hide a cliff beside a pad" {
  land = field((x, y) => match (x, y) {
    (31, 20) => 500
    (30, 19) => none
    else => 0
  })

  text = described(land, with_pad_at(spur, 1))
  expect text.count("Turns back after 20.0 m: no height data.") == 2
  expect text.contains("TOO STEEP FOR A PAD (70.8%)")
}

fn with_pads_along(stops: [(Int, Int)], offsets: [Size]) -> Trail {
  var trail = east_north_trail(stops)
  trail.waypoints[0].pads_along = offsets
  trail
}

test "a pad along a stretch is a rest in both directions, and is listed under it" {
  text = described(incline(50), with_pads_along([(10, 20), (210, 20)], [59_074, 130_000]))
  expect text.contains(" m in 1 stretch.")
  expect text.contains("after 119.1 m: needs a rest.") and text.count("Gets through.") == 1
  expect text.contains("""
        Build a level rest pad at 59.1 m: E 468069.0 N 4398020.0
        Build a level rest pad at 130.0 m: E 468139.8 N 4398020.0
        Suits: Dev
    """)
}

test "a pad along a stretch serves no turn, however near it is" {
  text = described(incline(50), with_pads_along([(10, 20), (30, 20), (10, 21)], [20_024]))
  expect text.contains("Turns back after 20.0 m: turn needs a pad (5.0%).")
}

test "a pad along a stretch is judged by every triangle that touches it, crossed or not" {
  // The crag's triangles touch the trail only at (30, 30), which is 28.284 m along it.
  land = field((x, y) => 40 * (x + y) + if (x, y) == (31, 31) { 900 } else { 0 })
  (offset, holds) = each((28_283, true), (28_284, false), (28_285, true))
  tired = Hiker { ..ana, max_tilt: 60, max_haul: 30_000, direction: each(:out, :back) }
  text = described(land, with_pads_along([(10, 50), (50, 10)], [offset]), [tired])
  expect text.contains(if holds { "Gets through." } else { "after 30.0 m: needs a rest." })
  expect text.contains("N 4398030.0\n    TOO STEEP FOR A PAD (") == not holds
}
