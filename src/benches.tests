// Ground that's too steep to bench, as a hiker reads of it.
import ./samples { ana, at, benched, described, east_north_trail, field, ground, incline }
import ./trail { Trail, Waypoint }

const northward = benched(east_north_trail([(20, 5), (20, 35)]))

test "a bench holds on a tilt of 70%" {
  text = described(incline(700), northward, [ana])
  expect text.contains("Gets through.") and text.contains("Level rests: 0.0 to 30.0 m\n")
  expect not text.contains("TOO STEEP TO BENCH")
}

test "a bench across anything steeper is neither level nor a rest" {
  (rise, tilt) = each((701, "70.1%"), (3000, "300.0%"))
  text = described(incline(rise), northward, [ana])
  expect text.contains("Turns back after 0.0 m: too tilted ({tilt}).")
  expect not text.contains("Level rests")
  expect text.contains("\n    TOO STEEP TO BENCH: 0.0 to 30.0 m\n")
}

test "only the parts that are too steep lose their bench" {
  // Each of these points makes a cliff of one triangle beside the trail.
  crags = [(21, 15), (21, 25)]
  land = field((x, y) => if crags.has((x, y)) { 3000 } else { 0 })
  text = described(land, northward, [ana])
  expect text.contains("Turns back after 9.0 m: too tilted (300.0%).")
  expect text.contains("Level rests: 0.0 to 9.0 m, 10.0 to 19.0 m, 20.0 to 30.0 m\n")
  expect text.contains("TOO STEEP TO BENCH: 9.0 to 10.0 m, 19.0 to 20.0 m\n")
  expect not described(land, east_north_trail([(20, 5), (20, 35)]), [ana])
    .contains("TOO STEEP TO BENCH")
}

test "a bench hides no sliver of a cliff, even one that rounds to no length" {
  // The trail tilts just over 70% only for the last third of a millimeter in its first cell.
  land = ground(3001, 4, (column, row) => match (column, row) {
    (0, 1) => 51
    (0, 2) => 750
    (_, 2) => 700
    else => 0
  })

  trail = Trail {
    waypoints: [Waypoint { point: at(0, 1), is_benched: true }, Waypoint { point: at(3000, 2) }],
  }

  text = described(land, trail, [ana])
  expect text.contains("Turns back after 1.0 m: too tilted (70.1%).")
  expect text.contains("TOO STEEP TO BENCH: at 1.0 m\n")
}
