import ./samples { at, ground, through }

test "a suggestion replaces one stretch, with pads at its hairpins and benches on the hillside" {
  land = ground(30, 30, (_, row) => 200 * max(20 - row, 0))
  var trail = through([(1, 28), (5, 25), (5, 12), (1, 1)])
  trail.waypoints[1].has_rest_pad = true
  trail.waypoints[2].is_benched = true
  route = [at(5, 25), at(10, 21), at(25, 16), at(5, 12)]
  expect reroute(land, trail, 1, route, 30).waypoints == [
    Waypoint { point: at(1, 28) },
    Waypoint { point: at(5, 25), has_rest_pad: true },
    Waypoint { point: at(10, 21), is_benched: true },
    Waypoint { point: at(25, 16), has_rest_pad: true, is_benched: true },
    Waypoint { point: at(5, 12), is_benched: true },
    Waypoint { point: at(1, 1) },
  ]
}
