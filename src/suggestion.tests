import ./samples { at, ground, through }

test "a suggestion replaces one stretch, with pads at its hairpins and benches on the hillside" {
  land = ground(30, 30, (_, row) => 200 * max(20 - row, 0))
  var trail = through([(1, 28), (5, 25), (5, 12), (1, 1)])
  trail.waypoints[1].has_rest_pad = true
  trail.waypoints[2].is_benched = true
  route = [at(5, 25), at(10, 21), at(25, 16), at(5, 12)]
  expect reroute(land, trail, 1, route, 30).waypoints == [
    Waypoint { point: at(1, 28) },
    Waypoint { point: at(5, 25), has_rest_pad: true },
    Waypoint { point: at(10, 21), is_benched: true },
    Waypoint { point: at(25, 16), has_rest_pad: true, is_benched: true },
    Waypoint { point: at(5, 12), is_benched: true },
    Waypoint { point: at(1, 1) },
  ]
}

test "a turn gets a pad from a right angle on, and a leg gets a bench only past the limit" {
  land = ground(30, 30, (_, row) => 30 * row)
  trail = through([(5, 5), (5, 20)])
  (lean, max_tilt) = (each(-1, 0, 1), each(29, 30))
  route = [at(5, 5), at(15, 5), at(15 + lean, 20), at(5, 20)]
  waypoints = reroute(land, trail, 0, route, max_tilt).waypoints
  expect waypoints[1].has_rest_pad == (lean <= 0)
  expect waypoints[0].is_benched == (max_tilt < 30) and not waypoints[1].is_benched
}
