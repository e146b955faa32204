import ./samples { at, column_row_trail }

fn Trail.benches(self) -> List<Bool> {
  @waypoints[..@stretch_count()].map(waypoint => waypoint.is_benched)
}

test "splitting a benched stretch keeps its bench, but extending or joining doesn't spread it" {
  var trail = column_row_trail([(1, 1), (5, 1)])
  trail.waypoints[0].is_benched = true
  trail.insert(1, at(3, 2))
  trail.insert(3, at(7, 1))
  expect trail.benches() == [true, true, false]
  trail.remove(2)
  expect trail.benches() == [true, false]
}
