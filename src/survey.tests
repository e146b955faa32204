import ./samples { column_row_trail, fenced, ground, ramp }

fn Survey.grades(self) -> List<Slope?> {
  @stretches.flat_map(stretch => stretch.pieces.map(piece => piece.ground?.grade))
}

fn spans(ends: [(Int, Int)]) -> List<Span> { ends.map(((start, end)) => Span { start, end }) }

test "each cell of a stretch keeps its own grade" {
  survey = Survey.new(ramp([0, 10, 300, -20]), column_row_trail([(0, 1), (4, 1)]))
  expect survey.grades() == [0, 10, 300, 20]
}

test "distance is measured along the ground, as a wheel would" {
  expect Survey.new(ramp([750, 750]), column_row_trail([(0, 1), (2, 1), (1, 1)])).length == 3750
}

test "many small pieces don't drift, and the longest stretch can be measured" {
  long = column_row_trail([(0, 1), (32_767, 1)])
  gentle = ground(32_768, 3, (column, _) => 25 * column)
  expect Survey.new(gentle, long).length == 32_777_238  // 32,767 times 1000.31245 mm
  cliffs = ground(32_768, 3, (column, _) => if column % 2 == 0 { -500_000 } else { 9_000_000 })
  expect Survey.new(cliffs, long).length == 311_286_501_725  // 32,767 times 9,500,000.05263 mm
}

test "a trail with no length has nothing to measure" {
  stops: List<(Int, Int)> = [(1, 1), (1, 1)]
  survey = Survey.new(ramp([50, 50]), column_row_trail(stops[..each(0..3)]))
  expect survey.length == 0 and survey.grades().is_empty() and survey.hauls.is_empty()
}

test "level ground is a rest only if there's enough of it, even across a waypoint" {
  survey = Survey.new(ramp([40, 0, 40, 30, 0, 31]), column_row_trail([(0, 1), (4, 1), (6, 1)]))
  expect survey.rests == spans([(3002, 5002)])
  expect survey.hauls == spans([(0, 3002), (5002, 6002)])
}

test "a level line across a hillside is no rest until it's benched" {
  hillside = ground(9, 3, (_, row) => 100 * row)
  var trail = column_row_trail([(0, 1), (8, 1)])
  expect Survey.new(hillside, trail).hauls == spans([(0, 8000)])
  trail.waypoints[0].is_benched = true
  expect Survey.new(hillside, trail).hauls.is_empty()
}

test "a pad ends a haul, and one inside a rest doesn't shorten that" {
  var trail = column_row_trail([(0, 1), (1, 1), (3, 1), (5, 1)])
  trail.waypoints[1].has_rest_pad = true
  trail.waypoints[2].has_rest_pad = true
  expect Survey.new(ramp([225, 225, 0, 0, 225]), trail).hauls
    == spans([(0, 1025), (1025, 2050), (4050, 5075)])
}

test "ground with no heights has no slopes, and is no rest" {
  holed = ground(5, 3, (column, _) => if column == 2 { none } else { 0 })
  survey = Survey.new(holed, column_row_trail([(0, 1), (4, 1)]))
  expect survey.grades() == [0, none, none, 0] and survey.rests.is_empty()
}

test "a line along the north or west rim is measured level, and along the others on the ground" {
  land = ground(3, 3, (column, row) => 750 * (column + row))
  (north, west) = (column_row_trail([(0, 0), (2, 0)]), column_row_trail([(0, 0), (0, 2)]))
  (south, east) = (column_row_trail([(0, 2), (2, 2)]), column_row_trail([(2, 0), (2, 2)]))
  expect Survey.new(land, each(north, west)).length == 2000
  expect Survey.new(land, each(south, east)).length == 2500
}

test "a piece is permitted only if the ground on both sides is" {
  closed = each((2, 0), (1, 2))
  land = fenced(ramp([0, 0, 0]), (column, row) => (column, row) != closed)
  pieces = Survey.new(land, column_row_trail([(0, 1), (3, 1)])).stretches[0].pieces
  expect pieces.map(piece => piece.is_permitted) == [true, false, true]
}
