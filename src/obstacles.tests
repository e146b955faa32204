import ./samples { ana, column_row_trail, ground, model_height, ramp }

const rider = Hiker { ..ana, name: "Rider", max_tilt: 50, max_haul: 100_000 }

fn stop(land: Terrain, trail: Trail, hiker: Hiker) -> (Problem, Int)? {
  first = try first_obstacle(Survey.new(land, trail), hiker)
  (first.trouble.problem, first.distance)
}

fn stop_on_ramp(steps: [Int], hiker: Hiker) -> (Problem, Int)? {
  stop(ramp(steps), column_row_trail([(0, 1), (steps.size, 1)]), hiker)
}

test "one steep meter in a level kilometer stops a hiker" {
  var steps = List.filled(1000, 0)
  steps[700] = 81
  expect stop_on_ramp(steps, rider) == (:steep, 700_000)
  expect stop_on_ramp(steps, Hiker { ..rider, direction: :back }) == (:steep, 299_000)
}

test "a slope that's exactly at the limit suits" {
  expect stop_on_ramp([80, -80], rider) is none
  expect stop(ground(4, 3, (_, row) => 50 * row), column_row_trail([(0, 1), (3, 1)]), rider) is none
}

test "a sliver of a steep facet is an obstacle" {
  land = ground(102, 4, (column, row) => if (column, row) == (1, 2) { 9000 } else { 0 })
  expect stop(land, column_row_trail([(1, 1), (1, 0)]), rider) is none
  expect stop(land, column_row_trail([(0, 1), (101, 0)]), rider) is none
  expect stop(land, column_row_trail([(0, 1), (101, 2)]), rider) == (:steep, 990)
}

test "each direction meets its own obstacle first" {
  land = ground(9, 3, (column, row) => if column < 2 {
    0
  } else if column == 6 {
    300 + 60 * row
  } else {
    300
  })

  trail = column_row_trail([(0, 1), (8, 1)])
  expect stop(land, trail, rider) == (:steep, 1000)
  expect stop(land, trail, Hiker { ..rider, direction: :back }) == (:tilted, 1000)
}

test "a sliver that rounds to no length is still met in its turn" {
  // The first meter is tilted, except for its last third of a millimeter, which is steep.
  land = ground(3001, 4, (column, row) => if (column, row) == (0, 2) { 200 } else { 0 })
  (there, back_again) =
    (column_row_trail([(0, 1), (3000, 2)]), column_row_trail([(3000, 2), (0, 1)]))
  expect stop(land, there, rider) == (:tilted, 0)
  expect stop(land, back_again, rider) == (:steep, 2_999_000)
  expect stop(land, there, Hiker { ..rider, direction: :back }) == (:steep, 2_999_000)
}

test "range runs out a set distance after the last rest, in the direction of travel" {
  steps = [40, 0, 0, 40, 40, 40, 0, 0, 0]
  expect stop_on_ramp(steps, Hiker { ..rider, max_haul: 2500 }) == (:no_rest, 5501)
  expect stop_on_ramp(steps, Hiker { ..rider, max_haul: 2500, direction: :back })
    == (:no_rest, 5500)
  expect stop_on_ramp(steps, Hiker { ..rider, max_haul: 3002 }) is none
}

test "at one place, steepness is named before tilt, and either before a missing rest" {
  trail = column_row_trail([(0, 1), (3, 1)])
  tired = Hiker { ..rider, max_haul: 0, direction: each(:out, :back) }
  expect stop(ground(4, 3, (column, row) => 90 * (column + row)), trail, tired) == (:steep, 0)
  expect stop(ground(4, 3, (_, row) => 90 * row), trail, tired) == (:tilted, 0)
}

test "a bench takes away the tilt, but not the grade" {
  hill = ground(9, 9, (column, _) => 300 * column)
  var across = column_row_trail([(1, 1), (1, 7)]), up = column_row_trail([(1, 1), (7, 1)])
  expect stop(hill, across, rider) == (:tilted, 0)
  across.waypoints[0].is_benched = true
  up.waypoints[0].is_benched = true
  expect stop(hill, across, rider) is none and stop(hill, up, rider) == (:steep, 0)
}

test "a bench's own tilt counts" {
  var trail = column_row_trail([(0, 1), (2, 1)])
  trail.waypoints[0].is_benched = true
  expect stop(ramp([0, 0]), trail, Hiker { ..rider, max_tilt: 19 }) == (:tilted, 0)
}

test "nobody gets through a gap in the data, even on a bench" {
  var trail = column_row_trail([(0, 1), (4, 1)])
  trail.waypoints[0].is_benched = each(false, true)
  holed = ground(5, 3, (column, _) => if column == 2 { none } else { 0 })
  expect stop(holed, trail, rider) == (:unmapped, 1000)
}

type Step = level | gentle | steep

// Rolls along a meter at a time. Two level meters in a row are a rest.
fn meters_until_stopped(steps: [Step], range: Int) -> Int? {
  var since_rest = 0
  for meter, step in steps {
    is_rest = step is :level and (steps.get(meter - 1) == :level or steps.get(meter + 1) == :level)
    since_rest = if is_rest { 0 } else { since_rest + 1 }
    if step is :steep or since_rest > range { return meter }
  }

  none
}

test "the first obstacle is where a hiker rolling along would stop" (
  steps: List<Step>,
  range: u8,
  direction: Direction,
) {
  if steps.is_empty() { return }
  rises = steps.map(step => match step {
    :level => 10
    :gentle => -40
    :steep => 90
  })

  hiker = Hiker { ..rider, max_haul: 1000 * (Int(range) % 6) + 100, direction }
  found = stop_on_ramp(rises, hiker).map(((_, distance)) => (distance + 10) / 1000)
  in_order = if direction is :out { steps } else { steps.reversed() }
  expect found == meters_until_stopped(in_order, range % 6)
}

type Coordinate = Int where 0 <= it <= 5

test "a stretch is as long as a wheel would measure it" (
  heights: [u8; 36],
  from: (Coordinate, Coordinate),
  to: (Coordinate, Coordinate),
) {
  // Along the rim there are no heights to measure by.
  if (from.0 == to.0 and from.0 is 0 | 5) or (from.1 == to.1 and from.1 is 0 | 5) { return }
  land = ground(6, 6, (column, row) => 10 * Int(heights[row * 6 + column]))

  // No line on this grid meets an edge between two of these steps.
  steps = 2520
  (east, south) = (F64(to.0 - from.0) / F64(steps), F64(to.1 - from.1) / F64(steps))
  profile = List.filled_by(steps + 1, step => {
    10.0 * model_height(heights, F64(from.0) + east * F64(step), F64(from.1) + south * F64(step))
  })

  var rolled = 0.0
  for step in 0..steps {
    rolled += (1000.0 * east.hypot(south)).hypot(profile[step + 1] - profile[step])
  }

  expect (F64(Survey.new(land, column_row_trail([from, to])).length) - rolled).abs() <= 0.501
}

test "the slopes that stop a hiker are those that a level would show" (
  heights: [u8; 36],
  from: (Coordinate, Coordinate),
  to: (Coordinate, Coordinate),
) {
  if from == to { return }
  land = ground(6, 6, (column, row) => Int(heights[row * 6 + column]))
  trail = column_row_trail([from, to])
  is_on_rim = (from.0 == to.0 and from.0 is 0 | 5) or (from.1 == to.1 and from.1 is 0 | 5)
  if is_on_rim {
    expect stop(land, trail, rider) == (:unmapped, 0)
    return
  }

  (east, south) = (F64(to.0 - from.0), F64(to.1 - from.1))
  (dx, dy) = (east / east.hypot(south) * 1e-5, south / east.hypot(south) * 1e-5)
  var grade = 0.0, tilt = 0.0
  for step in 0..1009 {
    fraction = (F64(step) + 0.37) / 1009.0
    (x, y) = (F64(from.0) + east * fraction, F64(from.1) + south * fraction)
    here = model_height(heights, x, y)
    grade = max(grade, (model_height(heights, x + dx, y + dy) - here).abs() * 1e5)
    for side in [-1.0, 1.0] {
      tilt = max(tilt, (model_height(heights, x + side * dy, y - side * dx) - here).abs() * 1e5)
    }
  }

  max_grade = (grade - 1e-5).ceil().to_int_clamped(0, 1000)
  max_tilt = (tilt - 1e-5).ceil().to_int_clamped(0, 1000)
  just_able = Hiker { ..rider, max_grade, max_tilt }
  expect stop(land, trail, just_able) is none
  if max_grade > 0 {
    expect stop(land, trail, Hiker { ..just_able, max_grade: max_grade - 1 }) is some((:steep, _))
  }

  if max_tilt > 0 {
    expect stop(land, trail, Hiker { ..just_able, max_tilt: max_tilt - 1 }) is some((:tilted, _))
  }
}
