import ./samples { at, column_row_trail, ground, run_to_end }
import ./slope { steepest_around }
import ./turns { is_sharp }
import ./zigzag { Search }

test "a suggestion replaces one stretch, with pads at its hairpins and benches on the hillside" {
  land = ground(30, 30, (_, row) => 200 * max(20 - row, 0))
  var trail = column_row_trail([(1, 28), (5, 25), (5, 12), (1, 1)])
  trail.waypoints[1].has_rest_pad = true
  trail.waypoints[2].is_benched = true
  route = [at(5, 25), at(10, 21), at(25, 16), at(5, 12)]
  expect reroute(land, trail, 1, route, 80, 30).waypoints == [
    Waypoint { point: at(1, 28) },
    Waypoint { point: at(5, 25), has_rest_pad: true },
    Waypoint { point: at(10, 21), is_benched: true },
    Waypoint { point: at(25, 16), has_rest_pad: true, is_benched: true },
    Waypoint { point: at(5, 12), is_benched: true },
    Waypoint { point: at(1, 1) },
  ]
}

test "a turn gets a pad from a right angle on, and a leg gets a bench only past the limit" {
  land = ground(30, 30, (_, row) => 30 * row)
  trail = column_row_trail([(5, 5), (5, 20)])
  (lean, max_tilt) = (each(-1, 0, 1), each(29, 30))
  route = [at(5, 5), at(15, 5), at(15 + lean, 20), at(5, 20)]
  waypoints = reroute(land, trail, 0, route, 80, max_tilt).waypoints
  expect waypoints[1].has_rest_pad == (lean <= 0)
  expect waypoints[0].is_benched == (max_tilt < 30) and not waypoints[1].is_benched
}

fn suggestion_for(land: Terrain, trail: Trail, grade: Grade) -> Trail? {
  var search = Search.new(land, try trail.line(0), grade)
  reroute(land, trail, 0, try run_to_end(edit search, land), grade, 30)
}

fn heading(from: Point, to: Point) -> F64 {
  F64(to.row - from.row).atan2(F64(to.column - from.column))
}

fn angle_between(a: F64, b: F64) -> F64 { (a - b).sin().atan2((a - b).cos()).abs() }

// Whether a compass would show straight up or down a triangle that's over the grade, at some time
// between one leg and the next.
fn faces_steep_ground(land: Terrain, points: [Point], grade: Grade) -> Bool {
  (first, last) = (heading(points[0], points[1]), heading(points[1], points[2]))
  points[1].facets().any(facet => {
    rise = land.gradient(facet) else return false
    rise.east * rise.east + rise.south * rise.south > grade * grade and [1, -1].any(sign => {
      fall = F64(sign * rise.south).atan2(F64(sign * rise.east))
      angle_between(first, fall) + angle_between(fall, last) < angle_between(first, last) + 1e-9
    })
  })
}

type Inland = Int where 2 <= it <= 17

test "on a hillside with lumps and crags, a bend has a pad that holds just where one is needed" (
  rise: (i8, i8),
  lumps: [(Inland, Inland, i8); 12],
  crags: [(Inland, Inland); 12],
  ends: [(Inland, Inland); 2],
  extra: u8,
) {
  land = ground(20, 20, (column, row) => {
    Int(rise.0) * column
      + Int(rise.1) * row
      + lumps.sum(((x, y, height)) => if (x, y) == (column, row) { Int(height) } else { 0 })
      + if crags.any(((x, y)) => x == column and y == row) { 900 } else { 0 }
  })

  grade = 40 + Int(extra) % 60
  trail = suggestion_for(land, column_row_trail(ends.map(((x, y)) => (Int(x), Int(y)))), grade)
    else return
  for index in 1..trail.waypoints.size - 1 {
    points = trail.waypoints[index - 1..index + 2].map(each => each.point)
    is_needed = is_sharp(points[0], points[1], points[2]) or faces_steep_ground(land, points, grade)
    expect trail.waypoints[index].has_rest_pad == is_needed
    if is_needed { expect (steepest_around(land, points[1]) else 0) <= 700 }
  }
}

test "a gentle bend gets a pad only past the grade, even if just one leg faces a triangle" {
  // One of the triangles at (10, 10) rises 6% to the east, and another 6% to the north.
  land = ground(30, 30, (column, row) => if column > 10 and row < 10 { 60 } else { 0 })
  (grade, last_row) = (each(59, 60), each(9, 10, 11))
  route = if each(false, true) {
    [at(2, 12), at(10, 10), at(20, last_row)]
  } else {
    [at(20, last_row), at(10, 10), at(2, 12)]
  }

  trail = Trail { waypoints: [Waypoint { point: route[0] }, Waypoint { point: route[2] }] }
  expect reroute(land, trail, 0, route, grade, 30).waypoints[1].has_rest_pad
    == (grade < 60 and last_row >= 10)
}
