import ./samples { at, column_row_trail, fenced, ground, run_to_end }
import ./slope { steepest_around }
import ./survey { Survey }
import ./turns { is_sharp }

fn find_route(
  land: Terrain,
  from: Point,
  to: Point,
  grade: Grade,
  beside: (Point?, Point?) = (none, none),
) -> List<Point>? {
  var search = Search.new(land, Line { from, to }, grade, beside)
  run_to_end(edit search, land)
}

fn survey_of(land: Terrain, points: [Point]) -> Survey {
  Survey.new(land, column_row_trail(points.map(point => (Int(point.column), Int(point.row)))))
}

fn is_buildable(land: Terrain, points: [Point], grade: Grade) -> Bool {
  survey_of(land, points).stretches.all(stretch => stretch.pieces.all(piece => {
    piece.is_permitted
      and piece.ground is some(slopes)
      and slopes.grade <= grade
      and slopes.tilt <= 700
  }))
}

// It rises to the north at 25%.
fn hillside() -> Terrain { ground(60, 30, (_, row) => -250 * row) }

test "a hillside is climbed in a few long legs" {
  points = find_route(hillside(), at(30, 27), at(30, 2), 80) else panic("there's a route")
  expect is_buildable(hillside(), points, 80)
  expect points.size <= 6

  // It climbs 6.25 m, which takes 78 m at 8%.
  expect 78_000 <= survey_of(hillside(), points).length <= 90_000
}

test "a narrow easement takes more turns" {
  strip = fenced(hillside(), (column, _) => 24 <= column <= 36)
  points = find_route(strip, at(30, 27), at(30, 2), 80) else panic("there's a route")
  expect is_buildable(strip, points, 80) and points.size >= 8
  expect points.all(point => 24 <= point.column <= 36)
}

test "a line that's already clear is left straight" {
  expect find_route(hillside(), at(2, 9), at(55, 3), 80) == [at(2, 9), at(55, 3)]
}

type Barrier = fence | gap | ledge

test "the search jumps no thin fence, gap in the data or ledge, but finds the way through" {
  gate = each(false, true)
  barrier = each(Barrier.all)
  blocked = ground(20, 20, (column, row) => {
    in_gate = gate and column >= 15
    if barrier is :gap and row == 10 and not in_gate { return none }
    if barrier is :ledge and row == 10 and not in_gate { 800 } else { 0 }
  })

  land =
    fenced(blocked, (column, row) => barrier is not :fence or row != 10 or (gate and column >= 15))
  found = find_route(land, at(3, 3), at(3, 17), 30)
  expect (found is not none) == gate
  if found is some(points) { expect is_buildable(land, points, 30) }
}

test "a ledge that's gentle enough to bench is crossed at a slant" {
  land = ground(20, 20, (_, row) => if row == 10 { 400 } else { 0 })
  points = find_route(land, at(3, 3), at(3, 17), 30) else panic("there's a route")
  expect is_buildable(land, points, 30)
}

test "a fence of cells that touch only at their corners still holds" {
  rising = each(false, true)
  land = fenced(ground(12, 12, (_, _) => 0), (column, row) => {
    if rising { column + row != 11 } else { column != row }
  })

  expect find_route(land, at(2, 6), at(9, 5), 80) is none
}

test "an end that's off limits is refused at once" {
  land = fenced(hillside(), (_, row) => row > 5)
  var search = Search.new(land, Line { from: at(30, 27), to: at(30, 2) }, 80)
  expect search.advance(land, 1) is :no_route
  expect find_route(land, at(30, 2), at(30, 27), 80) is none
}

test "the check rejects a route that's steep, off limits or doesn't join the ends" {
  ends = Line { from: at(10, 9), to: at(10, 5) }
  zigzag = [at(10, 9), at(20, 7), at(10, 5)]
  expect is_sound(hillside(), zigzag, ends, 50)
  expect not is_sound(hillside(), zigzag, ends, 49)
  expect not is_sound(fenced(hillside(), (column, _) => column != 15), zigzag, ends, 50)
  expect not is_sound(hillside(), zigzag[..each(0..3)], ends, 50)
}

type Coordinate = Int where 0 <= it <= 7

test "on rough ground, a route keeps the rules and is found if one turn would do" (
  heights: [u8; 64],
  closed: (Coordinate, Coordinate),
  from: (Coordinate, Coordinate),
  to: (Coordinate, Coordinate),
  grade: u8,
) {
  if from == to { return }
  rough = ground(8, 8, (column, row) => Int(heights[row * 8 + column]))
  land = fenced(rough, (column, row) => (column, row) != closed)
  (start, end) = (at(from.0, from.1), at(to.0, to.1))
  if find_route(land, start, end, grade) is some(points) {
    expect is_buildable(land, points, grade) and points.first() == start and points.last() == end
    return
  }

  // A move from one of these turns is never longer than the search's reach.
  for column in 1..7 {
    for row in 1..7 {
      expect not is_buildable(land, [start, at(column, row), end], grade)
    }
  }
}

test "an open hillside of 35% is climbed at 5%" {
  steep = ground(100, 30, (_, row) => -350 * row)
  expect is_buildable(steep, [at(50, 20), at(90, 15), at(50, 10)], 50)
  points = find_route(steep, at(50, 20), at(50, 10), 50) else panic("there's a route")
  expect is_buildable(steep, points, 50)
}

test "any open hillside of up to 70% is climbed, if it's at most 25 times as steep as the grade" (
  aspect: u16,
  steepness: u8,
  goal: (u8, u8),
) {
  // The headings are farthest apart beside the rows, the columns and the diagonals.
  degrees = F64(45 * (aspect % 8)) + F64(Int(aspect) / 8 % 91 - 45) / 2.0
  rise = F64(700 - 2 * Int(steepness))
  (east, south) = (
    (rise * degrees.to_radians().sin()).to_int_clamped(-1000, 1000),
    (rise * degrees.to_radians().cos()).to_int_clamped(-1000, 1000),
  )
  land = ground(81, 81, (column, row) => east * column + south * row)
  end = at(41 + goal.0 % 3, 38 + goal.1 % 5)
  points = find_route(land, at(40, 40), end, 29) else panic("there's a route")
  expect is_buildable(land, points, 29)
}

// Returns how many nodes it takes to find that there's no route.
fn nodes_to_give_up(land: Terrain, from: Point, to: Point) -> Int {
  var search = Search.new(land, Line { from, to }, 80)
  expect run_to_end(edit search, land) is none
  search.nodes_tried
}

test "the search doesn't try the whole map for a goal that's fenced in" {
  land = fenced(ground(100, 100, (_, _) => 0), (column, row) => {
    max((column - 80).abs(), (row - 80).abs()) != 4
  })

  expect nodes_to_give_up(land, at(10, 10), at(80, 80)) < 1000
}

test "whichever end is shut in, giving up takes work in step with the room that it has" (
  barrier: Barrier,
  reach: (u8, u8),
  is_goal_inside: Bool,
) {
  (across, down) = (1 + Int(reach.0) % 5, 1 + Int(reach.1) % 5)
  walled = ground(60, 60, (column, row) => {
    is_wall = is_on_wall(column, row, across, down)
    if is_wall and barrier is :gap { return none }
    if is_wall and barrier is :ledge { 40_000 } else { 0 }
  })

  land = fenced(
    walled,
    (column, row) => barrier is not :fence or not is_on_wall(column, row, across, down),
  )
  (from, to) = if is_goal_inside { (at(5, 5), at(40, 40)) } else { (at(40, 40), at(5, 5)) }
  expect nodes_to_give_up(land, from, to) <= 20 * (2 * across - 1) * (2 * down - 1)
}

fn is_on_wall(column: Int, row: Int, across: Int, down: Int) -> Bool {
  max((column - 40).abs() - across, (row - 40).abs() - down) == 0
}

// The corners of 90° or more that touch a triangle of over 70%.
fn hairpins_on_cliffs(land: Terrain, points: [Point]) -> List<Point> {
  var found = List<Point>()
  for index in 1..points.size - 1 {
    corner = points[index]
    is_cliff = steepest_around(land, corner) is some(slope) and slope > 700
    if is_cliff and is_sharp(points[index - 1], corner, points[index + 1]) { found.push(corner) }
  }

  found
}

test "hairpins keep away from the walls of a gully" {
  gully = ground(60, 30, (column, row) => -250 * row + if 24 <= column <= 36 { 0 } else { 5000 })
  points = find_route(gully, at(30, 27), at(30, 2), 80) else panic("there's a route")
  expect is_buildable(gully, points, 80) and hairpins_on_cliffs(gully, points).is_empty()
  expect not is_sound(
    gully,
    [at(30, 9), at(36, 8), at(30, 7)],
    Line { from: at(30, 9), to: at(30, 7) },
    80,
  )
  expect is_sound(
    gully,
    [at(30, 9), at(35, 8), at(30, 7)],
    Line { from: at(30, 9), to: at(30, 7) },
    80,
  )
}

test "a hillside that's too steep for a pad gets no hairpin, even where its legs could be benched" {
  (rise, has_route) = each((700, true), (701, false))
  land = ground(20, 20, (_, row) => -rise * row)
  expect (find_route(land, at(10, 15), at(10, 5), 300) is not none) == has_route
}

test "a route makes no hairpin beside a cliff at either end, unless the trail had one there" {
  // A fence lies between the ends, and the short way around leaves (10, 10) to the north.
  crag = ground(30, 30, (column, row) => if (column, row) == (10, 11) { 2000 } else { 0 })
  land = fenced(crag, (column, row) => column != 12 or row < 4)
  (near, far, is_reversed) = (at(10, 10), at(20, 10), each(false, true))
  (neighbor, was_sharp) = each((at(9, 5), false), (at(11, 5), true))
  found = if is_reversed {
    find_route(land, far, near, 80, (none, neighbor))?.reversed()
  } else {
    find_route(land, near, far, 80, (neighbor, none))
  }

  points = found else panic("there's a route")
  expect is_sharp(neighbor, near, points[1]) == was_sharp
}

type Inland = Int where 1 <= it <= 10

test "among crags, no route adds a hairpin where a pad wouldn't hold" (
  crags: [(Inland, Inland); 8],
  stops: [(Inland, Inland); 4],
  grade: u8,
) {
  peaks = crags.map(((column, row)) => at(column, row))
  land =
    ground(12, 12, (column, row) => 200 * row + if peaks.has(at(column, row)) { 900 } else { 0 })
  drawn = stops.map(((column, row)) => at(column, row))
  [before, from, to, after] = drawn else panic("there are four")
  if before == from or from == to or to == after { return }
  points = find_route(land, from, to, 40 + Int(grade), (before, after)) else return
  expect is_buildable(land, points, 40 + Int(grade))
  expect hairpins_on_cliffs(land, [before] + points + [after])
    .all(corner => hairpins_on_cliffs(land, drawn).has(corner))
}

test "the check rejects a gentle bend that faces a cliff, but not one that only passes it" {
  // A triangle at (10, 10) rises 200% to the east, and neither route crosses it.
  crag = ground(30, 30, (column, row) => if (column, row) == (11, 9) { 2000 } else { 0 })
  (first, last, is_allowed) = each((at(2, 12), at(20, 13), false), (at(2, 9), at(20, 13), true))
  expect is_buildable(crag, [first, at(10, 10), last], 80)
  expect is_sound(crag, [first, at(10, 10), last], Line { from: first, to: last }, 80) == is_allowed
}

// The ways that a bank with straight edges can face: along the rows, the columns or the diagonals
// that the triangles' edges run in.
const bank_aspects = [(1, 0), (-1, 0), (0, 1), (0, -1), (1, 1), (-1, -1)]

test "any plain bank of up to 70% is climbed, if it's at most 25 times as steep as the grade" (
  aspect: u8,
  steepness: u8,
  width: u8,
  extra: u8,
  goal: u8,
) {
  (east, south) = bank_aspects[aspect % 6]
  rise = (700 - 2 * Int(steepness)) * 1000 / if east == south { 1415 } else { 1000 }
  land = ground(71, 71, (column, row) => {
    rise * (east * (column - 35) + south * (row - 35)).clamp(0, 1 + Int(width) % 3)
  })

  grade = 29 + Int(extra) % 72
  (from, to) = (at(35 - 5 * east, 35 - 5 * south), at(33 + 9 * east + goal % 5, 35 + 9 * south))
  points = find_route(land, from, to, grade) else panic("there's a route")
  expect is_buildable(land, points, grade)
}
