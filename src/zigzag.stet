// Searches for switchbacks between two points. The search only proposes a route, and `is_sound`
// decides whether it may be shown.
import graph
import ./line { Line }
import ./pads { holds_at, would_hold }
import ./slope { Grade, fall_of, is_gentle, is_grade_within, is_tilt_within, max_tilt_to_bench }
import ./terrain { Facet, Point, Terrain }
import ./turns { RouteCorners, added_bend_calls_for_pad, can_add_bend }

// A short move goes at most this many cells each way, which gives 96 headings.
const short_reach = 6

// Long moves fill in between those, until no two headings are more than this many degrees apart.
// That leaves two within the grade on a hillside that's 25 times as steep, and two neighboring
// headings can reach any point.
const max_gap = 2.25

// Long moves are slow to check, so they're left out where this many short ones are clear, and would
// do for any bank at that point too. That's three headings, each in both directions.
const enough_moves = 6

// The column and row that each move's line starts at, so that it stays on the map.
const origin = 100

// A hairpin is avoided if that takes no more than this many millimeters of extra trail.
const hairpin_cost = 30_000.0

// Costs are in these fractions of a cell.
const cost_per_cell = 64.0

// The flood from the goal takes one step for this many of the search's.
const nodes_per_flood_step = 16

// How many more corners to try cutting, after one that can't be cut.
const shortcut_patience = 12

// `facets` are those under the line, relative to its start.
data Move { line: Line, facets: List<Facet>, cells: F64, is_long: Bool }

// The short moves come first.
const moves: List<Move> = all_moves()
const first_long_move = moves.count(move => not move.is_long)

pub type Progress = searching | found(List<Point>) | no_route

// A search that's done a little at a time, so that the screen stays alive. It has two nodes for
// each point, one for arriving with the hill on each hand, so that it can count the cost of a
// hairpin.
pub type Search {
  pub readonly ends: Line,
  pub readonly grade: Grade,
  pub readonly nodes_tried: Int = 0,
  corners: RouteCorners,
  frontier: graph.Search,
  flood: Flood,
  // The nodes that have been tried where a pad wouldn't hold. The moves from one depend on how it
  // was reached, so a cheaper way there mustn't replace that.
  pinned: Set<Size> = Set(),
}

// Spreads out from the goal. Every move can be made in reverse, so if this runs out before it gets
// to the start there's no route, and the search needn't try the rest of the grid.
type Flood { reached: Set<Point>, unvisited: Deque<Point> }

// Whether all of the ground under the line is permitted, mapped, within the grade and not too
// steep to bench.
pub spec fn keeps_the_rules(land: Terrain, line: Line, grade: Grade) -> Bool {
  every crossing in line.crossings() {
    land.permits(crossing.facet)
      and land.permits(crossing.other_side)
      and is_grade_within(land, crossing.facet, line, grade)
      and is_grade_within(land, crossing.other_side, line, grade)
      and is_tilt_within(land, crossing.facet, line, 700)
      and is_tilt_within(land, crossing.other_side, line, 700)
  }
}

pub fn is_clear(land: Terrain, line: Line, grade: Grade) -> Bool {
  claim result == keeps_the_rules(land, line, grade)

  line.crossings().all(crossing => {
    is_open(land, crossing.facet, line, grade) and is_open(land, crossing.other_side, line, grade)
  })
}

fn is_open(land: Terrain, facet: Facet, heading: Line, grade: Grade) -> Bool {
  is_gentle(land, facet, heading, grade) and land.permits(facet)
}

pub spec fn is_good_route(land: Terrain, route: [Point], ends: Line, grade: Grade) -> Bool {
  route.size >= 2
    and route[0] == ends.from
    and route[route.size - 1] == ends.to
    and (every i in 1..route.size - 1 {
      if added_bend_calls_for_pad(land, route[i - 1], route[i], route[i + 1], grade) {
        holds_at(land, route[i])
      }
    })
    and every i in 1..route.size {
      Line.between(route[i - 1], route[i]) is some(line) and keeps_the_rules(land, line, grade)
    }
}

fn is_sound(land: Terrain, route: [Point], ends: Line, grade: Grade) -> Bool {
  claim if result { is_good_route(land, route, ends, grade) }

  if route.size < 2 or route[0] != ends.from or route[route.size - 1] != ends.to { return false }
  for i in 1..route.size {
    line = Line.between(route[i - 1], route[i]) else return false
    if not is_clear(land, line, grade) { return false }
  }

  for i in 1..route.size - 1 {
    // Without this, the proof needs a long search.
    invariant every bend in 1..i {
      if added_bend_calls_for_pad(land, route[bend - 1], route[bend], route[bend + 1], grade) {
        holds_at(land, route[bend])
      }
    }

    if not can_add_bend(land, route[i - 1], route[i], route[i + 1], grade) { return false }
  }

  true
}

// Both ends have to be on the grid. `beside` has the trail's points before and after them.
pub fn Search.new(
  land: Terrain,
  ends: Line,
  grade: Grade,
  beside: (Point?, Point?) = (none, none),
) -> Search {
  corners = RouteCorners.new(land, ends, grade, beside)
  var frontier = graph.Search.new(2 * land.columns() * land.rows())

  // allow(slow-guard): it loops over one start.
  frontier.start([graph.Step { to: node_of(land, ends.from, false), cost: 0 }])
  Search { ends, grade, corners, frontier, flood: Flood.new(ends.to) }
}

// Tries up to `budget` more nodes.
pub fn Search.advance(edit self, land: Terrain, budget: Size) -> Progress {
  claim @ends == old @ends and @grade == old @grade
  claim if result is :found(route) { is_good_route(land, route, @ends, @grade) }

  progress = @explore(land, budget)
  if progress is :found(route) and not is_sound(land, route, @ends, @grade) {
    panic("the search only makes moves that are clear")
  }

  progress
}

fn Search.explore(edit self, land: Terrain, budget: Size) -> Progress {
  claim @ends == old @ends and @grade == old @grade

  if @nodes_tried == 0 and is_clear(land, @ends, @grade) { return :found([@ends.from, @ends.to]) }
  for _ in 0..budget {
    if @nodes_tried % nodes_per_flood_step == 0 and not @flood.reached.has(@ends.from) {
      if not @flood.spread(land, @grade) { return :no_route }
    }

    (node, _) = @frontier.next() else return :no_route
    @nodes_tried += 1
    if point_of(land, node) == @ends.to {
      path = @frontier.paths.path(node) else panic("a node that was reached has a path")
      return :found(@straighten(land, path.nodes.map(each => point_of(land, each))))
    }

    @try_moves_from(land, node)
  }

  :searching
}

fn Search.try_moves_from(edit self, land: Terrain, node: Size) {
  here = point_of(land, node)
  arrival = @frontier.paths.last_step(node)
  came_from = arrival.map(((parent, _)) => point_of(land, parent))
  holds_pad = would_hold(land, here)
  if not holds_pad { _ = @pinned.add(node) }
  hairpin_cells = hairpin_cost / F64(land.cell_size)
  var clear = List<Line>()
  for index, move in moves {
    if index == first_long_move and not needs_long_moves(land, here, clear, @grade) { break }
    there = move.end_from(land, here, @grade) else continue
    if not move.is_long { clear.push(move.line) }
    if not holds_pad and not @corners.allows(land, came_from, here, there) { continue }
    if there == @ends.to and not @corners.allows(land, here, there, none) { continue }
    next = node_of(land, there, move.has_hill_on_left(land, here))
    if @pinned.has(next) { continue }
    turn = if arrival is some((_, previous)) { sharpness(moves[previous], move) } else { 0.0 }
    _ = @frontier.relax(graph.Step {
      to: next,
      cost: to_cost(move.cells + turn * hairpin_cells),
      edge: u32(index),
      heuristic: to_cost(least_cells_between(land, there, @ends.to, @grade)),
    })
  }
}

// `clear` has the short moves that are clear from this point. At the foot of a bank there are many,
// but they may all keep to the level ground.
fn needs_long_moves(land: Terrain, point: Point, clear: [Line], grade: Grade) -> Bool {
  clear.size < enough_moves or point.facets().any(facet => {
    is_bank(land, facet, grade)
      and clear.count(heading => is_gentle(land, facet, heading, grade)) < enough_moves
  })
}

// A short move could climb a gentler facet, and no move could cross a steeper one.
fn is_bank(land: Terrain, facet: Facet, grade: Grade) -> Bool {
  fall_of(land, facet) is some(fall) and short_reach * grade < fall <= max_tilt_to_bench + grade
}

fn Flood.new(goal: Point) -> Flood {
  var flood = Flood { reached: Set.of([goal]), unvisited: Deque() }
  flood.unvisited.push_back(goal)
  flood
}

// Visits one more point, and returns whether there are any left.
fn Flood.spread(edit self, land: Terrain, grade: Grade) -> Bool {
  here = @unvisited.pop_front() else return false
  for move in moves {
    there = move.end_from(land, here, grade) else continue
    if @reached.add(there) { @unvisited.push_back(there) }
  }

  not @unvisited.is_empty()
}

// Returns where the move ends, if it's clear.
fn Move.end_from(self, land: Terrain, start: Point, grade: Grade) -> Point? {
  for facet in @facets {
    if not is_open(land, shifted(facet, start.column, start.row), @line, grade) { return none }
  }

  Point { column: start.column + @line.east(), row: start.row + @line.south() }
}

fn Move.has_hill_on_left(self, land: Terrain, start: Point) -> Bool {
  rise = land.gradient(shifted(@facets[0], start.column, start.row))
    else panic("a move that's clear is on mapped ground")
  rise.east * @line.south() > rise.south * @line.east()
}

// From 0 for going straight on, to 1 for turning right back.
fn sharpness(before: Move, after: Move) -> F64 { (1.0 - cosine(before, after)) / 2.0 }

// The cosine of the angle between two headings.
fn cosine(a: Move, b: Move) -> F64 {
  F64(a.line.east() * b.line.east() + a.line.south() * b.line.south()) / (a.cells * b.cells)
}

// No route is shorter than the straight line, or than what it takes to climb at the full grade.
fn least_cells_between(land: Terrain, a: Point, b: Point, grade: Grade) -> F64 {
  (some(height_a), some(height_b)) = (land.height(a.column, a.row), land.height(b.column, b.row))
    else panic("a move that's clear ends on mapped ground")
  (east, south) = (a.column - b.column, a.row - b.row)
  climb = F64((height_a - height_b).abs()) * 1000.0 / F64(max(grade, 1) * land.cell_size)
  max(F64(east * east + south * south).sqrt(), climb)
}

// Only an estimate can be too large for this, and a lower one does no harm.
fn to_cost(cells: F64) -> u32 {
  u32((cells * cost_per_cell).to_int_clamped(0, u32.max_value()))
}

fn node_of(land: Terrain, point: Point, has_hill_on_left: Bool) -> Size {
  2 * (point.row * land.columns() + point.column) + (if has_hill_on_left { 1 } else { 0 })
}

fn point_of(land: Terrain, node: Size) -> Point {
  Point { column: node / 2 % land.columns(), row: node / 2 / land.columns() }
}

// Leaves out the corners that a clear line can cut, so that there are fewer waypoints to stake.
fn Search.straighten(self, land: Terrain, route: [Point]) -> List<Point> {
  var kept: List<Point> = [route[0]], start = 0
  while start < route.size - 1 {
    came_from: Point? = kept.get(kept.size - 2)
    var end = start + 1, candidate = start + 2
    while candidate < route.size and candidate <= end + shortcut_patience {
      (from, to) = (route[start], route[candidate])
      onward: Point? = route.get(candidate + 1)
      can_cut = if from == to {
        @corners.allows(land, came_from, from, onward)
      } else {
        @corners.allows(land, came_from, from, to)
          and @corners.allows(land, from, to, onward)
          and is_clear(land, Line { from, to }, @grade)
      }

      if can_cut { end = candidate }
      candidate += 1
    }

    if route[end] != route[start] { kept.push(route[end]) }
    start = end
  }

  kept
}

fn all_moves() -> List<Move> {
  var found = List<Move>()
  for (east, south) in [(1, 0), (0, 1), (-1, 0), (0, -1)] {
    found.push(Move.new(east, south))
    add_moves_between(edit found, Move.new(east, south), Move.new(-south, east))
  }

  found.sorted_by(move => move.is_long)
}

// The sum of two neighboring moves is the shortest move whose heading is between theirs.
fn add_moves_between(edit found: List<Move>, left: Move, right: Move) {
  middle = Move.new(left.line.east() + right.line.east(), left.line.south() + right.line.south())
  if middle.is_long and cosine(left, right) >= max_gap.to_radians().cos() { return }
  add_moves_between(edit found, left, middle)
  add_moves_between(edit found, middle, right)
  found.push(middle)
}

fn Move.new(east: Int, south: Int) -> Move {
  line = Line {
    from: Point { column: origin, row: origin },
    to: Point { column: origin + east, row: origin + south },
  }

  var facets = List<Facet>()
  for crossing in line.crossings() {
    facets.push_unique(shifted(crossing.facet, -origin, -origin))
    facets.push_unique(shifted(crossing.other_side, -origin, -origin))
  }

  Move { line, facets, cells: line.cells(), is_long: max(east.abs(), south.abs()) > short_reach }
}

fn shifted(facet: Facet, east: Int, south: Int) -> Facet {
  Facet { ..facet, column: facet.column + east, row: facet.row + south }
}
