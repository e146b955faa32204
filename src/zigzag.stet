// Searches for switchbacks between two points. The search only proposes a route, and
// route_check.stet decides whether it may be shown.
import graph
import ./flood { Flood }
import ./line { Line }
import ./moves { all_moves, first_long_move, sharpness, short_reach }
import ./pads { would_hold }
import ./route_check { is_clear, is_good_route, is_sound }
import ./slope { Grade, fall_of, is_in_grade_and_benchable, max_tilt_to_bench }
import ./terrain { Facet, Point, Terrain }
import ./turns { RouteCorners }

// Long moves are slow to check, so they're left out where this many short ones are clear, and would
// do for any bank at that point too. That's three headings, each in both directions.
const enough_moves = 6

// A hairpin is avoided if that takes no more than this many millimeters of extra trail.
const hairpin_cost = 30_000.0

// Costs are in these fractions of a cell.
const cost_per_cell = 64.0

// The flood from the goal takes one step for this many of the search's.
const nodes_per_flood_step = 16

// How many more corners to try cutting, after one that can't be cut.
const shortcut_patience = 12

pub type Progress = searching | found(List<Point>) | no_route

// A search that's done a little at a time, so that the screen stays alive. It has two nodes for
// each point, one for arriving with the hill on each hand, so that it can count the cost of a
// hairpin.
pub type Search {
  pub readonly ends: Line,
  pub readonly grade: Grade,
  pub readonly nodes_tried: Int = 0,
  corners: RouteCorners,
  frontier: graph.Search,
  flood: Flood,
  // The nodes that have been tried where a pad wouldn't hold. The moves from one depend on how it
  // was reached, so a cheaper way there mustn't replace that.
  pinned: Set<Size> = Set(),
}

// Both ends have to be on the grid. `beside` has the trail's points before and after them.
pub fn Search.new(
  land: Terrain,
  ends: Line,
  grade: Grade,
  beside: (Point?, Point?) = (none, none),
) -> Search {
  corners = RouteCorners.new(land, ends, grade, beside)
  var frontier = graph.Search.new(2 * land.columns() * land.rows())

  // allow(slow-guard): it loops over one start.
  frontier.start([graph.Step { to: node_of(land, ends.from, false), cost: 0 }])
  Search { ends, grade, corners, frontier, flood: Flood.new(ends.to) }
}

// Tries up to `budget` more nodes.
pub fn Search.advance(edit self, land: Terrain, budget: Size) -> Progress {
  claim @ends == old @ends and @grade == old @grade
  claim if result is :found(route) { is_good_route(land, route, @ends, @grade) }

  progress = @explore(land, budget)
  if progress is :found(route) and not is_sound(land, route, @ends, @grade) {
    panic("the search only makes moves that are clear")
  }

  progress
}

fn Search.explore(edit self, land: Terrain, budget: Size) -> Progress {
  claim @ends == old @ends and @grade == old @grade

  if @nodes_tried == 0 and is_clear(land, @ends, @grade) { return :found([@ends.from, @ends.to]) }
  for _ in 0..budget {
    if @nodes_tried % nodes_per_flood_step == 0 and not @flood.reached.has(@ends.from) {
      if not @flood.spread(land, @grade) { return :no_route }
    }

    (node, _) = @frontier.next() else return :no_route
    @nodes_tried += 1
    if point_of(land, node) == @ends.to {
      path = @frontier.paths.path(node) else panic("a node that was reached has a path")
      return :found(@straighten(land, path.nodes.map(each => point_of(land, each))))
    }

    @try_moves_from(land, node)
  }

  :searching
}

fn Search.try_moves_from(edit self, land: Terrain, node: Size) {
  here = point_of(land, node)
  arrival = @frontier.paths.last_step(node)
  came_from = arrival.map(((parent, _)) => point_of(land, parent))
  holds_pad = would_hold(land, here)
  if not holds_pad { _ = @pinned.add(node) }
  hairpin_cells = hairpin_cost / F64(land.cell_size)
  var clear = List<Line>()
  for index, move in all_moves {
    if index == first_long_move and not needs_long_moves(land, here, clear, @grade) { break }
    there = move.end_from(land, here, @grade) else continue
    if not move.is_long { clear.push(move.line) }
    if not holds_pad and not @corners.allows(land, came_from, here, there) { continue }
    if there == @ends.to and not @corners.allows(land, here, there, none) { continue }
    next = node_of(land, there, move.has_hill_on_left(land, here))
    if @pinned.has(next) { continue }
    turn = if arrival is some((_, previous)) { sharpness(all_moves[previous], move) } else { 0.0 }
    _ = @frontier.relax(graph.Step {
      to: next,
      cost: to_cost(move.cells + turn * hairpin_cells),
      edge: u32(index),
      heuristic: to_cost(least_cells_between(land, there, @ends.to, @grade)),
    })
  }
}

// `clear` has the short moves that are clear from this point. At the foot of a bank there are many,
// but they may all keep to the level ground.
fn needs_long_moves(land: Terrain, point: Point, clear: [Line], grade: Grade) -> Bool {
  clear.size < enough_moves or point.facets().any(facet => {
    is_bank(land, facet, grade)
      and clear.count(heading => is_in_grade_and_benchable(land, facet, heading, grade))
        < enough_moves
  })
}

// A short move could climb a gentler facet, and no move could cross a steeper one.
fn is_bank(land: Terrain, facet: Facet, grade: Grade) -> Bool {
  fall_of(land, facet) is some(fall) and short_reach * grade < fall <= max_tilt_to_bench + grade
}

// No route is shorter than the straight line, or than what it takes to climb at the full grade.
fn least_cells_between(land: Terrain, a: Point, b: Point, grade: Grade) -> F64 {
  (some(height_a), some(height_b)) = (land.height(a.column, a.row), land.height(b.column, b.row))
    else panic("a move that's clear ends on mapped ground")
  (east, south) = (a.column - b.column, a.row - b.row)
  climb = F64((height_a - height_b).abs()) * 1000.0 / F64(max(grade, 1) * land.cell_size)
  max(F64(east * east + south * south).sqrt(), climb)
}

// Only an estimate can be too large for this, and a lower one does no harm.
fn to_cost(cells: F64) -> u32 {
  u32((cells * cost_per_cell).to_int_clamped(0, u32.max_value()))
}

fn node_of(land: Terrain, point: Point, has_hill_on_left: Bool) -> Size {
  2 * (point.row * land.columns() + point.column) + (if has_hill_on_left { 1 } else { 0 })
}

fn point_of(land: Terrain, node: Size) -> Point {
  Point { column: node / 2 % land.columns(), row: node / 2 / land.columns() }
}

// Leaves out the corners that a clear line can cut, so that there are fewer waypoints to stake.
fn Search.straighten(self, land: Terrain, route: [Point]) -> List<Point> {
  var kept: List<Point> = [route[0]], start = 0
  while start < route.size - 1 {
    came_from: Point? = kept.get(kept.size - 2)
    var end = start + 1, candidate = start + 2
    while candidate < route.size and candidate <= end + shortcut_patience {
      (from, to) = (route[start], route[candidate])
      onward: Point? = route.get(candidate + 1)
      can_cut = if from == to {
        @corners.allows(land, came_from, from, onward)
      } else {
        @corners.allows(land, came_from, from, to)
          and @corners.allows(land, from, to, onward)
          and is_clear(land, Line { from, to }, @grade)
      }

      if can_cut { end = candidate }
      candidate += 1
    }

    if route[end] != route[start] { kept.push(route[end]) }
    start = end
  }

  kept
}
