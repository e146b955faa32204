// Spreads out from the goal of a search. Every move can be made in reverse, so if this runs out
// before it gets to the start there's no route, and the search needn't try the rest of the grid.
import ./moves { all_moves }
import ./slope { Grade }
import ./terrain { Point, Terrain }

pub type Flood { pub readonly reached: Set<Point>, unvisited: Deque<Point> }

pub fn Flood.new(goal: Point) -> Flood {
  var flood = Flood { reached: Set.of([goal]), unvisited: Deque() }
  flood.unvisited.push_back(goal)
  flood
}

// Visits one more point, and returns whether there are any left.
pub fn Flood.spread(edit self, land: Terrain, grade: Grade) -> Bool {
  here = @unvisited.pop_front() else return false
  for move in all_moves {
    there = move.end_from(land, here, grade) else continue
    if @reached.add(there) { @unvisited.push_back(there) }
  }

  not @unvisited.is_empty()
}
