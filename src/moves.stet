// The straight moves that the search for switchbacks can make from a point. The table of them is
// worked out when the program is built.
import ./line { Line }
import ./route_check { is_open }
import ./slope { Grade }
import ./terrain { Facet, Point, Terrain }

// A short move goes at most this many cells each way, which gives 96 headings.
pub const short_reach = 6

// Long moves fill in between those, until no two headings are more than this many degrees apart.
// That leaves two within the grade on a hillside that's 25 times as steep, and two neighboring
// headings can reach any point.
const max_degrees_apart = 2.25

// The column and row that each move's line starts at, so that it stays on the map.
const origin = 100

// `facets` are those under the line, relative to its start.
pub data Move { line: Line, facets: List<Facet>, cells: F64, is_long: Bool }

// The short moves come first.
pub const all_moves: List<Move> = make_moves()
pub const first_long_move = all_moves.count(move => not move.is_long)

// Returns where the move ends, if it's clear.
pub fn Move.end_from(self, land: Terrain, start: Point, grade: Grade) -> Point? {
  for facet in @facets {
    if not is_open(land, shifted(facet, start.column, start.row), @line, grade) { return none }
  }

  Point { column: start.column + @line.east(), row: start.row + @line.south() }
}

pub fn Move.has_hill_on_left(self, land: Terrain, start: Point) -> Bool {
  rise = land.gradient(shifted(@facets[0], start.column, start.row))
    else panic("a move that's clear is on mapped ground")
  rise.east * @line.south() > rise.south * @line.east()
}

// From 0 for going straight on, to 1 for turning right back.
pub fn sharpness(before: Move, after: Move) -> F64 { (1.0 - cosine(before, after)) / 2.0 }

// The cosine of the angle between two headings.
fn cosine(a: Move, b: Move) -> F64 {
  F64(a.line.east() * b.line.east() + a.line.south() * b.line.south()) / (a.cells * b.cells)
}

fn make_moves() -> List<Move> {
  var found = List<Move>()
  for (east, south) in [(1, 0), (0, 1), (-1, 0), (0, -1)] {
    found.push(Move.new(east, south))
    add_moves_between(edit found, Move.new(east, south), Move.new(-south, east))
  }

  found.sorted_by(move => move.is_long)
}

// The sum of two neighboring moves is the shortest move whose heading is between theirs.
fn add_moves_between(edit found: List<Move>, left: Move, right: Move) {
  middle = Move.new(left.line.east() + right.line.east(), left.line.south() + right.line.south())
  if middle.is_long and cosine(left, right) >= max_degrees_apart.to_radians().cos() { return }
  add_moves_between(edit found, left, middle)
  add_moves_between(edit found, middle, right)
  found.push(middle)
}

fn Move.new(east: Int, south: Int) -> Move {
  line = Line {
    from: Point { column: origin, row: origin },
    to: Point { column: origin + east, row: origin + south },
  }

  var facets = List<Facet>()
  for crossing in line.crossings() {
    facets.push_unique(shifted(crossing.facet, -origin, -origin))
    facets.push_unique(shifted(crossing.other_side, -origin, -origin))
  }

  Move { line, facets, cells: line.cells(), is_long: max(east.abs(), south.abs()) > short_reach }
}

fn shifted(facet: Facet, east: Int, south: Int) -> Facet {
  Facet { ..facet, column: facet.column + east, row: facet.row + south }
}
