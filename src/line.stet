// Cuts a straight line between two grid points at every edge of a facet. Nothing is sampled and
// nothing is rounded, so even a sliver of a facet is found.
import ./terrain { Facet, Point }

pub data Line { from: Point, to: Point } where from != to

// The part of a line that's on one facet, between two positions along it. A part that runs along an
// edge has a facet on each side. Otherwise the two are the same.
pub data Crossing { start: Int, end: Int, facet: Facet, other_side: Facet }

pub fn Line.between(from: Point, to: Point) -> Line? {
  claim if result is some(line) { line.from == from and line.to == to } else { from == to }

  if from == to { none } else { Line { from, to } }
}

pub fn Line.east(self) -> Int { @to.column - @from.column }
pub fn Line.south(self) -> Int { @to.row - @from.row }

// The line's length on the map, in cells.
pub fn Line.cells(self) -> F64 { F64(@east()).hypot(F64(@south())) }

// A position along the line is a whole number from 0 to this. The facets' edges run in three
// directions, and this is a multiple of the number of each kind that the line crosses, so it meets
// every edge at a whole number.
pub fn Line.last_position(self) -> Int {
  claim result >= 1

  bands(@east()) * bands(@south()) * bands(@east() + @south())
}

fn bands(change: Int) -> Int { max(change.abs(), 1) }

// Whether the line's point at this position is inside the facet or on its edge.
pub spec fn Line.is_on(self, facet: Facet, position: Int) -> Bool {
  cell = @last_position()
  east = (@from.column - facet.column) * cell + (@to.column - @from.column) * position
  south = (@from.row - facet.row) * cell + (@to.row - @from.row) * position
  0 <= east <= cell
    and 0 <= south <= cell
    and if facet.is_southeast { east + south >= cell } else { east + south <= cell }
}

// Whether the crossing starts and ends on its facets. They're convex, so all of it is on them.
pub spec fn Line.passes_over(self, crossing: Crossing) -> Bool {
  @is_on(crossing.facet, crossing.start)
    and @is_on(crossing.facet, crossing.end)
    and @is_on(crossing.other_side, crossing.start)
    and @is_on(crossing.other_side, crossing.end)
}

// Whether no other facet is under the crossing, so that one along an edge has both of its sides.
pub spec fn Line.misses_no_facet(self, crossing: Crossing) -> Bool {
  every facet: Facet {
    if @is_on(facet, crossing.start) and @is_on(facet, crossing.end) {
      facet == crossing.facet or facet == crossing.other_side
    }
  }
}

pub fn Line.crossings(self) -> List<Crossing> {
  // The crossings run from one end to the other with no break, and each names the ground under it.
  claim result.size > 0 and result[0].start == 0 and result[result.size - 1].end == @last_position()
  claim every i in 1..result.size { result[i].start == result[i - 1].end }
  claim every crossing in result { crossing.start < crossing.end and @passes_over(crossing) }
  claim every crossing in result { @misses_no_facet(crossing) }

  var found = List<Crossing>(), position = 0
  while position < @last_position() {
    crossing = @crossing_from(position)
    found.push(crossing)
    position = crossing.end
  }

  found
}

// Returns the facets that touch the line's point at this position: two on an edge, and six at a
// point of the grid.
pub fn Line.facets_at(self, position: Int) -> List<Facet> {
  require 0 <= position <= @last_position()
  claim every facet: Facet { result.has(facet) == @is_on(facet, position) }

  last = @last_position()
  (west, east) = bands_at(@from.column, @east(), position, last)
  (north, south) = bands_at(@from.row, @south(), position, last)
  (low, high) = bands_at(@from.column + @from.row, @east() + @south(), position, last)
  prove every facet: Facet {
    @is_on(facet, position)
      == (west <= facet.column <= east
        and north <= facet.row <= south
        and low <= diagonal_of(facet) <= high)
  } by {
    if @is_on(facet, position) { in_bands(self, facet, position) }
  }

  var found = List<Facet>()
  for column in west..east + 1 {
    for row in north..south + 1 {
      invariant every facet: Facet {
        found.has(facet)
          == (@is_on(facet, position)
            and (facet.column < column or (facet.column == column and facet.row < row)))
      }

      if low <= column + row <= high { found.push(Facet { column, row, is_southeast: false }) }
      if low <= column + row + 1 <= high { found.push(Facet { column, row, is_southeast: true }) }
    }
  }

  found
}

spec fn diagonal_of(facet: Facet) -> Int {
  facet.column + facet.row + if facet.is_southeast { 1 } else { 0 }
}

// Returns the lower and the higher band that a position is in. They differ only on an edge.
fn bands_at(first: Int, change: Int, position: Int, last: Int) -> (Int, Int) {
  require last > 0
  claim result.0 <= result.1 and every number: Int {
    (result.0 <= number <= result.1) == is_in_band(number, first, change, position, last)
  }

  high = first + (change * position).floor_div(last)
  (if (change * position).floor_mod(last) == 0 { high - 1 } else { high }, high)
}

fn Line.crossing_from(self, start: Int) -> Crossing {
  require 0 <= start < @last_position()
  claim result.start == start and start < result.end <= @last_position()
  claim @passes_over(result) and @misses_no_facet(result)

  (east, south, last) = (@east(), @south(), @last_position())
  column = band_at(@from.column, east, bands(south) * bands(east + south), start, last)
  row = band_at(@from.row, south, bands(east) * bands(east + south), start, last)
  diagonal =
    band_at(@from.column + @from.row, east + south, bands(east) * bands(south), start, last)
  end = min(column.end, min(row.end, diagonal.end))
  facet = facet_in(column.low, row.low, diagonal.low)
  other_side = facet_in(column.high, row.high, diagonal.high)
  proof on_facet(self, column.low, row.low, diagonal.low, start)
  proof on_facet(self, column.low, row.low, diagonal.low, end)
  proof on_facet(self, column.high, row.high, diagonal.high, start)
  proof on_facet(self, column.high, row.high, diagonal.high, end)
  prove every other: Facet {
    if @is_on(other, start) and @is_on(other, end) { other == facet or other == other_side }
  } by {
    in_bands(self, other, start)
    in_bands(self, other, end)
  }

  Crossing { start, end, facet, other_side }
}

// Each direction of edge divides the map into numbered bands. A line is in one of them until `end`,
// or else it runs all the way between the two bands `low` and `high`.
data Band { low: Int, high: Int, end: Int }

spec fn is_in_band(number: Int, first: Int, change: Int, position: Int, last: Int) -> Bool {
  0 <= (first - number) * last + change * position <= last
}

// The line starts on edge number `first`, and each band takes `width` positions to cross.
fn band_at(first: Int, change: Int, width: Int, position: Int, last: Int) -> Band {
  require width > 0 and last == width * bands(change) and 0 <= position < last
  claim position < result.end <= last
  claim every later in position..=result.end {
    is_in_band(result.low, first, change, later, last)
      and is_in_band(result.high, first, change, later, last)
  }

  claim every number: Int {
    every later in position + 1..=result.end {
      if is_in_band(number, first, change, position, last)
          and is_in_band(number, first, change, later, last) {
        number == result.low or number == result.high
      }
    }
  }

  claim result.high == result.low + if change == 0 { 1 } else { 0 }

  if change == 0 { return Band { low: first - 1, high: first, end: last } }
  crossed = position / width
  number = if change > 0 { first + crossed } else { first - crossed - 1 }
  Band { low: number, high: number, end: (crossed + 1) * width }
}

fn facet_in(column: Int, row: Int, diagonal: Int) -> Facet {
  Facet { column, row, is_southeast: diagonal > column + row }
}

// Three bands overlap in a facet.
proof fn on_facet(line: Line, column: Int, row: Int, diagonal: Int, position: Int) {
  require is_in_band(column, line.from.column, line.east(), position, line.last_position())
  require is_in_band(row, line.from.row, line.south(), position, line.last_position())
  require is_in_band(
    diagonal,
    line.from.column + line.from.row,
    line.east() + line.south(),
    position,
    line.last_position(),
  )
  claim line.is_on(Facet { column, row, is_southeast: diagonal > column + row }, position)
}

// And a facet lies in those three bands.
proof fn in_bands(line: Line, facet: Facet, position: Int) {
  require line.is_on(facet, position)
  claim is_in_band(facet.column, line.from.column, line.east(), position, line.last_position())
  claim is_in_band(facet.row, line.from.row, line.south(), position, line.last_position())
  claim is_in_band(
    facet.column + facet.row + if facet.is_southeast { 1 } else { 0 },
    line.from.column + line.from.row,
    line.east() + line.south(),
    position,
    line.last_position(),
  )
}
