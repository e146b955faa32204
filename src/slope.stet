// How steep a facet is along a line or straight downhill, and how much it tilts across a line.
import ./line { Crossing, Line }
import ./terrain { CellSize, Facet, Point, Terrain }
import ./units { Slope }

// A grade that a trail could be built to.
pub const steepest_grade = 1000
pub type Grade = Slope where it <= steepest_grade

// A bench holds only where the ground tilts this much or less.
pub const max_tilt_to_bench: Slope = 700

// These are rounded up, so one is over a limit exactly when the true slope is.
pub data Slopes { grade: Slope, tilt: Slope }

// Whether ground that rises this much over the line's length has a slope of at most `limit`. Both
// sides are squared, since the length is a square root.
pub spec fn rises_within(rise: Int, line: Line, cell_size: Int, limit: Int) -> Bool {
  east = line.to.column - line.from.column
  south = line.to.row - line.from.row
  (1000 * rise) * (1000 * rise)
    <= (limit * limit) * (cell_size * cell_size * (east * east + south * south))
}

// Whether the facet has heights, and its true grade along the line is at most `limit`.
pub spec fn is_grade_within(land: Terrain, facet: Facet, line: Line, limit: Int) -> Bool {
  rise = land.gradient(facet) else return false
  along =
    rise.east * (line.to.column - line.from.column) + rise.south * (line.to.row - line.from.row)
  rises_within(along, line, land.cell_size, limit)
}

// Whether the facet has heights, and its true tilt across the line is at most `limit`.
pub spec fn is_tilt_within(land: Terrain, facet: Facet, line: Line, limit: Int) -> Bool {
  rise = land.gradient(facet) else return false
  across =
    rise.east * (line.to.row - line.from.row) - rise.south * (line.to.column - line.from.column)
  rises_within(across, line, land.cell_size, limit)
}

// Whether the facet has heights, and its true slope straight downhill is at most `limit`.
pub spec fn is_fall_within(land: Terrain, facet: Facet, limit: Int) -> Bool {
  rise = land.gradient(facet) else return false
  1_000_000 * (rise.east * rise.east + rise.south * rise.south)
    <= (limit * limit) * (land.cell_size * land.cell_size)
}

// Whether that's so of every facet that touches the point.
pub spec fn is_all_around_within(land: Terrain, point: Point, limit: Int) -> Bool {
  every facet: Facet {
    if facet.touches(point) { is_fall_within(land, facet, limit) }
  }
}

// Along an edge, this is the worse of the two sides. It's none if either has no heights.
pub fn slopes_at(land: Terrain, line: Line, crossing: Crossing) -> Slopes? {
  claim every limit: Slope {
    (result is some(slopes) and slopes.grade <= limit)
      == (is_grade_within(land, crossing.facet, line, limit)
        and is_grade_within(land, crossing.other_side, line, limit))
  }

  claim every limit: Slope {
    (result is some(slopes) and slopes.tilt <= limit)
      == (is_tilt_within(land, crossing.facet, line, limit)
        and is_tilt_within(land, crossing.other_side, line, limit))
  }

  one = try facet_slopes(land, line, crossing.facet)
  other = try facet_slopes(land, line, crossing.other_side)
  Slopes { grade: max(one.grade, other.grade), tilt: max(one.tilt, other.tilt) }
}

// The worst that a chair meets if it faces every way at this point. It's rounded up, and is none if
// any facet that touches the point has no heights.
pub fn steepest_around(land: Terrain, point: Point) -> Slope? {
  claim every limit: Slope {
    (result is some(slope) and slope <= limit) == is_all_around_within(land, point, limit)
  }

  var steepest: Slope = 0
  for facet in point.facets() { steepest = max(steepest, try fall_of(land, facet)) }
  steepest
}

// The slope straight downhill, rounded up. It's none if the facet has no heights.
pub fn fall_of(land: Terrain, facet: Facet) -> Slope? {
  claim every limit: Slope {
    (result is some(slope) and slope <= limit) == is_fall_within(land, facet, limit)
  }

  rise = try land.gradient(facet)
  fall_squared = i128(rise.east * rise.east + rise.south * rise.south)
  root_rounded_up(quotient_rounded_up(1_000_000 * fall_squared, land.cell_size * land.cell_size))
}

// Whether the facet is within the grade along the line, and a bench across it would hold. The
// search asks this of every facet under every move, so it tests both at once and takes no root.
pub fn is_in_grade_and_benchable(land: Terrain, facet: Facet, line: Line, limit: Grade) -> Bool {
  claim result
    == (is_grade_within(land, facet, line, limit) and is_tilt_within(land, facet, line, 700))

  gradient = land.gradient(facet) else return false
  rise = 1000 * (gradient.east * line.east() + gradient.south * line.south())
  run = run_squared(line, land.cell_size)
  if i128(rise) * rise > limit * limit * run { return false }
  lean = 1000 * (gradient.east * line.south() - gradient.south * line.east())
  i128(lean) * lean <= max_tilt_to_bench * max_tilt_to_bench * run
}

fn facet_slopes(land: Terrain, line: Line, facet: Facet) -> Slopes? {
  rise = try land.gradient(facet)
  Slopes {
    grade: slope_of(rise.east * line.east() + rise.south * line.south(), line, land.cell_size),
    tilt: slope_of(rise.east * line.south() - rise.south * line.east(), line, land.cell_size),
  }
}

fn slope_of(rise: Int, line: Line, cell_size: CellSize) -> Slope {
  claim every limit: Slope {
    (result <= limit) == rises_within(rise, line, cell_size, limit)
  }

  root_rounded_up(
    quotient_rounded_up(i128(1000 * rise) * (1000 * rise), run_squared(line, cell_size))
  )
}

fn run_squared(line: Line, cell_size: CellSize) -> i128 {
  i128(cell_size * cell_size) * (line.east() * line.east() + line.south() * line.south())
}

fn quotient_rounded_up(dividend: i128, divisor: i128) -> Int {
  require dividend >= 0 and divisor > 0
  claim every bound: Int { (result <= bound) == (dividend <= bound * divisor) }

  Int((dividend + divisor - 1) / divisor)
}

fn root_rounded_up(square: Int) -> Slope {
  claim every bound: Slope { (result <= bound) == (square <= bound * bound) }

  root = square.isqrt()
  if root * root == square { root } else { root + 1 }
}
