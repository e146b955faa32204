// The stakes that flag the trail's line, and the sheet that lists them.
import csv
import ./hiker { Hiker }
import ./survey { Piece, Span, Survey }
import ./terrain { Spot, Terrain }
import ./trail { Trail }
import ./units { Slope, Unit, one_decimal, parse_millimeters }

// In micrometers, since a foot isn't a whole number of millimeters and the error would add up.
pub type Spacing = Int where 1_000_000 <= it

// A multiple of the spacing gets no stake if it's fewer millimeters than this from the trail's end.
const min_last_gap = 500

// In millimeters. It keeps the rounding of floats from taking a slope that equals a limit over it.
const height_noise = 0.001

data Stake {
  mark: Int,
  spot: Spot,
  // In millimeters.
  height: F64?,
  // These are about the way to the next stake. The grade is its average, as a percentage.
  grade: F64? = none,
  too_steep_for: List<Text> = [],
}

pub fn parse_spacing(text: Str) -> Spacing? {
  millimeters = try parse_millimeters(text.trim())
  Spacing.of(try (millimeters * 1000.0).round().to_int())
}

// Returns the sheet as CSV.
pub fn sheet(land: Terrain, trail: Trail, hikers: [Hiker], spacing: Spacing, unit: Unit) -> Text {
  var writer = csv.Writer.for_programs(',', line_ending: :lf)
  writer.write_row(["mark", "easting", "northing", "height", "grade", "too_steep_for"])
  for stake in set_stakes(land, Survey.new(land, trail), hikers, spacing) {
    (easting, northing) = land.coordinates(stake.spot)
    writer.write_row([
      unit.number(stake.mark),
      one_decimal(easting),
      one_decimal(northing),
      stake.height.map(height => one_decimal(height / unit.millimeters)) else "",
      stake.grade.map(grade => one_decimal(grade)) else "",
      stake.too_steep_for.join("; "),
    ])
  }

  writer.take_text()
}

fn set_stakes(land: Terrain, survey: Survey, hikers: [Hiker], spacing: Spacing) -> List<Stake> {
  pieces = survey.stretches.flat_map(stretch => stretch.pieces)
  var stakes = marks(survey.length, spacing).map(mark => stake_at(land, survey, mark))
  for next in 1..stakes.size {
    (from, to) = (stakes[next - 1], stakes[next])
    way = Span { start: from.mark, end: to.mark }
    near = pieces_touching(pieces, way)
    path = [from.spot] + joints_in(near, way) + [to.spot]
    var steepest = steepest_piece(near, way)
    if near.any(piece => piece.ground is none) {
      steepest = max(steepest, steepest_climb(land, path))
    }

    stakes[next - 1].grade = grade_along(land, path)
    stakes[next - 1].too_steep_for =
      hikers.filter(hiker => steepest > hiker.max_grade).map(hiker => hiker.name)
  }

  stakes
}

// Returns where the stakes go, in millimeters along the ground from waypoint 1.
fn marks(length: Size, spacing: Spacing) -> List<Int> {
  if length == 0 { return [] }
  var found: List<Int> = [0]
  loop {
    mark = (found.size * spacing + 500) / 1000
    if length - mark < min_last_gap { break }
    found.push(mark)
  }

  found + [length]
}

fn stake_at(land: Terrain, survey: Survey, mark: Int) -> Stake {
  spot = survey.spot_at(mark) else panic("a stake is on the trail")
  Stake { mark, spot, height: land.known_height(spot) }
}

// This includes a piece that shares only an end with the way.
fn pieces_touching(pieces: [Piece], way: Span) -> [Piece] {
  later = pieces[pieces.partition_point(piece => piece.span.end < way.start)..]
  later[..later.partition_point(piece => piece.span.start <= way.end)]
}

// Returns the spots between the way's ends where one piece gives way to the next.
fn joints_in(pieces: [Piece], way: Span) -> List<Spot> {
  pieces.filter(piece => way.start < piece.span.end < way.end).map(piece => piece.to)
}

fn grade_along(land: Terrain, path: [Spot]) -> F64? {
  rise = (try land.known_height(path[path.size - 1])) - (try land.known_height(path[0]))
  var cells = 0.0
  for index in 1..path.size { cells += path[index - 1].distance_to(path[index]) }
  100.0 * rise / (cells * F64(land.cell_size))
}

// A sliver that rounds to no length at a stake could be on either side, so it counts on both.
fn steepest_piece(pieces: [Piece], way: Span) -> Slope {
  var steepest: Slope = 0
  for piece in pieces {
    is_in_way = piece.span.length() == 0 or piece.span.overlap(way) is not none
    if is_in_way and piece.ground is some(slopes) { steepest = max(steepest, slopes.grade) }
  }

  steepest
}

// Returns the steepest average from one known height on the path to the next. Some of the ground
// between them is at least that steep, even if it has no heights.
fn steepest_climb(land: Terrain, path: [Spot]) -> Slope {
  var steepest: Slope = 0, last_height: F64? = none, cells = 0.0
  for index, spot in path {
    if index > 0 { cells += path[index - 1].distance_to(spot) }
    height = land.known_height(spot) else continue
    rise = (height - (last_height else height)).abs() - height_noise
    if rise > 0.0 {
      slope = (1000.0 * rise / (cells * F64(land.cell_size))).ceil()
      steepest = max(steepest, slope.to_int(low: 0) else panic("the two spots are apart"))
    }

    (last_height, cells) = (height, 0.0)
  }

  steepest
}
