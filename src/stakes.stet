// The stakes that flag the trail's line, and the sheet that lists them.
import csv
import ./hiker { Hiker }
import ./survey { Piece, Span, Survey, is_chain }
import ./terrain { Spot, Terrain }
import ./trail { Trail }
import ./units { Slope, Unit, one_decimal, parse_millimeters }

// In micrometers, since a foot isn't a whole number of millimeters and the error would add up.
pub type StakeSpacing = Int where 1_000_000 <= it

// A multiple of the spacing gets no stake if it's fewer millimeters than this from the trail's end.
const min_last_way = 500

// In millimeters. It keeps the rounding of floats from taking a slope that equals a limit over it.
const height_noise = 0.001

data Stake {
  mark: Int,
  spot: Spot,
  // In millimeters.
  height: F64?,
  // These are about the way to the next stake. The grade is its average, as a percentage.
  grade: F64? = none,
  too_steep_for: List<Text> = [],
  lacks_heights: Bool = false,
}

// The way up or down from one known height to the next, over pieces that have none. Some of that
// ground is at least as steep as its average grade.
data Climb { span: Span, grade: Slope }

pub fn parse_spacing(text: Str) -> StakeSpacing? {
  millimeters = try parse_millimeters(text.trim())
  StakeSpacing.of(try (millimeters * 1000.0).round().to_int())
}

// Returns the sheet as CSV.
pub fn sheet(
  land: Terrain,
  trail: Trail,
  hikers: [Hiker],
  spacing: StakeSpacing,
  unit: Unit,
) -> Text {
  var writer = csv.Writer.for_programs(',', line_ending: :lf)
  writer.write_row([
    "mark", "easting", "northing", "height", "grade", "too_steep_for", "no_heights",
  ])
  for stake in set_stakes(land, Survey.new(land, trail), hikers, spacing) {
    (easting, northing) = land.coordinates(stake.spot)
    writer.write_row([
      unit.number(stake.mark),
      one_decimal(easting),
      one_decimal(northing),
      stake.height.map(height => unit.fractional_number(height)) else "",
      stake.grade.map(grade => one_decimal(grade)) else "",
      stake.too_steep_for.join("; "),
      if stake.lacks_heights { "yes" } else { "" },
    ])
  }

  writer.take_text()
}

// Whether any of the piece is between these two marks, or it has no length and is at one of them.
spec fn is_between(piece: Piece, start: Int, end: Int) -> Bool {
  (piece.span.start < end and start < piece.span.end)
    or (piece.span.start == piece.span.end and start <= piece.span.start <= end)
}

spec fn is_too_steep(piece: Piece, hiker: Hiker) -> Bool {
  piece.ground is some(slopes) and slopes.grade > hiker.max_grade
}

spec fn has_gap(pieces: [Piece], start: Int, end: Int) -> Bool {
  any piece in pieces { is_between(piece, start, end) and piece.ground is none }
}

// Whether the names are those of everyone for whom a piece between the marks is too steep. There
// may be others only if one of those pieces has no heights.
spec fn are_right_names(
  names: [Text],
  hikers: [Hiker],
  pieces: [Piece],
  start: Int,
  end: Int,
) -> Bool {
  (every hiker in hikers {
    every piece in pieces {
      if is_between(piece, start, end) and is_too_steep(piece, hiker) { names.has(hiker.name) }
    }
  })
    and every name in names {
      any hiker in hikers {
        hiker.name == name and any piece in pieces {
          is_between(piece, start, end) and (is_too_steep(piece, hiker) or piece.ground is none)
        }
      }
    }
}

// Whether the hiker is named at the stake that comes just before the piece.
spec fn warns_of(stakes: [Stake], piece: Piece, hiker: Hiker) -> Bool {
  any i in 1..stakes.size {
    stakes[i - 1].mark <= piece.span.start <= stakes[i].mark
      and stakes[i - 1].too_steep_for.has(hiker.name)
  }
}

// Whether the stake that comes just before the piece says that there are no heights.
spec fn flags(stakes: [Stake], piece: Piece) -> Bool {
  any i in 1..stakes.size {
    stakes[i - 1].mark <= piece.span.start <= stakes[i].mark and stakes[i - 1].lacks_heights
  }
}

spec fn are_right_flags(stakes: [Stake], pieces: [Piece]) -> Bool {
  every i in 1..stakes.size {
    stakes[i - 1].lacks_heights == has_gap(pieces, stakes[i - 1].mark, stakes[i].mark)
  }
}

fn set_stakes(
  land: Terrain,
  survey: Survey,
  hikers: [Hiker],
  spacing: StakeSpacing,
) -> List<Stake> {
  claim result.map(stake => stake.mark) == marks(survey.length, spacing)
  claim every i in 1..result.size {
    are_right_names(
      result[i - 1].too_steep_for,
      hikers,
      survey.pieces(),
      result[i - 1].mark,
      result[i].mark,
    )
  }

  claim are_right_flags(result, survey.pieces())

  // The harm that must never happen: the trail is too steep for someone, and the sheet doesn't say
  // so at the stake before that place.
  claim every hiker in hikers {
    every stretch in survey.stretches {
      every piece in stretch.pieces {
        if survey.length > 0 and is_too_steep(piece, hiker) { warns_of(result, piece, hiker) }
      }
    }
  }

  // Nor does it pass ground with no heights in silence.
  claim every stretch in survey.stretches {
    every piece in stretch.pieces {
      if survey.length > 0 and piece.ground is none { flags(result, piece) }
    }
  }

  pieces = survey.pieces()
  climbs = find_climbs(land, pieces)
  places = marks(survey.length, spacing)
  var stakes = List<Stake>()
  for index, mark in places {
    invariant every i in 0..index {
      if i + 1 < places.size {
        are_right_names(stakes[i].too_steep_for, hikers, pieces, places[i], places[i + 1])
          and stakes[i].lacks_heights == has_gap(pieces, places[i], places[i + 1])
      }
    }

    var stake = stake_at(land, survey, mark)
    if places.get(index + 1) is some(next) {
      way = Span { start: mark, end: next }
      near = pieces_touching(pieces, way)
      path = [stake.spot] + joints_in(near, way) + [stake_at(land, survey, next).spot]
      stake.grade = grade_along(land, path)
      stake.lacks_heights = lacks_heights(near, way)

      // A way with heights has no climbs in it, but finding them isn't proved. Looking only where
      // the stake is flagged proves that no other stake names anyone for one.
      climb = if stake.lacks_heights { steepest_climb(climbs, way) } else { 0 }
      stake.too_steep_for = too_steep_for(hikers, near, climb, way)
    }

    stakes.push(stake)
  }

  proof nothing_is_hidden(stakes, hikers, pieces, survey.length)
  stakes
}

proof fn nothing_is_hidden(stakes: [Stake], hikers: [Hiker], pieces: [Piece], length: Int) {
  require is_chain(pieces, 0, length)
  require length == 0
    or (stakes.size >= 2 and stakes[0].mark == 0 and stakes[stakes.size - 1].mark == length)
  require every i in 1..stakes.size {
    are_right_names(stakes[i - 1].too_steep_for, hikers, pieces, stakes[i - 1].mark, stakes[i].mark)
  }

  require are_right_flags(stakes, pieces)
  claim every piece in pieces {
    if length > 0 and piece.ground is none { flags(stakes, piece) }
  }

  claim every hiker in hikers {
    every piece in pieces {
      if length > 0 and is_too_steep(piece, hiker) { warns_of(stakes, piece, hiker) }
    }
  }

  prove every piece in pieces {
    if length > 0 {
      any i in 1..stakes.size {
        stakes[i - 1].mark <= piece.span.start <= stakes[i].mark
          and is_between(piece, stakes[i - 1].mark, stakes[i].mark)
      }
    }
  } by {
    // The stakes run from end to end, so the piece starts between some two of them.
    if length > 0 { is_in_some_way(stakes, piece) }
  }
}

proof fn is_in_some_way(stakes: [Stake], piece: Piece) {
  require stakes.size >= 2
    and stakes[0].mark <= piece.span.start <= piece.span.end <= stakes[stakes.size - 1].mark
  claim any i in 1..stakes.size {
    stakes[i - 1].mark <= piece.span.start <= stakes[i].mark
      and is_between(piece, stakes[i - 1].mark, stakes[i].mark)
  }

  if stakes.size > 2 and stakes[1].mark <= piece.span.start { is_in_some_way(stakes[1..], piece) }
}

// Returns where the stakes go, in millimeters along the ground from waypoint 1.
fn marks(length: Size, spacing: StakeSpacing) -> List<Int> {
  claim if length == 0 {
    result.size == 0
  } else {
    result.size >= 2 and result[0] == 0 and result[result.size - 1] == length
  }

  claim every i in 1..result.size { result[i - 1] < result[i] }

  // The others are the multiples, to the millimeter, for as long as those are 0.5 m from the end.
  claim every i in 1..result.size - 1 {
    (1000 * result[i] - i * spacing).abs() <= 500 and result[i] + 500 <= length
  }

  claim length == 0 or (result.size - 1) * spacing > 1000 * (length - 500)

  if length == 0 { return [] }
  var found: List<Int> = [0]
  loop {
    mark = (found.size * spacing + 500) / 1000
    if length - mark < min_last_way { break }
    found.push(mark)
  }

  found + [length]
}

fn stake_at(land: Terrain, survey: Survey, mark: Int) -> Stake {
  spot = survey.spot_at(mark) else panic("a stake is on the trail")
  Stake { mark, spot, height: land.height_including_rims(spot) }
}

spec fn touches(piece: Piece, way: Span) -> Bool {
  piece.span.start <= piece.span.end and piece.span.start <= way.end and way.start <= piece.span.end
}

// This includes a piece that shares only an end with the way.
fn pieces_touching(pieces: [Piece], way: Span) -> [Piece] {
  spec is_in_order = is_chain(pieces, 0, pieces.last()?.span.end else 0)
  claim if is_in_order {
    every piece in result {
      touches(piece, way) and any other in pieces { identical(piece, other) }
    }
  }

  claim if is_in_order {
    every piece in pieces {
      if touches(piece, way) {
        any other in result { identical(piece, other) }
      }
    }
  }

  later = pieces[pieces.partition_point(piece => piece.span.end < way.start)..]
  later[..later.partition_point(piece => piece.span.start <= way.end)]
}

// Returns the spots between the way's ends where one piece gives way to the next.
fn joints_in(pieces: [Piece], way: Span) -> List<Spot> {
  pieces.filter(piece => way.start < piece.span.end < way.end).map(piece => piece.to)
}

fn grade_along(land: Terrain, path: [Spot]) -> F64? {
  rise = (try land.height_including_rims(path[path.size - 1]))
    - (try land.height_including_rims(path[0]))
  var cells = 0.0
  for index in 1..path.size { cells += path[index - 1].distance_to(path[index]) }
  100.0 * rise / (cells * F64(land.cell_size))
}

// A sliver that rounds to no length at a stake could be on either side, so it counts on both.
fn is_in_way(span: Span, way: Span) -> Bool {
  span.overlap(way) is not none or (span.start == span.end and way.start <= span.start <= way.end)
}

fn lacks_heights(near: [Piece], way: Span) -> Bool {
  proved require way.start < way.end and every piece in near { touches(piece, way) }
  claim result == has_gap(near, way.start, way.end)

  near.any(piece => piece.ground is none and is_in_way(piece.span, way))
}

// `climb` is the grade of the steepest climb across a gap in this way.
fn too_steep_for(hikers: [Hiker], near: [Piece], climb: Slope, way: Span) -> List<Text> {
  proved require way.start < way.end and every piece in near { touches(piece, way) }
  proved require climb == 0 or has_gap(near, way.start, way.end)
  claim are_right_names(result, hikers, near, way.start, way.end)

  steepest = max(steepest_piece(near, way), climb)
  hikers.filter(hiker => steepest > hiker.max_grade).map(hiker => hiker.name)
}

fn steepest_piece(pieces: [Piece], way: Span) -> Slope {
  proved require way.start < way.end and every piece in pieces { touches(piece, way) }
  claim every limit: Slope {
    (result > limit) == any piece in pieces {
      is_between(piece, way.start, way.end)
        and piece.ground is some(slopes)
        and slopes.grade > limit
    }
  }

  var steepest: Slope = 0
  for piece in pieces {
    if is_in_way(piece.span, way) and piece.ground is some(slopes) {
      steepest = max(steepest, slopes.grade)
    }
  }

  steepest
}

fn steepest_climb(climbs: [Climb], way: Span) -> Slope {
  var steepest: Slope = 0
  for climb in climbs[climbs.partition_point(each => each.span.end < way.start)..] {
    if climb.span.start > way.end { break }
    if is_in_way(climb.span, way) { steepest = max(steepest, climb.grade) }
  }

  steepest
}

// Returns them in order. They're found for the whole trail, so that no stake cuts one short.
fn find_climbs(land: Terrain, pieces: [Piece]) -> List<Climb> {
  var climbs = List<Climb>(), last_known: (Int, F64)? = none, cells = 0.0
  for piece in pieces {
    if piece.ground is not none { continue }
    if land.height_including_rims(piece.from) is some(height) {
      (last_known, cells) = ((piece.span.start, height), 0.0)
    }

    cells += piece.from.distance_to(piece.to)
    (some((start, first)), some(last)) =
      (last_known, land.height_including_rims(piece.to)) else continue
    rise = (last - first).abs() - height_noise
    if rise > 0.0 {
      slope = (1000.0 * rise / (cells * F64(land.cell_size))).ceil()
      grade = slope.to_int(low: 0) else panic("the two spots are apart")
      climbs.push(Climb { span: Span { start, end: piece.span.end }, grade })
    }
  }

  climbs
}
