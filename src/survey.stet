// Measures a trail on the ground: the slopes of each piece of it, and how far apart its rests are.
import ./line { Crossing, Line }
import ./slope { Slopes, slopes_at }
import ./terrain { Spot, Terrain }
import ./trail { Trail }
import ./units { Slope }

// A level rest is at least this many millimeters long, and slopes no more than this in either way.
pub const rest_length = 1500
pub const level_slope: Slope = 30

// A bench leans outward this much, so that it drains.
pub const bench_tilt: Slope = 20

// A part of the trail, in millimeters along the ground from its first waypoint.
pub data Span { start: Int, end: Int }

// The part of a stretch that's on one facet, so that its slopes are the same all along it.
pub data Piece {
  span: Span,
  from: Spot,
  to: Spot,
  // The natural ground's slopes, and its heights at both ends. They're none if it isn't mapped.
  ground: Slopes?,
  heights: (F64, F64)?,
  is_benched: Bool,
  is_permitted: Bool,
}

pub data Stretch { span: Span, pieces: List<Piece> }

pub type Survey {
  pub readonly stretches: List<Stretch>,
  pub readonly length: Int,
  // In order. A pad is a rest with no length.
  pub readonly rests: List<Span>,
  // The parts of the trail between one rest and the next. Both of its ends count as rests.
  pub readonly hauls: List<Span>,
}
  claim is_laid_out(@stretches, @length)

// Whether the pieces follow one another from `start` to `end`, with no gap and no overlap. A sliver
// may round to no length.
pub spec fn is_chain(pieces: [Piece], start: Int, end: Int) -> Bool {
  end == (if pieces.size == 0 { start } else { pieces[pieces.size - 1].span.end })
    and every i in 0..pieces.size {
      pieces[i].span.start == (if i == 0 { start } else { pieces[i - 1].span.end })
        and start <= pieces[i].span.start <= pieces[i].span.end <= end
        and every earlier in 0..i { pieces[earlier].span.end <= pieces[i].span.start }
    }
}

// Whether the stretches follow one another in the same way, and each is a chain of its pieces.
pub spec fn is_laid_out(stretches: [Stretch], length: Int) -> Bool {
  length == (if stretches.size == 0 { 0 } else { stretches[stretches.size - 1].span.end })
    and every i in 0..stretches.size {
      span = stretches[i].span
      span.start == (if i == 0 { 0 } else { stretches[i - 1].span.end })
        and 0 <= span.start <= span.end <= length
        and is_chain(stretches[i].pieces, span.start, span.end)
        and every earlier in 0..i { stretches[earlier].span.end <= span.start }
    }
}

pub fn Span.length(self) -> Int { @end - @start }

pub fn Span.overlap(self, other: Span) -> Span? {
  common = Span { start: max(@start, other.start), end: min(@end, other.end) }
  if common.start < common.end { common } else { none }
}

// How far along the piece a distance is, from 0 to 1.
pub fn Piece.fraction_at(self, distance: Int) -> F64 {
  if @span.length() == 0 { 0.0 } else { F64(distance - @span.start) / F64(@span.length()) }
}

pub fn Piece.spot_at(self, distance: Int) -> Spot { @from.toward(@to, @fraction_at(distance)) }

// The slopes that a wheel meets, once the trail is built.
pub fn Piece.tread(self) -> Slopes? {
  natural = try @ground
  if @is_benched { Slopes { ..natural, tilt: bench_tilt } } else { natural }
}

fn Piece.is_level(self) -> Bool {
  @tread() is some(slopes) and slopes.grade <= level_slope and slopes.tilt <= level_slope
}

// Whether there's a piece for each facet under the line, with that facet's own slopes and
// permission.
pub spec fn describes(pieces: [Piece], land: Terrain, line: Line, is_benched: Bool) -> Bool {
  crossings = line.crossings()
  pieces.size == crossings.size and every i in 0..pieces.size {
    pieces[i].ground == slopes_at(land, line, crossings[i])
      and pieces[i].is_benched == is_benched
      and pieces[i].is_permitted
        == (land.permits(crossings[i].facet) and land.permits(crossings[i].other_side))
  }
}

pub spec fn Survey.is_of(self, land: Terrain, trail: Trail) -> Bool {
  @stretches.size == trail.stretch_count() and every i in 0..trail.stretch_count() {
    if trail.line(i) is some(line) {
      describes(@stretches[i].pieces, land, line, trail.waypoints[i].is_benched)
    } else {
      @stretches[i].pieces.size == 0
    }
  }
}

pub fn Survey.new(land: Terrain, trail: Trail) -> Survey {
  claim result.is_of(land, trail)

  var stretches = List<Stretch>(), length = 0
  for index in 0..trail.stretch_count() {
    invariant is_laid_out(stretches, length)

    pieces = if trail.line(index) is some(line) {
      measure(land, line, trail.waypoints[index].is_benched, length)
    } else {
      List<Piece>()
    }

    span = Span { start: length, end: pieces.last()?.span.end else length }
    stretches.push(Stretch { span, pieces })
    length = span.end
  }

  rests = find_rests(trail, stretches, length)
  Survey { stretches, length, hauls: hauls_between(rests, length), rests }
}

// Returns the place that's this far along the trail, or none if the trail doesn't reach it.
pub fn Survey.spot_at(self, distance: Int) -> Spot? { @piece_at(distance)?.spot_at(distance) }

pub fn Survey.distance_to(self, waypoint: Size) -> Int {
  @stretches.get(waypoint)?.span.start else @length
}

pub fn Survey.piece_at(self, distance: Int) -> Piece? {
  passed = @stretches.partition_point(each => each.span.end < distance)
  stretch = try @stretches[passed..].first_where(each => not each.pieces.is_empty())
  stretch.pieces.get(stretch.pieces.partition_point(each => each.span.end < distance))
}

pub fn Stretch.is_permitted(self) -> Bool { @pieces.all(piece => piece.is_permitted) }

// Returns the worst grade and the worst tilt of the natural ground, or none if none of it is
// mapped.
pub fn Stretch.worst_slopes(self) -> Slopes? {
  mapped = @pieces.filter_map(piece => piece.ground)
  Slopes {
    grade: try mapped.map(slopes => slopes.grade).max(),
    tilt: try mapped.map(slopes => slopes.tilt).max(),
  }
}

fn measure(land: Terrain, line: Line, is_benched: Bool, start: Int) -> List<Piece> {
  claim describes(result, land, line, is_benched)
  claim is_chain(result, start, result.last()?.span.end else start)

  // The distance is added up before it's rounded, so that many small pieces don't drift.
  var pieces = List<Piece>(), nanometers = 0
  for crossing in line.crossings() {
    invariant nanometers >= 0 and is_chain(pieces, start, start + to_millimeters(nanometers))

    (from, to) = (spot_at(line, crossing.start), spot_at(line, crossing.end))
    heights = end_heights(land, crossing, from, to)
    run = (to.x - from.x).hypot(to.y - from.y) * F64(land.cell_size)
    rise = if heights is some((first, last)) { last - first } else { 0.0 }
    farther = nanometers + to_nanometers(run.hypot(rise))
    pieces.push(Piece {
      span: Span {
        start: start + to_millimeters(nanometers),
        end: start + to_millimeters(farther),
      },
      from,
      to,
      ground: slopes_at(land, line, crossing),
      heights,
      is_benched,
      is_permitted: land.permits(crossing.facet) and land.permits(crossing.other_side),
    })

    nanometers = farther
  }

  pieces
}

fn spot_at(line: Line, position: Int) -> Spot {
  line.from.spot().toward(line.to.spot(), F64(position) / F64(line.last_position()))
}

fn end_heights(land: Terrain, crossing: Crossing, from: Spot, to: Spot) -> (F64, F64)? {
  (try land.height_on(crossing.facet, from), try land.height_on(crossing.facet, to))
}

fn to_nanometers(millimeters: F64) -> Int {
  claim result >= 0

  (millimeters * 1e6).round().to_int(low: 0) else panic("a piece lies within one cell")
}

fn to_millimeters(nanometers: Int) -> Int { (nanometers + 500_000) / 1_000_000 }

fn find_rests(trail: Trail, stretches: [Stretch], length: Int) -> List<Span> {
  level = runs_where(stretches.flat_map(stretch => stretch.pieces), piece => piece.is_level())
  var rests = level.filter(run => run.length() >= rest_length)
  for index, waypoint in trail.waypoints {
    distance = if index < stretches.size { stretches[index].span.start } else { length }
    if waypoint.has_rest_pad { rests.push(Span { start: distance, end: distance }) }
  }

  rests.sorted_by(rest => rest.start)
}

// Returns the span of each unbroken run of pieces that are wanted.
pub fn runs_where(pieces: [Piece], is_wanted: fn(Piece) -> Bool) -> List<Span> {
  var runs = List<Span>(), is_in_run = false
  for piece in pieces {
    was_in_run = replace(edit is_in_run, is_wanted(piece))
    if not is_in_run { continue }
    if was_in_run { runs[runs.size - 1].end = piece.span.end } else { runs.push(piece.span) }
  }

  runs
}

// The rests are in order of their starts, and a pad may be inside another rest.
fn hauls_between(rests: [Span], length: Int) -> List<Span> {
  var hauls = List<Span>(), rested_until = 0
  for rest in rests {
    if rest.start > rested_until { hauls.push(Span { start: rested_until, end: rest.start }) }
    rested_until = max(rested_until, rest.end)
  }

  if length > rested_until { hauls.push(Span { start: rested_until, end: length }) }
  hauls
}
