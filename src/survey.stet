// Measures a trail on the ground: the slopes of its pieces and turns, and how far apart its rests
// are.
import ./line { Crossing, Line }
import ./pads { Pad, find_pads, has_pad_at, one_holds_at }
import ./slope { Slopes, max_tilt_to_bench, slopes_at }
import ./terrain { Spot, Terrain }
import ./trail { Site, Trail }
import ./turns { Turn, are_turns_of, find_turns }
import ./units { Slope }

// A level rest is at least this many millimeters long, and slopes no more than this in either way.
pub const rest_length = 1500
pub const level_slope: Slope = 30

// A bench leans outward this much, so that it drains.
pub const bench_tilt: Slope = 20

// A part of the trail, in millimeters along the ground from its first waypoint.
pub data Span { start: Int, end: Int }

// The part of a stretch that's on one facet, so that its slopes are the same all along it.
pub data Piece {
  span: Span,
  from: Spot,
  to: Spot,
  // The natural ground's slopes. They're none if it isn't mapped.
  ground: Slopes?,
  // Its heights at both ends. Along some rims it has these and no slopes: see `end_heights`.
  heights: (F64, F64)?,
  is_benched: Bool,
  is_permitted: Bool,
}

pub data Stretch { span: Span, pieces: List<Piece> }

pub type Survey {
  pub readonly stretches: List<Stretch>,
  pub readonly length: Int,
  // In order, whether or not they hold.
  pub readonly pads: List<Pad>,
  // In order. A pad that holds is a rest with no length.
  pub readonly rests: List<Span>,
  // The parts of the trail between one rest and the next. Both of its ends count as rests.
  pub readonly hauls: List<Span>,
  // In order.
  pub readonly turns: List<Turn>,
}
  claim is_laid_out(@stretches, @length)

// Whether the pieces follow one another from `start` to `end`, with no break and no overlap. A
// sliver may round to no length.
pub spec fn is_chain(pieces: [Piece], start: Int, end: Int) -> Bool {
  end == (if pieces.size == 0 { start } else { pieces[pieces.size - 1].span.end })
    and every i in 0..pieces.size {
      pieces[i].span.start == (if i == 0 { start } else { pieces[i - 1].span.end })
        and start <= pieces[i].span.start <= pieces[i].span.end <= end
        and every earlier in 0..i { pieces[earlier].span.end <= pieces[i].span.start }
    }
}

// Whether the stretches follow one another in the same way, and each is a chain of its pieces.
pub spec fn is_laid_out(stretches: [Stretch], length: Int) -> Bool {
  length == (if stretches.size == 0 { 0 } else { stretches[stretches.size - 1].span.end })
    and every i in 0..stretches.size {
      span = stretches[i].span
      span.start == (if i == 0 { 0 } else { stretches[i - 1].span.end })
        and 0 <= span.start <= span.end <= length
        and is_chain(stretches[i].pieces, span.start, span.end)
        and every earlier in 0..i { stretches[earlier].span.end <= span.start }
    }
}

pub fn Span.length(self) -> Int { @end - @start }

// Whether the two share more than an end. A span with no length meets one that it's inside.
pub spec fn Span.meets(self, other: Span) -> Bool { @start < other.end and other.start < @end }

pub spec fn Span.covers(self, part: Span) -> Bool { @start <= part.start and part.end <= @end }

pub fn Span.overlap(self, other: Span) -> Span? {
  common = Span { start: max(@start, other.start), end: min(@end, other.end) }
  if common.start < common.end { common } else { none }
}

// How far along the piece a distance is, from 0 to 1.
pub fn Piece.fraction_at(self, distance: Int) -> F64 {
  if @span.length() == 0 { 0.0 } else { F64(distance - @span.start) / F64(@span.length()) }
}

pub fn Piece.spot_at(self, distance: Int) -> Spot { @from.toward(@to, @fraction_at(distance)) }

// Whether a bench is planned here that wouldn't hold.
pub fn Piece.is_too_steep_to_bench(self) -> Bool {
  @is_benched and @ground is some(natural) and natural.tilt > max_tilt_to_bench
}

// The slopes that a wheel meets, once the trail is built.
pub fn Piece.tread(self) -> Slopes? {
  natural = try @ground
  if @is_benched and not @is_too_steep_to_bench() {
    Slopes { ..natural, tilt: bench_tilt }
  } else {
    natural
  }
}

fn Piece.is_level(self) -> Bool {
  @tread() is some(slopes) and slopes.grade <= level_slope and slopes.tilt <= level_slope
}

// Whether there's a piece for each facet under the line, with that facet's own slopes and
// permission.
pub spec fn describes(pieces: [Piece], land: Terrain, line: Line, is_benched: Bool) -> Bool {
  crossings = line.crossings()
  pieces.size == crossings.size and every i in 0..pieces.size {
    pieces[i].ground == slopes_at(land, line, crossings[i])
      and pieces[i].is_benched == is_benched
      and pieces[i].is_permitted
        == (land.permits(crossings[i].facet) and land.permits(crossings[i].other_side))
  }
}

pub spec fn Survey.is_of(self, land: Terrain, trail: Trail) -> Bool {
  @stretches.size == trail.stretch_count() and every i in 0..trail.stretch_count() {
    if trail.line(i) is some(line) {
      describes(@stretches[i].pieces, land, line, trail.waypoints[i].is_benched)
    } else {
      @stretches[i].pieces.size == 0
    }
  }
}

pub spec fn is_rest(
  span: Span,
  land: Terrain,
  trail: Trail,
  stretches: [Stretch],
  length: Int,
) -> Bool {
  (span.start == span.end and has_pad_at(span.start, land, trail, stretches))
    or is_level_rest(span, stretches, length)
}

// Whether the span is at least 1.5 m of trail that's level all along. The numbers are those in
// README.md, and are repeated here so that a slip in the code's constants is caught.
spec fn is_level_rest(span: Span, stretches: [Stretch], length: Int) -> Bool {
  0 <= span.start and span.start + 1500 <= span.end <= length and every stretch in stretches {
    every piece in stretch.pieces {
      if piece.span.meets(span) {
        piece.ground is some(slopes)
          and slopes.grade <= 30
          and slopes.tilt <= if piece.is_benched { 700 } else { 30 }
      }
    }
  }
}

// Whether there's anywhere to rest between the two ends of this part of the trail.
pub spec fn Survey.has_rest_in(self, part: Span, land: Terrain, trail: Trail) -> Bool {
  any rest: Span {
    rest.meets(part) and is_rest(rest, land, trail, @stretches, @length)
  }
}

// Whether the hauls are all of the trail that has no rest in it, and nothing else.
pub spec fn Survey.has_true_hauls(self, land: Terrain, trail: Trail) -> Bool {
  (every haul in @hauls { 0 <= haul.start < haul.end <= @length }) and every part: Span {
    if 0 <= part.start < part.end <= @length {
      (any haul in @hauls { haul.covers(part) }) == not @has_rest_in(part, land, trail)
    }
  }
}

pub fn Survey.new(land: Terrain, trail: Trail) -> Survey {
  claim result.is_of(land, trail)
  claim result.has_true_hauls(land, trail)
  claim are_turns_of(result.turns, land, trail, result.stretches)
  claim every rest in result.rests { is_rest(rest, land, trail, result.stretches, result.length) }

  var stretches = List<Stretch>(), length = 0
  for index in 0..trail.stretch_count() {
    pieces = if trail.line(index) is some(line) {
      measure(land, line, trail.waypoints[index].is_benched, length)
    } else {
      List<Piece>()
    }

    span = Span { start: length, end: pieces.last()?.span.end else length }
    stretches.push(Stretch { span, pieces })
    length = span.end
  }

  pads = find_pads(land, trail, stretches, length)
  rests = find_rests(pads, stretches, length)
  turns = find_turns(land, trail, stretches)
  Survey { stretches, length, hauls: hauls_between(rests, length), pads, rests, turns }
}

// Returns the place that's this far along the trail, or none if the trail doesn't reach it.
pub fn Survey.spot_at(self, distance: Int) -> Spot? { @piece_at(distance)?.spot_at(distance) }

// Returns the pieces of all the stretches, in order.
pub fn Survey.pieces(self) -> List<Piece> {
  claim is_chain(result, 0, @length)
  claim every stretch in @stretches {
    every piece in stretch.pieces {
      any other in result { identical(piece, other) }
    }
  }

  proof pieces_are_chained(@stretches, @length)
  @stretches.flat_map(stretch => stretch.pieces)
}

pub fn Survey.distance_to(self, waypoint: Size) -> Int {
  @stretches.get(waypoint)?.span.start else @length
}

pub fn Survey.turn_at(self, waypoint: Size) -> Turn? {
  turn = try @turns.get(@turns.partition_point(each => each.waypoint < waypoint))
  if turn.waypoint == waypoint { turn } else { none }
}

// Returns the waypoint's own pad, and those along the stretch that starts there.
pub fn Survey.pads_from(self, waypoint: Size) -> [Pad] {
  later = @pads[@pads.partition_point(pad => pad.site.waypoint < waypoint)..]
  later[..later.partition_point(pad => pad.site.waypoint == waypoint)]
}

pub fn Survey.pads_along(self, stretch: Size) -> List<Pad> {
  @pads_from(stretch).filter(pad => pad.site.offset > 0)
}

// A place that's on a waypoint is that waypoint's, or the first's if several are at one point.
pub fn Survey.site_at(self, distance: Int) -> Site {
  require 0 <= distance <= @length

  waypoint = @stretches.partition_point(stretch => stretch.span.start < distance)
  if @distance_to(waypoint) == distance { return Site { waypoint, offset: 0 } }
  Site { waypoint: waypoint - 1, offset: distance - @distance_to(waypoint - 1) }
}

// Returns the stretch's nearest point to the spot. At either end, that's its own waypoint.
pub fn Survey.site_on(self, stretch: Size, spot: Spot) -> Site {
  span = @stretches[stretch].span
  offset = @stretches[stretch].nearest_to(spot) - span.start
  if offset > 0 and offset == span.length() { return Site { waypoint: stretch + 1, offset: 0 } }
  Site { waypoint: stretch, offset }
}

pub fn Survey.piece_at(self, distance: Int) -> Piece? {
  passed = @stretches.partition_point(each => each.span.end < distance)
  stretch = try @stretches[passed..].first_where(each => not each.pieces.is_empty())
  stretch.piece_at(distance)
}

pub fn Stretch.piece_at(self, distance: Int) -> Piece? {
  @pieces.get(@pieces.partition_point(each => each.span.end < distance))
}

// Returns how far along the trail this stretch's nearest point to the spot is.
fn Stretch.nearest_to(self, spot: Spot) -> Int {
  (some(from), some(to)) = (@pieces.first()?.from, @pieces.last()?.to) else return @span.start
  wanted = spot.fraction_between(from, to)
  piece = @pieces[@pieces.partition_point(each => each.to.fraction_between(from, to) < wanted)]
  fraction = from.toward(to, wanted).fraction_between(piece.from, piece.to)
  offset = (fraction * F64(piece.span.length())).round().to_int() else panic("it's on the piece")
  piece.span.start + offset
}

pub fn Stretch.is_permitted(self) -> Bool { @pieces.all(piece => piece.is_permitted) }

// Returns the worst grade and the worst tilt of the natural ground, or none if none of it is
// mapped.
pub fn Stretch.worst_slopes(self) -> Slopes? {
  claim every limit: Slope {
    (result is some(worst) and worst.grade > limit)
      == any piece in @pieces { piece.ground is some(slopes) and slopes.grade > limit }
  }

  claim every limit: Slope {
    (result is some(worst) and worst.tilt > limit)
      == any piece in @pieces { piece.ground is some(slopes) and slopes.tilt > limit }
  }

  mapped = @pieces.filter_map(piece => piece.ground)
  Slopes {
    grade: try mapped.map(slopes => slopes.grade).max(),
    tilt: try mapped.map(slopes => slopes.tilt).max(),
  }
}

fn measure(land: Terrain, line: Line, is_benched: Bool, start: Int) -> List<Piece> {
  claim describes(result, land, line, is_benched)
  claim is_chain(result, start, result.last()?.span.end else start)

  // The distance is added up before it's rounded, so that many small pieces don't drift.
  var pieces = List<Piece>(), nanometers = 0
  for crossing in line.crossings() {
    invariant nanometers >= 0 and is_chain(pieces, start, start + to_millimeters(nanometers))

    (from, to) = (spot_at(line, crossing.start), spot_at(line, crossing.end))
    heights = end_heights(land, crossing, from, to)
    run = (to.x - from.x).hypot(to.y - from.y) * F64(land.cell_size)
    rise = if heights is some((first, last)) { last - first } else { 0.0 }
    farther = nanometers + to_nanometers(run.hypot(rise))
    pieces.push(Piece {
      span: Span {
        start: start + to_millimeters(nanometers),
        end: start + to_millimeters(farther),
      },
      from,
      to,
      ground: slopes_at(land, line, crossing),
      heights,
      is_benched,
      is_permitted: land.permits(crossing.facet) and land.permits(crossing.other_side),
    })

    nanometers = farther
  }

  pieces
}

fn spot_at(line: Line, position: Int) -> Spot {
  line.from.spot().toward(line.to.spot(), F64(position) / F64(line.last_position()))
}

// Along an edge this reads only `facet`, which is the north or west side. So it's none along the
// north or west rim of the grid, or just south or east of a gap, and `measure` takes those pieces
// to be level. Along the opposite rims it has the heights, and they're measured along the ground.
fn end_heights(land: Terrain, crossing: Crossing, from: Spot, to: Spot) -> (F64, F64)? {
  (try land.height_on_facet(crossing.facet, from), try land.height_on_facet(crossing.facet, to))
}

fn to_nanometers(millimeters: F64) -> Int {
  claim result >= 0

  (millimeters * 1e6).round().to_int(low: 0) else panic("a piece lies within one cell")
}

fn to_millimeters(nanometers: Int) -> Int { (nanometers + 500_000) / 1_000_000 }

fn find_rests(pads: [Pad], stretches: [Stretch], length: Int) -> List<Span> {
  proved require is_laid_out(stretches, length)
  proved require every pad in pads { 0 <= pad.distance <= length }
  claim are_in_order(result, length)
  claim every rest in result {
    (rest.start == rest.end and one_holds_at(pads, rest.start))
      or is_level_rest(rest, stretches, length)
  }

  claim every span: Span {
    if (span.start == span.end and one_holds_at(pads, span.start))
        or is_level_rest(span, stretches, length) {
      any rest in result { rest.covers(span) }
    }
  }

  on_pads = pads
    .filter(pad => pad.too_steep is none)
    .map(pad => Span { start: pad.distance, end: pad.distance })
  (level_rests(stretches, proof_only(length)) + on_pads).sorted_by(rest => rest.start)
}

fn level_rests(stretches: [Stretch], length: ProofOnly<Int>) -> List<Span> {
  proved require is_laid_out(stretches, length)
  claim every rest in result { is_level_rest(rest, stretches, length) }
  claim every span: Span {
    if is_level_rest(span, stretches, length) {
      any rest in result { rest.covers(span) }
    }
  }

  pieces = stretches.flat_map(stretch => stretch.pieces)
  proof pieces_are_chained(stretches, length)
  prove every stretch in stretches {
    every piece in stretch.pieces {
      any other in pieces { identical(piece, other) }
    }
  }

  prove every span: Span {
    if is_level_rest(span, stretches, length) {
      every piece in pieces {
        if piece.span.meets(span) { piece.is_level() }
      }
    }
  }

  runs_where(pieces, piece => piece.is_level()).filter(run => run.length() >= rest_length)
}

proof fn pieces_are_chained(stretches: [Stretch], length: Int) {
  require is_laid_out(stretches, length)
  claim is_chain(stretches.flat_map(stretch => stretch.pieces), 0, length)

  if stretches.last() is some(last) {
    pieces_are_chained(stretches[..stretches.size - 1], last.span.start)
  }
}

// Returns the span of each unbroken run of pieces that are wanted.
pub fn runs_where(pieces: [Piece], is_wanted: fn(Piece) -> Bool) -> List<Span> {
  spec start = pieces.first()?.span.start else 0
  spec end = pieces.last()?.span.end else 0
  spec is_in_order = is_chain(pieces, start, end)

  // A run holds nothing that isn't wanted.
  claim if is_in_order {
    every run in result {
      start <= run.start <= run.end <= end and every piece in pieces {
        if piece.span.meets(run) { is_wanted(piece) }
      }
    }
  }

  // Whatever is wanted all along is in one run.
  claim every part: Span {
    if is_in_order and start <= part.start < part.end <= end and every piece in pieces {
      if piece.span.meets(part) { is_wanted(piece) }
    } {
      any run in result { run.covers(part) }
    }
  }

  var runs = List<Span>(), is_in_run = false

  // The run that's under way starts just after this piece.
  spec var last_unwanted = -1
  for at, piece in pieces {
    spec reached = if at == 0 { start } else { pieces[at - 1].span.end }

    invariant -1 <= last_unwanted < at and is_in_run == (last_unwanted < at - 1)
    invariant last_unwanted < 0 or not is_wanted(pieces[last_unwanted])
    invariant every i in last_unwanted + 1..at { is_wanted(pieces[i]) }
    invariant if is_in_run {
      runs.size > 0
        and runs[runs.size - 1].start == pieces[last_unwanted + 1].span.start
        and runs[runs.size - 1].end == reached
    }

    invariant every part: Span {
      if is_in_order and start <= part.start < part.end <= reached and every each_piece in pieces {
        if each_piece.span.meets(part) { is_wanted(each_piece) }
      } {
        any run in runs { run.covers(part) }
      }
    }

    was_in_run = replace(edit is_in_run, is_wanted(piece))
    spec last_unwanted = if is_in_run { last_unwanted } else { at }
    if not is_in_run { continue }
    if was_in_run { runs[runs.size - 1].end = piece.span.end } else { runs.push(piece.span) }
  }

  runs
}

// Whether the rests are on the trail, in order of their starts. A pad may be inside another rest.
spec fn are_in_order(rests: [Span], length: Int) -> Bool {
  every i, rest in rests {
    0 <= rest.start <= rest.end <= length
      and every earlier in 0..i { rests[earlier].start <= rest.start }
  }
}

fn hauls_between(rests: [Span], length: Int) -> List<Span> {
  proved require are_in_order(rests, length)
  claim every haul in result {
    0 <= haul.start < haul.end <= length and every rest in rests { not rest.meets(haul) }
  }

  claim every part: Span {
    if 0 <= part.start < part.end <= length and every rest in rests { not rest.meets(part) } {
      any haul in result { haul.covers(part) }
    }
  }

  var hauls = List<Span>(), rested_until = 0
  for at, rest in rests {
    invariant every i in 0..at { rests[i].end <= rested_until }

    if rest.start > rested_until { hauls.push(Span { start: rested_until, end: rest.start }) }
    rested_until = max(rested_until, rest.end)
  }

  if length > rested_until { hauls.push(Span { start: rested_until, end: length }) }
  hauls
}
