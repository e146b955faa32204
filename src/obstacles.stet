// Which parts of a trail don't suit a hiker, and which of those they'd come to first.
import ./hiker { Direction, Hiker }
import ./line { Line }
import ./slope { is_all_around_within, is_grade_within, is_tilt_within }
import ./survey { Piece, Span, Stretch, Survey, bench_tilt, describes }
import ./terrain { Facet, Terrain }
import ./trail { Trail }
import ./turns { Turn, are_turns_of, is_unpadded_sharp_turn }
import ./units { Slope, percent }

// Where several apply, the earliest of these is the one that's drawn.
pub table Problem | mark: Str | label: Str         | short_label: Str {
  no_pad          | "@"       | "turn needs a pad" | "turn needs pad"
  unmapped        | "?"       | "no height data"   | "no data"
  steep           | "^"       | "too steep"        | "steep"
  tilted          | "/"       | "too tilted"       | "tilted"
  no_rest         | "~"       | "needs a rest"     | "no rest"
}

// `slope` is the grade, the tilt or the turn's slope that's over the limit.
pub data Trouble { problem: Problem, span: Span, slope: Slope? = none }

// `distance` is how far the hiker has come, from their own end of the trail.
pub data Obstacle { trouble: Trouble, distance: Int }

pub fn Problem.worse(self, other: Problem?) -> Problem {
  if other is some(rival) and Int(rival) < Int(self) { rival } else { self }
}

// How far a hiker goes before they reach this span.
fn approach(survey: Survey, span: Span, direction: Direction) -> Int {
  if direction is :out { span.start } else { survey.length - span.end }
}

pub fn piece_troubles(piece: Piece, hiker: Hiker) -> List<Trouble> {
  claim (result.size == 0) == suits(piece, hiker)
  claim every trouble in result { trouble.is_true_of(piece, hiker) }

  tread = piece.tread() else return [Trouble { problem: :unmapped, span: piece.span }]
  var found = List<Trouble>()
  if tread.grade > hiker.max_grade {
    found.push(Trouble { problem: :steep, span: piece.span, slope: tread.grade })
  }

  if tread.tilt > hiker.max_tilt {
    found.push(Trouble { problem: :tilted, span: piece.span, slope: tread.tilt })
  }

  found
}

pub fn turn_trouble(turn: Turn, hiker: Hiker) -> Trouble? {
  if not turn.stops(hiker) { return none }
  problem: Problem = if turn.slope is none { :unmapped } else { :no_pad }
  Trouble { problem, span: turn.span(), slope: turn.slope }
}

// Returns the part of a haul that's beyond the hiker's range.
pub fn haul_trouble(haul: Span, hiker: Hiker) -> Trouble? {
  if haul.length() <= hiker.max_haul { return none }
  span = match hiker.direction {
    :out => Span { start: haul.start + hiker.max_haul, end: haul.end }
    :back => Span { start: haul.start, end: haul.end - hiker.max_haul }
  }

  Trouble { problem: :no_rest, span }
}

// Returns everything that doesn't suit the hiker, including what's past their first obstacle.
pub fn troubles(survey: Survey, hiker: Hiker) -> List<Trouble> {
  claim every stretch in survey.stretches {
    every piece in stretch.pieces {
      suits(piece, hiker) or any trouble in result { trouble.is_true_of(piece, hiker) }
    }
  }

  claim every haul in survey.hauls {
    haul.end - haul.start <= hiker.max_haul
      or any trouble in result { trouble.is_end_of(haul, hiker) }
  }

  claim every turn in survey.turns {
    can_take(turn, hiker) or any trouble in result { trouble.is_true_of_turn(turn, hiker) }
  }

  survey.stretches.flat_map(
    stretch => stretch.pieces.flat_map(piece => piece_troubles(piece, hiker))
  )
    + survey.hauls.filter_map(haul => haul_trouble(haul, hiker))
    + survey.turns.filter_map(turn => turn_trouble(turn, hiker))
}

// Returns the troubles in one stretch, with those of a kind that touch each other joined. A turn
// isn't part of a stretch.
pub fn troubles_in(survey: Survey, stretch: Stretch, hiker: Hiker) -> List<Trouble> {
  // The description says that a stretch suits someone when this is empty.
  claim (result.size == 0)
    == ((every piece in stretch.pieces { suits(piece, hiker) })
      and every haul in survey.hauls { not is_overrun_in(stretch.span, haul, hiker) })

  var found = stretch.pieces.flat_map(piece => piece_troubles(piece, hiker))
  for at, haul in survey.hauls {
    invariant (found.size == 0)
      == ((every piece in stretch.pieces { suits(piece, hiker) })
        and every i in 0..at { not is_overrun_in(stretch.span, survey.hauls[i], hiker) })

    trouble = haul_trouble(haul, hiker) else continue
    if trouble.span.overlap(stretch.span) is some(span) { found.push(Trouble { ..trouble, span }) }
  }

  var joined = List<Trouble>()
  for at, trouble in found.sorted_by(each => Int(each.problem)) {
    invariant (joined.size == 0) == (at == 0)

    if joined.last() is some(last)
        and last.problem == trouble.problem
        and last.span.end == trouble.span.start {
      joined[joined.size - 1] = last.extended_by(trouble)
    } else {
      joined.push(trouble)
    }
  }

  joined
}

fn Trouble.extended_by(self, next: Trouble) -> Trouble {
  slope = if (@slope, next.slope) is (some(a), some(b)) { max(a, b) } else { none }
  Trouble { ..self, span: Span { start: @span.start, end: next.span.end }, slope }
}

// Where the obstacle is, measured from the first waypoint.
pub fn Obstacle.mark(self, direction: Direction) -> Int {
  if direction is :out { @trouble.span.start } else { @trouble.span.end }
}

pub fn Obstacle.reason(self) -> Text { @trouble.reason() }

pub fn Trouble.reason(self) -> Text {
  label = @problem.label
  if @slope is some(slope) { "{label} ({percent(slope)})" } else { label }
}

spec fn suits(piece: Piece, hiker: Hiker) -> Bool {
  piece.tread() is some(tread) and tread.grade <= hiker.max_grade and tread.tilt <= hiker.max_tilt
}

spec fn can_take(turn: Turn, hiker: Hiker) -> Bool {
  turn.slope is some(slope) and slope <= hiker.max_grade and slope <= hiker.max_tilt
}

spec fn reached_after(survey: Survey, span: Span, hiker: Hiker) -> Int {
  match hiker.direction {
    :out => span.start
    :back => survey.length - span.end
  }
}

// Whether some of this part of the trail is in the haul, and beyond the hiker's range.
spec fn is_overrun_in(part: Span, haul: Span, hiker: Hiker) -> Bool {
  (start, end) = (max(part.start, haul.start), min(part.end, haul.end))
  start < end and match hiker.direction {
    :out => end - haul.start > hiker.max_haul
    :back => haul.end - start > hiker.max_haul
  }
}

// Whether the hiker comes to item `a` of the trail's stretches or pieces before item `b`.
spec fn comes_before(a: Int, b: Int, hiker: Hiker) -> Bool {
  match hiker.direction {
    :out => a < b
    :back => a > b
  }
}

// Whether this piece is the first that doesn't suit the hiker. It goes by their order, since two
// slivers can be at the same distance.
spec fn is_first_unsuitable(survey: Survey, stretch: Int, piece: Int, hiker: Hiker) -> Bool {
  0 <= stretch < survey.stretches.size
    and 0 <= piece < survey.stretches[stretch].pieces.size
    and not suits(survey.stretches[stretch].pieces[piece], hiker)
    and every i, each_stretch in survey.stretches {
      every j, each_piece in each_stretch.pieces {
        if comes_before(i, stretch, hiker) or (i == stretch and comes_before(j, piece, hiker)) {
          suits(each_piece, hiker)
        }
      }
    }
}

// Whether the trouble's place, reason and slope are all true of this piece.
spec fn Trouble.is_true_of(self, piece: Piece, hiker: Hiker) -> Bool {
  ground = piece.ground else return @span == piece.span and @problem is :unmapped and @slope is none
  tilt = if piece.is_benched and ground.tilt <= 700 { bench_tilt } else { ground.tilt }
  @span == piece.span and match @problem {
    :steep => ground.grade > hiker.max_grade and @slope == ground.grade
    :tilted => tilt > hiker.max_tilt and @slope == tilt
    :no_pad | :unmapped | :no_rest => false
  }
}

// Whether the turn stops the hiker, and the trouble has its place, reason and slope.
spec fn Trouble.is_true_of_turn(self, turn: Turn, hiker: Hiker) -> Bool {
  not can_take(turn, hiker)
    and @span.start == turn.distance
    and @span.end == turn.distance
    and @slope == turn.slope
    and if turn.slope is none { @problem is :unmapped } else { @problem is :no_pad }
}

spec fn Obstacle.is_at_turn(self, survey: Survey, hiker: Hiker) -> Bool {
  any turn in survey.turns { @trouble.is_true_of_turn(turn, hiker) }
}

// Whether the trouble is all of this haul that's beyond the hiker's range.
spec fn Trouble.is_end_of(self, haul: Span, hiker: Hiker) -> Bool {
  @problem is :no_rest and @slope is none and @span.start < @span.end and match hiker.direction {
    :out => @span.start == haul.start + hiker.max_haul and @span.end == haul.end
    :back => @span.start == haul.start and @span.end == haul.end - hiker.max_haul
  }
}

fn first_met<T>(items: [T], direction: Direction, is_wanted: fn(T) -> Bool) -> Size? {
  if direction is :out { items.find_where(is_wanted) } else { items.find_last_where(is_wanted) }
}

// Returns the indexes of a stretch and of a piece in it.
fn first_unsuitable(survey: Survey, hiker: Hiker) -> (Size, Size)? {
  claim match result {
    some((stretch, piece)) => is_first_unsuitable(survey, stretch, piece, hiker)
    none => every stretch in survey.stretches {
      every piece in stretch.pieces { suits(piece, hiker) }
    }
  }

  index = try first_met(survey.stretches, hiker.direction, stretch => {
    stretch.pieces.any(piece => is_unsuitable(piece, hiker))
  })

  pieces = survey.stretches[index].pieces
  (index, try first_met(pieces, hiker.direction, piece => is_unsuitable(piece, hiker)))
}

fn is_unsuitable(piece: Piece, hiker: Hiker) -> Bool { not piece_troubles(piece, hiker).is_empty() }

// This is none if the hiker gets through.
pub fn first_obstacle(survey: Survey, hiker: Hiker) -> Obstacle? {
  // They're stopped no later than any piece that's over a limit, however short it is.
  claim every stretch in survey.stretches {
    every piece in stretch.pieces {
      suits(piece, hiker)
        or result is some(first) and first.distance <= reached_after(survey, piece.span, hiker)
    }
  }

  // They're stopped no later than where they run out of range after any rest.
  claim every haul in survey.hauls {
    haul.end - haul.start <= hiker.max_haul
      or result is some(first)
        and first.distance <= reached_after(survey, haul, hiker) + hiker.max_haul
  }

  // They're stopped no later than any turn that they can't take, and if it's there, a turn is
  // named.
  claim every turn in survey.turns {
    can_take(turn, hiker)
      or result is some(first)
        and (first.distance < reached_after(survey, turn.span(), hiker)
          or first.is_at_turn(survey, hiker)
            and first.distance == reached_after(survey, turn.span(), hiker))
  }

  // And they're only stopped at one of those places.
  claim if result is some(first) {
    (any stretch in survey.stretches {
      any piece in stretch.pieces {
        not suits(piece, hiker) and first.distance == reached_after(survey, piece.span, hiker)
      }
    })
      or (any haul in survey.hauls {
        haul.end - haul.start > hiker.max_haul
          and first.distance == reached_after(survey, haul, hiker) + hiker.max_haul
      })
      or first.is_at_turn(survey, hiker)
  }

  // The reason and the slope that they're given are true of that place.
  claim if result is some(first) {
    (any i, stretch in survey.stretches {
      any j, piece in stretch.pieces {
        is_first_unsuitable(survey, i, j, hiker) and first.trouble.is_true_of(piece, hiker)
      }
    })
      or (any haul in survey.hauls { first.trouble.is_end_of(haul, hiker) })
      or first.is_at_turn(survey, hiker)
  }

  // The mark is that same place, measured from the first waypoint.
  claim if result is some(first) {
    first.distance == reached_after(survey, first.trouble.span, hiker)
      and first.mark(hiker.direction) == match hiker.direction {
        :out => first.distance
        :back => survey.length - first.distance
      }
  }

  on_ground = if first_unsuitable(survey, hiker) is some((stretch, piece)) {
    piece_troubles(survey.stretches[stretch].pieces[piece], hiker)
  } else {
    List<Trouble>()
  }

  // Of those at one place, the earliest in this list is named.
  all = survey.turns.filter_map(turn => turn_trouble(turn, hiker))
    + on_ground
    + survey.hauls.filter_map(haul => haul_trouble(haul, hiker))
  trouble = try all.min_by(each => approach(survey, each.span, hiker.direction))
  Obstacle { trouble, distance: approach(survey, trouble.span, hiker.direction) }
}

// A trail's survey, and each hiker's first obstacle on it.
pub data Assessment { survey: Survey, obstacles: List<Obstacle?> }

// Whether every facet under the trail is mapped, and its true slopes are within the hiker's limits.
spec fn is_safe(land: Terrain, trail: Trail, hiker: Hiker) -> Bool {
  every stretch in 0..trail.stretch_count() {
    if trail.line(stretch) is some(line) {
      is_line_safe(land, line, trail.waypoints[stretch].is_benched, hiker)
    }
  }
}

spec fn is_line_safe(land: Terrain, line: Line, is_benched: Bool, hiker: Hiker) -> Bool {
  every crossing in line.crossings() {
    is_facet_safe(land, crossing.facet, line, is_benched, hiker)
      and is_facet_safe(land, crossing.other_side, line, is_benched, hiker)
  }
}

// A bench holds only where the ground tilts 70% or less. The claims repeat that number from
// README.md, so that a slip in the code's constant is caught.
spec fn is_facet_safe(
  land: Terrain,
  facet: Facet,
  line: Line,
  is_benched: Bool,
  hiker: Hiker,
) -> Bool {
  is_grade_within(land, facet, line, hiker.max_grade)
    and if is_benched and is_tilt_within(land, facet, line, 700) {
      bench_tilt <= hiker.max_tilt
    } else {
      is_tilt_within(land, facet, line, hiker.max_tilt)
    }
}

proof fn suitable_line_is_safe(
  pieces: [Piece],
  land: Terrain,
  line: Line,
  is_benched: Bool,
  hiker: Hiker,
) {
  require describes(pieces, land, line, is_benched)
  require every piece in pieces { suits(piece, hiker) }
  claim is_line_safe(land, line, is_benched, hiker)
}

proof fn suitable_is_safe(survey: Survey, land: Terrain, trail: Trail, hiker: Hiker) {
  require survey.is_of(land, trail)
  claim if every stretch in survey.stretches {
    every piece in stretch.pieces { suits(piece, hiker) }
  } {
    is_safe(land, trail, hiker)
  }

  if every stretch in survey.stretches {
    every piece in stretch.pieces { suits(piece, hiker) }
  } {
    prove every i in 0..trail.stretch_count() {
      if trail.line(i) is some(line) {
        is_line_safe(land, line, trail.waypoints[i].is_benched, hiker)
      }
    } by {
      if trail.line(i) is some(line) {
        suitable_line_is_safe(
          survey.stretches[i].pieces,
          land,
          line,
          trail.waypoints[i].is_benched,
          hiker,
        )
      }
    }
  }
}

// Whether, in this much of the hiker's way, every part that's longer than their range has a rest.
spec fn is_rested(
  survey: Survey,
  land: Terrain,
  trail: Trail,
  hiker: Hiker,
  distance: Int,
) -> Bool {
  every part: Span {
    if 0 <= part.start
        and part.start + hiker.max_haul < part.end <= survey.length
        and reached_after(survey, part, hiker) + (part.end - part.start) <= distance {
      survey.has_rest_in(part, land, trail)
    }
  }
}

// Whether going any farther than this distance would take the hiker beyond their range.
spec fn is_out_of_range(
  survey: Survey,
  land: Terrain,
  trail: Trail,
  hiker: Hiker,
  distance: Int,
) -> Bool {
  any part: Span {
    0 <= part.start
      and part.start + hiker.max_haul < part.end <= survey.length
      and reached_after(survey, part, hiker) + hiker.max_haul == distance
      and not survey.has_rest_in(part, land, trail)
  }
}

proof fn range_is_kept(
  survey: Survey,
  land: Terrain,
  trail: Trail,
  hiker: Hiker,
  obstacle: Obstacle?,
) {
  require survey.has_true_hauls(land, trail)
  require first_obstacle(survey, hiker) returns _ and obstacle == first_obstacle(survey, hiker)
  claim is_rested(survey, land, trail, hiker, obstacle?.distance else survey.length)
  claim if obstacle is some(first) and first.trouble.problem is :no_rest {
    is_out_of_range(survey, land, trail, hiker, first.distance)
  }
}

// Whether a sharp turn with no pad that holds starts at this waypoint, on ground that's over either
// of the hiker's limits or has no heights.
spec fn is_unsafe_turn(land: Terrain, trail: Trail, waypoint: Int, hiker: Hiker) -> Bool {
  0 <= waypoint < trail.waypoints.size
    and (any last: Int { is_unpadded_sharp_turn(land, trail, waypoint, last) })
    and not (is_all_around_within(land, trail.waypoints[waypoint].point, hiker.max_grade)
      and is_all_around_within(land, trail.waypoints[waypoint].point, hiker.max_tilt))
}

// How far the hiker goes before they reach this waypoint.
spec fn way_to(survey: Survey, waypoint: Size, hiker: Hiker) -> Int {
  mark = survey.distance_to(waypoint)
  reached_after(survey, Span { start: mark, end: mark }, hiker)
}

proof fn unsafe_turn_is_listed(survey: Survey, land: Terrain, trail: Trail, hiker: Hiker) {
  require are_turns_of(survey.turns, land, trail, survey.stretches)
  claim every waypoint in 0..trail.waypoints.size {
    if is_unsafe_turn(land, trail, waypoint, hiker) {
      any turn in survey.turns {
        not can_take(turn, hiker) and turn.distance == survey.distance_to(waypoint)
      }
    }
  }
}

pub fn assess(land: Terrain, trail: Trail, hikers: [Hiker]) -> Assessment {
  claim result.survey.is_of(land, trail)
  claim are_turns_of(result.survey.turns, land, trail, result.survey.stretches)
  claim result.obstacles == hikers.map(hiker => first_obstacle(result.survey, hiker))

  // The harm that must never happen, in terms of the ground and not of the survey: someone is told
  // that they get through, and then meets a slope that's over their limit.
  claim every who in 0..hikers.size {
    if result.obstacles[who] is none { is_safe(land, trail, hikers[who]) }
  }

  // Nor is anyone told that they get past a turn where they could tip over.
  claim every who in 0..hikers.size {
    every waypoint in 0..trail.waypoints.size {
      if is_unsafe_turn(land, trail, waypoint, hikers[who]) {
        result.obstacles[who] is some(first)
          and first.distance <= way_to(result.survey, waypoint, hikers[who])
      }
    }
  }

  // Nor does anyone have to go beyond their range without a real rest, as far as they're told that
  // they get.
  claim every who in 0..hikers.size {
    is_rested(
      result.survey,
      land,
      trail,
      hikers[who],
      result.obstacles[who]?.distance else result.survey.length,
    )
  }

  // And nobody is turned back for want of a rest when there's one in reach.
  claim every who in 0..hikers.size {
    if result.obstacles[who] is some(first) and first.trouble.problem is :no_rest {
      is_out_of_range(result.survey, land, trail, hikers[who], first.distance)
    }
  }

  survey = Survey.new(land, trail)
  var obstacles = List<Obstacle?>()
  for hiker in hikers {
    obstacles.push(first_obstacle(survey, hiker))
    proof suitable_is_safe(survey, land, trail, hiker)
    proof unsafe_turn_is_listed(survey, land, trail, hiker)
    proof range_is_kept(survey, land, trail, hiker, obstacles[obstacles.size - 1])
  }

  Assessment { survey, obstacles }
}
