// The rules for turns. There are two, and both are about whether a corner needs a pad.
//
// 1. Any trail is judged only at its sharp turns, of 90° or more. One with no pad that holds stops
//    a hiker if the ground around it is over their limits, which is "turn needs a pad", or if
//    that ground has no heights.
// 2. The bends that switchbacks add are held to more. Each sharp one gets a pad, and so does a
//    gentler one that faces straight up or down ground that's over the chosen grade. This decides
//    where a suggestion may bend and where it has pads, and is never used to judge a trail.
import ./hiker { Hiker }
import ./line { Line }
import ./pads { holds_at, would_hold }
import ./slope { Grade, fall_of, is_fall_within, steepest_around }
import ./survey { Span, Stretch }
import ./terrain { Facet, Gradient, Point, Terrain }
import ./trail { Trail }
import ./units { Slope }

// Whether the way turns by a right angle or more. In switchbacks, such a turn is a hairpin.
pub fn is_sharp(before: Point, corner: Point, after: Point) -> Bool {
  (corner.column - before.column) * (after.column - corner.column)
      + (corner.row - before.row) * (after.row - corner.row)
    <= 0
}

// 1. Judging a trail

// A turn of 90° or more with no pad that holds. `slope` is none if the ground around it isn't all
// mapped.
pub data Turn { waypoint: Size, distance: Int, slope: Slope? }

pub fn Turn.span(self) -> Span { Span { start: @distance, end: @distance } }

// A chair may face any way in a turn, so its slope is held to both limits.
pub fn Turn.stops(self, hiker: Hiker) -> Bool {
  slope = @slope else return true
  slope > min(hiker.max_grade, hiker.max_tilt)
}

// Whether the trail comes to waypoint `first` from elsewhere, stays at that point until `last`, and
// leaves it by a turn of 90° or more, with no pad that holds on any of those waypoints.
pub spec fn is_unpadded_sharp_turn(land: Terrain, trail: Trail, first: Int, last: Int) -> Bool {
  if not (0 < first <= last < trail.waypoints.size - 1) { return false }
  (from, corner, to) = (
    trail.waypoints[first - 1].point,
    trail.waypoints[first].point,
    trail.waypoints[last + 1].point,
  )
  from != corner
    and to != corner
    and (every i in first..=last {
      trail.waypoints[i].point == corner
        and not (trail.waypoints[i].has_rest_pad and holds_at(land, corner))
    })
    and (from.column - corner.column) * (to.column - corner.column)
        + (from.row - corner.row) * (to.row - corner.row)
      >= 0
}

// Consecutive waypoints at one point make one turn, which is at the first of them.
fn has_unpadded_sharp_turn(land: Terrain, trail: Trail, first: Size) -> Bool {
  require first < trail.waypoints.size
  claim result == any last: Int { is_unpadded_sharp_turn(land, trail, first, last) }

  corner = trail.waypoints[first].point
  if first == 0 or trail.waypoints[first - 1].point == corner { return false }
  for index in first..trail.waypoints.size {
    next = trail.waypoints[index]
    if next.point != corner {
      return is_sharp(trail.waypoints[first - 1].point, corner, next.point)
    }

    if next.has_rest_pad and would_hold(land, corner) { return false }
  }

  false
}

// Whether these are the trail's sharp turns with no pad that holds, each with its own place and
// slope.
pub spec fn are_turns_of(turns: [Turn], land: Terrain, trail: Trail, stretches: [Stretch]) -> Bool {
  stretches.size == trail.stretch_count()
    and (every turn in turns {
      turn.waypoint < stretches.size
        and (any last: Int { is_unpadded_sharp_turn(land, trail, turn.waypoint, last) })
        and turn.distance == stretches[turn.waypoint].span.start
        and turn.slope == steepest_around(land, trail.waypoints[turn.waypoint].point)
    })
    and every i in 0..stretches.size {
      if (any last: Int { is_unpadded_sharp_turn(land, trail, i, last) }) {
        any turn in turns { turn.waypoint == i }
      }
    }
}

pub fn find_turns(land: Terrain, trail: Trail, stretches: [Stretch]) -> List<Turn> {
  proved require stretches.size == trail.stretch_count()
  claim are_turns_of(result, land, trail, stretches)

  var turns = List<Turn>()
  for waypoint, stretch in stretches {
    if not has_unpadded_sharp_turn(land, trail, waypoint) { continue }
    slope = steepest_around(land, trail.waypoints[waypoint].point)
    turns.push(Turn { waypoint, distance: stretch.span.start, slope })
  }

  turns
}

// 2. Adding bends for switchbacks

// Each heading that a chair turns through in a bend, with those of its legs, is so many parts of
// the first leg and so many of the second.
spec data Mix { first: Int, second: Int }

// Whether that heading is straight up or down ground with this gradient.
spec fn Mix.is_fall_line(self, rise: Gradient, before: Point, corner: Point, after: Point) -> Bool {
  east = @first * (corner.column - before.column) + @second * (after.column - corner.column)
  south = @first * (corner.row - before.row) + @second * (after.row - corner.row)
  @first >= 0 and @second >= 0 and @first + @second > 0 and rise.east * south == rise.south * east
}

spec fn faces_fall_line(rise: Gradient, before: Point, corner: Point, after: Point) -> Bool {
  any mix: Mix { mix.is_fall_line(rise, before, corner, after) }
}

// Whether the bend is sharp, or faces straight up or down a facet that touches it and is known
// to be steeper than the grade.
pub spec fn added_bend_calls_for_pad(
  land: Terrain,
  before: Point,
  corner: Point,
  after: Point,
  grade: Grade,
) -> Bool {
  is_sharp(before, corner, after) or any facet: Facet {
    facet.touches(corner)
      and land.gradient(facet) is some(rise)
      and not is_fall_within(land, facet, grade)
      and faces_fall_line(rise, before, corner, after)
  }
}

pub fn added_bend_gets_pad(
  land: Terrain,
  before: Point,
  corner: Point,
  after: Point,
  grade: Grade,
) -> Bool {
  claim result == added_bend_calls_for_pad(land, before, corner, after, grade)

  is_sharp(before, corner, after) or corner.facets().any(facet => {
    land.gradient(facet) is some(rise)
      and turns_through_fall_line(rise, before, corner, after)
      and fall_of(land, facet) is some(fall)
      and fall > grade
  })
}

// It does unless the hill is on the same hand along both legs.
fn turns_through_fall_line(rise: Gradient, before: Point, corner: Point, after: Point) -> Bool {
  claim result == faces_fall_line(rise, before, corner, after)

  coming = rise.east * (corner.row - before.row) - rise.south * (corner.column - before.column)
  going = rise.east * (after.row - corner.row) - rise.south * (after.column - corner.column)
  keeps_hand = (coming > 0 and going > 0) or (coming < 0 and going < 0)
  spec mix = Mix { first: if coming == 0 { 1 } else { going.abs() }, second: coming.abs() }
  prove keeps_hand or mix.is_fall_line(rise, before, corner, after)
  not keeps_hand
}

// A bend that gets a pad may only be where that would hold.
pub fn can_add_bend(
  land: Terrain,
  before: Point,
  corner: Point,
  after: Point,
  grade: Grade,
) -> Bool {
  claim result
    == (not added_bend_calls_for_pad(land, before, corner, after, grade) or holds_at(land, corner))

  not added_bend_gets_pad(land, before, corner, after, grade) or would_hold(land, corner)
}

// Where a route within some grade may turn: at its own bends, and where it meets the trail.
pub type RouteCorners {
  grade: Grade,
  // Where the rest of the trail comes from and goes to. Each is none if a route may meet it at any
  // angle.
  before: Point?,
  after: Point?,
}

// `beside` has the trail's points before and after the ends.
pub fn RouteCorners.new(
  land: Terrain,
  ends: Line,
  grade: Grade,
  beside: (Point?, Point?),
) -> RouteCorners {
  // If the trail already turns sharply where no pad would hold, a route doesn't add that turn.
  before = if can_meet_trail(land, beside.0, ends.from, ends.to) { beside.0 } else { none }
  after = if can_meet_trail(land, ends.from, ends.to, beside.1) { beside.1 } else { none }
  RouteCorners { grade, before, after }
}

// `from` is none at the route's start, and `to` is none at its end.
pub fn RouteCorners.allows(self, land: Terrain, from: Point?, corner: Point, to: Point?) -> Bool {
  (some(before), some(after)) =
    (from, to) else return can_meet_trail(land, from else @before, corner, to else @after)
  can_add_bend(land, before, corner, after, @grade)
}

// A route's ends are the user's own waypoints, so there only a sharp turn needs ground that would
// hold a pad. With nothing on one side, there's no turn.
fn can_meet_trail(land: Terrain, from: Point?, corner: Point, to: Point?) -> Bool {
  (some(before), some(after)) = (from, to) else return true
  not is_sharp(before, corner, after) or would_hold(land, corner)
}
