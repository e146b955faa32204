// The proved check of a route for switchbacks. All that's claimed of a suggestion rests on this,
// and nothing on how the search found it.
import ./line { Line }
import ./pads { holds_at }
import ./slope { Grade, is_in_grade_and_benchable, is_grade_within, is_tilt_within }
import ./terrain { Facet, Point, Terrain }
import ./turns { added_bend_calls_for_pad, can_add_bend }

// Whether all of the ground under the line is permitted, mapped, within the grade and not too
// steep to bench.
pub spec fn keeps_the_rules(land: Terrain, line: Line, grade: Grade) -> Bool {
  every crossing in line.crossings() {
    land.permits(crossing.facet)
      and land.permits(crossing.other_side)
      and is_grade_within(land, crossing.facet, line, grade)
      and is_grade_within(land, crossing.other_side, line, grade)
      and is_tilt_within(land, crossing.facet, line, 700)
      and is_tilt_within(land, crossing.other_side, line, 700)
  }
}

pub fn is_clear(land: Terrain, line: Line, grade: Grade) -> Bool {
  claim result == keeps_the_rules(land, line, grade)

  line.crossings().all(crossing => {
    is_open(land, crossing.facet, line, grade) and is_open(land, crossing.other_side, line, grade)
  })
}

pub fn is_open(land: Terrain, facet: Facet, heading: Line, grade: Grade) -> Bool {
  is_in_grade_and_benchable(land, facet, heading, grade) and land.permits(facet)
}

pub spec fn is_good_route(land: Terrain, route: [Point], ends: Line, grade: Grade) -> Bool {
  route.size >= 2
    and route[0] == ends.from
    and route[route.size - 1] == ends.to
    and (every i in 1..route.size - 1 {
      if added_bend_calls_for_pad(land, route[i - 1], route[i], route[i + 1], grade) {
        holds_at(land, route[i])
      }
    })
    and every i in 1..route.size {
      Line.between(route[i - 1], route[i]) is some(line) and keeps_the_rules(land, line, grade)
    }
}

pub fn is_sound(land: Terrain, route: [Point], ends: Line, grade: Grade) -> Bool {
  claim if result { is_good_route(land, route, ends, grade) }

  if route.size < 2 or route[0] != ends.from or route[route.size - 1] != ends.to { return false }
  for i in 1..route.size {
    line = Line.between(route[i - 1], route[i]) else return false
    if not is_clear(land, line, grade) { return false }
  }

  for i in 1..route.size - 1 {
    // Without this, the proof needs a long search.
    invariant every bend in 1..i {
      if added_bend_calls_for_pad(land, route[bend - 1], route[bend], route[bend + 1], grade) {
        holds_at(land, route[bend])
      }
    }

    if not can_add_bend(land, route[i - 1], route[i], route[i + 1], grade) { return false }
  }

  true
}
