// Turns a route that the search found into a trail that could be built.
import ./line { Line }
import ./pads { holds_at }
import ./route_check { is_good_route, keeps_the_rules }
import ./slope { Grade, is_tilt_within, slopes_at }
import ./survey { Stretch, Survey, describes }
import ./terrain { Point, Terrain }
import ./trail { Trail, Waypoint }
import ./turns { added_bend_calls_for_pad, added_bend_gets_pad }
import ./units { Slope }

// Whether `after` is `before` with bends in one stretch, and no other change.
spec fn is_bent(before: Trail, after: Trail, stretch: Int) -> Bool {
  bends = after.waypoints.size - before.waypoints.size
  0 <= stretch < before.stretch_count()
    and bends >= 0
    and after.waypoints[..stretch] == before.waypoints[..stretch]
    and after.waypoints[stretch].point == before.waypoints[stretch].point
    and after.waypoints[stretch].has_rest_pad == before.waypoints[stretch].has_rest_pad
    and after.waypoints[stretch + bends + 1..] == before.waypoints[stretch + 1..]
}

// Whether that's so, just the new bends that call for a pad have one, each of those holds, and
// every new leg is on permitted land, within the grade and on ground that can be benched.
pub spec fn is_sound_suggestion(
  land: Terrain,
  before: Trail,
  after: Trail,
  stretch: Int,
  grade: Grade,
) -> Bool {
  is_bent(before, after, stretch)
    and (every bend in stretch + 1..=stretch + after.waypoints.size - before.waypoints.size {
      (from, to) = (after.waypoints[bend - 1].point, after.waypoints[bend + 1].point)
      corner = after.waypoints[bend]
      corner.has_rest_pad == added_bend_calls_for_pad(land, from, corner.point, to, grade)
        and if corner.has_rest_pad { holds_at(land, corner.point) }
    })
    and every leg in stretch..=stretch + after.waypoints.size - before.waypoints.size {
      after.line(leg) is some(line) and keeps_the_rules(land, line, grade)
    }
}

spec fn is_mapped(land: Terrain, line: Line) -> Bool {
  every crossing in line.crossings() { slopes_at(land, line, crossing) is not none }
}

// Whether all of the ground under the line is mapped, and tilts no more than this.
spec fn is_flat_across(land: Terrain, line: Line, max_tilt: Slope) -> Bool {
  every crossing in line.crossings() {
    is_tilt_within(land, crossing.facet, line, max_tilt)
      and is_tilt_within(land, crossing.other_side, line, max_tilt)
  }
}

// Returns the trail with `route` in place of one stretch, whose ends it shares. Each bend that
// needs a pad to turn on gets one, and each leg that tilts more than `max_tilt` gets a bench.
pub fn reroute(
  land: Terrain,
  trail: Trail,
  stretch: Size,
  route: [Point],
  grade: Grade,
  max_tilt: Slope,
) -> Trail {
  require stretch < trail.stretch_count() and route.size >= 2
  require route[0] == trail.waypoints[stretch].point
  require route[route.size - 1] == trail.waypoints[stretch + 1].point
  claim is_bent(trail, result, stretch)
  claim result.waypoints.size == trail.waypoints.size + route.size - 2
  claim every i in 0..route.size - 1 { result.waypoints[stretch + i].point == route[i] }
  claim if trail.line(stretch) is some(ends) and is_good_route(land, route, ends, grade) {
    is_sound_suggestion(land, trail, result, stretch, grade)
  }

  // A leg on mapped ground is benched exactly when it's too tilted somewhere.
  claim every i in 0..route.size - 1 {
    if Line.between(route[i], route[i + 1]) is some(line) and is_mapped(land, line) {
      result.waypoints[stretch + i].is_benched == not is_flat_across(land, line, max_tilt)
    }
  }

  start = trail.waypoints[stretch]
  var waypoints = copy trail.waypoints[..stretch]
  for index in 0..route.size - 1 {
    invariant every i in 1..index {
      waypoints[stretch + i].has_rest_pad
        == added_bend_calls_for_pad(land, route[i - 1], route[i], route[i + 1], grade)
    }

    invariant every i in 0..index {
      if Line.between(route[i], route[i + 1]) is some(line) and is_mapped(land, line) {
        waypoints[stretch + i].is_benched == not is_flat_across(land, line, max_tilt)
      }
    }

    waypoints.push(Waypoint {
      point: route[index],
      has_rest_pad: if index == 0 {
        start.has_rest_pad
      } else {
        added_bend_gets_pad(land, route[index - 1], route[index], route[index + 1], grade)
      },
      is_benched: needs_bench(land, route[index], route[index + 1], max_tilt),
    })
  }

  waypoints.extend(trail.waypoints[stretch + 1..])
  Trail { waypoints }
}

fn needs_bench(land: Terrain, from: Point, to: Point, max_tilt: Slope) -> Bool {
  claim if Line.between(from, to) is some(line) and is_mapped(land, line) {
    result == not is_flat_across(land, line, max_tilt)
  }

  survey = Survey.new(land, Trail { waypoints: [Waypoint { point: from }, Waypoint { point: to }] })
  leg = survey.stretches[0]
  proof if Line.between(from, to) is some(line) { worst_tilt_is_true(leg, land, line, max_tilt) }
  leg.worst_slopes() is some(worst) and worst.tilt > max_tilt
}

proof fn worst_tilt_is_true(leg: Stretch, land: Terrain, line: Line, max_tilt: Slope) {
  require describes(leg.pieces, land, line, false)
  claim if is_mapped(land, line) {
    is_flat_across(land, line, max_tilt) == every piece in leg.pieces {
      not (piece.ground is some(slopes) and slopes.tilt > max_tilt)
    }
  }
}
