// Turns a route that the search found into a trail that could be built.
import ./survey { Survey }
import ./terrain { Point, Terrain }
import ./trail { Trail, Waypoint }
import ./units { Slope }

// Returns the trail with `route` in place of one stretch, whose ends it shares. Each hairpin gets a
// rest pad to turn on, and each leg that tilts more than `max_tilt` gets a bench.
pub fn reroute(
  land: Terrain,
  trail: Trail,
  stretch: Size,
  route: [Point],
  max_tilt: Slope,
) -> Trail {
  require stretch < trail.stretch_count() and route.size >= 2

  legs = Survey.new(land, Trail { waypoints: route.map(point => Waypoint { point }) }).stretches
  start = trail.waypoints[stretch]
  var waypoints = copy trail.waypoints[..stretch]
  for index, leg in legs {
    waypoints.push(Waypoint {
      point: route[index],
      has_rest_pad: if index == 0 {
        start.has_rest_pad
      } else {
        is_hairpin(route[index - 1], route[index], route[index + 1])
      },
      is_benched: leg.worst_slopes() is some(worst) and worst.tilt > max_tilt,
    })
  }

  waypoints.extend(trail.waypoints[stretch + 1..])
  Trail { waypoints }
}

// Whether the trail turns by a right angle or more.
fn is_hairpin(before: Point, corner: Point, after: Point) -> Bool {
  (corner.column - before.column) * (after.column - corner.column)
      + (corner.row - before.row) * (after.row - corner.row)
    <= 0
}
