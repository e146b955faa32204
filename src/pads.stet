// Rest pads, and whether the ground under them can take them.
import ./line { Crossing, Line }
import ./slope { fall_of, is_fall_within }
import ./survey { Piece, Stretch, is_chain }
import ./terrain { Facet, Point, Spot, Terrain }
import ./trail { Site, Trail }
import ./units { Slope }

// A pad holds only where the ground falls this much or less, straight downhill.
const max_fall_for_pad: Slope = 700

// `distance` is from the first waypoint. `too_steep` is the ground's slope, if the pad doesn't
// hold.
pub data Pad { site: Site, distance: Int, spot: Spot, too_steep: Slope? }

// Whether the facet isn't known to be too steep for a pad. The number is the one in NOTES.md, and
// is repeated here so that a slip in the code's constant is caught.
spec fn takes_pad(land: Terrain, facet: Facet) -> Bool {
  land.gradient(facet) is none or is_fall_within(land, facet, 700)
}

pub spec fn holds_at(land: Terrain, point: Point) -> Bool {
  every facet: Facet {
    if facet.touches(point) { takes_pad(land, facet) }
  }
}

// Whether the facet touches the line at this distance, which is after the start of its first piece.
// Several pieces end at one distance if there are slivers among them.
spec fn is_under(facet: Facet, line: Line, pieces: [Piece], distance: Int) -> Bool {
  crossings = line.crossings()
  pieces.size == crossings.size and any i in 0..pieces.size {
    span = pieces[i].span
    line.is_on(facet, crossings[i].end)
      and (distance == span.end
        or (span.start < distance < span.end and line.is_on(facet, crossings[i].start)))
  }
}

spec fn holds_along(land: Terrain, line: Line, pieces: [Piece], distance: Int) -> Bool {
  every facet: Facet {
    if is_under(facet, line, pieces, distance) { takes_pad(land, facet) }
  }
}

// Whether a pad is planned this far along the trail, and the ground there can take it.
pub spec fn has_pad_at(distance: Int, land: Terrain, trail: Trail, stretches: [Stretch]) -> Bool {
  stretches.size == trail.stretch_count() and any i in 0..trail.waypoints.size {
    waypoint = trail.waypoints[i]
    start = if i == 0 { 0 } else { stretches[i - 1].span.end }
    (waypoint.has_rest_pad and distance == start and holds_at(land, waypoint.point))
      or (i < stretches.size
        and trail.line(i) is some(line)
        and (any offset in waypoint.pads_along { distance == start + offset })
        and holds_along(land, line, stretches[i].pieces, distance))
  }
}

// Returns all of the trail's pads, in order.
pub fn find_pads(land: Terrain, trail: Trail, stretches: [Stretch], length: Int) -> List<Pad> {
  var found = List<Pad>()
  for index, waypoint in trail.waypoints {
    start = if index < stretches.size { stretches[index].span.start } else { length }
    if waypoint.has_rest_pad {
      found.push(Pad {
        site: Site { waypoint: index, offset: 0 },
        distance: start,
        spot: waypoint.point.spot(),
        too_steep: too_steep_for_pad(land, waypoint.point.facets()),
      })
    }

    if waypoint.pads_along.is_empty() { continue }
    line = trail.line(index) else panic("a stretch with no length has no pads along it")
    stretch = stretches[index]
    crossings = line.crossings()
    for offset in waypoint.pads_along {
      distance = start + offset
      if not (start < distance < stretch.span.end) { panic("a pad is between its stretch's ends") }
      found.push(Pad {
        site: Site { waypoint: index, offset },
        distance,
        spot: stretch.piece_at(distance)?.spot_at(distance) else panic("it's on a piece"),
        too_steep: too_steep_for_pad(land, facets_under(line, crossings, stretch.pieces, distance)),
      })
    }
  }

  found
}

// Returns the facets that touch a stretch at this distance. It has a piece for each crossing.
pub fn facets_under(
  line: Line,
  crossings: [Crossing],
  pieces: [Piece],
  distance: Int,
) -> List<Facet> {
  var found = List<Facet>()
  for index in pieces.partition_point(piece => piece.span.end < distance)..pieces.size {
    (span, crossing) = (pieces[index].span, crossings[index])
    if span.start < distance < span.end { return [crossing.facet, crossing.other_side] }
    if span.end > distance { break }
    found.append(line.facets_at(crossing.end))
  }

  found
}

pub fn would_hold(land: Terrain, point: Point) -> Bool {
  claim result == holds_at(land, point)

  too_steep_for_pad(land, point.facets()) is none
}

// Returns the slope of the steepest of these facets, if that's more than a pad can take.
pub fn too_steep_for_pad(land: Terrain, facets: [Facet]) -> Slope? {
  claim (result is none) == every facet in facets { takes_pad(land, facet) }

  var steepest: Slope = 0
  for facet in facets {
    if fall_of(land, facet) is some(fall) { steepest = max(steepest, fall) }
  }

  if steepest > max_fall_for_pad { steepest } else { none }
}
