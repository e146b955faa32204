// Rest pads, and whether the ground under them can take them.
import ./line { Crossing, Line }
import ./slope { fall_of, is_fall_within }
import ./survey { Piece, Stretch, is_chain, is_laid_out }
import ./terrain { Facet, Point, Spot, Terrain }
import ./trail { Site, Trail }
import ./units { Slope }

// A pad holds only where the ground falls this much or less, straight downhill.
const max_fall_for_pad: Slope = 700

// `distance` is from the first waypoint. `too_steep` is the ground's slope, if the pad doesn't
// hold.
pub data Pad { site: Site, distance: Int, spot: Spot, too_steep: Slope? }

// Whether the facet isn't known to be too steep for a pad. The number is the one in README.md, and
// is repeated here so that a slip in the code's constant is caught.
spec fn takes_pad(land: Terrain, facet: Facet) -> Bool {
  land.gradient(facet) is none or is_fall_within(land, facet, 700)
}

pub spec fn holds_at(land: Terrain, point: Point) -> Bool {
  every facet: Facet {
    if facet.touches(point) { takes_pad(land, facet) }
  }
}

// Whether the facet touches the line at this distance, which is after the start of its first piece.
// Several pieces end at one distance if there are slivers among them.
spec fn is_under(facet: Facet, line: Line, pieces: [Piece], distance: Int) -> Bool {
  crossings = line.crossings()
  pieces.size == crossings.size and any i in 0..pieces.size {
    span = pieces[i].span
    line.is_on(facet, crossings[i].end)
      and (distance == span.end
        or (span.start < distance < span.end and line.is_on(facet, crossings[i].start)))
  }
}

spec fn holds_along(land: Terrain, line: Line, pieces: [Piece], distance: Int) -> Bool {
  every facet: Facet {
    if is_under(facet, line, pieces, distance) { takes_pad(land, facet) }
  }
}

// Whether a pad is planned this far along the trail, and the ground there can take it.
pub spec fn has_pad_at(distance: Int, land: Terrain, trail: Trail, stretches: [Stretch]) -> Bool {
  any index in 0..trail.waypoints.size { has_pad_from(index, distance, land, trail, stretches) }
}

// Whether such a pad is this waypoint's own, or lies along the stretch that starts there.
spec fn has_pad_from(
  index: Int,
  distance: Int,
  land: Terrain,
  trail: Trail,
  stretches: [Stretch],
) -> Bool {
  if stretches.size != trail.stretch_count() or not (0 <= index < trail.waypoints.size) {
    return false
  }

  waypoint = trail.waypoints[index]
  start = if index == 0 { 0 } else { stretches[index - 1].span.end }
  (waypoint.has_rest_pad and distance == start and holds_at(land, waypoint.point))
    or (index < stretches.size
      and trail.line(index) is some(line)
      and (any offset in waypoint.pads_along { distance == start + offset })
      and holds_along(land, line, stretches[index].pieces, distance))
}

pub spec fn one_holds_at(pads: [Pad], distance: Int) -> Bool {
  any pad in pads { pad.distance == distance and pad.too_steep is none }
}

// Returns all of the trail's pads, in order.
pub fn find_pads(land: Terrain, trail: Trail, stretches: [Stretch], length: Int) -> List<Pad> {
  proved require is_laid_out(stretches, length) and stretches.size == trail.stretch_count()
  claim every pad in result { 0 <= pad.distance <= length }
  claim every distance: Int {
    one_holds_at(result, distance) == has_pad_at(distance, land, trail, stretches)
  }

  var found = List<Pad>()
  for index in 0..trail.waypoints.size {
    invariant every distance: Int {
      one_holds_at(found, distance)
        == any i in 0..index { has_pad_from(i, distance, land, trail, stretches) }
    }

    found.append(pads_from(index, land, trail, stretches, length))
  }

  found
}

fn pads_from(
  index: Size,
  land: Terrain,
  trail: Trail,
  stretches: [Stretch],
  length: Int,
) -> List<Pad> {
  proved require is_laid_out(stretches, length) and stretches.size == trail.stretch_count()
  require index < trail.waypoints.size
  claim every pad in result { 0 <= pad.distance <= length }
  claim every distance: Int {
    one_holds_at(result, distance) == has_pad_from(index, distance, land, trail, stretches)
  }

  waypoint = trail.waypoints[index]
  var found = List<Pad>()
  if waypoint.has_rest_pad {
    found.push(Pad {
      site: Site { waypoint: index, offset: 0 },
      distance: if index < stretches.size { stretches[index].span.start } else { length },
      spot: waypoint.point.spot(),
      too_steep: too_steep_for_pad(land, waypoint.point.facets()),
    })
  }

  if waypoint.pads_along.is_empty() { return found }
  line = trail.line(index) else panic("a stretch with no length has no pads along it")
  found + pads_along(land, line, stretches[index], index, waypoint.pads_along)
}

fn pads_along(
  land: Terrain,
  line: Line,
  stretch: Stretch,
  waypoint: Size,
  offsets: [Size],
) -> List<Pad> {
  proved require is_chain(stretch.pieces, stretch.span.start, stretch.span.end)
  claim result.size == offsets.size and every i in 0..offsets.size {
    result[i].distance == stretch.span.start + offsets[i]
      and result[i].distance < stretch.span.end
      and (result[i].too_steep is none)
        == holds_along(land, line, stretch.pieces, result[i].distance)
  }

  crossings = line.crossings()
  var found = List<Pad>()
  for offset in offsets {
    if not (0 < offset < stretch.span.length()) { panic("a pad is between its stretch's ends") }
    distance = stretch.span.start + offset
    found.push(Pad {
      site: Site { waypoint, offset },
      distance,
      spot: stretch.piece_at(distance)?.spot_at(distance) else panic("it's on a piece"),
      too_steep: too_steep_for_pad(land, facets_under(line, crossings, stretch.pieces, distance)),
    })
  }

  found
}

// Returns the facets that touch a stretch at this distance. It has a piece for each crossing.
pub fn facets_under(
  line: Line,
  crossings: [Crossing],
  pieces: [Piece],
  distance: Int,
) -> List<Facet> {
  require pieces.size == crossings.size
  spec is_measured = crossings == line.crossings()
    and is_chain(pieces, pieces.first()?.span.start else 0, pieces.last()?.span.end else 0)
  claim if is_measured {
    every facet: Facet { result.has(facet) == is_under(facet, line, pieces, distance) }
  }

  first = pieces.partition_point(piece => piece.span.end < distance)
  if first < pieces.size and pieces[first].span.start < distance < pieces[first].span.end {
    return [crossings[first].facet, crossings[first].other_side]
  }

  var found = List<Facet>()
  for index in first..pieces.size {
    invariant if is_measured {
      every i in first..index { pieces[i].span.end == distance }
    }

    invariant every facet: Facet {
      found.has(facet) == any i in first..index { line.is_on(facet, crossings[i].end) }
    }

    if pieces[index].span.end > distance { break }
    found.append(line.facets_at(crossings[index].end))
  }

  found
}

pub fn would_hold(land: Terrain, point: Point) -> Bool {
  claim result == holds_at(land, point)

  too_steep_for_pad(land, point.facets()) is none
}

// Returns the slope of the steepest of these facets, if that's more than a pad can take.
pub fn too_steep_for_pad(land: Terrain, facets: [Facet]) -> Slope? {
  claim (result is none) == every facet in facets { takes_pad(land, facet) }

  var steepest: Slope = 0
  for facet in facets {
    if fall_of(land, facet) is some(fall) { steepest = max(steepest, fall) }
  }

  if steepest > max_fall_for_pad { steepest } else { none }
}
