// Rest pads, and whether the ground under them can take them.
import ./slope { fall_of, is_fall_within }
import ./terrain { Facet, Point, Terrain }
import ./units { Slope }

// A pad holds only where the ground falls this much or less, straight downhill.
const max_fall_for_pad: Slope = 700

// Whether the facet isn't known to be too steep for a pad. The number is the one in NOTES.md, and
// is repeated here so that a slip in the code's constant is caught.
spec fn takes_pad(land: Terrain, facet: Facet) -> Bool {
  land.gradient(facet) is none or is_fall_within(land, facet, 700)
}

pub spec fn holds_at(land: Terrain, point: Point) -> Bool {
  every facet: Facet {
    if facet.touches(point) { takes_pad(land, facet) }
  }
}

pub fn would_hold(land: Terrain, point: Point) -> Bool {
  claim result == holds_at(land, point)

  too_steep_for_pad(land, point.facets()) is none
}

// Returns the slope of the steepest of these facets, if that's more than a pad can take.
pub fn too_steep_for_pad(land: Terrain, facets: [Facet]) -> Slope? {
  claim (result is none) == every facet in facets { takes_pad(land, facet) }

  var steepest: Slope = 0
  for facet in facets {
    if fall_of(land, facet) is some(fall) { steepest = max(steepest, fall) }
  }

  if steepest > max_fall_for_pad { steepest } else { none }
}
