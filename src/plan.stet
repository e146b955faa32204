// Plans the pads that a trail is missing.
import ./hiker { Hiker }
import ./obstacles { haul_trouble }
import ./pad_spacing { Barred, pads_for }
import ./pads { facets_under, too_steep_for_pad }
import ./survey { Survey }
import ./terrain { Facet, Terrain }
import ./trail { Site, Trail }

// No plan is for a shorter range than this many millimeters.
const min_range = 2000

// Returns the trail with the pads that these hikers need, as far as the ground allows.
pub fn plan_pads(land: Terrain, trail: Trail, hikers: [Hiker]) -> Trail {
  claim result.only_adds_pads_to(trail)

  var planned = copy trail
  for turn in Survey.new(land, trail).turns {
    if hikers.any(hiker => turn.stops(hiker))
        and can_build_on(land, trail.waypoints[turn.waypoint].point.facets()) {
      planned.add_pad(Site { waypoint: turn.waypoint, offset: 0 })
    }
  }

  // The pads at the turns are rests too.
  survey = Survey.new(land, planned)
  barred = barred_ground(land, planned, survey)
  shortest = hikers.map(hiker => hiker.max_haul).min() else panic("there's always a hiker")
  for haul in survey.hauls {
    for distance in pads_for(haul, barred, max(shortest, min_range)) {
      planned.add_pad(survey.site_at(distance))
    }
  }

  planned
}

// Whether the hiker lacks a rest or a pad to turn on, even past their first obstacle.
pub fn lacks_pad(survey: Survey, hiker: Hiker) -> Bool {
  survey.hauls.any(haul => haul_trouble(haul, hiker) is not none)
    or survey.turns.any(turn => turn.stops(hiker))
}

fn can_build_on(land: Terrain, facets: [Facet]) -> Bool {
  facets.all(facet => land.gradient(facet) is not none and land.permits(facet))
    and too_steep_for_pad(land, facets) is none
}

// All of a piece's inside touches the same facets, and its end may touch more.
fn barred_ground(land: Terrain, trail: Trail, survey: Survey) -> Barred {
  var barred = Barred.new()
  for index, stretch in survey.stretches {
    line = trail.line(index) else continue
    crossings = line.crossings()
    for piece in stretch.pieces {
      (start, end) = (piece.span.start, piece.span.end)
      for (first, last) in [(start + 1, end - 1), (end, end)] {
        if start < first <= last
            and not can_build_on(land, facets_under(line, crossings, stretch.pieces, first)) {
          barred.add(first, last)
        }
      }
    }
  }

  barred
}
