import ./description { describe }
import ./obstacles { Problem, assess }
import ./samples {
  ana, at, column_row_trail, dev, east_north_trail, fenced, ground, incline, level_but_beyond_spur,
  spur, straight,
}
import ./terrain { Spot }
import ./trail_csv { LoadedTrail }

// Where the pads are, in meters.
fn marks(land: Terrain, trail: Trail) -> Text {
  Survey.new(land, trail).pads.map(pad => (F64(pad.distance) / 1000.0).to_fixed(1)).join(" ")
}

fn all_get_through(land: Terrain, trail: Trail, hikers: [Hiker]) -> Bool {
  assess(land, trail, hikers).obstacles.all(obstacle => obstacle is none)
}

test "a long climb gets the fewest pads, evenly spaced, and needs no more" {
  land = incline(50)
  planned = plan_pads(land, straight, [dev, ana])
  expect marks(land, planned) == "50.1 100.1 150.2" and all_get_through(land, planned, [ana, dev])
  expect trail_csv.format(planned, land).lines()[2..5]
    == ["468060,4398020,along,", "468110,4398020,along,", "468160,4398020,along,"]
  expect describe(land, planned, [ana], :meters)[2] == "Pads: 3. Bench: 0.0 m."
  expect plan_pads(land, planned, [ana, dev]) == planned
}

test "a haul of exactly twice the range takes one pad, which still serves once it's saved" {
  land = incline(50)
  planned = plan_pads(land, east_north_trail([(20, 10), (20, 190)]), [dev])
  expect marks(land, planned) == "90.0"
  expect all_get_through(
    land,
    trail_csv.parse(trail_csv.format(planned, land), land, :editing).trail,
    [dev],
  )
}

test "a turn gets a pad only if it would stop someone, and that pad is a rest" {
  (land, trail) = (incline(50), east_north_trail([(10, 10), (110, 10), (10, 20)]))
  planned = plan_pads(land, trail, [dev, ana])
  expect marks(land, planned) == "50.1 100.1 150.4" and planned.waypoints[1].has_rest_pad
  expect all_get_through(land, planned, [ana, dev])
  expect marks(land, plan_pads(land, trail, [dev])) == "66.9 133.8"
}

test "a pad that falls on a waypoint is that waypoint's" {
  planned =
    plan_pads(incline(50), east_north_trail([(20, 10), (20, 100), (20, 100), (20, 190)]), [dev])
  expect planned.waypoints.map(waypoint => waypoint.has_rest_pad) == [false, true, false, false]
  expect planned.count_pads_along() == 0
}

test "pads keep off closed land" {
  land = fenced(incline(50), (x, _) => not (100 <= x <= 120))
  survey = Survey.new(land, plan_pads(land, straight, [ana, dev]))
  expect survey.pads.size == 3 and not survey.pads.any(pad => 89_111 <= pad.distance <= 111_139)
  expect survey.hauls.map(haul => haul.length()).max() == 55_570
}

test "closed land that's too long to cross gets a pad at each end, once" {
  land = fenced(incline(50), (x, _) => not (70 <= x <= 140))
  planned = plan_pads(land, straight, [ana, dev])
  expect marks(land, planned) == "59.1 131.2 165.7"
  after = assess(land, planned, [ana, dev])
  expect after.obstacles.map(first => first.map(each => (each.trouble.problem, each.distance)))
    == [(Problem.no_rest, 119_073), none]
  expect lacks_pad(after.survey, ana) and not lacks_pad(after.survey, dev)
  expect plan_pads(land, planned, [ana, dev]) == planned
}

test "a rest on closed land cuts its run in two" {
  land = fenced(incline(50), (x, _) => not (70 <= x <= 140))
  var trail = straight
  trail.waypoints[0].pads_along = [100_000]
  planned = plan_pads(land, trail, [ana])
  expect marks(land, planned) == "50.0 100.0 150.1" and all_get_through(land, planned, [ana])
}

test "a turn gets no pad where one wouldn't hold, or beside a gap in the data" {
  (height, pads) = each((some(490), "20.0"), (some(500), ""), (none, ""))
  land = level_but_beyond_spur(height)
  planned = plan_pads(land, spur, [ana, dev])
  expect marks(land, planned) == pads
  expect lacks_pad(Survey.new(land, planned), each(ana, dev)) == pads.is_empty()
}

test "no plan is for a range of under 2 m" {
  planned = plan_pads(incline(50), east_north_trail([(20, 10), (20, 16)]), [
    Hiker { ..ana, max_haul: each(0, 1999) },
  ])
  expect marks(incline(50), planned) == "2.0 4.0"
}

test "a trail with no length needs no pads" {
  trail = east_north_trail([(5, 5), (5, 5)][..each(0..3)])
  expect plan_pads(incline(50), trail, [ana]) == trail
}

test "a 10 km trail is planned for the shortest range" {
  (land, trail) =
    (ground(3, 10_001, (column, _) => 50 * column), column_row_trail([(1, 0), (1, 10_000)]))
  hiker = Hiker { ..dev, max_haul: 2000 }
  planned = plan_pads(land, trail, [hiker])
  expect planned.count_pads() == 4999 and all_get_through(land, planned, [hiker])
}

// Whether every triangle that touches the spot has heights, is permitted and
// falls 70% or less. The cells are 1 m wide.
fn model_can_build(land: Terrain, spot: Spot) -> Bool {
  slack = 1e-9
  (column, row) = (spot.x.to_int_clamped(0, 99), spot.y.to_int_clamped(0, 99))
  for x in column - 1..=column + 1 {
    for y in row - 1..=row + 1 {
      for (side, facing) in [(0, 1.0), (1, -1.0)] {
        (u, v) = ((spot.x - F64(x + side)) * facing, (spot.y - F64(y + side)) * facing)
        if u < -slack or v < -slack or u + v > 1.0 + slack { continue }
        corners = [(x + side, y + side), (x + 1, y), (x, y + 1)]
        [a, b, c] = corners.filter_map(((i, j)) => land.height(i, j)) else return false
        if F64(b - a).hypot(F64(c - a)) > 700.0 { return false }
        if not corners.all(((i, j)) => land.is_permitted(i, j)) { return false }
      }
    }
  }

  true
}

type Place = Int where 0 <= it <= 11
type Flaw = crag | gap | closed

test "whatever the ground, pads go only where they can, and leave a lack only where none could go" (
  flaws: [(Place, Place, Flaw); 14],
  stops: [(Place, Place); 4],
  own_pads: [u16; 2],
  is_benched: Bool,
  extra_range: u16,
) {
  kinds = Map.of(flaws, ((column, row, flaw)) => (at(column, row), flaw))
  hill = ground(12, 12, (column, row) => match kinds.get(at(column, row)) {
    some(:crag) => 50 * column + 600
    some(:gap) => none
    some(:closed) | none => 50 * column
  })

  land = fenced(hill, (column, row) => kinds.get(at(column, row)) != :closed)
  var trail = column_row_trail(stops.map(((column, row)) => (Int(column), Int(row))))
  trail.waypoints[1].is_benched = is_benched
  bare = Survey.new(land, trail)
  for place in own_pads { trail.add_pad(bare.site_at(Int(place) % (bare.length + 1))) }
  hiker = Hiker { ..ana, max_haul: 2000 + Int(extra_range) % 4000 }
  planned = plan_pads(land, trail, [dev, hiker])
  (had, survey) = (Survey.new(land, trail).pads, Survey.new(land, planned))

  expect had.all(pad => survey.pads.has(pad))
  expect survey.pads.all(pad => had.has(pad) or model_can_build(land, pad.spot))
  for turn in survey.turns.filter(each => each.stops(hiker)) {
    expect not model_can_build(land, planned.waypoints[turn.waypoint].point.spot())
  }

  for haul in survey.hauls.filter(each => each.length() > hiker.max_haul) {
    inside = List.filled_by(haul.length() / 50, step => haul.start + 1 + 50 * step)
    for distance in inside + [haul.end - 1] {
      expect not model_can_build(land, survey.spot_at(distance) else panic("it's on the trail"))
    }
  }

  expect plan_pads(land, planned, [dev, hiker]) == planned
  expect trail_csv.parse(trail_csv.format(planned, land), land, :editing)
    == LoadedTrail { trail: planned }
}
