// Sharp turns, from the ground to the words that a hiker reads.
import ./description { describe }
import ./hiker { Direction }
import ./obstacles { assess }
import ./samples {
  ana, at, benched, cam, east_north_trail, ground, incline, level_but_beyond_spur, spur,
  with_pad_at,
}
import ./trail { Waypoint }
import ./units { percent }

fn verdict(land: Terrain, trail: Trail, hiker: Hiker) -> Text {
  describe(land, trail, [hiker], :meters)[8].trim()
}

const hairpin = benched(east_north_trail([(10, 10), (14, 30), (16, 20)]))

test "a hairpin on a hillside needs a pad, from either side, even on a bench" {
  expect verdict(incline(350), hairpin, ana) == "Turns back after 20.4 m: turn needs a pad (35.0%)."
  expect describe(incline(350), hairpin, [Hiker { ..ana, direction: :back }], :meters)[8..10] == [
    "  Turns back after 10.2 m: turn needs a pad (35.0%).",
    "  That's at the 20.4 m mark, E 468014.0 N 4398030.0.",
  ]

  expect verdict(incline(350), with_pad_at(hairpin, 1), ana) == "Gets through."
}

test "a turn is held to both limits, and a slope that equals the lower one suits" {
  trail = east_north_trail([(10, 20), (30, 20), (10, 20)])
  expect verdict(incline(80), trail, ana) == "Turns back after 20.1 m: turn needs a pad (8.0%)."
  expect verdict(incline(80), trail, cam) == "Gets through."
  expect verdict(incline(350), hairpin, Hiker { ..ana, max_tilt: 400 })
    == "Turns back after 20.4 m: turn needs a pad (35.0%)."
}

test "waypoints at one point make one turn, and a pad on any of them serves" {
  trail = east_north_trail([(10, 20), (30, 20), (30, 20), (10, 20)])
  expect verdict(incline(80), trail, ana) == "Turns back after 20.1 m: turn needs a pad (8.0%)."
  expect verdict(incline(80), trail, cam) == "Gets through."
  expect verdict(incline(80), with_pad_at(trail, each(1, 2)), each(ana, cam)) == "Gets through."
}

test "a right angle is judged, and named before the stretch after it, but a gentler bend isn't" {
  square = east_north_trail([(10, 10), (30, 10), (30, 30)])
  expect verdict(incline(50), each(benched(square), square), ana)
    == "Turns back after 20.0 m: turn needs a pad (5.0%)."
  expect verdict(incline(50), benched(east_north_trail([(10, 10), (30, 10), (31, 30)])), ana)
    == "Gets through."
}

test "a turn is named before a range that runs out at it, but not before one that ran out sooner" {
  trail = east_north_trail([(10, 20), (30, 20), (10, 20)])
  direction = each(Direction.all)
  expect verdict(incline(80), trail, Hiker { ..ana, max_haul: 20_064, direction }).contains("a pad")
  expect verdict(incline(80), trail, Hiker { ..ana, max_haul: 20_063, direction })
    .contains("a rest")
}

test "the ends of the trail aren't turns, even if they're repeated or meet" {
  ends_twice = east_north_trail([(10, 20), (10, 20), (30, 20), (30, 20)])
  circuit = with_pad_at(east_north_trail([(10, 20), (30, 20), (10, 20)]), 1)
  expect verdict(incline(80), each(ends_twice, circuit), ana) == "Gets through."
}

test "a turn's slope is that of the steepest triangle that touches it, crossed or not" {
  expect verdict(level_but_beyond_spur(100), spur, each(ana, cam))
    == "Turns back after 20.0 m: turn needs a pad (14.2%)."
}

test "a turn beside a gap in the data, or on the rim of the grid, needs a pad" {
  (land, trail) = each(
    (level_but_beyond_spur(none), spur),
    (incline(0), east_north_trail([(220, 20), (240, 20), (220, 21)])),
  )
  hiker = each(ana, cam)
  expect verdict(land, trail, hiker) == "Turns back after 20.0 m: no height data."
  expect verdict(land, with_pad_at(trail, 1), hiker) == "Gets through."
}

// The lines of the description between this waypoint's own and the next stretch or waypoint.
fn lines_under(page: [Text], waypoint: Int) -> List<Text> {
  heading = page.find_where(line => line.starts_with("Waypoint {waypoint}:")) else panic("no such")
  rest = page[heading + 1..]
  end = rest.find_where(line => line.starts_with("  Stretch") or line.starts_with("Waypoint"))
  copy rest[..end else rest.size]
}

test "a turn has a line under its waypoint, and the stretches on both sides still suit" {
  page = describe(incline(350), hairpin, [ana], :meters)
  expect lines_under(page, 2) == ["  Ana: turn needs a pad (35.0%)"]
  expect page.count(line => line == "    Suits: Ana") == 2
  expect page.count(line => line.contains("Ana: ")) == 1
  expect lines_under(describe(level_but_beyond_spur(none), spur, [ana, cam], :meters), 2)
    == ["  Ana: no height data", "  Cam: no height data"]
}

test "each turn is listed once for whoever it would stop, even past their first obstacle" {
  trail =
    with_pad_at(east_north_trail([(10, 20), (30, 20), (30, 20), (10, 20), (20, 20), (15, 20)]), 3)
  page = describe(incline(80), trail, [cam, Hiker { ..ana, direction: each(:out, :back) }], :meters)
  stops_ana: List<Text> = ["  Ana: turn needs a pad (8.0%)"]
  expect List.filled_by(6, index => lines_under(page, index + 1))
    == [[], stops_ana, [], ["  Build a level rest pad here."], stops_ana, []]
}

// The steepest way down any triangle that has a corner at the point. It's none if one is unmapped.
fn model_slope(land: Terrain, point: Point) -> Int? {
  var steepest = 0.0
  for y in -1..land.rows() {
    for x in -1..land.columns() {
      for square_corner in [(x, y), (x + 1, y + 1)] {
        corners = [square_corner, (x + 1, y), (x, y + 1)]
        if not corners.has((point.column, point.row)) { continue }
        [a, b, c] = corners.filter_map(((column, row)) => land.height(column, row)) else return none
        steepest = max(steepest, F64(b - a).hypot(F64(c - a)))
      }
    }
  }

  (steepest - 1e-9).ceil().to_int()
}

fn model_degrees(from: Point, corner: Point, to: Point) -> F64 {
  before = F64(corner.column - from.column).atan2(F64(corner.row - from.row))
  after = F64(to.column - corner.column).atan2(F64(to.row - corner.row))
  change = (after - before).to_degrees().abs()
  min(change, 360.0 - change)
}

// Rides from point to point, and returns how far the hiker gets and why. The straight stretches
// have tests of their own, so the real code judges those, one at a time.
fn model_ride(land: Terrain, trail: Trail, hiker: Hiker) -> (Int, Text)? {
  in_order = if hiker.direction is :out { trail.waypoints } else { trail.waypoints.reversed() }
  var stops = List<Waypoint>(), distance = 0
  for waypoint in in_order {
    if stops.last()?.point != waypoint.point { stops.push(waypoint) }
    if waypoint.has_rest_pad { stops[stops.size - 1].has_rest_pad = true }
  }

  for index in 1..stops.size {
    (here, next) = (stops[index - 1], stops[index])
    if index > 1
        and not here.has_rest_pad
        and model_degrees(stops[index - 2].point, here.point, next.point) > 89.999 {
      slope = model_slope(land, here.point) else return (distance, "no height data")
      if slope > hiker.max_grade or slope > hiker.max_tilt {
        return (distance, "turn needs a pad ({percent(slope)})")
      }
    }

    ends: List<Waypoint> = if hiker.direction is :out { [here, next] } else { [next, here] }
    leg = assess(land, Trail { waypoints: ends }, [hiker])
    if leg.obstacles[0] is some(first) { return (distance + first.distance, first.reason()) }
    distance += leg.survey.length
  }

  none
}

type Inland = Int where 1 <= it <= 4
type Lump = Int where 0 <= it <= 40
data Stop { column: Inland, row: Inland, has_rest_pad: Bool, is_repeated: Bool }

test "whatever the ground and the trail, a hiker is stopped where one riding it would be" (
  heights: [Lump; 36],
  gap: u8,
  stops: [Stop; 6],
  is_benched: Bool,
) {
  land = ground(6, 6, (column, row) => {
    if row * 6 + column == gap { none } else { heights[row * 6 + column] }
  })

  var trail = Trail {}
  for stop in stops {
    drawn = at(stop.column, stop.row)
    point = if stop.is_repeated { trail.waypoints.last()?.point else drawn } else { drawn }
    trail.waypoints.push(Waypoint { point, has_rest_pad: stop.has_rest_pad, is_benched })
  }

  for direction in Direction.all {
    for limit in 0..60 by 4 {
      for hiker in [
        Hiker { ..cam, max_grade: limit, direction },
        Hiker { ..cam, max_tilt: limit, direction },
      ] {
        found = assess(land, trail, [hiker]).obstacles[0]
        expect found.map(first => (first.distance, first.reason()))
          == model_ride(land, trail, hiker)
      }
    }
  }
}
