// Sharp turns, from the ground to the words that a hiker reads.
import ./description { describe }
import ./hiker { Direction, Hiker }
import ./samples { ground, plane, plotted }
import ./terrain { Terrain }
import ./trail { Trail }

const ana = Hiker { name: "Ana", max_grade: 80, max_tilt: 30, max_haul: 60_000 }
const ben = Hiker { name: "Ben", max_grade: 200, max_tilt: 80, max_haul: 250_000 }

fn verdict(land: Terrain, trail: Trail, hiker: Hiker) -> Text {
  describe(land, trail, [hiker], :meters)[7].trim()
}

fn padded(take trail: Trail, waypoint: Size) -> Trail {
  var changed = trail
  changed.waypoints[waypoint].has_rest_pad = true
  changed
}

const hairpin = plotted([(10, 10), (14, 30), (16, 20)], is_benched: true)

test "a hairpin on a hillside needs a pad, from either side, even on a bench" {
  expect verdict(plane(350), hairpin, ana) == "Turns back after 20.4 m: turn needs a pad (35.0%)."
  expect describe(plane(350), hairpin, [Hiker { ..ana, direction: :back }], :meters)[7..9] == [
    "  Turns back after 10.2 m: turn needs a pad (35.0%).",
    "  That's at the 20.4 m mark, E 1014.0 N 2030.0.",
  ]

  expect verdict(plane(350), padded(hairpin, 1), ana) == "Gets through."
}

test "a turn is held to both limits, and a slope that equals the lower one suits" {
  trail = plotted([(10, 20), (30, 20), (10, 20)])
  expect verdict(plane(80), trail, ana) == "Turns back after 20.1 m: turn needs a pad (8.0%)."
  expect verdict(plane(80), trail, ben) == "Gets through."
  expect verdict(plane(350), hairpin, Hiker { ..ana, max_tilt: 400 })
    == "Turns back after 20.4 m: turn needs a pad (35.0%)."
}

test "waypoints at one point make one turn, and a pad on any of them serves" {
  trail = plotted([(10, 20), (30, 20), (30, 20), (10, 20)])
  expect verdict(plane(80), trail, ana) == "Turns back after 20.1 m: turn needs a pad (8.0%)."
  expect verdict(plane(80), trail, ben) == "Gets through."
  expect verdict(plane(80), padded(trail, each(1, 2)), each(ana, ben)) == "Gets through."
}

test "a right angle is judged, and named before the stretch after it, but a gentler bend isn't" {
  square = plotted([(10, 10), (30, 10), (30, 30)], is_benched: each(true, false))
  expect verdict(plane(50), square, ana) == "Turns back after 20.0 m: turn needs a pad (5.0%)."
  expect verdict(plane(50), plotted([(10, 10), (30, 10), (31, 30)], is_benched: true), ana)
    == "Gets through."
}

test "a turn is named before a range that runs out at it, but not before one that ran out sooner" {
  trail = plotted([(10, 20), (30, 20), (10, 20)])
  direction = each(Direction.all)
  expect verdict(plane(80), trail, Hiker { ..ana, max_haul: 20_064, direction }).contains("a pad")
  expect verdict(plane(80), trail, Hiker { ..ana, max_haul: 20_063, direction }).contains("a rest")
}

test "the ends of the trail aren't turns, even if they're repeated or meet" {
  ends_twice = plotted([(10, 20), (10, 20), (30, 20), (30, 20)])
  circuit = padded(plotted([(10, 20), (30, 20), (10, 20)]), 1)
  expect verdict(plane(80), each(ends_twice, circuit), ana) == "Gets through."
}

// Flat, but for the point just beyond the tip of `spur`.
fn flat_but(height: Int?) -> Terrain {
  ground(41, 41, (column, row) => if (column, row) == (31, 20) { height } else { 0 })
}

const spur = plotted([(10, 20), (30, 20), (10, 21)])

test "a turn's slope is that of the steepest triangle that touches it, crossed or not" {
  expect verdict(flat_but(100), spur, each(ana, ben))
    == "Turns back after 20.0 m: turn needs a pad (14.2%)."
}

test "a turn beside a gap in the data, or on the rim of the grid, needs a pad" {
  (land, trail) = each((flat_but(none), spur), (plane(0), plotted([(20, 20), (40, 20), (20, 21)])))
  hiker = each(ana, ben)
  expect verdict(land, trail, hiker) == "Turns back after 20.0 m: no height data."
  expect verdict(land, padded(trail, 1), hiker) == "Gets through."
}
