// What the mouse does over the map.
import ./hiker { Hiker }
import ./plan { plan_pads }
import ./rig { Rig }
import ./samples {
  ana, at, ben, column_row_trail, hill, in_field, incline, straight, trail_with_pads,
}

test "the mouse wheel zooms as + and = do, and no farther out than the whole grid" {
  var (rig, typed) = (Rig.new(incline(50), straight), Rig.new(incline(50), straight))
  (first, over_map) = (rig.screen(), in_field(10, 20))
  expect first.contains("Contours 2 m")
  rig.mouse(:scroll_up, over_map)
  expect rig.screen() == typed.press(each("+", "=")) and rig.screen().contains("Contours 1 m")
  for _ in 0..2 {
    rig.mouse(:scroll_down, over_map)
    expect rig.screen() == first
  }
}

test "the mouse drags a waypoint, and a click alone moves none" {
  var rig = Rig.new(hill(), column_row_trail([(50, 45), (50, 35)]), [ana, ben])
  for point in [at(10, 10), at(50, 35)] {
    rig.mouse(:press(:left), point)
    rig.mouse(:release(:left), point)
  }

  expect rig.app.trail == column_row_trail([(50, 45), (50, 35)]) and rig.app.selected == 1
  rig.mouse(:press(:left), at(50, 35))
  rig.mouse(:drag(:left), at(20, 10))
  expect rig.screen().contains("turns back")
  rig.mouse(:release(:left), at(20, 10))
  dropped = rig.app.history.current.waypoints[1].point
  expect rig.app.viewport.character_at(dropped.spot())
    == rig.app.viewport.character_at(at(20, 10).spot())
}

test "a stretch isn't still called gentle once the mouse has dragged it up the hill" {
  var rig = Rig.new(hill(), column_row_trail([(20, 45), (50, 45), (50, 35)]), [ana, ben])
  expect rig.search("z").contains("already within 8.0%")
  rig.mouse(:press(:left), at(50, 45))
  expect not rig.screen().contains("already within")
  rig.mouse(:drag(:left), at(20, 10))
  rig.mouse(:release(:left), at(20, 10))
  expect rig.screen().contains("turns back") and not rig.screen().contains("already within")
}

test "dropping a waypoint with the mouse says how many pads went" {
  var rig = Rig.new(incline(50), trail_with_pads())
  rig.mouse(:press(:left), in_field(160, 20))
  rig.mouse(:drag(:left), in_field(160, 80))
  rig.mouse(:release(:left), in_field(160, 80))
  expect rig.screen().contains("Removed 3 pads") and rig.pad_counts() == [1, 2, 0, 0]
}

test "a waypoint that the mouse puts back keeps its place and its pads, with nothing to undo" {
  var rig = Rig.new(incline(50), straight)
  rig.press("f\r")
  (padded, home) = (rig.app.trail, in_field(10, 20))
  rig.mouse(:press(:left), home)
  rig.mouse(:drag(:left), home, 1)
  rig.mouse(:drag(:left), home)
  rig.mouse(:release(:left), home)
  expect rig.app.trail == padded and rig.pad_counts() == [3, 0]
  expect rig.screen().count("gets through") == 2
  rig.press("u")
  expect rig.app.trail == straight

  rig.press("U")
  rig.mouse(:press(:left), home)
  rig.mouse(:drag(:left), home, 1)
  rig.mouse(:release(:left), home, 1)
  expect rig.app.trail.waypoints[0].point != home and rig.screen().contains("Removed 3 pads")
}

test "letting go of the mouse where it was pressed puts back a waypoint that keys have nudged" {
  var rig = Rig.new(incline(50), straight)
  rig.press("f\r")
  (padded, home) = (rig.app.trail, in_field(10, 20))
  rig.mouse(:press(:left), home)
  rig.press("K".repeat(10))
  expect rig.app.trail.waypoints[0].point == in_field(10, 30)
  rig.mouse(:release(:left), home)
  expect rig.app.trail == padded and rig.pad_counts() == [3, 0]
  rig.press("u")
  expect rig.app.trail == straight
}

type Stray = Int where -3 <= it <= 3

test "wherever a waypoint is dragged, letting go where it was changes nothing, at any zoom" (
  stops: [(u8, u8); 3],
  zooms: u8,
  strays: [(Stray, Stray); 2],
  is_dragged_back: Bool,
) {
  trail = column_row_trail(stops.map(((column, row)) => (Int(column) % 100, Int(row) % 48)))
  var rig = Rig.new(hill(), plan_pads(hill(), trail, [Hiker { ..ana, max_haul: 10_000 }]))

  // That leaves something to redo.
  rig.press("\tru" + "+".repeat(zooms % 4))
  (history, home) = (rig.app.history, trail.waypoints[1].point)
  rig.mouse(:press(:left), home)
  expect rig.app.mode is :dragging
  for (across, down) in strays { rig.mouse(:drag(:left), home, across, down) }
  if is_dragged_back {
    rig.mouse(:drag(:left), home)
    expect rig.app.trail == history.current
  }

  rig.mouse(:release(:left), home)
  expect rig.app.mode is :browsing and rig.app.history == history
}
