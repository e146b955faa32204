// Planning pads on the screen, with R and f, and what other edits do to them.
import ./hiker { Hiker }
import ./rig { Rig, escape, up }
import ./samples {
  ana, dev, fenced, field, hill, in_field, incline, level_but_beyond_spur, spur, straight,
  trail_with_pads,
}
import ./terrain { Terrain }

test "R adds a pad at the stretch's nearest point to the cursor, or takes it away" {
  var rig = Rig.new(incline(50), straight)
  expect rig.press_at(69, 25, "R").contains("turns back after 119.1 m")
  expect rig.app.description().has("    Build a level rest pad at 59.1 m: E 468069.0 N 4398020.0")
  expect rig.map().count("R") == 1 and rig.waypoint_row().char_list().find('R') == 12 + 20
  padded = rig.app.trail
  rig.press("R")
  expect rig.app.trail == straight and not rig.map().contains("R")
  rig.press("u")
  expect rig.app.trail == padded

  rig.press("b\t {up}{escape}")
  expect rig.pad_counts() == [1, 0]
  benched = rig.app.trail
  expect rig.press(" {"K".repeat(10)} ").contains("Removed 1 pad") and rig.pad_counts() == [0, 0]
  expect rig.app.trail.waypoints[1].point == in_field(210, 30)
  rig.press("u")
  expect rig.app.trail == benched
}

test "R removes the pad that's drawn under the cursor, whichever stretch is selected" {
  var rig = Rig.new(incline(50), trail_with_pads())
  character = rig.app.viewport.character_at(in_field(120, 20).spot())
  beside =
    [119, 121].first_where(x => rig.app.viewport.character_at(in_field(x, 20).spot()) == character)
  rig.press_at(beside else panic("a character is several points wide"), 20, "R")
  expect rig.app.trail.waypoints[2].pads_along == [20_000, 30_000]
    and rig.pad_counts() == [1, 2, 2, 0]
}

test "from beyond the end of a stretch, R works on that waypoint's pad" {
  var rig = Rig.new(incline(50), straight)
  (x, waypoint) = each((2, 0), (210, 1), (230, 1))
  rig.press_at(x, 90, "R")
  expect rig.app.trail.waypoints[waypoint].has_rest_pad and rig.pad_counts() == [0, 0]
  rig.press("R")
  expect rig.app.trail == straight
}

test "R needs a stretch, but not one with any length" {
  var rig = Rig.new(hill())
  rig.press("RaR")
  expect rig.app.assessment.survey.pads.is_empty()
  rig.press("aR")
  expect rig.app.assessment.survey.pads.size == 1
}

test "f shows its pads with their verdicts, and they're one step of undo once they're accepted" {
  var rig = Rig.new(incline(50), straight)
  expect rig.screen().contains("after 60.0 m") and rig.screen().contains("after 90.0 m")
  screen = rig.press("f")
  expect screen.contains("Suggested: 3 pads.\n") and screen.count("gets through") == 2
  expect rig.map().count("R") == 3 and rig.waypoint_row().count("R") == 3
  expect rig.app.history.current == straight
  expect rig.press(escape).contains("after 60.0 m") and rig.app.trail == straight

  expect rig.press("f\rf").contains("No pads to add.\n") and rig.pad_counts() == [3, 0]
  expect rig.app.mode is :browsing and rig.app.history.current == rig.app.trail
  rig.press("u")
  expect rig.app.trail == straight
}

fn field_with_closed_strip() -> Terrain { fenced(incline(50), (x, _) => not (70 <= x <= 140)) }

test "f names whoever would still lack a pad, even if it has none to add" {
  var rig = Rig.new(field_with_closed_strip(), straight)
  screen = rig.press("f")
  expect screen.contains("Suggested: 3 pads. Still short of one: Ana.\n")
  expect screen.contains("turns back after 119.1 m") and screen.contains("gets through")
  expect rig.press("\rf").contains("No pads to add. Still short of one: Ana.\n")

  crag = level_but_beyond_spur(500)
  var turning = Rig.new(crag, spur)
  expect turning.press("f").contains("No pads to add. Still short of one: Ana, Dev.\n")
}

test "f counts the hikers who lack a pad if their names don't fit" {
  group = [Hiker { ..ana, name: "安".repeat(10) }, dev, Hiker { ..ana, name: "B".repeat(18) }]
  var rig = Rig.new(field_with_closed_strip(), straight, group)
  expect rig.press("f").contains(", {group[2].name}.\n")
  rig.session.resize((79, 24))
  expect rig.screen().contains("Suggested: 3 pads. Still short of one: 2 hikers.\n")
}

test "whatever changes a stretch removes its pads and says how many, and undo brings them back" {
  cases: List<(Str, List<Size>, Str)> = [
    (" K ", [0, 2, 3, 0], "1 pad "),
    ("\t K\r", [0, 0, 3, 0], "3 pads"),
    ("\tKa", [1, 0, 0, 3, 0], "2 pads"),
    ("\t\tx", [1, 0, 0], "5 pads"),
    ("x", [2, 3, 0], "1 pad "),
    ("Nx", [1, 2, 0], "3 pads"),
  ]

  (typed, left, count) = cases[each(0..6)]
  var rig = Rig.new(incline(50), trail_with_pads())
  expect rig.press(typed).contains("Removed {count}") and rig.pad_counts() == left
  expect not rig.press("u").contains("Removed") and rig.app.trail == trail_with_pads()
}

test "pads stay through whatever leaves their stretch where it was" {
  var rig = Rig.new(incline(50), trail_with_pads())
  typed = each("b", "\tr", "\t KK{escape}", "\t KJ ", "\t  ", "NLa")
  expect not rig.press(typed).contains("Removed") and rig.pad_counts()[..4] == [1, 2, 3, 0]
}

test "switchbacks take the place of their stretch's pads, once they're accepted" {
  var rig = Rig.new(field((x, _) => 100 * x), trail_with_pads())
  rig.search("\tz")
  expect not rig.press(escape).contains("Removed") and rig.app.trail == trail_with_pads()
  rig.search("z")
  expect rig.press("\r").contains("Removed 2 pads") and rig.app.trail.count_pads_along() == 4
  rig.press("u")
  expect rig.app.trail == trail_with_pads()
}
