import extra/tui
import ./hiker { Hiker }
import ./obstacles { assess }
import ./plan { plan_pads }
import ./raster { Layout, Raster }
import ./rig { Rig, delete, escape, shift_left, shift_tab, up }
import ./samples {
  ana, at, ben, benched, cam, column_row_trail, dev, east_north_trail, fenced, field, grid_of,
  ground, in_field, incline, level_but_beyond_spur, plane, spur, straight,
}
import ./terrain { Point, Terrain }
import ./trail { Trail, is_hairpin }
import ./units { Unit }

// A meadow in the south, and then a slope that rises to the north at 20%.
fn hill() -> Terrain { ground(100, 48, (_, row) => 200 * max(30 - row, 0)) }

// From the meadow straight up the slope, which starts after 15 m.
const up_the_hill = column_row_trail([(50, 45), (50, 5)])

fn is_braille(char: Char) -> Bool { char is '\u{2801}'..='\u{28ff}' }

test "contours are drawn on the slope, and not on the meadow" {
  var rig = Rig.new(hill())
  screen = rig.screen()
  expect screen.lines()[..10].any(line => line.char_list().count(is_braille) > 40)
  expect not screen.lines()[16..].any(line => line.char_list().any(is_braille))
}

test "arrows move the cursor by a character, and with Shift by one point" {
  var rig = Rig.new(hill())
  rig.press("{shift_left}H")
  expect rig.app.cursor == at(48, 24)
  expect rig.press(up.repeat(30)).contains("E 1048.0 N 2047.0, height 6.0 m")
}

test "zooming in draws finer contours" {
  var rig = Rig.new(hill())
  expect rig.screen().contains("Contours 1 m") and rig.press("++").contains("Contours 0.2 m")
}

test "a strip of closed land shows, however narrow" {
  wide = ground(900, 40, (_, _) => 0)
  var open = Rig.new(fenced(wide, (_, _) => true))
  var closed = Rig.new(fenced(wide, (column, _) => column != 123))
  expect closed.screen().count("░") > open.screen().count("░")
}

test "each hiker's verdict is listed, and flagged on the map" {
  var rig = Rig.new(hill(), up_the_hill, [ana, ben])
  screen = rig.screen()
  expect screen.contains("turns back after 15.0 m") and screen.contains("too steep (20.0%)")
  expect screen.contains("gets through")
  expect rig.map().count("1") == 1 and rig.map().count("2") == 0
}

test "the line is marked for the chosen hiker, who can be turned around" {
  var rig = Rig.new(hill(), up_the_hill, [ana, ben])
  expect rig.map().contains("^")
  expect rig.press("d").contains("turns back after 0.0 m")
  rig.press(each("2", "w", "29"))
  expect not rig.map().contains("^")
}

test "one steep meter shows on the map of a long trail" {
  step = each(300, 450, 451, 777)
  long = ground(900, 9, (column, _) => if column > step { 90 } else { 0 })
  var rig = Rig.new(long, column_row_trail([(1, 4), (898, 4)]), [ana, ben])
  expect rig.map().contains("^") and rig.strip("Ana").contains("X")
}

test "a trail on closed land is marked" {
  var rig = Rig.new(
    fenced(hill(), (column, _) => column != 50),
    column_row_trail([(10, 40), (90, 40)]),
    [ana, ben],
  )
  expect rig.screen().contains("1 stretch leaves permitted land") and rig.map().contains("!")
}

test "the chosen hiker is in view in a large group" {
  var rig = Rig.new(hill(), up_the_hill, List.filled_by(30, i => Hiker { ..ana, name: "H{i}." }))
  expect rig.press("w".repeat(25)).contains("26 H25.")
}

test "a hiker's strip is solid until they turn back, from their own end" {
  // Each side of the bump is a little longer than a column, and reaches into both of its neighbors.
  bump = ground(69, 9, (column, _) => if column is 11..=40 { 200 } else { 0 })
  var rig = Rig.new(bump, column_row_trail([(0, 4), (68, 4)]), [ana, ben])
  expect rig.strip("Ana") == "{"━".repeat(9)}X^^{"┄".repeat(27)}^^^{"┄".repeat(26)}"
  expect rig.strip("Ben") == "━".repeat(68)
  rig.press("d")
  expect rig.strip("Ana") == "{"┄".repeat(9)}^^^{"┄".repeat(27)}^^X{"━".repeat(26)}"
}

test "the profile rises with the trail" {
  var rig = Rig.new(hill(), up_the_hill, [ana, ben])
  expect rig.screen()
    .lines()
    .any(line => line.starts_with("0.0 m       ▁▁▁") and line.ends_with("██"))
}

test "a trail is drawn from nothing, a waypoint at a time" {
  var rig = Rig.new(hill())
  expect not rig.press("xrb \tuU").contains("gets through")
  expect rig.press("aLLLaLLa").contains("Stretch 2: 2.0 m, grade up to 0.0%, tilt up to 20.0%")
  expect rig.app.trail == column_row_trail([(50, 24), (53, 24), (55, 24)])
  rig.press("{shift_tab}Ja\tx")
  expect rig.app.trail == column_row_trail([(50, 24), (53, 24), (53, 25)])
}

test "the verdicts follow a waypoint as it's dragged, and Escape puts it back" {
  var rig = Rig.new(hill(), column_row_trail([(50, 45), (50, 30)]), [ana, ben])
  expect not rig.press("\t ").contains("turns back")
  expect rig.press("K").contains("turns back after 15.0 m")
  expect rig.app.history.current == column_row_trail([(50, 45), (50, 30)])
  expect not rig.press(escape).contains("turns back") and rig.app.cursor == at(50, 30)
}

test "a whole drag is one step to undo and redo" {
  var rig = Rig.new(hill(), column_row_trail([(50, 45), (50, 30)]), [ana, ben])
  rig.press("\t KKK u")
  expect rig.app.trail == column_row_trail([(50, 45), (50, 30)])
  rig.press("U")
  expect rig.app.trail == column_row_trail([(50, 45), (50, 27)])
}

test "a bench and a rest pad each clear their own obstacle" {
  var rig = Rig.new(
    ground(100, 9, (column, row) => 50 * column + 100 * row),
    column_row_trail([(1, 4), (50, 4), (98, 4)]),
    [ana, ben],
  )
  expect rig.screen().contains("too tilted (10.0%)")
  expect rig.press("b\tb").contains("needs a rest")
  expect not rig.press("r").contains("turns back")
}

// A small hill, with closed land on one side and a gap in the data on the other.
fn knoll() -> Terrain {
  fenced(
    ground(12, 12, (column, row) => if column == 11 { none } else { 150 * max(6 - row, 0) }),
    (column, _) => column > 0,
  )
}

test "whatever is pressed, the screen's verdicts are current and undo gets the first trail back" (
  choices: List<u8>,
  size: (u8, u8),
) {
  stops = [(2, 10), (6, 1), (9, 9)]
  land = knoll()
  var rig = Rig.new(land, column_row_trail(stops), [ana, ben])
  rig.session.resize((size.0 % 50, size.1 % 20))
  steps = choices.first_items(25)
  for choice in steps {
    events = rig.session.active_events().filter(event => event is not :key(:char('q'), _))
    rig.send(events[choice % events.size])
    rig.wait()
    expect rig.app.assessment == assess(land, rig.app.trail, rig.app.hikers)
    if rig.app.mode is :browsing { expect rig.app.trail == rig.app.history.current }
  }

  rig.app.discard()
  for _ in steps { rig.app.undo() }
  expect rig.app.trail == column_row_trail(stops)
}

test "the mouse drags a waypoint, and a click alone moves none" {
  var rig = Rig.new(hill(), column_row_trail([(50, 45), (50, 35)]), [ana, ben])
  for point in [at(10, 10), at(50, 35)] {
    rig.mouse(:press(:left), point)
    rig.mouse(:release(:left), point)
  }

  expect rig.app.trail == column_row_trail([(50, 45), (50, 35)]) and rig.app.selected == 1
  rig.mouse(:press(:left), at(50, 35))
  rig.mouse(:drag(:left), at(20, 10))
  expect rig.screen().contains("turns back")
  rig.mouse(:release(:left), at(20, 10))
  dropped = rig.app.history.current.waypoints[1].point
  expect rig.app.viewport.character_at(dropped.spot())
    == rig.app.viewport.character_at(at(20, 10).spot())
}

test "switchbacks are suggested for the steep stretch, and change the trail only if accepted" {
  stops = [(20, 45), (50, 35), (50, 10)]
  var rig = Rig.new(fenced(hill(), (column, _) => column < 62), column_row_trail(stops), [ana, ben])
  screen = rig.search("s")
  expect screen.contains("Suggested:") and not screen.contains("turns back")
  expect screen.contains("All on permitted land")
  suggested = rig.app.trail
  expect rig.app.history.current == column_row_trail(stops)
  expect rig.press(escape).contains("turns back") and rig.app.trail == column_row_trail(stops)

  rig.search("s")
  expect rig.press("\rs").contains("No stretch is steeper than 8.0%.")
  expect rig.app.history.current == suggested
  expect not rig.press("u").contains("No stretch") and rig.app.trail == column_row_trail(stops)
}

type Draft = drag | search | suggestion | pads

fn in_the_middle_of(draft: Draft) -> Rig {
  // The pad gives undo something to take back.
  var rig = Rig.new(knoll(), column_row_trail([(2, 10), (6, 1), (9, 9)]), [ana, ben])
  rig.press("r")
  match draft {
    :drag => expect rig.press(" L").contains("Space drop")
    :search => expect rig.press("z").contains("Searching")
    :suggestion => expect rig.search("z").contains("Suggested")
    :pads => expect rig.press("f").contains("Suggested: 1 pad.")
  }

  rig
}

// Every key but q, whether or not the screen is listening for it.
fn all_keys() -> List<tui.Event> {
  named: List<tui.Key> = [:enter, :escape, :tab, :delete, :left, :right, :up, :down]
  typed = List.filled_by(95, index => tui.Key.char(Char(u8(32 + index))))
  (named + typed).filter(key => key is not :char('q')).map(key => tui.Event.key(key, :plain))
}

const mouse_actions: List<tui.MouseAction> = [
  :press(:left),
  :drag(:left),
  :release(:left),
  :scroll_up,
]

test "no key or click changes the accepted trail during a draft, unless it accepts that" {
  draft = each(Draft.all)
  for event in all_keys() {
    var rig = in_the_middle_of(draft)
    rig.send(event)
    rig.wait()
  }

  for act in mouse_actions {
    var rig = in_the_middle_of(draft)
    rig.mouse(act, at(6, 1))
    rig.wait()
  }
}

type Input = key(u8) | mouse(act: u8, column: u8, row: u8) | wait

test "nor does any run of keys, clicks and waits" (draft: Draft, inputs: List<Input>) {
  var rig = in_the_middle_of(draft)
  for input in inputs.first_items(25) {
    match input {
      :key(choice) => {
        events = rig.session.active_events().filter(event => event is not :key(:char('q'), _))
        rig.send(events[choice % events.size])
      }
      :mouse(act, column, row) =>
        rig.mouse(mouse_actions[act % mouse_actions.size], at(column % 12, row % 12))
      :wait => rig.wait()
    }
  }
}

test "a suggestion is benched for the strictest hiker, wherever they're listed" {
  var rig = Rig.new(
    hill(),
    column_row_trail([(50, 28), (50, 10)]),
    if each(false, true) { [ana, ben] } else { [ben, ana] },
  )
  expect rig.search("z").contains("Suggested")
  expect rig.app.trail.waypoints[..rig.app.trail.stretch_count()].all(each => each.is_benched)
}

test "the grade of the switchbacks can be chosen" {
  var rig = Rig.new(hill(), column_row_trail([(50, 35), (50, 10)]), [ana, ben])
  expect rig.search("[[[[[[[]z").contains("within 5.0%")
  expect rig.app.assessment.survey.stretches.all(
    each => each.worst_slopes() is some(worst) and worst.grade <= 50
  )
}

test "it says when there's nothing to suggest" {
  var fenced_in = Rig.new(
    fenced(hill(), (_, row) => row != 20),
    column_row_trail([(50, 45), (50, 35), (50, 10)]),
    [ana, ben],
  )
  expect fenced_in.search("z").contains("already within 8.0%")
  expect fenced_in.search("s").contains("Found no way within 8.0%")
  var empty = Rig.new(hill())
  expect empty.search(each("s", "z", "aaz")).contains("needs two different waypoints")
}

test "a search can be stopped" {
  var rig = Rig.new(hill(), column_row_trail([(50, 35), (50, 10)]), [ana, ben])
  expect rig.press("z").contains("Searching") and not rig.press(escape).contains("Searching")
  expect rig.app.trail == column_row_trail([(50, 35), (50, 10)])
}

test "the description and the help cover the map until Escape" {
  var rig = Rig.new(hill(), up_the_hill, [ana, ben])
  expect rig.press("dp").contains("Ana, from waypoint 2")
  expect rig.press("x\x1b[F").contains("Waypoint 2: E 1050.0")
  expect rig.press(escape).contains("turns back after") and rig.app.trail.waypoints.size == 2
  screen = rig.press("?")
  expect screen.contains("DRAWING") and screen.contains("at X on their strip")
}

test "the flags of hikers who turn back together don't run into one number" {
  var rig = Rig.new(hill(), up_the_hill, [ana, ana, ana])
  map = rig.map()
  expect ["1", "2", "3"].all(flag => map.count(flag) == 1)
  expect not ["12", "21", "13", "31", "23", "32"].any(pair => map.contains(pair))
}

test "a stretch isn't still called gentle once the mouse has dragged it up the hill" {
  var rig = Rig.new(hill(), column_row_trail([(20, 45), (50, 45), (50, 35)]), [ana, ben])
  expect rig.search("z").contains("already within 8.0%")
  rig.mouse(:press(:left), at(50, 45))
  expect not rig.screen().contains("already within")
  rig.mouse(:drag(:left), at(20, 10))
  rig.mouse(:release(:left), at(20, 10))
  expect rig.screen().contains("turns back") and not rig.screen().contains("already within")
}

test "the panel doesn't say only that people get through when a fifth hiker turns back" {
  var rig = Rig.new(hill(), up_the_hill, [ben, ben, ben, ben, ana])
  expect rig.screen().contains("1 more: 1 turns back")
}

test "the chosen hiker has a flag when a large group turns back together" {
  var rig = Rig.new(hill(), up_the_hill, List.filled(12, ana))
  rig.press("w".repeat(11))
  expect rig.map().contains("12")
}

test "whatever the group and the screen, everyone who turns back is listed or counted" (
  are_stopped: List<Bool>,
  copies: u8,
  chosen: u8,
  rows: u8,
) {
  group = are_stopped.first_items(5).map(is_stopped => if is_stopped { ana } else { ben }) + [ana]
  hikers = List.filled(1 + copies % 4, group).flat_map(each => each)
  var rig = Rig.new(hill(), up_the_hill, hikers)
  rig.session.resize((80, 16 + rows % 40))
  rig.app.choose_hiker(chosen % hikers.size)
  screen = rig.screen()
  counted = screen.cut_text(" more: ").1?.words().first()?.to_int() else 0
  expect screen.count("turns back after") + counted == hikers.count(hiker => hiker == ana)
  if rig.app.hiker() == ana {
    flags = rig.map().split_in(ascii_set_where(byte => not byte.is_digit()))
    expect flags.has("{rig.app.chosen_hiker + 1}")
  }
}

test "a flag covers none of the trail" (stops: [(u8, u8); 3], crowd: u8) {
  points = stops.map(((column, row)) => (Int(column) % 100, Int(row) % 48))
  hikers = List.filled(10, ben) + List.filled(1 + crowd % 8, ana)
  var (alone, flagged) = (
    Rig.new(hill(), column_row_trail(points), hikers[..10]),
    Rig.new(hill(), column_row_trail(points), hikers),
  )
  (bare, marked) = (alone.map().char_list(), flagged.map().char_list())
  for index, char in bare {
    if char != ' ' and not is_braille(char) and not char.is_digit() { expect marked[index] == char }
  }
}

test "a turn that needs a pad is marked until it has one, and undo brings the mark back" {
  var rig = Rig.new(plane(350), column_row_trail([(10, 30), (14, 10), (16, 20)]), [ana])
  screen = rig.press("b\tb")
  expect screen.contains("turns back after 20.4 m") and screen.contains("turn needs a pad (35.0%)")
  expect screen.contains("@ turn needs pad  ? no data")
  expect screen.contains("^ steep  / tilted  ~ no rest")
  expect rig.map().count("@") == 1 and rig.waypoint_row().count("@") == 1
  expect rig.press("r").contains("gets through")
  expect not rig.map().contains("@") and not rig.waypoint_row().contains("@")
  expect rig.press("u").contains("turn needs a pad (35.0%)") and rig.map().contains("@")
  expect rig.press("?").contains("@ a turn of 90° or more needs a pad")
}

test "turns are marked for the chosen hiker, past their first obstacle too" {
  var rig =
    Rig.new(plane(80), column_row_trail([(10, 10), (30, 10), (10, 12), (30, 30)]), [ana, ben])
  expect rig.map().count("@") == 2 and rig.waypoint_row().count("@") == 2
  expect rig.strip("Ana").count("@") == 1 and not rig.strip("Ben").contains("@")
  rig.press("w")
  expect not rig.map().contains("@") and not rig.waypoint_row().contains("@")
}

test "a turn's mark isn't hidden by a pad that shares its character" {
  (beyond, mark) = each((some(100), "@"), (none, "?"))
  land = ground(900, 9, (column, row) => if (column, row) == (801, 4) { beyond } else { 0 })
  var rig = Rig.new(land, column_row_trail([(1, 4), (800, 4), (799, 4), (1, 5)]), [ana, ben])
  rig.press("\t\tr")
  expect rig.map().count(mark) == 1 and rig.waypoint_row().count(mark) == 1
}

test "the selected stretch isn't called benched where it's too steep for that" {
  (rise, ending) = each((700, "0.0%, benched\n"), (701, "0.0%, too steep to bench\n"))
  var rig = Rig.new(plane(rise), column_row_trail([(20, 35), (20, 5)]), [ana, ben])
  expect rig.press("b").contains(ending)
}

// Five rows of cells of this many meters. `height` gives the meters at a column.
fn wide_ground(columns: Int, cell_size: F64, height: fn(Int) -> F64) -> Terrain {
  grid = grid_of(columns, 5, (column, _) => height(column))
  Terrain.new(Raster { ..grid, layout: Layout { ..grid.layout, cell_size } }, :meters) catch e {
    panic("{e.message}")
  }
}

test "the panel shows a distance of over 10,000 ft with its unit" {
  land = wide_ground(420, 10.0, column => 2.0 * F64(max(column - 400, 0)))
  var rig = Rig.new(land, column_row_trail([(1, 2), (410, 2)]), [ana], :feet)
  screen = rig.screen()
  expect screen.contains("turns back after 13090.6 ft") and screen.contains("too steep (20.0%)")
}

test "the panel shows the whole verdict, at a distance of any width up to 999999.9 of either unit" {
  (unit, digits) = (each(Unit.all), each(1..=6))

  // The level cells before the bank come to 9, 90, 900, 9900, 99900 or 999900 of the unit.
  (cells, cell_units) = (10.pow(max(digits - 2, 1)) - 1, 10.pow(min(digits - 1, 2)))
  cell_size = F64(cell_units) * unit.millimeters / 1000.0
  land = wide_ground(cells + 2, cell_size, column => if column > cells { cell_size } else { 0.0 })
  var rig = Rig.new(land, column_row_trail([(0, 2), (cells + 1, 2)]), [ana], unit)
  (distance, screen) = (unit.show(cells * land.cell_size), rig.screen())
  expect distance.find('.') == digits
  expect screen.contains("turns back after {distance}\n")
    and screen.contains("too steep (100.0%)\n")
}

test "a suggestion's verdicts show a turn that it leaves without a pad" {
  // The trail comes south to the second waypoint, so any way up from there turns sharply.
  var rig = Rig.new(hill(), column_row_trail([(50, 20), (50, 28), (50, 10)]), [
    Hiker { ..ana, max_grade: 200 },
  ])
  screen = rig.search("\t[[[[[[[[[[z")
  expect screen.contains("Suggested") and screen.contains("turn needs a pad (20.0%)")
}

test "switchbacks climb a hillside of 70%, but none that's too steep to bench" {
  var steep = Rig.new(field((x, _) => 700 * x), east_north_trail([(20, 5), (24, 35)]), [ana])
  screen = steep.search("s")
  expect screen.contains("Suggested") and screen.contains("gets through")
  var steeper = Rig.new(field((x, _) => 800 * x), east_north_trail([(20, 5), (24, 35)]), [ana])
  expect steeper.search("s").contains("Found no way")
  var short = Rig.new(plane(800), column_row_trail([(20, 35), (22, 35)]), [ana])
  expect short.search("z").contains("Found no way")
}

test "switchbacks go around a step that's too steep to bench" {
  land =
    field((x, y) => 200 * x + (if y <= 60 { 600 * (x - 20) } else { 60 * (x - 20) }).clamp(0, 600))
  var rig = Rig.new(land, east_north_trail([(15, 10), (35, 10)]), [cam])
  screen = rig.search("s")
  expect screen.contains("Suggested") and screen.contains("gets through")
  expect rig.app.trail.waypoints.any(waypoint => waypoint.point.row < 240 - 60)
  expect not rig.app.description().any(line => line.contains("TOO STEEP"))
}

// Three stretches, with one, two and three pads along them.
fn trail_with_pads() -> Trail {
  var trail = east_north_trail([(10, 20), (60, 20), (110, 20), (160, 20)])
  for index in 0..3 {
    trail.waypoints[index].pads_along = List.filled_by(index + 1, each => 10_000 * (each + 1))
  }

  trail
}

test "whatever changes a stretch removes its pads and says how many, and undo brings them back" {
  cases: List<(Str, List<Size>, Str)> = [
    (" K ", [0, 2, 3, 0], "1 pad "),
    ("\t K\r", [0, 0, 3, 0], "3 pads"),
    ("\tKa", [1, 0, 0, 3, 0], "2 pads"),
    ("\t\tx", [1, 0, 0], "5 pads"),
    ("x", [2, 3, 0], "1 pad "),
    ("Nx", [1, 2, 0], "3 pads"),
  ]

  (typed, left, count) = cases[each(0..6)]
  var rig = Rig.new(incline(50), trail_with_pads())
  expect rig.press(typed).contains("Removed {count}") and rig.pad_counts() == left
  expect not rig.press("u").contains("Removed") and rig.app.trail == trail_with_pads()
}

test "pads stay through whatever leaves their stretch where it was" {
  var rig = Rig.new(incline(50), trail_with_pads())
  typed = each("b", "\tr", "\t KK{escape}", "\t KJ ", "\t  ", "NLa")
  expect not rig.press(typed).contains("Removed") and rig.pad_counts()[..4] == [1, 2, 3, 0]
}

test "dropping a waypoint with the mouse says how many pads went" {
  var rig = Rig.new(incline(50), trail_with_pads())
  rig.mouse(:press(:left), in_field(160, 20))
  rig.mouse(:drag(:left), in_field(160, 80))
  rig.mouse(:release(:left), in_field(160, 80))
  expect rig.screen().contains("Removed 3 pads") and rig.pad_counts() == [1, 2, 0, 0]
}

test "switchbacks take the place of their stretch's pads, once they're accepted" {
  var rig = Rig.new(field((x, _) => 100 * x), trail_with_pads())
  rig.search("\tz")
  expect not rig.press(escape).contains("Removed") and rig.app.trail == trail_with_pads()
  rig.search("z")
  expect rig.press("\r").contains("Removed 2 pads") and rig.app.trail.count_pads_along() == 4
  rig.press("u")
  expect rig.app.trail == trail_with_pads()
}

test "R adds a pad at the stretch's nearest point to the cursor, or takes it away" {
  var rig = Rig.new(incline(50), straight)
  expect rig.press_at(69, 25, "R").contains("turns back after 119.1 m")
  expect rig.app.description().has("    Build a level rest pad at 59.1 m: E 468069.0 N 4398020.0")
  expect rig.map().count("R") == 1 and rig.waypoint_row().char_list().find('R') == 12 + 20
  padded = rig.app.trail
  rig.press("R")
  expect rig.app.trail == straight and not rig.map().contains("R")
  rig.press("u")
  expect rig.app.trail == padded

  rig.press("b\t {up}{escape}")
  expect rig.pad_counts() == [1, 0]
  benched = rig.app.trail
  expect rig.press(" {"K".repeat(10)} ").contains("Removed 1 pad") and rig.pad_counts() == [0, 0]
  expect rig.app.trail.waypoints[1].point == in_field(210, 30)
  rig.press("u")
  expect rig.app.trail == benched
}

test "R removes the pad that's drawn under the cursor, whichever stretch is selected" {
  var rig = Rig.new(incline(50), trail_with_pads())
  character = rig.app.viewport.character_at(in_field(120, 20).spot())
  beside =
    [119, 121].first_where(x => rig.app.viewport.character_at(in_field(x, 20).spot()) == character)
  rig.press_at(beside else panic("a character is several points wide"), 20, "R")
  expect rig.app.trail.waypoints[2].pads_along == [20_000, 30_000]
    and rig.pad_counts() == [1, 2, 2, 0]
}

test "from beyond the end of a stretch, R works on that waypoint's pad" {
  var rig = Rig.new(incline(50), straight)
  (x, waypoint) = each((2, 0), (210, 1), (230, 1))
  rig.press_at(x, 90, "R")
  expect rig.app.trail.waypoints[waypoint].has_rest_pad and rig.pad_counts() == [0, 0]
  rig.press("R")
  expect rig.app.trail == straight
}

test "R needs a stretch, but not one with any length" {
  var rig = Rig.new(hill())
  rig.press("RaR")
  expect rig.app.assessment.survey.pads.is_empty()
  rig.press("aR")
  expect rig.app.assessment.survey.pads.size == 1
}

test "f shows its pads with their verdicts, and they're one step of undo once they're accepted" {
  var rig = Rig.new(incline(50), straight)
  expect rig.screen().contains("after 60.0 m") and rig.screen().contains("after 90.0 m")
  screen = rig.press("f")
  expect screen.contains("Suggested: 3 pads.\n") and screen.count("gets through") == 2
  expect rig.map().count("R") == 3 and rig.waypoint_row().count("R") == 3
  expect rig.app.history.current == straight
  expect rig.press(escape).contains("after 60.0 m") and rig.app.trail == straight

  expect rig.press("f\rf").contains("No pads to add.\n") and rig.pad_counts() == [3, 0]
  expect rig.app.mode is :browsing and rig.app.history.current == rig.app.trail
  rig.press("u")
  expect rig.app.trail == straight
}

fn field_with_closed_strip() -> Terrain { fenced(incline(50), (x, _) => not (70 <= x <= 140)) }

test "f names whoever would still lack a pad, even if it has none to add" {
  var rig = Rig.new(field_with_closed_strip(), straight)
  screen = rig.press("f")
  expect screen.contains("Suggested: 3 pads. Still short of one: Ana.\n")
  expect screen.contains("turns back after 119.1 m") and screen.contains("gets through")
  expect rig.press("\rf").contains("No pads to add. Still short of one: Ana.\n")

  crag = level_but_beyond_spur(500)
  var turning = Rig.new(crag, spur)
  expect turning.press("f").contains("No pads to add. Still short of one: Ana, Dev.\n")
}

test "it counts them if their names don't fit" {
  group = [Hiker { ..ana, name: "安".repeat(10) }, dev, Hiker { ..ana, name: "B".repeat(18) }]
  var rig = Rig.new(field_with_closed_strip(), straight, group)
  expect rig.press("f").contains(", {group[2].name}.\n")
  rig.session.resize((79, 24))
  expect rig.screen().contains("Suggested: 3 pads. Still short of one: 2 hikers.\n")
}

test "the help lists the keys for pads" {
  var rig = Rig.new(hill())
  screen = rig.press("?")
  expect screen.contains("r, R  ") and screen.contains("f                 suggest the missing pads")
}

const demo_heights: [u8] = embed "../demo/hill.asc"
const demo_land: [u8] = embed "../demo/land.asc"
const demo_hikers: [u8] = embed "../demo/hikers.csv"
const demo_trail: [u8] = embed "../demo/trail.csv"

test "in the demo, two suggestions and three pads get everyone through" {
  var land = Terrain.new(raster.parse(demo_heights.utf8_lossy()), :meters)
  land.restrict_to(raster.parse(demo_land.utf8_lossy()))
  trail = Trail.from_csv(demo_trail.utf8_lossy(), land).0
  var rig = Rig.new(land, trail, hiker.parse(demo_hikers.utf8_lossy()))
  rig.search("s")
  rig.search("\rs")
  expect rig.press("\rf").contains("Suggested: 3 pads.\n")
  rig.press("\r")
  added = rig.app.description()
    .filter_map(line => line.cut_text("rest pad at ").1?.words().first().map(mark => copy mark))
  expect added == ["189.8", "280.0", "362.8"]
  expect rig.app.assessment.obstacles == [none, none, none, none]
  expect rig.app.description()[1].starts_with("484.3 m in 17 stretches.")
}

test "a bend of under 90° gets a pad where it would face Ana straight up an 11% hillside" {
  var rig = Rig.new(field((_, y) => 2_400_000 + 110 * y), east_north_trail([(120, 20), (120, 120)]))
  rig.search("s")
  rig.press("\r")
  waypoints = rig.app.history.current.waypoints
  expect waypoints.size > 2
  for index in 1..waypoints.size - 1 {
    columns = waypoints[index - 1..index + 2].map(each => each.point.column)
    is_reversal = (columns[1] - columns[0]) * (columns[2] - columns[1]) < 0
    expect waypoints[index].has_rest_pad == is_reversal
  }

  expect rig.press("f\r").count("gets through") == 2
}

test "such a bend isn't judged if we drew it ourselves" {
  trail = benched(east_north_trail([(10, 10), (50, 51), (10, 92)]))
  var rig =
    Rig.new(field((_, y) => 2_400_000 + 110 * y), trail, [Hiker { ..ana, max_haul: 600_000 }])
  expect rig.screen().contains("gets through")
}

test "a gentle bend gets no pad where no ground is over the grade" {
  land = fenced(field((_, y) => 2_400_000 + 50 * y), (x, row) => {
    not (110 <= x <= 130 and 60 <= 240 - row <= 80)
  })

  var rig = Rig.new(land, east_north_trail([(120, 20), (120, 120)]))
  expect rig.search("z").contains("Suggested")
  waypoints = rig.app.trail.waypoints
  for index in 1..waypoints.size - 1 {
    points = waypoints[index - 1..index + 2].map(each => each.point)
    expect waypoints[index].has_rest_pad == is_hairpin(points[0], points[1], points[2])
  }
}

test "a waypoint that the mouse puts back keeps its place and its pads, with nothing to undo" {
  var rig = Rig.new(incline(50), straight)
  rig.press("f\r")
  (padded, home) = (rig.app.trail, in_field(10, 20))
  rig.mouse(:press(:left), home)
  rig.mouse(:drag(:left), home, 1)
  rig.mouse(:drag(:left), home)
  rig.mouse(:release(:left), home)
  expect rig.app.trail == padded and rig.pad_counts() == [3, 0]
  expect rig.screen().count("gets through") == 2
  rig.press("u")
  expect rig.app.trail == straight

  rig.press("U")
  rig.mouse(:press(:left), home)
  rig.mouse(:drag(:left), home, 1)
  rig.mouse(:release(:left), home, 1)
  expect rig.app.trail.waypoints[0].point != home and rig.screen().contains("Removed 3 pads")
}

type Stray = Int where -3 <= it <= 3

test "wherever a waypoint is dragged, letting go where it was changes nothing, at any zoom" (
  stops: [(u8, u8); 3],
  zooms: u8,
  strays: [(Stray, Stray); 2],
  is_dragged_back: Bool,
) {
  trail = column_row_trail(stops.map(((column, row)) => (Int(column) % 100, Int(row) % 48)))
  var rig = Rig.new(hill(), plan_pads(hill(), trail, [Hiker { ..ana, max_haul: 10_000 }]))

  // That leaves something to redo.
  rig.press("\tru" + "+".repeat(zooms % 4))
  (history, home) = (rig.app.history, trail.waypoints[1].point)
  rig.mouse(:press(:left), home)
  expect rig.app.mode is :dragging
  for (across, down) in strays { rig.mouse(:drag(:left), home, across, down) }
  if is_dragged_back {
    rig.mouse(:drag(:left), home)
    expect rig.app.trail == history.current
  }

  rig.mouse(:release(:left), home)
  expect rig.app.mode is :browsing and rig.app.history == history
}

test "switchbacks climb a plain bank of up to 70% between level ground, and none that's steeper" {
  (step, has_way) = each((500, true), (700, true), (710, false))
  faces_north = each(false, true)
  land = ground(101, 101, (x, row) => {
    2_400_000 + if (if faces_north { 100 - row } else { x }) > 20 { step } else { 0 }
  })

  ends: List<(Int, Int)> = if faces_north { [(30, 85), (30, 65)] } else { [(15, 70), (35, 70)] }
  var rig = Rig.new(land, column_row_trail(if each(false, true) { ends.reversed() } else { ends }))
  screen = rig.search("s")
  expect screen.contains(if has_way { "Suggested" } else { "Found no way within 8.0%" })
  if has_way {
    expect rig.press("\rs").contains("No stretch is steeper than 8.0%")
  }
}

test "the profile is blank over a gap, and each hiker's strip stops at their own side of it" {
  land = field((x, _) => if 42 <= x <= 50 { none } else { 2_400_000 + 50 * x })
  var rig = Rig.new(land, east_north_trail([(10, 20), (110, 20)]))
  screen = rig.screen()
  expect screen.contains("turns back after 31.0 m") and screen.contains("turns back after 59.1 m")
  expect screen.count("no height data") == 2
  expect rig.strip("Ana").char_list()[21..28] == "X??????".char_list()
  expect rig.strip("Dev").char_list()[21..28] == "??????X".char_list()

  // The chart's rows are above the waypoints, and its last has something wherever there's a height.
  lines = screen.lines()
  end = lines.find_last_where(line => line.contains("────")) else panic("it isn't shown")
  chart =
    lines[end - 2..end].map(line => line.pad_end(80).char_list()[12..].map(char => char == ' '))
  expect chart.all(is_blank => is_blank[21..28].all(each => each))
  expect chart[1] == List.filled_by(68, column => 21 <= column < 28)
}

test "letting go of the mouse where it was pressed puts back a waypoint that keys have nudged" {
  var rig = Rig.new(incline(50), straight)
  rig.press("f\r")
  (padded, home) = (rig.app.trail, in_field(10, 20))
  rig.mouse(:press(:left), home)
  rig.press("K".repeat(10))
  expect rig.app.trail.waypoints[0].point == in_field(10, 30)
  rig.mouse(:release(:left), home)
  expect rig.app.trail == padded and rig.pad_counts() == [3, 0]
  rig.press("u")
  expect rig.app.trail == straight
}

test "the mouse wheel zooms as + and = do, and no farther out than the whole grid" {
  var (rig, typed) = (Rig.new(incline(50), straight), Rig.new(incline(50), straight))
  (first, over_map) = (rig.screen(), in_field(10, 20))
  expect first.contains("Contours 2 m")
  rig.mouse(:scroll_up, over_map)
  expect rig.screen() == typed.press(each("+", "=")) and rig.screen().contains("Contours 1 m")
  for _ in 0..2 {
    rig.mouse(:scroll_down, over_map)
    expect rig.screen() == first
  }
}

test "the grade of the switchbacks stops at 0% and at 100%" {
  var rig = Rig.new(incline(50), straight)
  expect rig.press("[".repeat(17)).contains("Zigzag [0.0%]")
  expect rig.press("]").contains("Zigzag [0.5%]")
  var steepest = Rig.new(incline(50), straight, [Hiker { ..ana, max_grade: 1500 }])
  expect steepest.screen().contains("Zigzag [100.0%]")
  expect steepest.press("]").contains("Zigzag [100.0%]")
  expect steepest.press("[").contains("Zigzag [99.5%]")
}

test "Delete joins two stretches, and the new one is benched only if both were" {
  var trail = east_north_trail([(10, 20), (60, 20), (110, 20), (160, 20), (210, 20)])
  for stretch in [0, 1, 3] { trail.waypoints[stretch].is_benched = true }
  var rig = Rig.new(incline(50), trail)
  rig.press("n{delete}")
  expect rig.app.trail.waypoints[1].point == in_field(110, 20)
  expect rig.app.trail.waypoints[0].is_benched
  rig.press("nn{delete}")
  var joined = east_north_trail([(10, 20), (110, 20), (210, 20)])
  joined.waypoints[0].is_benched = true
  expect rig.app.trail == joined
}

test "the screen says that the line was moved until the first key, and the description goes on" {
  land = incline(50)
  (trail, moved) =
    Trail.from_csv("easting,northing\n468010.5,4398020.5\n468110.5,4398020.5\n", land)
  var rig = Rig.showing(App.new(land, [ana, dev], trail, :meters, moved))

  warning = "Moved to grid points: 2 waypoints, by up to 0.7 m."
  expect rig.screen().contains(warning)
  expect not rig.press("w").contains("Moved") and rig.press("p").contains(warning)
}

test "where a point has no height, the cursor's line and the description each say so" {
  var rig = Rig.new(field((x, _) => if x == 10 { none } else { 0 }), straight)
  expect rig.screen().contains("\nE 468010.0 N 4398020.0, no height. Contours")
  expect rig.app.description().has("Waypoint 1: E 468010.0 N 4398020.0, height unknown")
}
