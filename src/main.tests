// These tests run the real main on a fake terminal. Time is simulated, so waiting takes no time.
import csv
import sockets { FakeSignals }
import system { FakeDisk, FakeEnv, FakeLog, FakeStdin, FakeStdout }
import unix { FakeStderr, FakeTerminal }

const header = "ncols 6\nnrows 3\nxllcenter 0\nyllcenter 0\ncellsize 10\n"
const trail_text = "easting,northing,rest_pad,benched\n0,10,false,false\n40,10,false,false\n"

const with_pad = trail_text.replace("\n0,10,false", "\n0,10,true")

const stake_headings = "mark,easting,northing,height,grade,too_steep_for,no_heights\n"

fn disk() -> FakeDisk {
  var made = FakeDisk.new()
  made.files["hill.asc"] = concat([header, "0 0 1 1 1 1\n".repeat(3)])
  made.files["land.asc"] = concat([header, "1 1 1 1 0 0\n".repeat(3)])
  made.files["hikers.csv"] = copy "name,steepness,tilt,rest_every\nAna,8,3,60 m\n".bytes
  made.files["trail.csv"] = copy trail_text.bytes
  made
}

with Env = FakeEnv { vars: Map(), arguments: ["hill.asc", "hikers.csv", "trail.csv"] },
  Fs, Disk = disk(),
  Log = FakeLog.new(),
  Signals = FakeSignals.new(),
  Stderr = FakeStderr.new(),
  Stdin = FakeStdin { input: [], stays_open: true },
  Stdout, Console = FakeStdout.new(),
  Terminal = FakeTerminal.new()

// Lays a 100 m trail straight up a plane that rises 5% to the east, from 2,400 m.
fn survey_a_plane() {
  row = List.filled_by(241, x => (2400.0 + 0.05 * F64(x)).to_fixed(2)).join(" ")
  Fs.files["hill.asc"] = concat([
    "ncols 241 nrows 241 xllcenter 468000 yllcenter 4398000 cellsize 1\n",
    "{row}\n".repeat(241),
  ])
  Fs.files["trail.csv"] = copy "easting,northing\n468010,4398020\n468110,4398020\n".bytes
}

// The terminal

test "q quits, and the terminal is put back" {
  // If the q were lost, the program would rightly keep running.
  run_as_written()
  Stdin.after(1s, "+")
  Stdin.after(2s, "q")
  expect main() == 0 and Terminal.mode is :normal
  expect Stdout.out.contains("Contours")
}

test "Ctrl-C isn't a success" {
  run_as_written()
  Stdin.after(1s, "\x03")
  expect main() == 130
}

test "the terminal is put back after SIGTERM" {
  run_as_written()  // If the signal were lost, the program would rightly keep running.
  Signals.after(1s, :term)
  _ = main()
  expect Terminal.mode is :normal and Signals.exit_signal == :term
}

test "without a terminal, the program says so and exits with 1" {
  Terminal.attached = false
  expect main() == 1 and Log.lines.any(line => line.contains("can't use the terminal"))
}

// The command line

test "the grid's unit and the one that's shown are chosen apart" {
  (flag, expected) = each(("--feet", "after 32.8 ft"), ("--grid-feet", "after 3.0 m"))
  Env.arguments.extend(["--print", flag])
  expect main() == 0 and Stdout.out.contains(expected)
}

test "a bad spacing, or --print as well, is a bad command line whatever the files are" {
  if each(false, true) { _ = Fs.files.swap_remove("hill.asc") }
  for word in each("25", "0.9m", "3ft", "25m --print", "").words() { Env.arguments.push(word) }
  Env.arguments.insert(3, "--stakes")
  expect main() == 2 and Stdout.out.is_empty()
  expect Log.lines.any(line => line.contains("--stakes"))
}

test "a bad spacing is reported before a clash with --print" {
  (spacing, message) = each(
    ("25", "--stakes: has to be like 25m or 100ft, and at least 1 m"),
    ("25m", "--stakes can't be used with --print"),
  )
  Env.arguments.extend(["--print", "--stakes", spacing])
  expect main() == 2 and Log.lines.any(line => line == "trailgrade: {message} (see --help)")
}

// Reading the files

test "a missing file is named" {
  name = each("hill.asc", "hikers.csv", "trail.csv")
  _ = Fs.files.swap_remove(name)
  Env.arguments.push(each("--print", "--stakes=25m"))
  expect main() == 1 and Log.lines.any(line => line.contains("{name}: no such file"))
  expect Stdout.out.is_empty() and not Fs.files.has(name)
}

test "a file that's wrong is named, and left alone" {
  (name, contents, reason) = each(
    ("hill.asc", "{header}1 2", "it has 2 values, but its header says 6 by 3"),
    ("hill.asc", "{header}{"-9999 ".repeat(18)}", "it has no heights"),
    ("land.asc", "{header}{"2 ".repeat(18)}", "it may only hold 1"),
    ("hikers.csv", "name,steepness,tilt,rest_every\nAna,8,3,60\n", "Ana's rest_every"),
    ("trail.csv", "easting,northing\n0,0\n900,0\n", "waypoint 2 is off the height grid"),
    ("trail.csv", "shopping list\n", ""),
  )
  Fs.files[name] = copy contents.bytes
  Env.arguments.extend(["--land", "land.asc"])
  Stdin.after(1s, "q")
  expect main() == 1 and Log.lines.any(line => line.contains("{name}: {reason}"))
  expect Fs.files[name] == contents
}

test "a trail file that isn't UTF-8 is refused, and left alone" {
  Fs.files["trail.csv"].push(0xff)
  before = copy Fs.files
  if each(false, true) { Env.arguments.push("--print") }
  expect main() == 1 and Stdout.out.is_empty() and Fs.files == before
  expect Log.lines.any(line => line.ends_with("trail.csv: it isn't UTF-8 text"))
}

test "nobody gets through a gap whose mark the header doesn't declare" {
  (declared, mark, flags) =
    each(("", "-32768", "--grid-feet"), ("NODATA_value 0", "-9999", "--feet"))
  Fs.files["hill.asc"] = concat([header, declared, " {mark}".repeat(18)])
  Env.arguments.extend(["--print", flags])
  expect main() == 1 and not Stdout.out.contains("Gets through")
  expect Log.lines.any(line => line.contains("set NODATA_value"))
}

test "files that a spreadsheet saved can be opened and edited" {
  run_as_written()
  for name in ["hikers.csv", "trail.csv"] {
    Fs.files[name] = concat(["\u{feff}", Fs.files[name].replace("\n", "\r\n"), ",,,\r\n"])
  }

  Stdin.after(1s, "rq")
  expect main() == 0 and Fs.files["trail.csv"] == with_pad
}

test "a pad with no stretch, or over one cell from it, is refused by its row" {
  (rows, reason) = each(
    ("20,10,along,\n0,10,no,no\n40,10,no,no", "row 2, at 20,10, isn't between two waypoints"),
    ("0,10,no,no\n40,10,no,no\n20,10,along,", "row 4, at 20,10, isn't between two waypoints"),
    ("0,10,no,no\n20,21,along,\n40,10,no,no", "row 3, at 20,21, is over one cell from its stretch"),
  )
  Fs.files["trail.csv"] = copy "easting,northing,rest_pad,benched\n{rows}\n".bytes
  if each(true, false) { Env.arguments.push("--print") }
  expect main() == 1 and Stdout.out.is_empty()
  expect Log.lines.any(line => line.contains("trail.csv: the pad in {reason}"))
}

test "--stakes reads and refuses the same files as --print" {
  (name, contents, code) = each(
    ("trail.csv", "easting,northing,rest_pad,benched,notes\n0,10,no,no,gate\n40,10,no,no,\n", 0),
    ("trail.csv", "easting,northing,notes\n0,10,gate\n40,10,\n", 1),
    ("trail.csv", "easting,northing\n0,0\n900,0\n", 1),
    ("hikers.csv", "name,steepness,tilt,rest_every\n", 1),
    ("land.asc", "{header}{"2 ".repeat(18)}", 1),
  )
  Fs.files[name] = copy contents.bytes
  Env.arguments.extend(["--land", "land.asc", each("--print", "--stakes=25m")])
  expect Int(main()) == code and Stdout.out.is_empty() == (code == 1)
}

// A trail file's other columns

test "the notes in a trail file aren't erased by an edit" {
  run_as_written()
  noted = "easting,northing,notes\n0,10,gate by the barn\n40,10,\n"
  Fs.files["trail.csv"] = copy noted.bytes
  Stdin.after(1s, "r")
  Stdin.after(2s, "uq")
  code = main()
  expect Fs.files["trail.csv"] == noted
  expect code == 1 and Log.lines.any(line => line.contains("saving would erase its column"))
}

test "no edit loses a trail file's other column, and it prints only beside rest_pad and benched" (
  letters: List<u8>,
  position: u8,
  is_first_noted: Bool,
  has_plan: Bool,
) {
  run_as_written()
  heading = letters.map(letter => "{Char('A' + letter % 26)}").join("")
  var rows: List<List<Text>> = [["easting", "northing"], ["0", "10"], ["40", "10"]]
  if has_plan {
    rows = [rows[0] + ["rest_pad", "benched"], rows[1] + ["no", "no"], rows[2] + ["no", "no"]]
  }

  cells: List<Text> = if is_first_noted { [heading, "ford", ""] } else { [heading, "", "ford"] }
  for index, cell in cells { rows[index].insert(position % 3, cell) }
  Fs.files["trail.csv"] = copy rows.map(each => each.join(",")).join("\n").bytes
  Stdin.after(1s, "rq")
  _ = main()
  expect Fs.files["trail.csv"].contains("ford")

  Env.arguments.push("--print")
  if has_plan {
    expect main() == 0 and Stdout.out.contains("40.0 m in 1 stretch")
  } else {
    expect main() == 1 and Log.lines.any(line => line.contains("not both rest_pad and benched"))
  }
}

test "--print doesn't leave out the pads and benches because their headings are misspelled" {
  Fs.files["trail.csv"] =
    copy "easting,northing,rest pad,Benched\n0,10,true,true\n40,10,false,false\n".bytes
  Env.arguments.push("--print")
  expect main() == 1 and Stdout.out.is_empty()
  expect Log.lines.any(line => line.contains("trail.csv") and line.contains("rest pad"))
}

test "--print takes a file with no filled column of its own, or with both rest_pad and benched" {
  text = each(
    "easting,northing\n0,10\n40,10\n",
    "easting,northing,rest_pad,notes,\n0,10,false,,\n40,10,false, ,\n",
    "easting,northing,rest_pad, benched,notes\n0,10,false,false,gate\n40,10,false,false,\n",
  )
  Fs.files["trail.csv"] = copy text.bytes
  Env.arguments.push("--print")
  expect main() == 0 and Stdout.out.contains("40.0 m in 1 stretch")
}

test "whatever the pads' and benches' columns are called, both are printed or the file is refused" (
  other_headings: (Text?, Text?),
  position: u8,
) {
  (pads, benches) = (other_headings.0 else "rest_pad", other_headings.1 else "benched")
  rows: List<List<Text>> = [
    ["easting", "northing", pads, benches],
    ["0", "10", "false", "true"],
    ["40", "10", "true", "false"],
  ]

  var writer = csv.Writer.for_programs(',', line_ending: :lf)
  for row in rows { writer.write_row(row[position % 4..] + row[..position % 4]) }
  Fs.files["trail.csv"] = writer.take_text().into_bytes()
  Env.arguments.push("--print")
  code = main()
  if code == 0 {
    expect Stdout.out.contains("Build a level rest pad") and Stdout.out.contains("Cut a bench")
  } else {
    expect code == 1 and Stdout.out.is_empty() and (pads, benches) != ("rest_pad", "benched")
  }
}

// Saving

test "a change is saved however the program ends" {
  run_as_written()
  Stdin.after(1s, "r")
  match each(0..3) {
    0 => Stdin.after(1001ms, "q")
    1 => Stdin.after(1001ms, "\x03")
    else => Signals.after(1001ms, :term)
  }

  _ = main()
  expect Fs.files["trail.csv"] == with_pad
}

test "a new trail gets a new file" {
  run_as_written()
  _ = Fs.files.swap_remove("trail.csv")
  Stdin.after(1s, "HHHaLLLLaq")
  expect main() == 0 and Fs.files["trail.csv"] == trail_text
}

test "a waypoint that was never dropped isn't saved" {
  run_as_written()
  Fs.files["trail.csv"] = copy "easting,northing\n1,11\n39,9\n".bytes
  Stdin.after(1s, " LL")
  Stdin.after(3s, "q")
  expect main() == 0 and Fs.files["trail.csv"] == "easting,northing\n1,11\n39,9\n"
}

test "a suggestion is saved only if it's accepted" {
  run_as_written()
  is_accepted = each(false, true)
  rows = List.filled_by(9, row => "{"{row} ".repeat(30)}\n")
  Fs.files["hill.asc"] =
    concat(["ncols 30 nrows 9 xllcenter 0 yllcenter 0 cellsize 5\n", rows.join("")])
  drawn = "easting,northing\n70,5\n70,35\n"
  Fs.files["trail.csv"] = copy drawn.bytes
  Stdin.after(1s, "s")
  Stdin.after(3s, if is_accepted { "\rq" } else { "q" })
  expect main() == 0 and Stdout.out.contains("bend within 8.0%")
  expect (Fs.files["trail.csv"] != drawn) == is_accepted
}

test "the pads from f are saved only if they're accepted, and then they're printed" {
  run_as_written()
  is_accepted = each(false, true)
  Fs.files["hill.asc"] = concat([header, "0 0.5 1 1.5 2 2.5\n".repeat(3)])
  Fs.files["hikers.csv"] = copy "name,steepness,tilt,rest_every\nAna,8,3,25 m\n".bytes
  Stdin.after(1s, "f")
  Stdin.after(3s, if is_accepted { "\rq" } else { "q" })
  expect main() == 0
  expect Fs.files["trail.csv"]
    == if is_accepted { trail_text.replace("\n40", "\n20,10,along,\n40") } else { trail_text }

  Env.arguments.push("--print")
  expect main() == 0 and Stdout.out.contains("Gets through.") == is_accepted
}

test "a trail that can't be saved is reported, and printed at the end" {
  run_as_written()
  Fs.free_bytes = 0
  Stdin.after(1s, "r")
  Stdin.after(3s, "q")
  expect main() == 1 and Fs.files["trail.csv"] == trail_text
  expect Stdout.out.contains("NOT SAVED") and Stdout.out.contains(with_pad)
}

test "a save that failed is still owed after an undo" {
  run_as_written()
  Fs.free_bytes = 0
  Stdin.after(1s, "r")
  Stdin.after(2s, "u")
  Stdin.after(3s, "q")

  // It can't tell what a failed save left in the file, so an undo doesn't end the trouble.
  expect main() == 1 and Stdout.out.contains(trail_text)
}

// The description

test "--print describes the trail, with no terminal" {
  Terminal.attached = false
  Env.arguments.extend(["--print", "--land", "land.asc"])
  expect main() == 0
  expect Stdout.out.contains("Turns back after 10.0 m: too steep (10.0%).")
  expect Stdout.out.contains("OFF PERMITTED LAND: 30.1 to 40.0 m")
}

test "p and p again leave the description on the terminal" {
  run_as_written()
  Stdin.after(1s, "pp")
  expect main() == 0
  expect Stdout.out.ends_with("\n\nWaypoint 2: E 40.0 N 10.0, height 1.0 m\n")
}

// The stake sheet

test "--stakes prints the sheet with no terminal, and changes no file" {
  Terminal.attached = false
  survey_a_plane()
  before = copy Fs.files
  Env.arguments.extend(["--stakes", "25m"])
  expect main() == 0 and Fs.files == before
  expect Stdout.out == stake_headings + """
    0.0,468010.0,4398020.0,2400.5,5.0,,
    25.0,468035.0,4398020.0,2401.7,5.0,,
    50.0,468059.9,4398020.0,2403.0,5.0,,
    75.0,468084.9,4398020.0,2404.2,5.0,,
    100.1,468110.0,4398020.0,2405.5,,,

    """
}

test "--feet changes a stake's mark and height, but not its coordinates" {
  survey_a_plane()
  Env.arguments.extend(["--stakes", "200ft", "--feet"])
  expect main() == 0
  expect Stdout.out == stake_headings + """
    0.0,468010.0,4398020.0,7875.7,5.0,,
    200.0,468070.9,4398020.0,7885.6,5.0,,
    328.5,468110.0,4398020.0,7892.1,,,

    """
}

test "a spacing that's longer than the trail leaves a stake at each end" {
  survey_a_plane()
  Env.arguments.extend(["--stakes", "500m"])
  expect main() == 0
  expect Stdout.out
    == "{stake_headings}0.0,468010.0,4398020.0,2400.5,5.0,,\n100.1,468110.0,4398020.0,2405.5,,,\n"
}

test "a grid in feet keeps its own coordinates on the sheet" {
  Env.arguments.extend(["--stakes", "10 m", "--grid-feet"])
  expect main() == 0
  expect Stdout.out
    == "{stake_headings}0.0,0.0,10.0,0.0,3.1,Ana,\n10.0,32.8,10.0,0.3,0.0,,\n12.2,40.0,10.0,0.3,,,\n"
}

test "the sheet of a trail with no length has only the headings" {
  Fs.files["trail.csv"] = concat(["easting,northing\n", "10,10\n".repeat(each(0..3))])
  Env.arguments.extend(["--stakes", "25m"])
  expect main() == 0 and Stdout.out == stake_headings
}

// Waypoints that move to grid points as they are read

// A 10 m grid that's level but for one mound, and a surveyed line that crosses the mound's side.
fn survey_a_mound() {
  rows = List.filled_by(30, row => {
    List.filled_by(30, column => if (column, row) == (3, 24) { "2403" } else { "2400" }).join(" ")
  })

  Fs.files["hill.asc"] =
    concat(["ncols 30 nrows 30 xllcenter 468000 yllcenter 4398000 cellsize 10\n", rows.join("\n")])
  Fs.files["trail.csv"] = copy "easting,northing\n468010,4398044.9\n468210,4398024.9\n".bytes
}

const moved_line = "Moved to grid points: 2 waypoints, by up to 4.9 m.\n"

test "--print says that the line was moved, straight after the totals, and changes nothing else" {
  survey_a_mound()
  before = copy Fs.files
  Env.arguments.push("--print")
  expect main() == 0 and Fs.files == before
  printed = copy Stdout.out
  expect printed.contains("\nPads: 0. Bench: 0.0 m.\n{moved_line}Marks are")

  Fs.files["trail.csv"] = copy "easting,northing\n468010,4398040\n468210,4398020\n".bytes
  expect main() == 0 and Stdout.out == printed + printed.replace(moved_line, "")
  survey_a_mound()
  Env.arguments.push("--feet")
  expect main() == 0 and Stdout.out.contains("2 waypoints, by up to 16.1 ft.\n")
}

test "--stakes says on standard error that the line was moved, and prints only the sheet" {
  survey_a_mound()
  before = copy Fs.files
  Env.arguments.extend(["--stakes", "50m"])
  expect main() == 0 and Fs.files == before and Stderr.bytes == moved_line
  expect Stdout.out.starts_with(stake_headings) and Stdout.out.count(byte => byte == '\n') == 7
}

test "the screen says on opening that the line was moved, and the description does until an edit" {
  run_as_written()
  survey_a_mound()
  before = copy Fs.files
  (typed, is_edited) = each(("", false), ("  uUdw", false), ("b", true), ("bu", true))
  Stdin.after(1s, typed + "pp")
  expect main() == 0 and (is_edited or Fs.files == before)
  (screens, printed) = Stdout.out.cut_bytes("TRAIL DESCRIPTION\n")
  expect screens.contains(moved_line.trim())
  expect printed?.contains(moved_line) == not is_edited
}

test "a file that was saved has nothing left to move" {
  run_as_written()
  survey_a_mound()
  Stdin.after(1s, "bq")
  expect main() == 0
  Env.arguments.push("--print")
  expect main() == 0
  expect Stdout.out.cut_bytes("TRAIL DESCRIPTION\n").1?.contains("Moved") == false
}

test "a waypoint that's halfway between grid points goes north-east" {
  survey_a_plane()
  Fs.files["trail.csv"] = copy "easting,northing\n468010.5,4398020.5\n468110.5,4398020.5\n".bytes
  Env.arguments.extend(["--stakes", "500m"])
  expect main() == 0 and Stderr.bytes == "Moved to grid points: 2 waypoints, by up to 0.7 m.\n"
  expect Stdout.out
    == "{stake_headings}0.0,468011.0,4398021.0,2400.6,5.0,,\n100.1,468111.0,4398021.0,2405.6,,,\n"
}

test "only a waypoint that moves more than 0.1 m counts, and a pad along a stretch never does" {
  survey_a_plane()
  (rows, warning) = each(
    ("468010.05,4398020,no\n468110.3,4398020.4,no", "1 waypoint, by up to 0.5 m."),
    ("468010.05,4398020,no\n468110,4398020,no", ""),
    ("468010.1,4398020,no\n468110,4398020.1,no\n468110.06,4398029.92,no", ""),
    ("468010,4398020.1001,no\n468110,4398020,no", "1 waypoint, by up to 0.1 m."),
    ("468010,4398020.4496,no\n468110,4398020,no", "1 waypoint, by up to 0.4 m."),
    ("468010,4398020,no\n468050,4398020.9,along\n468110,4398020,no", ""),
  )
  Fs.files["trail.csv"] = copy "easting,northing,rest_pad\n{rows}\n".bytes
  Env.arguments.extend(["--stakes", "25m"])
  expect main() == 0
  expect Stderr.bytes == if warning == "" { "" } else { "Moved to grid points: {warning}\n" }
}

// In thousandths of the grid's unit, so that it's under half a cell.
type Offset = Int where -4999 <= it <= 4999
type WayToPrint = description | sheet | from_the_screen

test "every printout counts the waypoints that were moved, and gives the farthest move" (
  stops: List<(u8, Offset, Offset)>,
  printout: WayToPrint,
  is_grid_in_feet: Bool,
  is_shown_in_feet: Bool,
) {
  run_as_written()
  rows = stops.map(((place, east, north)) => {
    "{10_000 * Int(place % 6) + east}e-3,{10_000 * Int(place / 6 % 3) + north}e-3\n"
  })

  Fs.files["trail.csv"] = concat(["easting,northing\n", rows.join("")])
  if is_grid_in_feet { Env.arguments.push("--grid-feet") }
  if is_shown_in_feet { Env.arguments.push("--feet") }
  match printout {
    :description => Env.arguments.push("--print")
    :sheet => Env.arguments.push("--stakes=25m")
    :from_the_screen => Stdin.after(1s, "pp")
  }

  expect main() == 0
  output = if printout is :sheet { Stderr.bytes.utf8_lossy() } else { Stdout.out.utf8_lossy() }
  warnings = output.lines().filter_map(line => line.strip_prefix("Moved to grid points: "))
  moves = stops
    .map(((_, east, north)) => F64(east * east + north * north).sqrt())
    .map(move => if is_grid_in_feet { move * 0.3048 } else { move })
    .filter(millimeters => millimeters > 100.0)
  farthest = moves.max_by(move => move) else {
    expect warnings.is_empty()
    return
  }

  (symbol, millimeters) = if is_shown_in_feet { ("ft.", 304.8) } else { ("m.", 1000.0) }
  [warning] = warnings else panic("it's said once, but the output is {output}")
  [count, _, "by", "up", "to", distance, unit] = warning.words().list() else panic("{warning}")
  expect count.to_int() == moves.size and unit == symbol
  expect distance.to_float() is some(shown) and (shown - farthest / millimeters).abs() < 0.050001
}
