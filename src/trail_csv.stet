// The CSV file that a trail is saved in.
import csv
import ./headings { Headings }
import ./survey { Survey }
import ./terrain { Point, Terrain }
import ./trail { Site, Trail, Waypoint }

// What a file is read for. One that's edited will be written back.
pub type Purpose = printing | editing

// A file's trail, once it's on the grid's points. `moved` is none if nothing went far to get there.
pub data LoadedTrail { trail: Trail = Trail {}, moved: Moved? = none }

// How many waypoints went far enough to mention when a file was read, and the farthest that any
// went, in millimeters on the level.
pub data Moved { count: Size, farthest: F64 }

// In millimeters.
const max_unmentioned_move = 100.0

pub type TrailError { pub message: Text }

// The file has map coordinates, so that it still fits a grid that's been cropped or resampled.
data Row is csv.Csv { easting: F64, northing: F64, rest_pad: Bool = false, benched: Bool = false }

// The row of a pad along a stretch.
data PadRow is csv.Csv { easting: F64, northing: F64, rest_pad: Text, benched: Bool? = none }

const along = "along"

// Such a row once it's been read. `passed` is how many waypoints came before it.
data UnplacedPad { row: PadRow, row_number: Size, passed: Size }

// In cells. The excess is for the rounding of coordinates.
const max_pad_stray = 1.000001

const columns: List<Text> = ["easting", "northing", "rest_pad", "benched"]

// A pad's coordinates aren't rounded, so that it's read back at the same millimeter.
pub fn format(trail: Trail, land: Terrain) -> Text {
  survey: Survey? = if trail.count_pads_along() > 0 { Survey.new(land, trail) } else { none }
  var writer = csv.Writer.for_programs(',', line_ending: :lf)
  writer.write_header<Row>()
  for index, waypoint in trail.waypoints {
    (easting, northing) = land.coordinates(waypoint.point.spot())
    row = Row { easting, northing, rest_pad: waypoint.has_rest_pad, benched: waypoint.is_benched }
    writer.write_record(row) catch e { panic("a grid's coordinates are finite, but {e}") }
    measured = survey else continue
    for pad in measured.pads_along(index) {
      (east, north) = land.coordinates(pad.spot)
      writer.write_record(PadRow { easting: east, northing: north, rest_pad: along }) catch e {
        panic("a grid's coordinates are finite, but {e}")
      }
    }
  }

  writer.take_text()
}

// Each waypoint goes to the nearest point of the grid, and each pad to that of its stretch.
pub fn parse(text: Str, land: Terrain, purpose: Purpose) -> LoadedTrail {
  (rows, pads) = read_rows(text) catch e { fail TrailError { message: "{e}" } }
  var trail = Trail {}, moves = List<F64>()
  for index, row in rows {
    point = land.point_at(row.easting, row.northing)
      else fail TrailError { message: "waypoint {index + 1} is off the height grid" }
    trail.waypoints.push(Waypoint { point, has_rest_pad: row.rest_pad, is_benched: row.benched })
    moves.push(row.distance_to(point, land))
  }

  if not pads.is_empty() {
    survey = Survey.new(land, trail)
    for pad in pads { trail.add_pad(pad.site(land, trail, survey)) }
  }

  check_other_columns(text, purpose)
  LoadedTrail { trail, moved: far_moves(moves) }
}

// In millimeters. The last digits are noise, which could tip a move of just 0.1 m over that.
fn Row.distance_to(self, point: Point, land: Terrain) -> F64 {
  (easting, northing) = land.coordinates(point.spot())
  ((easting - @easting).hypot(northing - @northing) * land.unit.millimeters).round_to(4)
}

fn far_moves(moves: [F64]) -> Moved? {
  far = moves.filter(move => move > max_unmentioned_move)
  Moved { count: far.size, farthest: try far.max_by(move => move) }
}

fn read_rows(text: Str) -> (List<Row>, List<UnplacedPad>) {
  options = csv.RecordOptions { allow_missing: ["rest_pad", "benched"], trim_cells: true }
  var reader = csv.named_reader(text, ',')
  pad_column = reader.names.find_where(name => name.trim() == "rest_pad")
  var rows = List<Row>(), pads = List<UnplacedPad>()
  while reader.next() {
    if pad_column is some(column) and reader.row[column].trim().equals_no_case_ascii(along) {
      row = reader.decode<PadRow>(options)
      pads.push(UnplacedPad { row, row_number: reader.row_number, passed: rows.size })
    } else if not reader.row.all(cell => cell.is_empty()) {
      rows.push(reader.decode<Row>(options))
    }
  }

  // The headings have to be right even if there's nothing under them.
  if rows.is_empty() and pads.is_empty() { _ = csv.decode<Row>(text, ',', options) }
  (rows, pads)
}

fn UnplacedPad.site(self, land: Terrain, trail: Trail, survey: Survey) -> Site {
  if not (0 < @passed < trail.waypoints.size) { fail @error("isn't between two waypoints") }
  if @row.benched == true { fail @error("has to leave benched blank") }
  spot = land.spot_at(@row.easting, @row.northing)
  (from, to) = (trail.waypoints[@passed - 1].point.spot(), trail.waypoints[@passed].point.spot())
  stray = spot.distance_to(from.toward(to, spot.fraction_between(from, to)))
  if stray.is_nan() or stray > max_pad_stray { fail @error("is over one cell from its stretch") }
  survey.site_on(@passed - 1, spot)
}

fn UnplacedPad.error(self, reason: Str) -> TrailError {
  TrailError {
    message: "the pad in row {@row_number}, at {@row.easting},{@row.northing}, {reason}",
  }
}

// `parse` passes over any column of the user's own. This fails if that could lose something.
fn check_other_columns(text: Str, purpose: Purpose) {
  headings = Headings.read(text) catch e { fail TrailError { message: "{e}" } }
  other = headings.other_than(columns) else return
  match purpose {
    :editing => fail TrailError {
      message: "saving would erase its column \"{other}\". Edit a copy with only {columns.join(", ")}",
    }

    // It could be the pads or the benches, under a heading that's spelled differently.
    :printing => if not (headings.has("rest_pad") and headings.has("benched")) {
      fail TrailError {
        message: "it has a column \"{other}\", but not both rest_pad and benched. Rename it, or add them",
      }
    }
  }
}
