// The trail that the user draws, and the CSV file that it's saved in. Stretch n is the straight
// line from waypoint n to the next.
import csv
import ./headings { Headings }
import ./line { Line }
import ./pads { holds_at, would_hold }
import ./survey { Survey }
import ./terrain { Point, Spot, Terrain }

pub data Waypoint {
  point: Point,
  // A level pad is to be built here.
  has_rest_pad: Bool = false,
  // The stretch that starts here is to be cut into the hillside, so that its tread is nearly level
  // from side to side.
  is_benched: Bool = false,
  // The pads along that stretch, in order, in millimeters along the ground from here. None is at
  // either of its ends.
  pads_along: List<Size> = [],
}

// A place for a pad, in millimeters along the ground past a waypoint. At 0 it's the waypoint's own.
pub data Site { waypoint: Size, offset: Size }

pub data Trail { waypoints: List<Waypoint> = [] }

// How many waypoints went far enough to mention when a file was read, and the farthest that any
// went, in millimeters on the level.
pub data Moved { count: Size, farthest: F64 }

// In millimeters.
const max_unmentioned_move = 100.0

pub type TrailError { pub message: Text }

// The file has map coordinates, so that it still fits a grid that's been cropped or resampled.
data Row is csv.Csv { easting: F64, northing: F64, rest_pad: Bool = false, benched: Bool = false }

// The row of a pad along a stretch.
data PadRow is csv.Csv { easting: F64, northing: F64, rest_pad: Text, benched: Bool? = none }

const along = "along"

// Such a row once it's been read. `passed` is how many waypoints came before it.
data UnplacedPad { row: PadRow, row_number: Size, passed: Size }

// In cells. The excess is for the rounding of coordinates.
const max_pad_stray = 1.000001

const columns: List<Text> = ["easting", "northing", "rest_pad", "benched"]

pub fn Trail.stretch_count(self) -> Size {
  claim @waypoints.size == result + 1 or (@waypoints.size == 0 and result == 0)

  max(@waypoints.size - 1, 0)
}

// This is none if both ends of the stretch are at the same point.
pub fn Trail.line(self, stretch: Size) -> Line? {
  require stretch < @stretch_count()
  spec from = @waypoints[stretch].point
  spec to = @waypoints[stretch + 1].point
  claim if result is some(line) { line.from == from and line.to == to } else { from == to }

  Line.between(@waypoints[stretch].point, @waypoints[stretch + 1].point)
}

// Whether the trail comes to waypoint `first` from elsewhere, stays at that point until `last`, and
// leaves it by a turn of 90° or more, with no pad that holds on any of those waypoints.
pub spec fn Trail.is_bare_turn(self, land: Terrain, first: Int, last: Int) -> Bool {
  if not (0 < first <= last < @waypoints.size - 1) { return false }
  (from, corner, to) =
    (@waypoints[first - 1].point, @waypoints[first].point, @waypoints[last + 1].point)
  from != corner
    and to != corner
    and (every i in first..=last {
      @waypoints[i].point == corner and not (@waypoints[i].has_rest_pad and holds_at(land, corner))
    })
    and (from.column - corner.column) * (to.column - corner.column)
        + (from.row - corner.row) * (to.row - corner.row)
      >= 0
}

// Consecutive waypoints at one point make one turn, which is at the first of them.
pub fn Trail.has_bare_turn_at(self, land: Terrain, first: Size) -> Bool {
  require first < @waypoints.size
  claim result == any last: Int { @is_bare_turn(land, first, last) }

  corner = @waypoints[first].point
  if first == 0 or @waypoints[first - 1].point == corner { return false }
  for index in first..@waypoints.size {
    next = @waypoints[index]
    if next.point != corner {
      return is_hairpin(@waypoints[first - 1].point, corner, next.point)
    }

    if next.has_rest_pad and would_hold(land, corner) { return false }
  }

  false
}

// Whether the trail turns by a right angle or more.
pub fn is_hairpin(before: Point, corner: Point, after: Point) -> Bool {
  (corner.column - before.column) * (after.column - corner.column)
      + (corner.row - before.row) * (after.row - corner.row)
    <= 0
}

// Returns the points that the trail comes from before this stretch and goes to after it.
pub fn Trail.points_beside(self, stretch: Size) -> (Point?, Point?) {
  (from, to) = (@waypoints[stretch].point, @waypoints[stretch + 1].point)
  (
    @waypoints[..stretch].last_where(each => each.point != from)?.point,
    @waypoints[stretch + 1..].first_where(each => each.point != to)?.point,
  )
}

// Both halves of a stretch that's split are built as it was. An extension is natural ground.
pub fn Trail.insert(edit self, index: Size, point: Point) {
  is_benched = 0 < index < @waypoints.size and @waypoints[index - 1].is_benched
  if index > 0 { @waypoints[index - 1].is_benched = is_benched }
  @clear_pads_before(index)
  @waypoints.insert(index, Waypoint { point, is_benched })
}

// Two stretches that are joined stay benched only if both were.
pub fn Trail.remove(edit self, index: Size) {
  removed = @waypoints.remove(index)
  if index > 0 and not removed.is_benched { @waypoints[index - 1].is_benched = false }
  @clear_pads_before(index)
}

pub fn Trail.move(edit self, index: Size, point: Point) {
  if @waypoints[index].point == point { return }
  @waypoints[index].point = point
  @waypoints[index].pads_along = []
  @clear_pads_before(index)
}

// A stretch loses the pads along it when its line changes.
fn Trail.clear_pads_before(edit self, index: Size) {
  if index > 0 { @waypoints[index - 1].pads_along = [] }
}

// Whether this has the other's waypoints and benches, and all of its pads.
pub spec fn Trail.only_adds_pads_to(self, other: Trail) -> Bool {
  @waypoints.size == other.waypoints.size and every i in 0..@waypoints.size {
    (now, was) = (@waypoints[i], other.waypoints[i])
    now.point == was.point
      and now.is_benched == was.is_benched
      and (now.has_rest_pad or not was.has_rest_pad)
      and every offset in was.pads_along { now.pads_along.has(offset) }
  }
}

pub fn Trail.add_pad(edit self, site: Site) {
  claim @only_adds_pads_to(old self)

  edit waypoint = @waypoints[site.waypoint]
  if site.offset == 0 {
    waypoint.has_rest_pad = true
  } else {
    index = waypoint.pads_along.partition_point(offset => offset < site.offset)
    if waypoint.pads_along.get(index) != site.offset {
      waypoint.pads_along.insert(index, site.offset)
    }
  }
}

pub fn Trail.remove_pad(edit self, site: Site) {
  edit waypoint = @waypoints[site.waypoint]
  if site.offset == 0 { waypoint.has_rest_pad = false }
  waypoint.pads_along.retain(offset => offset != site.offset)
}

pub fn Trail.count_pads_along(self) -> Int { @waypoints.sum(waypoint => waypoint.pads_along.size) }

pub fn Trail.count_pads(self) -> Int {
  @waypoints.count(waypoint => waypoint.has_rest_pad) + @count_pads_along()
}

// A pad's coordinates aren't rounded, so that it's read back at the same millimeter.
pub fn Trail.to_csv(self, land: Terrain) -> Text {
  survey: Survey? = if @count_pads_along() > 0 { Survey.new(land, self) } else { none }
  var writer = csv.Writer.for_programs(',', line_ending: :lf)
  writer.write_header<Row>()
  for index, waypoint in @waypoints {
    (easting, northing) = land.coordinates(waypoint.point.spot())
    row = Row { easting, northing, rest_pad: waypoint.has_rest_pad, benched: waypoint.is_benched }
    writer.write_record(row) catch e { panic("a grid's coordinates are finite, but {e}") }
    measured = survey else continue
    for pad in measured.pads_along(index) {
      (east, north) = land.coordinates(pad.spot)
      writer.write_record(PadRow { easting: east, northing: north, rest_pad: along }) catch e {
        panic("a grid's coordinates are finite, but {e}")
      }
    }
  }

  writer.take_text()
}

// Each waypoint goes to the nearest point of the grid, and each pad to that of its stretch.
pub fn Trail.from_csv(text: Str, land: Terrain) -> (Trail, Moved?) {
  (rows, pads) = read_rows(text) catch e { fail TrailError { message: "{e}" } }
  var trail = Trail {}, moves = List<F64>()
  for index, row in rows {
    point = land.point_at(row.easting, row.northing)
      else fail TrailError { message: "waypoint {index + 1} is off the height grid" }
    trail.waypoints.push(Waypoint { point, has_rest_pad: row.rest_pad, is_benched: row.benched })
    moves.push(row.distance_to(point, land))
  }

  moved = far_moves(moves)
  if pads.is_empty() { return (trail, moved) }
  survey = Survey.new(land, trail)
  for pad in pads { trail.add_pad(pad.site(land, trail, survey)) }
  (trail, moved)
}

// In millimeters. The last digits are noise, which could tip a move of just 0.1 m over that.
fn Row.distance_to(self, point: Point, land: Terrain) -> F64 {
  (easting, northing) = land.coordinates(point.spot())
  ((easting - @easting).hypot(northing - @northing) * land.unit.millimeters).round_to(4)
}

fn far_moves(moves: [F64]) -> Moved? {
  far = moves.filter(move => move > max_unmentioned_move)
  Moved { count: far.size, farthest: try far.max_by(move => move) }
}

fn read_rows(text: Str) -> (List<Row>, List<UnplacedPad>) {
  options = csv.RecordOptions { allow_missing: ["rest_pad", "benched"], trim_cells: true }
  var reader = csv.named_reader(text, ',')
  pad_column = reader.names.find_where(name => name.trim() == "rest_pad")
  var rows = List<Row>(), pads = List<UnplacedPad>()
  while reader.next() {
    if pad_column is some(column) and reader.row[column].trim().equals_no_case_ascii(along) {
      row = reader.decode<PadRow>(options)
      pads.push(UnplacedPad { row, row_number: reader.row_number, passed: rows.size })
    } else if not reader.row.all(cell => cell.is_empty()) {
      rows.push(reader.decode<Row>(options))
    }
  }

  // The headings have to be right even if there's nothing under them.
  if rows.is_empty() and pads.is_empty() { _ = csv.decode<Row>(text, ',', options) }
  (rows, pads)
}

fn UnplacedPad.site(self, land: Terrain, trail: Trail, survey: Survey) -> Site {
  if not (0 < @passed < trail.waypoints.size) { fail @error("isn't between two waypoints") }
  if @row.benched == true { fail @error("has to leave benched blank") }
  spot = land.spot_at(@row.easting, @row.northing)
  (from, to) = (trail.waypoints[@passed - 1].point.spot(), trail.waypoints[@passed].point.spot())
  stray = spot.distance_to(from.toward(to, spot.fraction_between(from, to)))
  if stray.is_nan() or stray > max_pad_stray { fail @error("is over one cell from its stretch") }
  survey.site_on(@passed - 1, spot)
}

fn UnplacedPad.error(self, reason: Str) -> TrailError {
  TrailError {
    message: "the pad in row {@row_number}, at {@row.easting},{@row.northing}, {reason}",
  }
}

// Fails if a column that `from_csv` passes over could be the pads or the benches, under a heading
// that's spelled differently.
pub fn require_plan_columns(text: Str) {
  headings = Headings.read(text) catch e { fail TrailError { message: "{e}" } }
  if headings.has("rest_pad") and headings.has("benched") { return }
  if headings.other_than(columns) is some(other) {
    fail TrailError {
      message: "it has a column \"{other}\", but not both rest_pad and benched. Rename it, or add them",
    }
  }
}

// Fails if the file has something in a column that `to_csv` wouldn't write back.
pub fn require_no_other_columns(text: Str) {
  headings = Headings.read(text) catch e { fail TrailError { message: "{e}" } }
  if headings.other_than(columns) is some(other) {
    fail TrailError {
      message: "saving would erase its column \"{other}\". Edit a copy with only {columns.join(", ")}",
    }
  }
}
