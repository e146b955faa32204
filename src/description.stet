// The stretch-by-stretch description, to take out and check on the ground.
import ./hiker { Hiker }
import ./line { Line }
import ./obstacles { Assessment, Obstacle, assess, troubles_in, turn_trouble }
import ./pads { Pad }
import ./survey { Piece, Span, Stretch, Survey, bench_tilt, runs_where }
import ./terrain { Point, Spot, Terrain }
import ./trail { Trail, Waypoint }
import ./trail_csv { Moved }
import ./turns { Turn }
import ./units { Unit, percent }

// `moved` is for a trail that's as it was read from its file.
pub fn describe(
  land: Terrain,
  trail: Trail,
  hikers: [Hiker],
  unit: Unit,
  moved: Moved? = none,
) -> List<Text> {
  Assessment { survey, obstacles } = assess(land, trail, hikers)
  var text = Description { land, survey, unit }
  if survey.length == 0 {
    text.add("There's no trail yet. It needs two different waypoints.")
    text.add_moved(moved)
    return text.lines
  }

  text.add_summary(trail, moved)
  text.add_heading("HIKERS")
  for index, hiker in hikers { text.add_verdict(hiker, obstacles[index]) }

  text.add_heading("STRETCH BY STRETCH")
  for index, waypoint in trail.waypoints {
    text.add_waypoint(index, waypoint)
    if survey.turn_at(index) is some(turn) { text.add_who_it_stops(turn, hikers) }
    if index < trail.stretch_count() and trail.line(index) is some(line) {
      text.add_ground(index, line, waypoint.is_benched)
      text.add_who_it_suits(survey.stretches[index], hikers)
      text.add("")
    }
  }

  text.lines
}

// Whether every facet under the trail is permitted.
spec fn is_on_permitted_land(land: Terrain, trail: Trail) -> Bool {
  every stretch in 0..trail.stretch_count() {
    if trail.line(stretch) is some(line) {
      every crossing in line.crossings() {
        land.permits(crossing.facet) and land.permits(crossing.other_side)
      }
    }
  }
}

// Says whether the trail keeps to permitted land.
pub fn permission(land: Terrain, survey: Survey) -> Text {
  // The landowner reads these words exactly when they're true of the ground.
  claim every trail: Trail {
    if survey.is_of(land, trail) {
      (result == "All on permitted land")
        == (land.has_land_map and is_on_permitted_land(land, trail))
    }
  }

  if not land.has_land_map { return "No land map, so permission isn't checked" }
  outside = survey.stretches.count(stretch => not stretch.is_permitted())
  if outside == 0 { return "All on permitted land" }
  "{outside.with_noun("stretch leaves", "stretches leave")} permitted land"
}

pub fn moved_warning(moved: Moved, unit: Unit) -> Text {
  waypoints = moved.count.with_noun("waypoint", "waypoints")
  "Moved to grid points: {waypoints}, by up to {unit.show_fractional(moved.farthest)}."
}

fn place(land: Terrain, spot: Spot) -> Text {
  (easting, northing) = land.coordinates(spot)
  "E {easting.to_fixed(1)} N {northing.to_fixed(1)}"
}

// `if_unknown` has the words for a point with no height.
pub fn place_and_height(land: Terrain, point: Point, unit: Unit, if_unknown: Str) -> Text {
  height = land.height(point.column, point.row).map(known => "height {unit.show(known)}")
  "{place(land, point.spot())}, {height else if_unknown}"
}

type Description { land: read Terrain, survey: read Survey, unit: Unit, lines: List<Text> = [] }

fn Description.add(edit self, line: Str) { @lines.push(line) }

fn Description.add_heading(edit self, title: Str) { @lines.extend(["", title]) }

fn Description.add_summary(edit self, trail: Trail, moved: Moved?) {
  stretches = @survey.stretches.size.with_noun("stretch", "stretches")
  @add("TRAIL DESCRIPTION")
  @add("{@unit.show(@survey.length)} in {stretches}. {permission(@land, @survey)}.")
  @add("Pads: {@survey.pads.size}. Bench: {@unit.show(benched_length(trail, @survey))}.")
  @add_moved(moved)
  @add("Marks are distances along the ground from waypoint 1. Bearings are from grid north.")
  @add(
    "The grid has a height every {@unit.show(@land.cell_size)}. Look for smaller steps and ruts on foot."
  )
}

fn Description.add_moved(edit self, moved: Moved?) {
  if moved is some(moves) { @add(moved_warning(moves, @unit)) }
}

fn benched_length(trail: Trail, survey: Survey) -> Int {
  var total = 0
  for index, stretch in survey.stretches {
    if trail.waypoints[index].is_benched { total += stretch.span.length() }
  }

  total
}

fn Description.add_verdict(edit self, hiker: Hiker, obstacle: Obstacle?) {
  start = if hiker.direction is :out { 1 } else { @survey.stretches.size + 1 }
  slopes = "grade {percent(hiker.max_grade)}, tilt {percent(hiker.max_tilt)}"
  @add("{hiker.name}, from waypoint {start} ({slopes}, a rest every {@unit.show(hiker.max_haul)})")
  first = obstacle else return @add("  Gets through.")
  mark = first.mark(hiker.direction)
  spot = @survey.spot_at(mark) else panic("an obstacle is on the trail")
  @add("  Turns back after {@unit.show(first.distance)}: {first.reason()}.")
  @add("  That's at the {@unit.show(mark)} mark, {place(@land, spot)}.")
}

fn Description.add_waypoint(edit self, index: Size, waypoint: Waypoint) {
  location = place_and_height(@land, waypoint.point, @unit, if_unknown: "height unknown")
  @add("Waypoint {index + 1}: {location}")
  if waypoint.has_rest_pad { @add_pad(@survey.pads_from(index)[0], "  ", "here.") }
}

fn Description.add_pad(edit self, pad: Pad, indent: Str, location: Str) {
  @add("{indent}Build a level rest pad {location}")
  if pad.too_steep is some(slope) { @add("{indent}TOO STEEP FOR A PAD ({percent(slope)})") }
}

fn Description.add_who_it_stops(edit self, turn: Turn, hikers: [Hiker]) {
  for hiker in hikers {
    if turn_trouble(turn, hiker) is some(trouble) { @add("  {hiker.name}: {trouble.reason()}") }
  }
}

fn Description.add_ground(edit self, index: Size, line: Line, is_benched: Bool) {
  stretch = @survey.stretches[index]
  length = @unit.show(stretch.span.length())
  @add("  Stretch {index + 1}, {@marks(stretch.span)}: go {length} on bearing {bearing(line)}")
  @add_rise(line)
  if stretch.worst_slopes() is some(worst) {
    steepest = @marks_where(stretch, piece => piece.ground?.grade == worst.grade)
    most_tilted = @marks_where(stretch, piece => piece.ground?.tilt == worst.tilt)
    @add("    Steepest grade: {percent(worst.grade)}, {steepest[0]}")
    @add("    Worst tilt of the ground: {percent(worst.tilt)}, {most_tilted[0]}")
  }

  if is_benched {
    @add("    Cut a bench, so that the tread tilts {percent(bench_tilt)}.")
    @add_list("TOO STEEP TO BENCH", @marks_where(stretch, piece => piece.is_too_steep_to_bench()))
  }

  for pad in @survey.pads_along(index) {
    @add_pad(pad, "    ", "at {@unit.show(pad.distance)}: {place(@land, pad.spot)}")
  }

  @add_list(
    "Level rests",
    @survey.rests.filter_map(rest => rest.overlap(stretch.span)).map(span => @marks(span)),
  )
  if @land.has_land_map {
    @add_list("OFF PERMITTED LAND", @marks_where(stretch, piece => not piece.is_permitted))
  }
}

fn Description.add_rise(edit self, line: Line) {
  from = @land.height(line.from.column, line.from.row) else return
  to = @land.height(line.to.column, line.to.row) else return
  rise = Int(to - from).abs()
  average = F64(rise) * 100.0 / (line.cells() * F64(@land.cell_size))
  verb = if to < from { "Drops" } else { "Climbs" }
  @add("    {verb} {@unit.show(rise)} overall, an average of {average.to_fixed(1)}%")
}

fn Description.add_who_it_suits(edit self, stretch: Stretch, hikers: [Hiker]) {
  troubles = hikers.map(hiker => troubles_in(@survey, stretch, hiker))
  var suited = List<Text>()
  for index, hiker in hikers {
    if troubles[index].is_empty() { suited.push(hiker.name) }
  }

  @add("    Suits: {if suited.is_empty() { "nobody" } else { suited.join(", ") }}")
  for index, hiker in hikers {
    for trouble in troubles[index] {
      worst = if trouble.slope is some(slope) { " (up to {percent(slope)})" } else { "" }
      @add("    {hiker.name}: {trouble.problem.label}{worst}, {@marks(trouble.span)}")
    }
  }
}

fn Description.add_list(edit self, title: Str, items: [Text]) {
  if not items.is_empty() { @add("    {title}: {items.join(", ")}") }
}

// Returns the marks of each run of pieces that pass the test.
fn Description.marks_where(self, stretch: Stretch, is_wanted: fn(Piece) -> Bool) -> List<Text> {
  runs_where(stretch.pieces, is_wanted).map(run => @marks(run))
}

fn Description.marks(self, span: Span) -> Text {
  (start, end) = (@unit.number(span.start), @unit.number(span.end))
  if start == end { "at {end} {@unit.symbol}" } else { "{start} to {end} {@unit.symbol}" }
}

fn bearing(line: Line) -> Text {
  degrees = F64(line.east()).atan2(F64(-line.south())).to_degrees().round()
  "{degrees.to_int_clamped(-180, 180).floor_mod(360).zero_pad(3)}°"
}
