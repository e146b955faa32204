import ./description { describe }
import ./obstacles { troubles_in }
import ./raster { Layout, Raster }
import ./samples {
  ana, column_row_trail, described, dev, east_north_trail, field, grid_of, ground, incline,
  model_height, ramp, spur,
}

fn spacing_of(text: Str) -> StakeSpacing { parse_spacing(text) else panic("{text} is no spacing") }

// The sheet's rows, without its headings.
fn rows(land: Terrain, trail: Trail, spacing: Str, unit: Unit = :meters) -> List<Text> {
  sheet(land, trail, [ana, dev], spacing_of(spacing), unit).lines()[1..].map(line => copy line)
}

fn names(land: Terrain, trail: Trail, spacing: Str) -> List<Text> {
  rows(land, trail, spacing).map(row => copy (row.split(',').get(5) else panic("it has columns")))
}

fn eastward() -> Trail { east_north_trail([(10, 20), (110, 20)]) }

test "a spacing is written as a range is, and is at least 1 m" {
  expect parse_spacing(each("25m", "25 m", " 25.0 m ")) == 25_000_000
  expect parse_spacing("1m") == 1_000_000 and parse_spacing("3.281ft") == 1_000_049
  expect parse_spacing(
    each("25", "0.9m", "3ft", "3.28ft", "0m", "-25m", "1km", "1e300m", "nan m", "")
  ) is none
}

test "a multiple is left out if it's under 0.5 m short of the end" {
  expect marks(50_500, spacing_of("25m")) == [0, 25_000, 50_000, 50_500]
  expect marks(50_499, spacing_of("25m")) == [0, 25_000, 50_499]
  expect marks(50_000, spacing_of("25m")) == [0, 25_000, 50_000]
}

test "both ends have a stake, however short the trail, unless it has no length" {
  spacing = spacing_of(each("1m", "500m", "1e12m"))
  expect marks(100, spacing) == [0, 100] and marks(0, spacing).is_empty()
}

test "a spacing in feet doesn't drift" {
  expect marks(2_000_000, spacing_of("4ft"))[1000] == 1_219_200
}

test "the grade goes by the level distance around a corner, which gets no stake" {
  expect rows(incline(50), east_north_trail([(10, 20), (40, 20), (40, 60)]), "20m") == [
    "0.0,468010.0,4398020.0,2400.5,5.0,,",
    "20.0,468030.0,4398020.0,2401.5,2.5,,",
    "40.0,468040.0,4398030.0,2402.0,0.0,,",
    "60.0,468040.0,4398050.0,2402.0,0.0,,",
    "70.0,468040.0,4398060.0,2402.0,,,",
  ]
}

test "waypoints that are repeated change nothing" {
  repeated = east_north_trail([(10, 20), (10, 20), (10, 60), (10, 60), (40, 60), (40, 60)])
  expect rows(incline(50), repeated, "20m")
    == rows(incline(50), east_north_trail([(10, 20), (10, 60), (40, 60)]), "20m")
  expect rows(incline(50), east_north_trail([(10, 20), (10, 20)]), "20m").is_empty()
}

test "a height that isn't known is blank, and so are the grades to it and from it" {
  holed = field((x, _) => if 55 <= x <= 65 { none } else { 50 * x })
  expect rows(holed, eastward(), "25m") == [
    "0.0,468010.0,4398020.0,0.5,5.0,,",
    "25.0,468035.0,4398020.0,1.7,,,yes",
    "50.0,468059.9,4398020.0,,,,yes",
    "75.0,468084.9,4398020.0,4.2,5.0,,",
    "100.1,468110.0,4398020.0,5.5,,,",
  ]
  expect rows(holed, eastward(), "500m")[0] == "0.0,468010.0,4398020.0,0.5,5.0,,yes"
}

test "no number is -0.0" {
  grid = grid_of(5, 3, (column, _) => -0.01 - F64(column / 4) / 1000.0)
  layout = Layout { ..grid.layout, west: -0.04, south: -1.04 }
  land = Terrain.new(Raster { ..grid, layout }, :meters)
  expect rows(land, column_row_trail([(0, 1), (4, 1)]), "9m")
    == ["0.0,0.0,0.0,0.0,0.0,,", "4.0,4.0,0.0,0.0,,,"]
}

test "a way that's too steep downhill names the hiker, unless it only equals their limit" {
  westward = east_north_trail([(110, 20), (10, 20)])
  expect rows(incline(90), westward, "40 m") == [
    "0.0,468110.0,4398020.0,2409.9,-9.0,Ana,",
    "40.0,468070.2,4398020.0,2406.3,-9.0,Ana,",
    "80.0,468030.3,4398020.0,2402.7,-9.0,Ana,",
    "100.4,468010.0,4398020.0,2400.9,,,",
  ]
  expect rows(incline(80), westward, "40 m").map(row => row.ends_with(",-8.0,,"))
    == [true, true, true, false]
}

test "tilt and turns name nobody, and nor does a steep piece that starts at the next stake" {
  trail = east_north_trail([(10, 20), (10, 60), (40, 60)])
  expect rows(incline(120), trail, "40m") == [
    "0.0,468010.0,4398020.0,2401.2,0.0,,",
    "40.0,468010.0,4398060.0,2401.2,12.0,Ana; Dev,",
    "70.2,468040.0,4398060.0,2404.8,,,",
  ]
  expect names(ramp([750, 0, 0]), column_row_trail([(0, 1), (3, 1)]), "1.25m")
    == ["Ana; Dev", "", "", ""]
}

test "the names are in their file's order, and are quoted if they need it" {
  trail = east_north_trail([(10, 20), (10, 60), (40, 60)])
  ruiz = Hiker { ..ana, name: "Ruiz, Ana" }
  expect sheet(incline(120), trail, [ruiz, dev], spacing_of("40m"), :meters)
    .contains(`,12.0,"Ruiz, Ana; Dev",` + "\n")
  expect sheet(incline(120), trail, [dev, ana], spacing_of("40m"), :meters)
    .contains(",12.0,Dev; Ana,\n")
}

test "a gentle grade doesn't hide a short bank, even one that a stake stands on" {
  (top, expected) = each((45, ",Ana,,,"), (60, ",Ana,Ana,,"))
  land = field((x, _) => if x < top { 0 } else { 90 })
  expect names(land, eastward(), "25m").join(",") == expected
  expect rows(land, eastward(), "25m")[1].ends_with(",0.4,Ana,")
}

test "a steep sliver that rounds to no length counts on both sides of a stake" {
  // The line passes (1, 1) at the 1 m mark, and cuts the very corner off the triangle that rises
  // from there to (0, 2). The rest of it is level.
  land = ground(4002, 4, (column, row) => if (column, row) == (0, 2) { 500 } else { 0 })
  survey = Survey.new(land, column_row_trail([(0, 1), (4001, 2)]))
  sliver = survey.stretches[0].pieces[1]
  expect sliver.span.length() == 0 and sliver.ground is some(slopes) and slopes.grade > 100
  expect names(land, column_row_trail([(0, 1), (4001, 2)]), "1m")[..3]
    == ["Ana; Dev", "Ana; Dev", ""]
}

test "a climb across a gap is named if the heights on its two sides are too far apart" {
  // There are no heights between x = 44 and x = 46.
  (step, expected) = each((160, ""), (161, "Ana"), (-201, "Ana; Dev"))
  land = field((x, _) => if x < 45 { 0 } else if x > 45 { step } else { none })
  expect names(land, eastward(), "25m") == ["", expected, "", "", ""]
}

test "a steep piece is named even if the grade is blank, and a gap only if its climb is steep" {
  (drop, in_gap) = each((0, "Ana"), (600, ""))
  land = field((x, _) => if x <= 30 { 90 * x } else if x >= 90 { 90 * x - drop } else { none })
  expect names(land, eastward(), "25m") == ["Ana", in_gap, in_gap, "Ana", ""]
  expect rows(land, eastward(), "25m")[0].ends_with(",0.9,,Ana,yes")
}

test "the heights along the rim of the grid are known, and a bank there is named" {
  y = each(0, 240)
  land = field((x, _) => 80 * x + if x < 45 { 0 } else { 1 })
  expect names(land, east_north_trail([(10, y), (110, y)]), "25m") == ["", "Ana", "", "", ""]
  expect rows(land, east_north_trail([(10, y), (110, y)]), "25m")[..4]
    .all(row => row.contains(",8.0,"))
}

test "a stake has the coordinates that the description gives a pad at its mark" {
  land = field((x, y) => 37 * ((x * y) % 23))
  var trail = east_north_trail([(10, 20), (47, 31), (12, 58)])
  survey = Survey.new(land, trail)
  for multiple in 1..=survey.length / 7000 { trail.add_pad(survey.site_at(7000 * multiple)) }
  unit = each(Unit.all)
  page = describe(land, trail, [ana], unit).join("\n")
  listed = rows(land, trail, "7m", unit)
  expect listed.size > 10
  for row in listed[1..listed.size - 1] {
    cells = row.split(',').list()
    expect page.contains("pad at {cells[0]} {unit.symbol}: E {cells[1]} N {cells[2]}")
  }
}

type Inland = Int where 1 <= it <= 4
type Stops = List<(Inland, Inland)> where it.size <= 4
type Anywhere = Int where 0 <= it <= 5

fn ground_with_gaps(heights: [u8; 36], gaps: [(Anywhere, Anywhere)]) -> Terrain {
  ground(6, 6, (column, row) => {
    is_gap = gaps.any(((x, y)) => x == column and y == row)
    if is_gap { none } else { Int(heights[row * 6 + column]) }
  })
}

// Where a measuring wheel is, and how far it has come along the ground and on the level.
data Reading { x: F64, y: F64, height: F64, rolled: F64, level: F64 }

// Rolls a wheel along the trail. No line here meets an edge between two of its readings.
fn roll(heights: [u8; 36], stops: Stops) -> List<Reading> {
  var readings = List<Reading>()
  for index in 1..stops.size {
    (from, to) = (stops[index - 1], stops[index])
    if from == to { continue }
    for step in (if readings.is_empty() { 0 } else { 1 })..=60 {
      x = F64(from.0) + F64((to.0 - from.0) * step) / 60.0
      y = F64(from.1) + F64((to.1 - from.1) * step) / 60.0
      height = model_height(heights, x, y)
      last = readings.last() else Reading { x, y, height, rolled: 0.0, level: 0.0 }
      run = 1000.0 * (x - last.x).hypot(y - last.y)
      rolled = last.rolled + run.hypot(height - last.height)
      readings.push(Reading { x, y, height, rolled, level: last.level + run })
    }
  }

  readings
}

fn reading_at(readings: [Reading], mark: Int) -> Reading {
  next = readings[1..].find_where(each => each.rolled >= F64(mark)) else readings.size - 2
  (a, b) = (readings[next], readings[next + 1])
  part = (F64(mark) - a.rolled) / (b.rolled - a.rolled)
  Reading {
    x: a.x + (b.x - a.x) * part,
    y: a.y + (b.y - a.y) * part,
    height: a.height + (b.height - a.height) * part,
    rolled: F64(mark),
    level: a.level + (b.level - a.level) * part,
  }
}

fn steepest_between(readings: [Reading], start: F64, end: F64) -> F64 {
  var steepest = 0.0
  for index in 1..readings.size {
    (a, b) = (readings[index - 1], readings[index])
    if a.rolled < end and start < b.rolled {
      steepest = max(steepest, 1000.0 * (b.height - a.height).abs() / (b.level - a.level))
    }
  }

  steepest
}

// The survey rounds each stretch to a millimeter, so the wheel may differ by 2 mm over three.
test "the stakes are where a wheel would put them, with the slopes that a level would show" (
  heights: [u8; 36],
  stops: Stops,
  extra: u8,
  limit: u8,
) {
  land = ground(6, 6, (column, row) => Int(heights[row * 6 + column]))
  survey = Survey.new(land, column_row_trail(stops.map(((x, y)) => (Int(x), Int(y)))))
  hiker = Hiker { ..ana, max_grade: Int(limit) }
  spacing = 1000 + 7 * Int(extra)
  stakes = set_stakes(land, survey, [hiker], 1000 * spacing)
  readings = roll(heights, stops)
  expect stakes.is_empty() == readings.is_empty()
  for index, stake in stakes {
    here = reading_at(readings, stake.mark)
    expect stake.spot.distance_to(Spot { x: here.x, y: here.y }) < 0.002
    expect stake.height is some(height) and (height - here.height).abs() < 1.0
    next = stakes.get(index + 1) else {
      expect (F64(stake.mark) - readings[readings.size - 1].rolled).abs() < 2.0
      expect stake.grade is none and stake.too_steep_for.is_empty()
      continue
    }

    expect stake.mark == index * spacing and 500 <= next.mark - stake.mark < spacing + 500
    there = reading_at(readings, next.mark)
    grade = 100.0 * (there.height - here.height) / (there.level - here.level)
    expect stake.grade is some(given) and (given - grade).abs() < 0.3
    if stake.too_steep_for.is_empty() {
      expect steepest_between(readings, here.rolled + 2.0, there.rolled - 2.0) < F64(limit) + 1e-6
    } else {
      expect steepest_between(readings, here.rolled - 2.0, there.rolled + 2.0) > F64(limit)
    }
  }
}

test "gaps never leave a hiker unnamed on a grade that's over their limit, nor name one wrongly" (
  heights: [u8; 36],
  gaps: List<(Anywhere, Anywhere)>,
  stops: List<(Anywhere, Anywhere)>,
  limit: u8,
) {
  land = ground_with_gaps(heights, gaps)
  trail = column_row_trail(stops.map(((x, y)) => (Int(x), Int(y))))
  hiker = Hiker { ..ana, max_grade: Int(limit) }
  for stake in set_stakes(land, Survey.new(land, trail), [hiker], 2_000_000) {
    if stake.height is some(height) {
      expect (height - model_height(heights, stake.spot.x, stake.spot.y)).abs() < 0.001
    }

    if stake.grade is some(grade) and 10.0 * grade.abs() > F64(limit) + 0.1 {
      expect stake.too_steep_for == ["Ana"]
    }
  }

  // No line on a plane is steeper than its fall line.
  plane = ground(6, 6, (column, row) => land.height(column, row).map(_ => Int(limit) * column))
  expect set_stakes(plane, Survey.new(plane, trail), [hiker], 1_000_000)
    .all(stake => stake.too_steep_for.is_empty())
}

test "a gap between two stakes is flagged on their row, and on no other" {
  holed = field((x, _) => if 42 <= x <= 50 { none } else { 2_400_000 + 50 * x })
  expect rows(holed, eastward(), "25m").filter(row => row.contains("yes"))
    == ["25.0,468035.0,4398020.0,2401.7,5.0,,yes"]
}

test "a climb across a gap is named on every row that it passes through" {
  land = field((x, _) => if x <= 54 { 2_400_000 } else if x >= 66 { 2_405_000 } else { none })
  expect rows(land, eastward(), "25m") == [
    "0.0,468010.0,4398020.0,2400.0,0.0,,",
    "25.0,468035.0,4398020.0,2400.0,,Ana; Dev,yes",
    "50.0,468060.0,4398020.0,,,Ana; Dev,yes",
    "75.0,468085.0,4398020.0,2405.0,0.0,,",
    "100.0,468110.0,4398020.0,2405.0,,,",
  ]
  expect rows(land, eastward(), "40m") == [
    "0.0,468010.0,4398020.0,2400.0,0.0,,",
    "40.0,468050.0,4398020.0,2400.0,12.5,Ana; Dev,yes",
    "80.0,468090.0,4398020.0,2405.0,0.0,,",
    "100.0,468110.0,4398020.0,2405.0,,,",
  ]
}

// The sheet's rows for one hiker, each with the way to the next stake, in millimeters.
fn ways(
  land: Terrain,
  trail: Trail,
  hiker: Hiker,
  spacing: StakeSpacing,
) -> List<(Span, List<Text>)> {
  places = marks(Survey.new(land, trail).length, spacing)
  text = sheet(land, trail, [hiker], spacing, :meters)
  List.filled_by(max(places.size - 1, 0), index => {
    cells = text.lines()[index + 1].split(',').map(cell => copy cell)
    (Span { start: places[index], end: places[index + 1] }, cells)
  })
}

test "wherever the stakes fall, a row is flagged just where the description has no height data" (
  heights: [u8; 36],
  gaps: [(Anywhere, Anywhere); 2],
  stops: List<(Anywhere, Anywhere)>,
  extra: u8,
) {
  land = ground_with_gaps(heights, gaps)
  trail = column_row_trail(stops.map(((x, y)) => (Int(x), Int(y))))
  survey = Survey.new(land, trail)
  unmapped = survey.stretches
    .flat_map(stretch => troubles_in(survey, stretch, ana))
    .filter(trouble => trouble.problem is :unmapped)
  for (way, cells) in ways(land, trail, ana, 1_000_000 + 10_000 * Int(extra)) {
    is_flagged = unmapped.any(trouble => trouble.span.overlap(way) is not none)
    expect cells[6..] == [if is_flagged { "yes" } else { "" }]
  }
}

test "wherever the stakes fall, a row names a hiker just where it's on a climb that's too steep" (
  profile: [(Bool, u8); 16],
  is_on_rim: Bool,
  extra: u8,
  limit: u8,
) {
  heights = profile.map(((is_known, height)) => if is_known { some(Int(height)) } else { none })
  land = ground(16, 3, (column, _) => heights[column])
  row = if is_on_rim { 0 } else { 1 }

  // With a waypoint in each column, the stretches give each column's mark.
  trail = column_row_trail(List.filled_by(16, column => (column, row)))
  survey = Survey.new(land, trail)
  known = List.filled_by(16, column => column).filter(column => heights[column] is not none)
  hiker = Hiker { ..ana, max_grade: Int(limit) / 2 }
  for (way, cells) in ways(land, trail, hiker, 1_000_000 + 20_000 * Int(extra)) {
    var is_too_steep_here = false
    for index in 1..known.size {
      (from, to) = (known[index - 1], known[index])
      (some(first), some(last)) = (heights[from], heights[to]) else panic("they're known")
      climb = Span { start: survey.distance_to(from), end: survey.distance_to(to) }
      if (last - first).abs() > hiker.max_grade * (to - from) and climb.overlap(way) is not none {
        is_too_steep_here = true
      }
    }

    expect (cells[5] == "Ana") == is_too_steep_here
  }
}

test "a climb across a gap is measured around its corners, and a gap at either end has none" {
  (step, named) = each((2400, ""), (2401, "Ana"))
  land = field((x, y) => if x <= 20 { 0 } else if y >= 40 { step } else { none })
  expect names(land, east_north_trail([(10, 20), (30, 20), (30, 50)]), "10m")
    == ["", named, named, named, "", ""]
  expect names(land, east_north_trail([(40, 20), (10, 20), (30, 30)]), "10m")
    .all(name => name == "")
}

test "a turn that only touches a gap is in the description, and gets no yes on the sheet" {
  land = field((x, y) => if (x, y) == (31, 20) { none } else { 2_400_000 })
  expect described(land, spur).contains("""
    Waypoint 2: E 468030.0 N 4398020.0, height 2400.0 m
      Ana: no height data
      Dev: no height data
    """)
  expect rows(land, spur, "25m") == [
    "0.0,468010.0,4398020.0,2400.0,0.0,,",
    "25.0,468025.0,4398020.2,2400.0,0.0,,",
    "40.0,468010.0,4398021.0,2400.0,,,",
  ]
}
