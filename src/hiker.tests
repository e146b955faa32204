const header = "name,steepness,tilt,rest_every,direction\n"

fn refusal(text: Str) -> Text {
  _ = parse(text) catch e { return e.message }
  "accepted"
}

test "each row is a hiker" {
  expect parse("{header}Ana, 8.3%, 3%, 60 m,\n\"Lee, Jr.\",12,5,200 ft,Back\n") == [
    Hiker { name: "Ana", max_grade: 83, max_tilt: 30, max_haul: 60_000 },
    Hiker { name: "Lee, Jr.", max_grade: 120, max_tilt: 50, max_haul: 60_960, direction: :back },
  ]
}

test "the direction can be left out, but no limit can" {
  expect parse("name,steepness,tilt,rest_every\nAna,8,3,60m\n")[0].direction == :out
  expect refusal("name,steepness,rest_every\nAna,8,60m\n").contains("tilt")
  expect refusal("{header}Ana,,3,60m,\n") == "Ana's steepness has to be a percentage, such as 8.3%"
}

test "a mistake is refused, with whose it is" {
  expect refusal("{header}Ana,8,-3,60m,\n") == "Ana's tilt has to be a percentage, such as 5%"
  expect refusal("{header}Ana,8,3,60,\n") == "Ana's rest_every has to be like 60 m or 200 ft"
  expect refusal("{header}Ana,8,3,60m,up\n") == "Ana's direction has to be out or back"
  expect refusal("{header},8,3,60m,\n") == "a hiker has no name"
  expect refusal(header) == "it lists no hikers"
}

test "a name can't send commands to the terminal" {
  expect parse("{header}A\x1b[2J,8,3,60m,\n")[0].name == "A\u{fffd}[2J"
}

test "someone who's listed as going back isn't sent out because the heading has a capital" {
  expect refusal("name,steepness,tilt,rest_every,Direction\nDev,10,5,90 m,back\n")
    == `it has a column "Direction", but none named direction. Rename it, or add one`
}

test "whatever a column is called, the directions in it are followed or the file is refused" (
  other_heading: Text?,
  position: u8,
  directions: List<Direction>,
) {
  heading = other_heading else "direction"
  var writer = csv.Writer.for_programs(',', line_ending: :lf)
  for index, cell in [heading] + directions.map(direction => "{direction.name}") {
    var row: List<Text> = if index == 0 {
      ["name", "steepness", "tilt", "rest_every"]
    } else {
      ["Ana", "8", "3", "60m"]
    }

    row.insert(position % 5, cell)
    writer.write_row(row)
  }

  hikers = parse(writer.take_text()) catch _ {
    expect heading != "direction" or directions.is_empty()
    return
  }

  expect hikers.map(hiker => hiker.direction) == directions
}

test "the group's own columns can stand beside direction, and empty ones anywhere" {
  text = each(
    "name,steepness,tilt,rest_every,chair, direction\nAna,8,3,60m,manual,\n",
    "name,steepness,tilt,rest_every,notes,,\nAna,8,3,60m,,,\n",
  )
  expect parse(text) == [Hiker { name: "Ana", max_grade: 80, max_tilt: 30, max_haul: 60_000 }]
}

test "a row that was cleared in a spreadsheet isn't a hiker" {
  expect parse("{header}Ana,8,3,60m,\n,,,,\nBen,9,3,60m,\n,,,,\n").map(hiker => hiker.name)
    == ["Ana", "Ben"]
}
