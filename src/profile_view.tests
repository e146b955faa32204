import ./rig { Rig }
import ./samples { ana, ben, column_row_trail, east_north_trail, field, ground, hill, up_the_hill }

test "the profile rises with the trail" {
  var rig = Rig.new(hill(), up_the_hill, [ana, ben])
  expect rig.screen()
    .lines()
    .any(line => line.starts_with("0.0 m       ▁▁▁") and line.ends_with("██"))
}

test "a hiker's strip is solid until they turn back, from their own end" {
  // Each side of the bump is a little longer than a column, and reaches into both of its neighbors.
  bump = ground(69, 9, (column, _) => if column is 11..=40 { 200 } else { 0 })
  var rig = Rig.new(bump, column_row_trail([(0, 4), (68, 4)]), [ana, ben])
  expect rig.strip("Ana") == "{"━".repeat(9)}X^^{"┄".repeat(27)}^^^{"┄".repeat(26)}"
  expect rig.strip("Ben") == "━".repeat(68)
  rig.press("d")
  expect rig.strip("Ana") == "{"┄".repeat(9)}^^^{"┄".repeat(27)}^^X{"━".repeat(26)}"
}

test "the profile is blank over a gap, and each hiker's strip stops at their own side of it" {
  land = field((x, _) => if 42 <= x <= 50 { none } else { 2_400_000 + 50 * x })
  var rig = Rig.new(land, east_north_trail([(10, 20), (110, 20)]))
  screen = rig.screen()
  expect screen.contains("turns back after 31.0 m") and screen.contains("turns back after 59.1 m")
  expect screen.count("no height data") == 2
  expect rig.strip("Ana").char_list()[21..28] == "X??????".char_list()
  expect rig.strip("Dev").char_list()[21..28] == "??????X".char_list()

  // The chart's rows are above the waypoints, and its last has something wherever there's a height.
  lines = screen.lines()
  end = lines.find_last_where(line => line.contains("────")) else panic("it isn't shown")
  chart =
    lines[end - 2..end].map(line => line.pad_end(80).char_list()[12..].map(char => char == ' '))
  expect chart.all(is_blank => is_blank[21..28].all(each => each))
  expect chart[1] == List.filled_by(68, column => 21 <= column < 28)
}
