import ./rig { Rig }
import ./samples { ana, ben, column_row_trail, fenced, ground, hill, up_the_hill }

fn is_braille(char: Char) -> Bool { char is '\u{2801}'..='\u{28ff}' }

test "contours are drawn on the slope, and not on the meadow" {
  var rig = Rig.new(hill())
  screen = rig.screen()
  expect screen.lines()[..10].any(line => line.char_list().count(is_braille) > 40)
  expect not screen.lines()[16..].any(line => line.char_list().any(is_braille))
}

test "zooming in draws finer contours" {
  var rig = Rig.new(hill())
  expect rig.screen().contains("Contours 1 m") and rig.press("++").contains("Contours 0.2 m")
}

test "a strip of closed land shows, however narrow" {
  wide = ground(900, 40, (_, _) => 0)
  var open = Rig.new(fenced(wide, (_, _) => true))
  var closed = Rig.new(fenced(wide, (column, _) => column != 123))
  expect closed.screen().count("░") > open.screen().count("░")
}

test "a trail on closed land is marked" {
  var rig = Rig.new(
    fenced(hill(), (column, _) => column != 50),
    column_row_trail([(10, 40), (90, 40)]),
    [ana, ben],
  )
  expect rig.screen().contains("1 stretch leaves permitted land") and rig.map().contains("!")
}

test "the line is marked for the chosen hiker, who can be turned around" {
  var rig = Rig.new(hill(), up_the_hill, [ana, ben])
  expect rig.map().contains("^")
  expect rig.press("d").contains("turns back after 0.0 m")
  rig.press(each("2", "w", "29"))
  expect not rig.map().contains("^")
}

test "one steep meter shows on the map of a long trail" {
  step = each(300, 450, 451, 777)
  long = ground(900, 9, (column, _) => if column > step { 90 } else { 0 })
  var rig = Rig.new(long, column_row_trail([(1, 4), (898, 4)]), [ana, ben])
  expect rig.map().contains("^") and rig.strip("Ana").contains("X")
}

test "the flags of hikers who turn back together don't run into one number" {
  var rig = Rig.new(hill(), up_the_hill, [ana, ana, ana])
  map = rig.map()
  expect ["1", "2", "3"].all(flag => map.count(flag) == 1)
  expect not ["12", "21", "13", "31", "23", "32"].any(pair => map.contains(pair))
}

test "the chosen hiker has a flag when a large group turns back together" {
  var rig = Rig.new(hill(), up_the_hill, List.filled(12, ana))
  rig.press("w".repeat(11))
  expect rig.map().contains("12")
}

test "a flag covers none of the trail" (stops: [(u8, u8); 3], crowd: u8) {
  points = stops.map(((column, row)) => (Int(column) % 100, Int(row) % 48))
  hikers = List.filled(10, ben) + List.filled(1 + crowd % 8, ana)
  var (alone, flagged) = (
    Rig.new(hill(), column_row_trail(points), hikers[..10]),
    Rig.new(hill(), column_row_trail(points), hikers),
  )
  (bare, marked) = (alone.map().char_list(), flagged.map().char_list())
  for index, char in bare {
    if char != ' ' and not is_braille(char) and not char.is_digit() { expect marked[index] == char }
  }
}
