import ./hiker { Hiker }
import ./raster { Layout, Raster }
import ./rig { Rig }
import ./samples { ana, ben, column_row_trail, grid_of, hill, up_the_hill }
import ./terrain { Terrain }
import ./units { Unit }

test "each hiker's verdict is listed, and flagged on the map" {
  var rig = Rig.new(hill(), up_the_hill, [ana, ben])
  screen = rig.screen()
  expect screen.contains("turns back after 15.0 m") and screen.contains("too steep (20.0%)")
  expect screen.contains("gets through")
  expect rig.map().count("1") == 1 and rig.map().count("2") == 0
}

test "the chosen hiker is in view in a large group" {
  var rig = Rig.new(hill(), up_the_hill, List.filled_by(30, i => Hiker { ..ana, name: "H{i}." }))
  expect rig.press("w".repeat(25)).contains("26 H25.")
}

test "the panel doesn't say only that people get through when a fifth hiker turns back" {
  var rig = Rig.new(hill(), up_the_hill, [ben, ben, ben, ben, ana])
  expect rig.screen().contains("1 more: 1 turns back")
}

test "whatever the group and the screen, everyone who turns back is listed or counted" (
  are_stopped: List<Bool>,
  copies: u8,
  chosen: u8,
  rows: u8,
) {
  group = are_stopped.first_items(5).map(is_stopped => if is_stopped { ana } else { ben }) + [ana]
  hikers = List.filled(1 + copies % 4, group).flat_map(each => each)
  var rig = Rig.new(hill(), up_the_hill, hikers)
  rig.session.resize((80, 16 + rows % 40))
  rig.app.choose_hiker(chosen % hikers.size)
  screen = rig.screen()
  counted = screen.cut_text(" more: ").1?.words().first()?.to_int() else 0
  expect screen.count("turns back after") + counted == hikers.count(hiker => hiker == ana)
  if rig.app.hiker() == ana {
    flags = rig.map().split_in(ascii_set_where(byte => not byte.is_digit()))
    expect flags.has("{rig.app.chosen_hiker + 1}")
  }
}

// Five rows of cells of this many meters. `height` gives the meters at a column.
fn wide_ground(columns: Int, cell_size: F64, height: fn(Int) -> F64) -> Terrain {
  grid = grid_of(columns, 5, (column, _) => height(column))
  Terrain.new(Raster { ..grid, layout: Layout { ..grid.layout, cell_size } }, :meters) catch e {
    panic("{e.message}")
  }
}

test "the panel shows a distance of over 10,000 ft with its unit" {
  land = wide_ground(420, 10.0, column => 2.0 * F64(max(column - 400, 0)))
  var rig = Rig.new(land, column_row_trail([(1, 2), (410, 2)]), [ana], :feet)
  screen = rig.screen()
  expect screen.contains("turns back after 13090.6 ft") and screen.contains("too steep (20.0%)")
}

test "the panel shows the whole verdict, at a distance of any width up to 999999.9 of either unit" {
  (unit, digits) = (each(Unit.all), each(1..=6))

  // The level cells before the bank come to 9, 90, 900, 9900, 99900 or 999900 of the unit.
  (cells, cell_units) = (10.pow(max(digits - 2, 1)) - 1, 10.pow(min(digits - 1, 2)))
  cell_size = F64(cell_units) * unit.millimeters / 1000.0
  land = wide_ground(cells + 2, cell_size, column => if column > cells { cell_size } else { 0.0 })
  var rig = Rig.new(land, column_row_trail([(0, 2), (cells + 1, 2)]), [ana], unit)
  (distance, screen) = (unit.show(cells * land.cell_size), rig.screen())
  expect distance.find('.') == digits
  expect screen.contains("turns back after {distance}\n")
    and screen.contains("too steep (100.0%)\n")
}
