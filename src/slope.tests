import ./samples { at, ground }
import ./terrain { Point }

fn first_slopes(land: Terrain, from: Point, to: Point) -> Slopes? {
  line = Line { from, to }
  slopes_at(land, line, line.crossings()[0])
}

test "a hillside is all grade going up it, and all tilt going across" {
  hill = ground(9, 9, (column, _) => 200 * column)
  expect first_slopes(hill, at(1, 1), at(5, 1)) == Slopes { grade: 200, tilt: 0 }
  expect first_slopes(hill, at(5, 1), at(1, 1)) == Slopes { grade: 200, tilt: 0 }
  expect first_slopes(hill, at(1, 1), at(1, 5)) == Slopes { grade: 0, tilt: 200 }
  expect first_slopes(hill, at(1, 1), at(4, 5)) == Slopes { grade: 120, tilt: 160 }
}

test "a slope is rounded up" {
  hill = ground(9, 9, (column, _) => 100 * column)
  expect first_slopes(hill, at(1, 1), at(2, 2)) == Slopes { grade: 71, tilt: 71 }
  expect first_slopes(hill, at(1, 1), at(8, 2)) == Slopes { grade: 99, tilt: 15 }
}

test "along the top of a bank, the tilt is the bank's" {
  bank = ground(4, 4, (_, row) => if row > 1 { -900 } else { 0 })
  expect first_slopes(bank, at(0, 1), at(3, 1)) == Slopes { grade: 0, tilt: 900 }
}

test "along the rim of the grid, the slopes aren't known" {
  expect first_slopes(ground(4, 4, (_, _) => 0), at(0, 0), at(3, 0)) is none
}

test "the steepest ground on the longest line doesn't overflow" {
  line = Line { from: at(0, 0), to: at(32_767, 32_767) }
  expect slope_of(2 * 40_000_000 * 32_767, line, 100) == 565_685_425
}
