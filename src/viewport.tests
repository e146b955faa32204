import ./samples { at, ground }

test "the point that the viewport follows is always on the screen" (
  size: (u8, u8),
  steps: List<(u8, u8, Bool?)>,
) {
  var viewport = Viewport.new(ground(256, 64, (_, _) => 0))
  viewport.resize(size.0, size.1, at(0, 0).spot())
  for (column, row, zooms_in) in steps {
    spot = at(column, row % 64).spot()
    match zooms_in {
      none => viewport.follow(spot)
      some(true) => viewport.zoom_in(spot)
      some(false) => viewport.zoom_out(spot)
    }

    (x, y) = viewport.character_at(spot)
    expect 0 <= x < viewport.columns and 0 <= y < viewport.rows
  }
}

test "the viewport starts with the whole grid, and can zoom in to single points" {
  var viewport = Viewport.new(ground(400, 200, (_, _) => 0))
  viewport.resize(50, 20, at(7, 7).spot())
  expect viewport.character_at(at(0, 0).spot()) == (0, 3)
  expect viewport.character_at(at(399, 199).spot()) == (49, 16)
  expect viewport.stride() == (8, 16)
  for _ in 0..20 { viewport.zoom_in(at(7, 7).spot()) }
  expect viewport.stride() == (1, 1) and viewport.cells_per_dot() == 0.125
}
