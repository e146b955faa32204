const header = "ncols 3\nnrows 2\nxllcorner 100\nyllcorner 200\ncellsize 10\n"

fn refusal(text: Str) -> Text {
  _ = parse(text) catch e { return e.message }
  "accepted"
}

test "a grid is read row by row, and placed by the centers of its cells" {
  raster = parse("{header}1 2 3\n4 5 6.5\n")
  expect raster.layout == Layout { columns: 3, rows: 2, west: 105.0, south: 205.0, cell_size: 10.0 }
  expect raster.values == [1.0, 2.0, 3.0, 4.0, 5.0, 6.5]
}

test "a header may use capitals, centers and Windows line endings" {
  text = "\u{feff}NCOLS 2\r\nNROWS 2\r\nXLLCENTER 1\r\nYLLCENTER 2\r\nCELLSIZE 4\r\n1 2 3 4\r\n"
  expect parse(text).layout == Layout { columns: 2, rows: 2, west: 1.0, south: 2.0, cell_size: 4.0 }
}

test "cells with no data have no value" {
  holes: List<F64?> = [none, 2.0, 3.0, 4.0, 5.0, 6.0]
  expect parse("{header}NODATA_value -1\n-1.0 2 3 4 5 6").values == holes
  expect parse("{header}NODATA_value nan\nnan 2 3 4 5 6").values == holes
  expect parse("{header}-9999 2 3 4 5 6").values == holes
}

test "a damaged grid is refused, with the reason" {
  expect refusal("{header}1 2 3 4 5") == "it has 5 values, but its header says 3 by 2"
  expect refusal("{header}1 2 3 4 5 6 7") == "it has 7 values, but its header says 3 by 2"
  expect refusal("{header}1 2 x 4 5 6") == `expected an Esri ASCII grid, but found "x"`
  expect refusal("") == "its header has no cellsize"
  expect refusal(header.replace("cellsize 10", "cellsize 0")) == "cellsize has to be above 0"
  expect refusal(header.replace("ncols 3", each("ncols 1", "ncols 2.5", "ncols 1e9")))
    == "ncols has to be a whole number from 2 to 32768"
}

test "a grid that's too large to search is refused" {
  expect refusal(header.replace("ncols 3", "ncols 32768").replace("nrows 2", "nrows 16385"))
    == "it has over 536,870,912 cells, so crop it"
}

test "grids line up only if all of their cells do" {
  layout = parse("{header}1 2 3 4 5 6").layout
  expect layout.lines_up_with(Layout { ..layout, west: 105.001 })
  expect not layout.lines_up_with(Layout { ..layout, west: 110.0 })
  expect not layout.lines_up_with(Layout { ..layout, south: 195.0 })
  expect not layout.lines_up_with(Layout { ..layout, cell_size: 10.5 })
  expect not layout.lines_up_with(Layout { ..layout, rows: 3 })
}
