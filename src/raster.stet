// Reads the Esri ASCII grid format (.asc), which GIS programs export. A header of names and
// numbers is followed by a value for each cell, row by row from the northwest corner.

// This keeps the exact arithmetic on a line across the grid within 64 bits.
pub const max_side = 32_768

// The search for switchbacks has two nodes for each cell, and room for 2^30.
const max_cells = 1 << 29

pub type Side = Int where 2 <= it <= max_side

// Where a grid lies, in the units of its file. `west` and `south` are those of the center of the
// southwest cell.
pub data Layout { columns: Side, rows: Side, west: F64, south: F64, cell_size: F64 }

// A value is none where the file has no data.
pub data Raster { layout: Layout, values: List<F64?> }
  where values.size == layout.columns * layout.rows

pub type GridError { pub message: Text }

const header_names: List<Text> = [
  "ncols", "nrows", "xllcorner", "xllcenter", "yllcorner", "yllcenter", "cellsize", "nodata_value",
]

// The format's default, for a header that names no other.
const usual_no_data = -9999.0

pub fn parse(text: Str) -> Raster {
  var header = Map<Text, F64?>(), values = List<F64?>(), pending_name: Text? = none
  for word in text.trim_prefix("\u{feff}").words() {
    if pending_name.take() is some(name) {
      header[name] = parse_number(word)
    } else if values.is_empty() and header_names.has(word.lower_ascii()) {
      pending_name = word.lower_ascii()
    } else {
      values.push(parse_number(word))
    }
  }

  layout = parse_layout(header)
  if layout.columns * layout.rows > max_cells {
    fail GridError { message: "it has over {max_cells.with_commas()} cells, so crop it" }
  }

  if values.size != layout.columns * layout.rows {
    fail GridError {
      message: "it has {values.size} values, but its header says {layout.columns} by {layout.rows}",
    }
  }

  no_data = header.get("nodata_value") else usual_no_data
  for edit value in values {
    if value == no_data { value = none }
  }

  Raster { layout, values }
}

fn parse_number(word: Str) -> F64? {
  if word.to_float() is some(number) { return number }
  if word.equals_no_case_ascii("nan") { return none }
  fail GridError { message: "expected an Esri ASCII grid, but found \"{word.first_bytes(20)}\"" }
}

fn parse_layout(header: Map<Text, F64?>) -> Layout {
  cell_size = field(header, "cellsize")
  if cell_size <= 0.0 { fail GridError { message: "cellsize has to be above 0" } }
  Layout {
    columns: side(header, "ncols"),
    rows: side(header, "nrows"),
    west: first_center(header, "xll", cell_size),
    south: first_center(header, "yll", cell_size),
    cell_size,
  }
}

fn field(header: Map<Text, F64?>, name: Str) -> F64 {
  some(some(number)) = header.get(name) else fail GridError { message: "its header has no {name}" }
  number
}

fn side(header: Map<Text, F64?>, name: Str) -> Side {
  number = field(header, name)
  if number.to_int() is some(whole) and F64(whole) == number and Side.of(whole) is some(count) {
    return count
  }

  fail GridError { message: "{name} has to be a whole number from 2 to {max_side}" }
}

fn first_center(header: Map<Text, F64?>, axis: Str, cell_size: F64) -> F64 {
  if header.has("{axis}center") { return field(header, "{axis}center") }
  field(header, "{axis}corner") + cell_size / 2.0
}

// Returns whether each cell of one grid is at the same place as that cell of the other, give or
// take the rounding in a header.
pub fn Layout.lines_up_with(self, other: Layout) -> Bool {
  slack = @cell_size / 100.0
  @columns == other.columns
    and @rows == other.rows
    and (@west - other.west).abs() <= slack
    and (@south - other.south).abs() <= slack
    and (@cell_size - other.cell_size).abs() * F64(max(@columns, @rows)) <= slack
}
