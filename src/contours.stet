// Draws the ground: contour lines in braille dots, over a tint for the height.
import extra/tui { Color, Frame, Style }
import ./terrain { Facet, Terrain }
import ./units { Unit }
import ./viewport { Viewport }

// On ground of average steepness, contours are at least this many dots apart.
const dots_between_contours = 6.0

const braille_bits = [[0x01, 0x08], [0x02, 0x10], [0x04, 0x20], [0x40, 0x80]]

pub const off_limits_mark = "░"
pub const off_limits_style = Style { color: :rgb(125, 85, 135), background: :rgb(38, 26, 44) }

// The whole grid's heights, in millimeters, so that tints and contours stay put as the map scrolls.
pub data Relief { lowest: F64, highest: F64, mean_rise_per_cell: F64 }

pub fn Relief.new(land: Terrain) -> Relief {
  (lowest, highest) = land.height_range() else panic("a grid with no heights isn't loaded")
  var total = 0.0, count = 0
  for row in 0..land.rows() by land.rows().ceil_div(200) {
    for column in 0..land.columns() by land.columns().ceil_div(200) {
      rise = land.gradient(Facet { column, row, is_southeast: false }) else continue
      total += F64(rise.east).hypot(F64(rise.south))
      count += 1
    }
  }

  Relief {
    lowest: F64(lowest),
    highest: F64(highest),
    mean_rise_per_cell: total / F64(max(count, 1)),
  }
}

// Returns the height between contours, in `unit`. It's a round number.
pub fn Relief.interval(self, viewport: Viewport, unit: Unit) -> F64 {
  least = @mean_rise_per_cell * viewport.cells_per_dot() * dots_between_contours / unit.millimeters
  var power = 1.0
  loop {
    for tenths in [1.0, 2.0, 5.0] {
      if tenths * power / 10.0 >= least { return tenths * power / 10.0 }
    }

    power *= 10.0
  }
}

// From dark green in the valley to brown on the tops.
pub fn Relief.tint(self, height: F64?) -> Color {
  known = height else return :usual
  level = ((known - @lowest) / max(@highest - @lowest, 1.0) * 12.0).to_int_clamped(0, 12)
  :rgb(u8(14 + 5 * level), u8(36 + 2 * level), u8(24 + level))
}

// The ground as it looks through one viewport. It's kept until that moves, since drawing it can
// take a look at every point of the grid.
pub data Backdrop { viewport: Viewport, frame: Frame }

pub fn Backdrop.new(land: Terrain, relief: Relief, viewport: Viewport, unit: Unit) -> Backdrop {
  var frame = Frame.new((viewport.columns, viewport.rows))
  draw(edit frame, land, relief, viewport, unit)
  Backdrop { viewport, frame }
}

fn draw(edit frame: Frame, land: Terrain, relief: Relief, viewport: Viewport, unit: Unit) {
  interval = relief.interval(viewport, unit) * unit.millimeters
  width = 2 * viewport.columns + 1
  bands = List.filled_by(width * (4 * viewport.rows + 1), index => {
    spot = viewport.spot_at(F64(index % width), F64(index / width))
    land.height_inside_rims(spot).map(height => (height / interval).floor())
  })

  for row in 0..viewport.rows {
    for column in 0..viewport.columns {
      if has_closed_land(land, viewport, column, row) {
        frame.put(column, row, off_limits_mark, off_limits_style)
        continue
      }

      (glyph, is_major) = contour_dots(bands, width, column, row)
      color: Color = if is_major { :rgb(205, 175, 125) } else { :rgb(130, 122, 90) }
      background = relief.tint(land.height_inside_rims(viewport.middle_of(column, row)))
      frame.put(column, row, "{glyph}", Style { color, background })
    }
  }
}

// A dot is set where the next dot across or down is in another band of heights. Every fifth contour
// is a major one.
fn contour_dots(bands: [F64?], width: Size, column: Size, row: Size) -> (Char, Bool) {
  var bits = 0, is_major = false
  for y in 0..4 {
    for x in 0..2 {
      index = (4 * row + y) * width + 2 * column + x
      here = bands[index] else continue
      for neighbor in [bands[index + 1], bands[index + width]] {
        there = neighbor else continue
        if here != there { bits |= braille_bits[y][x] }
        if (here / 5.0).floor() != (there / 5.0).floor() { is_major = true }
      }
    }
  }

  if bits == 0 { return (' ', false) }
  (Char.of(u32(0x2800 + bits)) else panic("braille has all 256 patterns"), is_major)
}

// Looks at every point under the character, so that a narrow strip shows at any zoom.
fn has_closed_land(land: Terrain, viewport: Viewport, column: Size, row: Size) -> Bool {
  if not land.has_land_map { return false }
  first = viewport.spot_at(F64(2 * column), F64(4 * row))
  last = viewport.spot_at(F64(2 * column + 2), F64(4 * row + 4))
  if last.x < 0.0 or last.y < 0.0 or first.x > F64(land.columns()) or first.y > F64(land.rows()) {
    return false
  }

  (northwest, southeast) = (land.nearest_point(first), land.nearest_point(last))
  for y in northwest.row..=southeast.row {
    for x in northwest.column..=southeast.column {
      if not land.is_permitted(x, y) { return true }
    }
  }

  false
}
