// The stakes that flag the trail's line, and the sheet that lists them.
import ./units { parse_millimeters }

// In micrometers, since a foot isn't a whole number of millimeters and the error would add up.
pub type Spacing = Int where 1_000_000 <= it

// A multiple of the spacing gets no stake if it's fewer millimeters than this from the trail's end.
const min_last_gap = 500

pub fn parse_spacing(text: Str) -> Spacing? {
  millimeters = try parse_millimeters(text.trim())
  Spacing.of(try (millimeters * 1000.0).round().to_int())
}

// Returns where the stakes go, in millimeters along the ground from waypoint 1.
fn marks(length: Size, spacing: Spacing) -> List<Int> {
  if length == 0 { return [] }
  var found: List<Int> = [0]
  loop {
    mark = (found.size * spacing + 500) / 1000
    if length - mark < min_last_gap { break }
    found.push(mark)
  }

  found + [length]
}
