// The colors that the map, the profile and the legend share. Each problem has a mark as well, so
// nothing depends on color alone.
import extra/tui { Color, Style }
import ./obstacles { Problem }

pub const suits: Color = :rgb(110, 230, 130)
pub const trespass: Color = :rgb(255, 130, 255)
pub const bright: Color = :rgb(255, 255, 255)
pub const announcement = Style { color: :cyan, bold: true }
pub const muted = Style { dim: true }
pub const turn_back = Style { color: :rgb(255, 95, 85), bold: true, reverse: true }

pub table color_of(problem: Problem) -> Color {
  :no_pad   => :rgb(255, 240, 90)
  :unmapped => :rgb(190, 190, 190)
  :steep    => :rgb(255, 95, 85)
  :tilted   => :rgb(255, 185, 60)
  :no_rest  => :rgb(110, 180, 255)
}
