// The tools that a visitor can choose, and what each puts in their hand.
import ./brush { Brush }
import ./grid { Grid }
import ./layout

pub type Tool = charge | toughen | erase | trace

// A brush is sized to suit the slab, and a wall wants a finer one than a cloud does.
pub fn Tool.brush(self, brush_size: Int, grid: Grid) -> Brush? {
  size = F32(brush_size + 1) * layout.shorter_side(grid)
  cloud_radius = size * 0.02
  match self {
    :charge => Brush { paint: :charge, radius: cloud_radius }
    :toughen => Brush { paint: :toughness, radius: max(size * 0.006, 2.5) }
    :erase => Brush { paint: none, radius: cloud_radius }
    :trace => none
  }
}
