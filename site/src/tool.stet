// The tools that a visitor can choose, and what each puts in their hand.
import ./brush { Brush }
import ./grid { Grid }
import ./layout

pub type Tool = charge | toughen | erase | trace

// What a touch works the slab with.
pub type Implement = brush(Brush) | eraser(radius: F32)

// Trace leaves the hand empty. A brush is sized to suit the slab, and a wall wants a finer one than
// a cloud does.
pub fn Tool.implement(self, brush_size: Int, grid: Grid) -> Implement? {
  size = F32(brush_size + 1) * layout.shorter_side(grid)
  charge_brush = Brush { paint: :charge, radius: size * 0.02 }
  match self {
    :charge => :brush(charge_brush)
    :toughen => :brush(Brush { paint: :toughness, radius: max(size * 0.006, 2.5) })
    :erase => :eraser(charge_brush.ring_radius())
    :trace => none
  }
}
