// What the visitor has chosen with the controls.
import ./brush { Brush }
import ./grid { Grid }
import ./layout

pub type Tool = charge | toughen | erase | trace

pub var tool = Tool.charge
pub var brush_size = 6
pub var shows_field = true

pub fn choose(chosen: Tool) { @tool = chosen }

pub fn set_brush_size(size: Int) { @brush_size = size.clamp(1, 10) }

pub fn toggle_field() { @shows_field = not @shows_field }

// A brush is sized to suit the slab, and a wall wants a finer one than a cloud does.
pub fn brush_for(grid: Grid) -> Brush? {
  size = F32(@brush_size + 1) * layout.shorter_side(grid)
  cloud_radius = size * 0.02
  match @tool {
    :charge => Brush { paint: :charge, radius: cloud_radius }
    :toughen => Brush { paint: :toughness, radius: max(size * 0.006, 2.5) }
    :erase => Brush { paint: none, radius: cloud_radius }
    :trace => none
  }
}
