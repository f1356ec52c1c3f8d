// The exhibit: a slab, and the hands that paint it. It holds nothing on the GPU, so a visitor's
// work outlives a GPU that's lost.
import shading { Vec2 }
import ./brush { Brush }
import ./grid { Grid }
import ./slab { Slab }
import ./touch { Touch }

pub const step_seconds = 1.0 / 60.0

// `touches` has the pointers that are down, by the browser's numbers for them. `revision` goes up
// whenever the slab may have changed.
pub type World {
  pub readonly slab: Slab,
  pub readonly touches: Map<Int, Touch> = Map(),
  pub readonly time: F64 = 0.0,
  pub readonly revision: Int = 0,
}

pub fn World.new(grid: Grid) -> World { World { slab: Slab(grid) } }

pub fn World.press(edit self, pointer: Int, at: Vec2, brush: Brush) {
  @touches[pointer] = Touch(brush, at)
}

pub fn World.drag(edit self, pointer: Int, at: Vec2) {
  if edit @touches.get(pointer) is some(touch) {
    touch.move_to(edit @slab, at)
    @revision += 1
  }
}

pub fn World.release(edit self, pointer: Int) { _ = @touches.swap_remove(pointer) }

pub fn World.step(edit self) {
  @time += step_seconds
  for _, edit touch in @touches { touch.step(edit @slab) }
  if not @touches.is_empty() { @revision += 1 }
}
