// How the tests work a bare world. Places are in cells.
import random
import shading { Vec2, vec2 }
import ./brush { Brush, Paint }
import ./grid { Grid }
import ./layout
import ./tool { Implement }
import ./world { Hand, World }

pub const finger = Hand.pointer(1)
pub const rig_grid = Grid { columns: 90, rows: 60 }
pub const charge_brush = brush_of(:charge, 12)

pub fn brush_of(paint: Paint, radius: F32) -> Implement { :brush(Brush { paint, radius }) }

pub fn sweep(edit world: World, implement: Implement, from: Vec2, to: Vec2) {
  world.press(finger, from, implement)
  world.drag(finger, to)
  world.release(finger)
}

pub fn run(edit world: World, steps: Int) {
  for _ in 0..steps { world.step() }
}

pub fn finish_strike(edit world: World) {
  while world.is_striking() { world.step() }
}

// A world with one stroke of charge across it.
pub fn charged_world() -> World {
  var world = World(rig_grid, 1)
  sweep(edit world, charge_brush, vec2(10, 25), vec2(80, 25))
  world
}

// A place on the slab, or just beside it.
pub fn any_place(grid: Grid, edit rng: random.Rng) -> Vec2 {
  (layout.size_of(grid) + vec2(8, 8)) * vec2(F32(rng.float()), F32(rng.float())) - vec2(4, 4)
}
