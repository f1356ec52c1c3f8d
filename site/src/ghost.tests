import shading { vec2 }
import ./grid { Grid }

pub fn act_out(grid: Grid, acts: List<Act>) -> World {
  var world = World(grid, 1), ghost = Ghost(acts)
  while not ghost.is_done() {
    ghost.step(edit world)
    world.step()
  }

  world
}

test "the ghost paints round every corner of a path, and its stroke isn't a tap" {
  path: List<Vec2> = [vec2(10, 10), vec2(50, 10), vec2(50, 30), vec2(10, 30)]
  world =
    act_out(Grid { columns: 60, rows: 40 }, [:stroke(Brush { paint: :charge, radius: 4 }, path)])
  expect path.all(at => world.slab.charge[at.y.to_int_clamped() * 60 + at.x.to_int_clamped()] > 0)
  expect world.slab.charge[20 * 60 + 30] == 0
  expect world.touches.is_empty() and world.figures.is_empty()
}
