import shading { vec2 }

const test_grid = Grid { columns: 90, rows: 60 }
const charge_brush = Brush { paint: :charge, radius: 12 }

fn run(edit world: World, steps: Int) {
  for _ in 0..steps { world.step() }
}

test "a brush that's held still begins to pour after a moment" {
  var world = World(test_grid)
  world.press(1, vec2(40, 30), charge_brush)
  run(edit world, 20)
  expect world.slab.painted == 0
  run(edit world, 60)
  expect world.slab.charge[30 * 90 + 40] == 255
}

test "two fingers paint at once, each with its own brush" {
  var world = World(test_grid)
  world.press(1, vec2(10, 15), charge_brush)
  world.press(2, vec2(10, 45), Brush { paint: :toughness, radius: 5 })
  for x in 11..80 {
    world.drag(1, vec2(F32(x), 15))
    world.drag(2, vec2(F32(x), 45))
    world.step()
  }

  expect world.slab.charge[15 * 90 + 40] > 100 and world.slab.toughness[15 * 90 + 40] == 0
  expect world.slab.charge[45 * 90 + 40] == 0 and world.slab.toughness[45 * 90 + 40] == 255
  expect world.slab.charge[30 * 90 + 40] == 0
}
