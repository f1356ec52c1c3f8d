import shading { vec2 }

const test_grid = Grid { columns: 90, rows: 60 }
const charge_brush = Brush { paint: :charge, radius: 12 }

fn run(edit world: World, steps: Int) {
  for _ in 0..steps { world.step() }
}

test "a brush that's held still begins to pour after a moment" {
  var world = World(test_grid, 1)
  world.press(1, vec2(40, 30), charge_brush)
  run(edit world, 20)
  expect world.slab.painted == 0
  run(edit world, 60)
  expect world.slab.charge[30 * 90 + 40] == 255
}

test "two fingers paint at once, each with its own brush" {
  var world = World(test_grid, 1)
  world.press(1, vec2(10, 15), charge_brush)
  world.press(2, vec2(10, 45), Brush { paint: :toughness, radius: 5 })
  for x in 11..80 {
    world.drag(1, vec2(F32(x), 15))
    world.drag(2, vec2(F32(x), 45))
    world.step()
  }

  expect world.slab.charge[15 * 90 + 40] > 100 and world.slab.toughness[15 * 90 + 40] == 0
  expect world.slab.charge[45 * 90 + 40] == 0 and world.slab.toughness[45 * 90 + 40] == 255
  expect world.slab.charge[30 * 90 + 40] == 0
}

fn charged_world() -> World {
  var world = World(test_grid, 1)
  world.press(1, vec2(10, 25), charge_brush)
  world.drag(1, vec2(80, 25))
  world.release(1)
  world
}

fn finish_strike(edit world: World) {
  while world.is_striking() { world.step() }
}

test "a tap strikes even if it wobbles, but a stroke or a canceled touch doesn't" {
  var world = charged_world()
  world.press(1, vec2(45, 65), charge_brush)
  world.cancel(1)
  expect not world.is_striking()

  painted = world.slab.painted
  world.press(1, vec2(45, 65), charge_brush)
  world.drag(1, vec2(46, 66))
  run(edit world, 10)
  world.release(1)
  expect world.slab.live.channels.map(channel => channel.cell) == [59 * 90 + 46]
  expect world.slab.painted == painted
}

test "a long press beside the slab is still a tap" {
  var world = charged_world()
  world.press(1, vec2(45, 63), charge_brush)
  run(edit world, 120)
  world.release(1)
  expect world.is_striking()
}

test "each strike gets a figure of its own, with a segment for every channel" {
  var world = charged_world()
  world.tap(vec2(0, 25))
  run(edit world, 30)
  world.tap(vec2(90, 25))
  finish_strike(edit world)
  world.tap(vec2(45, 60))
  finish_strike(edit world)
  sizes = world.figures.map(figure => figure.segments.size)
  expect sizes.size == 2 and sizes[0] > 200
  expect sizes == world.slab.scars.map(scar => scar.channels.size)
}

// The claims cover the slab's own methods. This plays with the whole world, and adds up the totals
// afresh.
test "whatever several visitors do at once, no charge is lost and no scar changes" (
  acts: List<(u8, u8, u8)>,
) {
  var world = World(Grid { columns: 24, rows: 16 }, 1)
  for (kind, x, y) in acts {
    scars = copy world.slab.scars
    (pointer, at) = (Int(kind) / 8 % 3, vec2(F32(x % 32) - 4, F32(y % 24) - 4))
    match kind % 8 {
      0 | 1 => world.press(pointer, at, Brush { paint: :charge, radius: 6 })
      2 => world.press(pointer, at, Brush { paint: :toughness, radius: 2 })
      3 | 4 => world.drag(pointer, at)
      5 => world.release(pointer)
      6 => world.tap(at)
      else => run(edit world, Int(x) / 4)
    }

    trees = world.slab.scars + [world.slab.live]
    picked_up = trees.sum(tree => tree.channels.sum(channel => channel.pickup))
    expect world.slab.charge.sum(amount => Int(amount)) + picked_up == world.slab.painted
    expect world.slab.scars[..scars.size] == scars
  }
}

test "a strike's power rises when it reaches the charge, and is gone when it ends" {
  var world = charged_world()
  world.tap(vec2(45, 60))
  var powers = List<F32>()
  while world.is_striking() {
    powers.push(world.power())
    world.step()
  }

  expect powers[0] == 0.15 and powers.any(power => power > 0.4) and world.power() == 0
}
