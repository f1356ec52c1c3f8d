import shading { vec2 }
import ./brush { Paint }
import ./rig { brush_of, charge_brush, charged_world, finger, rig_grid, run, sweep }
import ./world { World }

test "a brush that's held still begins to pour after a moment" {
  var world = World(rig_grid, 1)
  world.press(finger, vec2(40, 30), charge_brush)
  run(edit world, 20)
  expect world.slab.painted == 0
  run(edit world, 60)
  expect world.slab.charge[30 * 90 + 40] == 255
}

test "a tap strikes even if it wobbles, but a stroke or a canceled touch doesn't" {
  var world = charged_world()
  world.press(finger, vec2(45, 65), charge_brush)
  world.cancel(finger)
  expect not world.is_striking()

  painted = world.slab.painted
  world.press(finger, vec2(45, 65), charge_brush)
  world.drag(finger, vec2(46, 66))
  run(edit world, 10)
  world.release(finger)
  expect world.slab.live.channels.map(channel => channel.cell) == [59 * 90 + 46]
  expect world.slab.painted == painted
}

test "a short flick of a wide brush paints" {
  var world = World(rig_grid, 1)
  sweep(edit world, brush_of(:charge, 24), vec2(40, 30), vec2(45, 30))
  expect world.slab.charge[30 * 90 + 42] > 0 and not world.is_striking()
}

test "any touch on the slab either strikes or paints, and never both" (
  paint: Paint,
  radius: u8,
  moves: List<(u8, u8, u8)>,
) {
  var world = World(rig_grid, 1), at = vec2(45.5, 30.5)
  world.press(finger, at, brush_of(paint, 2.5 + F32(radius) / 5))
  for (across, down, steps) in moves[..min(moves.size, 4)] {
    run(edit world, Int(steps % 16))
    at += vec2(F32(across % 9) - 4, F32(down % 9) - 4)
    world.drag(finger, at)
  }

  world.release(finger)
  has_painted = world.slab.painted > 0 or world.slab.toughness.any(amount => amount > 0)
  expect has_painted != world.is_striking()
}

test "a long press beside the slab is still a tap" {
  var world = charged_world()
  world.press(finger, vec2(45, 63), charge_brush)
  run(edit world, 120)
  world.release(finger)
  expect world.is_striking()
}
