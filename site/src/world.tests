import shading { vec2 }
import ./rig { brush_of, charge_brush, charged_world, finger, finish_strike, rig_grid, run, sweep }

// A world whose slab has been painted already, but not struck.
pub fn world_around(slab: Slab, seed: Int) -> World { World { ..World(slab.grid, seed), slab } }

test "two fingers paint at once, each with its own brush" {
  var world = World(rig_grid, 1)
  world.press(finger, vec2(10, 15), charge_brush)
  world.press(:pointer(2), vec2(10, 45), brush_of(:toughness, 5))
  for x in 11..80 {
    world.drag(finger, vec2(F32(x), 15))
    world.drag(:pointer(2), vec2(F32(x), 45))
    world.step()
  }

  expect world.slab.charge[15 * 90 + 40] > 100 and world.slab.toughness[15 * 90 + 40] == 0
  expect world.slab.charge[45 * 90 + 40] == 0 and world.slab.toughness[45 * 90 + 40] == 255
  expect world.slab.charge[30 * 90 + 40] == 0
}

test "each strike gets a figure of its own, with a segment for every channel" {
  var world = charged_world()
  world.tap(finger, vec2(0, 25))
  run(edit world, 30)
  world.tap(finger, vec2(90, 25))
  finish_strike(edit world)
  world.tap(finger, vec2(45, 60))
  finish_strike(edit world)
  sizes = world.figures.map(figure => figure.segments.size)
  expect sizes.size == 2 and sizes[0] > 200
  expect sizes == world.slab.scars.map(scar => scar.channels.size)
}

test "all through a strike, the channels that have carried more charge are the thicker ones" {
  var world = charged_world()
  world.tap(finger, vec2(45, 60))
  world.tap(finger, vec2(0, 25))
  while world.is_striking() {
    world.step()
    (channels, segments) = (tree_of(world.slab, 0).channels[..], world.figures[0].segments[..])
    sizes = List
      .filled_by(channels.size, id => (channels[id].through, segments[id].radius))
      .sorted_by(size => size.0)
    for k in 1..sizes.size {
      expect sizes[k].1 >= sizes[k - 1].1
        and (sizes[k].1 > sizes[k - 1].1) == (sizes[k].0 > sizes[k - 1].0)
    }
  }

  expect world.figures[0].segments.size > 200
}

test "a finished figure keeps its shape and its thickness while a later strike crosses it" {
  var world = charged_world()
  world.tap(finger, vec2(45, 60))
  finish_strike(edit world)
  run(edit world, 6 * 60 + 10)
  first = copy world.figures[0].segments

  sweep(edit world, charge_brush, vec2(10, 25), vec2(80, 25))
  world.tap(finger, vec2(45, 0))
  finish_strike(edit world)
  (earlier, later) = (world.slab.scars[0].channels[..], world.slab.scars[1].channels[..])
  expect later.count(channel => earlier.any(other => other.cell == channel.cell)) > 20
  expect world.figures[0].segments == first
}

// The claims cover the slab's own methods. This plays with the whole world, and adds up the totals
// afresh.
test "whatever several visitors do at once, no charge is lost and no scar changes" (
  acts: List<(u8, u8, u8)>,
) {
  var world = World(Grid { columns: 24, rows: 16 }, 1)
  for (kind, x, y) in acts {
    scars = copy world.slab.scars
    (hand, at) = (Hand.pointer(Int(kind) / 9 % 3), vec2(F32(x % 32) - 4, F32(y % 24) - 4))
    match kind % 9 {
      0 | 1 => world.press(hand, at, brush_of(:charge, 6))
      2 => world.press(hand, at, brush_of(:toughness, 2))
      3 | 4 => world.drag(hand, at)
      5 => world.release(hand)
      6 => world.tap(hand, at)
      7 => world.press(hand, at, :eraser(3.4))
      else => run(edit world, Int(x) / 4)
    }

    trees = world.slab.scars + [Frozen.of(world.slab.live)]
    picked_up = trees.sum(tree => tree.channels.sum(channel => channel.pickup))
    expect world.slab.charge.sum(amount => Int(amount)) + picked_up == world.slab.painted
    expect world.slab.scars[..scars.size] == scars
  }
}

test "a strike's power rises when it reaches the charge, and is gone when it ends" {
  var world = charged_world()
  world.tap(finger, vec2(45, 60))
  var powers = List<F32>()
  while world.is_striking() {
    powers.push(world.scene().power())
    world.step()
  }

  expect powers[0] == 0.15 and powers.any(power => power > 0.4) and world.scene().power() == 0
}
