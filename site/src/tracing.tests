import shading { vec2 }
import ./grid { Grid }
import ./rig { brush_of, finger, finish_strike, sweep }
import ./world { World }

fn struck_world() -> World {
  var world = World(Grid { columns: 90, rows: 50 }, 1)
  sweep(edit world, brush_of(:charge, 14), vec2(5, 20), vec2(45, 20))
  world.tap(finger, vec2(25, 50))
  finish_strike(edit world)
  world
}

test "every branch's total is its pickup and its twigs', and its stem ends at the nail" {
  world = struck_world()
  segments = world.figures[0].segments
  expect branch_of(world.scene(), 0, 0).crown == segments
  for id in 1..segments.size {
    branch = branch_of(world.scene(), 0, id)
    expect branch.through == branch.pickup + branch.twigs.sum()
    expect branch.crown[0] == segments[id] and branch.stem.last() == segments[0]
    expect branch.twigs.is_empty() == (branch.crown.size == 1)
  }
}

test "a branch is picked from nearby, and not from across the slab" {
  world = struck_world()
  trunk = branch_near(world.scene(), vec2(25, 51)) else panic("the nail is there")
  expect trunk.through > world.slab.scars[0].drained / 2
  expect branch_near(world.scene(), vec2(88, 48)) is none
}
