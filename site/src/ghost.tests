import random
import shading { vec2 }
import ./designs { Design }
import ./grid { Grid }
import ./layout
import ./referee { Referee }
import ./rig { run }

fn act_out(grid: Grid, acts: List<Act>) -> World {
  var world = World(grid, 1), ghost = Ghost(acts)
  while not ghost.is_done() {
    ghost.step(edit world)
    world.step()
  }

  world
}

test "the ghost paints round every corner of a path, and its stroke isn't a tap" {
  path: List<Vec2> = [vec2(10, 10), vec2(50, 10), vec2(50, 30), vec2(10, 30)]
  world =
    act_out(Grid { columns: 60, rows: 40 }, [:stroke(Brush { paint: :charge, radius: 4 }, path)])
  expect path.all(at => world.slab.charge[at.y.to_int_clamped() * 60 + at.x.to_int_clamped()] > 0)
  expect world.slab.charge[20 * 60 + 30] == 0
  expect world.touches.is_empty() and world.figures.is_empty()
}

test "every design drains most of its charge, on a wide slab or a tall one" {
  set_time_limit(2m)
  grid = each(Grid { columns: 108, rows: 60 }, Grid { columns: 60, rows: 100 })
  design = each(Design.all)
  world = act_out(grid, design.acts(layout.size_of(grid)))
  expect world.slab.ledger().drained > world.slab.painted * 2 / 3 > 0
  expect world.slab.scars.size == (if design == :orchard { 3 } else { 1 })
  expect world.slab.scars.all(scar => scar.drained > world.slab.painted / 6)
}

// The true field is slow to work out, so this judges only one round in `rounds_apart`.
fn judge(design: Design, grid: Grid, rounds_apart: Int) -> Referee {
  var world = World(grid, 1), ghost = Ghost(design.acts(layout.size_of(grid)))
  var referee = Referee(grid), round = 0
  while not ghost.is_done() {
    ghost.step(edit world)
    round += 1
    if round % rounds_apart == 0 { referee.watch_step(edit world) } else { world.step() }
  }

  referee
}

test "every design's channels extend only where the true field exceeds the strength" {
  set_time_limit(5m)
  expect judge(each(Design.all), Grid { columns: 108, rows: 60 }, 7).channels_judged > 40
}

test "on the largest slab too, they extend only where the true field exceeds the strength" {
  set_time_limit(5m)
  expect judge(:rivals, layout.grid_for(1920.0, 1080.0), 60).channels_judged > 100
}

fn just_struck(design: Design, grid: Grid, seed: Int) -> World {
  var world = World(grid, seed), ghost = Ghost(design.acts(layout.size_of(grid)))
  while not world.is_striking() {
    ghost.step(edit world)
    world.step()
  }

  world
}

// Wipes across a design's strike now and then, and judges the rounds in which the solver lags most.
fn judge_wiping(design: Design, grid: Grid, seed: Int) -> Referee {
  size = layout.size_of(grid)
  var world = just_struck(design, grid, seed), referee = Referee(grid), rng = random.new(seed)
  for _ in 0..3 {
    run(edit world, 20)
    radius = layout.shorter_side(grid) * F32(2 + rng.below(10)) * 0.02
    world.press(1, size * vec2(F32(rng.float()), F32(rng.float())), Brush { paint: none, radius })
    world.drag(1, size * vec2(F32(rng.float()), F32(rng.float())))
    world.cancel(1)
    for _ in 0..3 { referee.watch_step(edit world) }
  }

  referee
}

test "just after a wipe too, channels extend only where the true field exceeds the strength" {
  set_time_limit(5m)
  expect judge_wiping(each(Design.all), Grid { columns: 108, rows: 60 }, 1).channels_judged > 0
}

test "on the largest slab, they don't extend on the field of charge that's just been wiped" {
  set_time_limit(5m)
  expect judge_wiping(:rivals, layout.grid_for(1920.0, 1080.0), 1).channels_judged > 20
}

// The referee judges the rounds in which the solver lags most, after every fourth nail.
test "on the largest slab, a strike grows through ten taps a second, where the true field allows" {
  set_time_limit(5m)
  grid = layout.grid_for(1920.0, 1080.0)
  var world = just_struck(:tree, grid, 1), referee = Referee(grid), rng = random.new(1)
  for _ in 0..3 {
    judged = referee.channels_judged
    for round in 0..24 {
      if round % 6 == 0 {
        world.tap(layout.size_of(grid) * vec2(F32(rng.float()), F32(rng.float())))
      }

      if 18 <= round < 21 { referee.watch_step(edit world) } else { world.step() }
    }

    expect referee.channels_judged > judged
  }
}
