// The referee at work: a channel may only extend where the true field exceeds the strength.
import random
import shading { vec2 }
import ./aim
import ./brush { Brush, Paint }
import ./designs { Design }
import ./ghost { Ghost }
import ./grid { Grid }
import ./layout
import ./referee { Referee }
import ./rig { any_place, brush_of, finger, run }
import ./slab { Slab }
import ./world { World, world_around }

// ## Drawn visits, on small slabs

// The solver's last cycle happened to leave one cell as it was, though that was a third too high.
test "a channel doesn't extend where the solver's error only seems to have gone" {
  set_time_limit(2m)
  var slab = Slab(Grid { columns: 58, rows: 60 })
  brush = Brush { paint: :charge, radius: 4.7 }
  (corner, _) = brush.drag(edit slab, vec2(33.3, 36.8), vec2(58.6, 48.1))
  _ = brush.drag(edit slab, corner, vec2(53.1, 61.2))
  var world = world_around(slab, 228), referee = Referee(slab.grid)
  world.tap(finger, aim.best_edge(world.slab))
  referee.watch_strike(edit world)
  expect referee.channels_judged > 62
}

// Paints a crooked stroke, and leaves the brush down at its end.
fn scribble(edit world: World, edit rng: random.Rng) {
  paint: Paint = if rng.chance(0.25) { :toughness } else { :charge }
  radius = F32(2.0 + rng.float() * (if paint == :charge { 7.0 } else { 2.0 }))
  world.press(finger, any_place(world.slab.grid, edit rng), brush_of(paint, radius))
  for _ in 0..=rng.below(3) { world.drag(finger, any_place(world.slab.grid, edit rng)) }
}

// Half of the time, this taps where Strike would.
fn tap_anywhere(edit world: World, edit rng: random.Rng) {
  grid = world.slab.grid
  at = if rng.chance(0.5) { aim.best_edge(world.slab) } else { any_place(grid, edit rng) }
  world.tap(finger, at)
}

test "in any visit, channels extend only where the true field exceeds the strength, until it's spent" (
  seed: u32,
) {
  set_time_limit(5m)
  var rng = random.new(seed)
  grid = Grid { columns: 16 + rng.below(32), rows: 16 + rng.below(32) }
  var world = World(grid, seed), referee = Referee(grid)
  for _ in 0..2 {
    for _ in 0..=rng.below(3) { scribble(edit world, edit rng) }
    world.cancel(finger)
    tap_anywhere(edit world, edit rng)

    // For a while, the visitor may add rival nails, or paint and pour in the strike's way.
    for _ in 0..rng.below(80) {
      if rng.chance(0.02) { world.tap(finger, any_place(grid, edit rng)) }
      if rng.chance(0.02) { scribble(edit world, edit rng) }
      referee.watch_step(edit world)
    }

    world.cancel(finger)
    referee.watch_strike(edit world)
  }
}

// Up to three fingers drum, each at a pace of its own, which can be every round. A finger may creep
// along an edge or across the face, or land anywhere.
fn judge_drumming(seed: Int, grid: Grid) {
  var rng = random.new(seed), world = World(grid, seed), referee = Referee(grid)
  for _ in 0..2 + rng.below(5) { scribble(edit world, edit rng) }
  world.cancel(finger)
  fingers = List.filled_by(1 + rng.below(3), _ => {
    (1 + rng.below(20), any_place(grid, edit rng), any_place(grid, edit rng), rng.chance(0.3))
  })

  for round in 0..90 {
    for (rounds_apart, from, to, is_wild) in fingers {
      if round % rounds_apart != 0 { continue }
      world.tap(
        finger,
        if is_wild { any_place(grid, edit rng) } else { from.mix(to, F32(round) / 90) },
      )
    }

    referee.time_step(edit world)
  }

  while world.is_striking() { referee.time_step(edit world) }
}

test "however fast the taps come, a strike goes on growing, and only where the true field allows" (
  seed: u32,
) {
  set_time_limit(10m)
  judge_drumming(seed, Grid { columns: 16 + Int(seed % 32), rows: 16 + Int(seed / 32 % 32) })
}

// A wipe weakens the field all at once, and the solver starts from the stronger one that it knew.
fn judge_wiping(seed: Int) {
  var rng = random.new(seed)
  grid = Grid { columns: 16 + rng.below(32), rows: 16 + rng.below(32) }
  var world = World(grid, seed), referee = Referee(grid)
  for _ in 0..2 + rng.below(6) { scribble(edit world, edit rng) }
  world.cancel(finger)
  tap_anywhere(edit world, edit rng)
  for _ in 0..20 + rng.below(60) {
    if rng.chance(0.08) {
      radius = F32(1.7 + rng.float() * 8.5)
      world.press(:pointer(2), any_place(grid, edit rng), :eraser(radius))
      world.drag(:pointer(2), any_place(grid, edit rng))
    }

    if rng.chance(0.03) { scribble(edit world, edit rng) }
    referee.watch_step(edit world)
  }

  world.cancel_all()
  referee.watch_strike(edit world)
}

test "channels don't extend on the field of charge that's wiped during their strike" (seed: u32) {
  set_time_limit(5m)
  judge_wiping(seed)
}

// ## The designs, and the largest slab

// The true field is slow to work out, so this judges only one round in `rounds_apart`.
fn judge_design(design: Design, grid: Grid, rounds_apart: Int) -> Referee {
  var world = World(grid, 1), ghost = Ghost(design.acts(layout.size_of(grid)))
  var referee = Referee(grid), round = 0
  while not ghost.is_done() {
    ghost.step(edit world)
    round += 1
    if round % rounds_apart == 0 { referee.watch_step(edit world) } else { world.step() }
  }

  referee
}

test "every design's channels extend only where the true field exceeds the strength" {
  set_time_limit(5m)
  expect judge_design(each(Design.all), Grid { columns: 108, rows: 60 }, 7).channels_judged > 40
}

test "on the largest slab too, they extend only where the true field exceeds the strength" {
  set_time_limit(5m)
  expect judge_design(:rivals, layout.grid_for(1920.0, 1080.0), 60).channels_judged > 100
}

fn just_struck(design: Design, grid: Grid, seed: Int) -> World {
  var world = World(grid, seed), ghost = Ghost(design.acts(layout.size_of(grid)))
  while not world.is_striking() {
    ghost.step(edit world)
    world.step()
  }

  world
}

// Wipes across a design's strike now and then, and judges the rounds in which the solver lags most.
fn judge_wiped_design(design: Design, grid: Grid, seed: Int) -> Referee {
  size = layout.size_of(grid)
  var world = just_struck(design, grid, seed), referee = Referee(grid), rng = random.new(seed)
  for _ in 0..3 {
    run(edit world, 20)
    radius = layout.shorter_side(grid) * F32(2 + rng.below(10)) * 0.017
    world.press(finger, size * vec2(F32(rng.float()), F32(rng.float())), :eraser(radius))
    world.drag(finger, size * vec2(F32(rng.float()), F32(rng.float())))
    world.cancel(finger)
    for _ in 0..3 { referee.watch_step(edit world) }
  }

  referee
}

test "just after a wipe too, channels extend only where the true field exceeds the strength" {
  set_time_limit(5m)
  expect judge_wiped_design(each(Design.all), Grid { columns: 108, rows: 60 }, 1).channels_judged
    > 0
}

test "on the largest slab, they don't extend on the field of charge that's just been wiped" {
  set_time_limit(5m)
  expect judge_wiped_design(:rivals, layout.grid_for(1920.0, 1080.0), 1).channels_judged > 20
}

// The referee judges the rounds in which the solver lags most, after every fourth nail.
test "on the largest slab, a strike grows through ten taps a second, where the true field allows" {
  set_time_limit(5m)
  grid = layout.grid_for(1920.0, 1080.0)
  var world = just_struck(:tree, grid, 1), referee = Referee(grid), rng = random.new(1)
  for _ in 0..3 {
    judged = referee.channels_judged
    for round in 0..24 {
      if round % 6 == 0 {
        world.tap(finger, layout.size_of(grid) * vec2(F32(rng.float()), F32(rng.float())))
      }

      if 18 <= round < 21 { referee.watch_step(edit world) } else { world.step() }
    }

    expect referee.channels_judged > judged
  }
}
