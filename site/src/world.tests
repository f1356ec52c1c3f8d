import random
import shading { vec2 }
import ./aim
import ./brush { Paint }
import ./referee { Referee }
import ./rig { charge_brush, charged_world, finish_strike, rig_grid, run, sweep }

test "a brush that's held still begins to pour after a moment" {
  var world = World(rig_grid, 1)
  world.press(1, vec2(40, 30), charge_brush)
  run(edit world, 20)
  expect world.slab.painted == 0
  run(edit world, 60)
  expect world.slab.charge[30 * 90 + 40] == 255
}

test "two fingers paint at once, each with its own brush" {
  var world = World(rig_grid, 1)
  world.press(1, vec2(10, 15), charge_brush)
  world.press(2, vec2(10, 45), Brush { paint: :toughness, radius: 5 })
  for x in 11..80 {
    world.drag(1, vec2(F32(x), 15))
    world.drag(2, vec2(F32(x), 45))
    world.step()
  }

  expect world.slab.charge[15 * 90 + 40] > 100 and world.slab.toughness[15 * 90 + 40] == 0
  expect world.slab.charge[45 * 90 + 40] == 0 and world.slab.toughness[45 * 90 + 40] == 255
  expect world.slab.charge[30 * 90 + 40] == 0
}

test "a tap strikes even if it wobbles, but a stroke or a canceled touch doesn't" {
  var world = charged_world()
  world.press(1, vec2(45, 65), charge_brush)
  world.cancel(1)
  expect not world.is_striking()

  painted = world.slab.painted
  world.press(1, vec2(45, 65), charge_brush)
  world.drag(1, vec2(46, 66))
  run(edit world, 10)
  world.release(1)
  expect world.slab.live.channels.map(channel => channel.cell) == [59 * 90 + 46]
  expect world.slab.painted == painted
}

test "a short flick of a wide brush paints" {
  var world = World(rig_grid, 1)
  sweep(edit world, Brush { paint: :charge, radius: 24 }, vec2(40, 30), vec2(45, 30))
  expect world.slab.charge[30 * 90 + 42] > 0 and not world.is_striking()
}

test "any touch on the slab either strikes or paints, and never both" (
  paint: Paint,
  radius: u8,
  moves: List<(u8, u8, u8)>,
) {
  var world = World(rig_grid, 1), at = vec2(45.5, 30.5)
  world.press(1, at, Brush { paint, radius: 2.5 + F32(radius) / 5 })
  for (across, down, steps) in moves[..min(moves.size, 4)] {
    run(edit world, Int(steps % 16))
    at += vec2(F32(across % 9) - 4, F32(down % 9) - 4)
    world.drag(1, at)
  }

  world.release(1)
  has_painted = world.slab.painted > 0 or world.slab.toughness.any(amount => amount > 0)
  expect has_painted != world.is_striking()
}

test "a long press beside the slab is still a tap" {
  var world = charged_world()
  world.press(1, vec2(45, 63), charge_brush)
  run(edit world, 120)
  world.release(1)
  expect world.is_striking()
}

test "each strike gets a figure of its own, with a segment for every channel" {
  var world = charged_world()
  world.tap(vec2(0, 25))
  run(edit world, 30)
  world.tap(vec2(90, 25))
  finish_strike(edit world)
  world.tap(vec2(45, 60))
  finish_strike(edit world)
  sizes = world.figures.map(figure => figure.segments.size)
  expect sizes.size == 2 and sizes[0] > 200
  expect sizes == world.slab.scars.map(scar => scar.channels.size)
}

test "all through a strike, the channels that have carried more charge are the thicker ones" {
  var world = charged_world()
  world.tap(vec2(45, 60))
  world.tap(vec2(0, 25))
  while world.is_striking() {
    world.step()
    (channels, segments) = (tree_of(world.slab, 0).channels[..], world.figures[0].segments[..])
    sizes = List
      .filled_by(channels.size, id => (channels[id].through, segments[id].radius))
      .sorted_by(size => size.0)
    for k in 1..sizes.size {
      expect sizes[k].1 >= sizes[k - 1].1
        and (sizes[k].1 > sizes[k - 1].1) == (sizes[k].0 > sizes[k - 1].0)
    }
  }

  expect world.figures[0].segments.size > 200
}

test "a finished figure keeps its shape and its thickness while a later strike crosses it" {
  var world = charged_world()
  world.tap(vec2(45, 60))
  finish_strike(edit world)
  run(edit world, 6 * 60 + 10)
  first = copy world.figures[0].segments

  sweep(edit world, charge_brush, vec2(10, 25), vec2(80, 25))
  world.tap(vec2(45, 0))
  finish_strike(edit world)
  (earlier, later) = (world.slab.scars[0].channels[..], world.slab.scars[1].channels[..])
  expect later.count(channel => earlier.any(other => other.cell == channel.cell)) > 20
  expect world.figures[0].segments == first
}

// The claims cover the slab's own methods. This plays with the whole world, and adds up the totals
// afresh.
test "whatever several visitors do at once, no charge is lost and no scar changes" (
  acts: List<(u8, u8, u8)>,
) {
  var world = World(Grid { columns: 24, rows: 16 }, 1)
  for (kind, x, y) in acts {
    scars = copy world.slab.scars
    (pointer, at) = (Int(kind) / 9 % 3, vec2(F32(x % 32) - 4, F32(y % 24) - 4))
    match kind % 9 {
      0 | 1 => world.press(pointer, at, Brush { paint: :charge, radius: 6 })
      2 => world.press(pointer, at, Brush { paint: :toughness, radius: 2 })
      3 | 4 => world.drag(pointer, at)
      5 => world.release(pointer)
      6 => world.tap(at)
      7 => world.press(pointer, at, Brush { paint: none, radius: 4 })
      else => run(edit world, Int(x) / 4)
    }

    trees = world.slab.scars + [Frozen.of(world.slab.live)]
    picked_up = trees.sum(tree => tree.channels.sum(channel => channel.pickup))
    expect world.slab.charge.sum(amount => Int(amount)) + picked_up == world.slab.painted
    expect world.slab.scars[..scars.size] == scars
  }
}

test "a strike's power rises when it reaches the charge, and is gone when it ends" {
  var world = charged_world()
  world.tap(vec2(45, 60))
  var powers = List<F32>()
  while world.is_striking() {
    powers.push(world.scene().power())
    world.step()
  }

  expect powers[0] == 0.15 and powers.any(power => power > 0.4) and world.scene().power() == 0
}

// ## Against the true field

// The solver's last cycle happened to leave one cell as it was, though that was a third too high.
test "a channel doesn't extend where the solver's error only seems to have gone" {
  set_time_limit(2m)
  var world = World(Grid { columns: 58, rows: 60 }, 228), referee = Referee(world.slab.grid)
  brush = Brush { paint: :charge, radius: 4.7 }
  (corner, _) = brush.drag(edit world.slab, vec2(33.3, 36.8), vec2(58.6, 48.1))
  _ = brush.drag(edit world.slab, corner, vec2(53.1, 61.2))
  world.tap(aim.best_edge(world.slab))
  referee.watch_strike(edit world)
  expect referee.channels_judged > 62
}

fn any_place(grid: Grid, edit rng: random.Rng) -> Vec2 {
  (layout.size_of(grid) + vec2(8, 8)) * vec2(F32(rng.float()), F32(rng.float())) - vec2(4, 4)
}

// Paints a crooked stroke, and leaves the brush down at its end.
fn scribble(edit world: World, edit rng: random.Rng) {
  paint: Paint = if rng.chance(0.25) { :toughness } else { :charge }
  radius = F32(2.0 + rng.float() * (if paint == :charge { 7.0 } else { 2.0 }))
  world.press(1, any_place(world.slab.grid, edit rng), Brush { paint, radius })
  for _ in 0..=rng.below(3) { world.drag(1, any_place(world.slab.grid, edit rng)) }
}

test "in any visit, channels extend only where the true field exceeds the strength, until it's spent" (
  seed: u32,
) {
  set_time_limit(5m)
  var rng = random.new(seed)
  grid = Grid { columns: 16 + rng.below(32), rows: 16 + rng.below(32) }
  var world = World(grid, seed), referee = Referee(grid)
  for _ in 0..2 {
    for _ in 0..=rng.below(3) { scribble(edit world, edit rng) }
    world.cancel(1)
    world.tap(if rng.chance(0.5) { aim.best_edge(world.slab) } else { any_place(grid, edit rng) })

    // For a while, the visitor may add rival nails, or paint and pour in the strike's way.
    for _ in 0..rng.below(80) {
      if rng.chance(0.02) { world.tap(any_place(grid, edit rng)) }
      if rng.chance(0.02) { scribble(edit world, edit rng) }
      referee.watch_step(edit world)
    }

    world.cancel(1)
    referee.watch_strike(edit world)
  }
}

// Up to three fingers drum, each at a pace of its own, which can be every round. A finger may creep
// along an edge or across the face, or land anywhere.
fn judge_drumming(seed: Int, grid: Grid) {
  var rng = random.new(seed), world = World(grid, seed), referee = Referee(grid)
  for _ in 0..2 + rng.below(5) { scribble(edit world, edit rng) }
  world.cancel(1)
  fingers = List.filled_by(1 + rng.below(3), _ => {
    (1 + rng.below(20), any_place(grid, edit rng), any_place(grid, edit rng), rng.chance(0.3))
  })

  for round in 0..90 {
    for (rounds_apart, from, to, is_wild) in fingers {
      if round % rounds_apart != 0 { continue }
      world.tap(if is_wild { any_place(grid, edit rng) } else { from.mix(to, F32(round) / 90) })
    }

    referee.time_step(edit world)
  }

  while world.is_striking() { referee.time_step(edit world) }
}

test "however fast the taps come, a strike goes on growing, and only where the true field allows" (
  seed: u32,
) {
  set_time_limit(10m)
  judge_drumming(seed, Grid { columns: 16 + Int(seed % 32), rows: 16 + Int(seed / 32 % 32) })
}

// ## The eraser

const test_eraser = Brush { paint: none, radius: 10 }

test "a tap with the eraser drives in a nail and wipes nothing, even if it wobbles" {
  var world = charged_world(), untouched = charged_world()
  world.press(1, vec2(45, 25), test_eraser)
  world.drag(1, vec2(47, 27))
  run(edit world, 20)
  world.release(1)
  untouched.tap(vec2(47, 27))
  expect world.is_striking() and world.slab == untouched.slab
}

test "a slab whose slips have been wiped is one that never had them, and takes paint as that does" {
  var world = charged_world(), careful = charged_world()
  for brush in [Brush { paint: :toughness, radius: 4 }, Brush { paint: :charge, radius: 8 }] {
    for _ in 0..3 { sweep(edit world, brush, vec2(20, 50), vec2(70, 50)) }
  }

  sweep(edit world, test_eraser, vec2(20, 50), vec2(70, 50))
  expect world.slab == careful.slab

  sweep(edit world, charge_brush, vec2(20, 50), vec2(70, 50))
  sweep(edit careful, charge_brush, vec2(20, 50), vec2(70, 50))
  expect world.slab == careful.slab
}

test "two erasers and a brush work at once, and each does only its own job" {
  var world = charged_world(), expected = World(rig_grid, 1)
  world.press(1, vec2(0, 19), test_eraser)
  world.press(2, vec2(90, 31), test_eraser)
  world.press(3, vec2(0, 52), charge_brush)
  expected.press(3, vec2(0, 52), charge_brush)
  for x in 1..=90 {
    world.drag(1, vec2(F32(x), 19))
    world.drag(2, vec2(F32(90 - x), 31))
    world.drag(3, vec2(F32(x), 52))
    expected.drag(3, vec2(F32(x), 52))
    world.step()
  }

  expect world.slab == expected.slab and world.slab.painted > 0
}

test "wiping everything during a strike ends it, and leaves its tree and what that drained" {
  var world = charged_world()
  world.tap(vec2(45, 60))
  run(edit world, 60)
  tree = copy world.slab.live
  sweep(edit world, Brush { paint: none, radius: 60 }, vec2(0, 30), vec2(90, 30))
  finish_strike(edit world)
  expect world.slab.scars == [Frozen.of(tree)] and world.slab.painted == tree.drained > 0
}

fn fingerprint(amounts: [u8]) -> Int {
  var total = 0
  for amount in amounts { total = (total * 257 + amount) % 1_000_000_007 }
  total
}

// These numbers are from before there was an eraser.
test "Charge and Toughen paint as they always have, whether they wobble, race or rest" {
  var world = World(rig_grid, 1), rng = random.new(7)
  for number in 0..12 {
    paint: Paint = if number % 3 == 2 { :toughness } else { :charge }
    start = any_place(rig_grid, edit rng)
    world.press(1, start, Brush { paint, radius: 2.5 + F32(number) })
    for nudge in [vec2(0, 2), vec2(-3, 1), vec2(4, 2)] { world.drag(1, start + nudge) }
    world.drag(1, any_place(rig_grid, edit rng))
    run(edit world, number * 4)
    world.release(1)
  }

  slab = world.slab
  expect (slab.painted, fingerprint(slab.charge), fingerprint(slab.toughness))
    == (542859, 312054784, 537585415)
}

// A wipe weakens the field all at once, and the solver starts from the stronger one that it knew.
fn judge_wiping(seed: Int) {
  var rng = random.new(seed)
  grid = Grid { columns: 16 + rng.below(32), rows: 16 + rng.below(32) }
  var world = World(grid, seed), referee = Referee(grid)
  for _ in 0..2 + rng.below(6) { scribble(edit world, edit rng) }
  world.cancel(1)
  world.tap(if rng.chance(0.5) { aim.best_edge(world.slab) } else { any_place(grid, edit rng) })
  for _ in 0..20 + rng.below(60) {
    if rng.chance(0.08) {
      radius = F32(2.0 + rng.float() * 10.0)
      world.press(2, any_place(grid, edit rng), Brush { paint: none, radius })
      world.drag(2, any_place(grid, edit rng))
    }

    if rng.chance(0.03) { scribble(edit world, edit rng) }
    referee.watch_step(edit world)
  }

  world.cancel_all()
  referee.watch_strike(edit world)
}

test "channels don't extend on the field of charge that's wiped during their strike" (seed: u32) {
  set_time_limit(5m)
  judge_wiping(seed)
}
