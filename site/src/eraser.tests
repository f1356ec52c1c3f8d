// The eraser's path, and what it leaves. eraser_page.tests has it on the page.
import shading { vec2 }
import ./rig { brush_of, charge_brush, charged_world, finger, finish_strike, rig_grid, run, sweep }
import ./tool { Implement }
import ./touch { Touch }
import ./world { World }

const wiping_grid = Grid { columns: 40, rows: 28 }

// Every cell has charge and a wall, of any thickness up to the most that it can hold.
fn covered_slab() -> Slab {
  var slab = Slab(wiping_grid)
  for cell in 0..wiping_grid.size() {
    slab.add_charge(cell, u8(255 - cell % 255))
    slab.toughen(cell, u8(1 + cell % 255))
  }

  slab
}

// A slow, plain measure of how near a path comes to a cell's center. It walks the path in steps of
// a tenth of a cell at most, and shares no code with the eraser.
fn nearest_approach(path: [Vec2], cell: Size) -> F64 {
  (x, y) = (F64(cell % wiping_grid.columns) + 0.5, F64(cell / wiping_grid.columns) + 0.5)
  var nearest = 1e9
  for k in 1..path.size {
    (from, to) = (path[k - 1].to_f64(), path[k].to_f64())
    steps = ((to - from).length() * 10.0).to_int_clamped() + 1
    for step in 0..=steps {
      at = from.mix(to, F64(step) / F64(steps))
      nearest = min(nearest, (at.x - x).powi(2) + (at.y - y).powi(2))
    }
  }

  nearest.sqrt()
}

// The slab has to be a `covered_slab` that's clear under a ring's path, and as it was elsewhere.
fn expect_wiped_along(slab: Slab, path: [Vec2], radius: F64) {
  before = covered_slab()
  for cell in 0..wiping_grid.size() {
    away = nearest_approach(path, cell)
    paint = (slab.charge[cell], slab.toughness[cell])
    (is_clear, is_kept) = (paint == (0, 0), paint == (before.charge[cell], before.toughness[cell]))
    expect is_clear or (is_kept and away > radius - 0.01)
    expect is_kept or away < radius + 0.01
  }

  expect slab.painted == slab.charge.sum(amount => Int(amount))
}

test "a ring wipes all that it passes over and nothing else, on the slab or off its edges" (
  from: (u8, u8),
  to: (u8, u8),
  size: u8,
) {
  path = [from, to].map(((x, y)) => vec2(F32(x) / 4 - 12, F32(y) / 5 - 12))
  radius = 2 + F32(size) / 20
  var slab = covered_slab()
  has_wiped = Swath { from: path[0], to: path[1], radius }.wipe(edit slab)
  expect_wiped_along(slab, path, F64(radius))
  expect has_wiped == (slab != covered_slab())
}

test "a ring that stays where it is wipes a round hole, and then finds nothing more" {
  var slab = covered_slab()
  swath = Swath { from: vec2(20, 14), to: vec2(20, 14), radius: 3 }
  expect swath.wipe(edit slab)
  expect not swath.wipe(edit slab)
  expect slab.charge.chunks(40).map(row => row.count(amount => amount == 0))[10..18]
    == [0, 4, 6, 6, 6, 6, 4, 0]
}

test "a ring that crosses the slab from far away wipes a band from edge to edge" {
  var slab = covered_slab()
  expect Swath { from: vec2(20, -5000), to: vec2(20, 5000), radius: 5 }.wipe(edit slab)
  for cell, amount in slab.toughness { expect (amount == 0) == (15 <= cell % 40 < 25) }
}

// ## In a visitor's hand

const small_eraser = Implement.eraser(5.1)

// The eraser moves by up to 4 cells each way, or five times as far if it's quick, and then rests.
data Move { across: u8, down: u8, is_quick: Bool, rest: u8 }
type Moves = List<Move> where it.size <= 6

test "however an eraser wanders, races and rests, it wipes just its path, unless it's a tap" (
  moves: Moves,
) {
  set_time_limit(2m)
  var slab = covered_slab(), path: List<Vec2> = [vec2(20, 14)]
  var touch = Touch(small_eraser, path[0]), has_wiped = false
  for move in moves {
    way = vec2(F32(move.across), F32(move.down)) / 32 - 4
    path.push(touch.at + way * (if move.is_quick { 5 } else { 1 }))
    if touch.move_to(edit slab, path[path.size - 1]) { has_wiped = true }
    for _ in 0..move.rest % 32 {
      if touch.step(edit slab) { has_wiped = true }
    }
  }

  if touch.is_tap { expect slab == covered_slab() } else { expect_wiped_along(slab, path, 5.1) }

  expect has_wiped != touch.is_tap
}

test "an eraser that wobbles before it sets off wipes the way that it really went" {
  var slab = covered_slab()
  path: List<Vec2> = [vec2(10, 14), vec2(10, 11), vec2(7, 14), vec2(10, 17), vec2(33, 17)]
  var touch = Touch(small_eraser, path[0])
  for at in path[1..] {
    expect slab == covered_slab()
    touch.move_to(edit slab, at)
  }

  expect_wiped_along(slab, path, 5.1)
}

test "an eraser that's held still wipes under its ring after a moment" {
  var slab = covered_slab(), touch = Touch(small_eraser, vec2(20, 14))
  for _ in 0..20 { touch.step(edit slab) }
  expect slab == covered_slab()
  for _ in 0..10 { touch.step(edit slab) }
  expect_wiped_along(slab, [touch.at, touch.at], 5.1)
}

// ## Among brushes and strikes

const test_eraser = Implement.eraser(8.5)

test "a tap with the eraser drives in a nail and wipes nothing, even if it wobbles" {
  var world = charged_world(), untouched = charged_world()
  world.press(finger, vec2(45, 25), test_eraser)
  world.drag(finger, vec2(47, 27))
  run(edit world, 20)
  world.release(finger)
  untouched.tap(finger, vec2(47, 27))
  expect world.is_striking() and world.slab == untouched.slab
}

test "a slab whose slips have been wiped is one that never had them, and takes paint as that does" {
  var world = charged_world(), careful = charged_world()
  for brush in [brush_of(:toughness, 4), brush_of(:charge, 8)] {
    for _ in 0..3 { sweep(edit world, brush, vec2(20, 50), vec2(70, 50)) }
  }

  sweep(edit world, test_eraser, vec2(20, 50), vec2(70, 50))
  expect world.slab == careful.slab

  sweep(edit world, charge_brush, vec2(20, 50), vec2(70, 50))
  sweep(edit careful, charge_brush, vec2(20, 50), vec2(70, 50))
  expect world.slab == careful.slab
}

test "two erasers and a brush work at once, and each does only its own job" {
  var world = charged_world(), expected = World(rig_grid, 1)
  world.press(finger, vec2(0, 19), test_eraser)
  world.press(:pointer(2), vec2(90, 31), test_eraser)
  world.press(:pointer(3), vec2(0, 52), charge_brush)
  expected.press(:pointer(3), vec2(0, 52), charge_brush)
  for x in 1..=90 {
    world.drag(finger, vec2(F32(x), 19))
    world.drag(:pointer(2), vec2(F32(90 - x), 31))
    world.drag(:pointer(3), vec2(F32(x), 52))
    expected.drag(:pointer(3), vec2(F32(x), 52))
    world.step()
  }

  expect world.slab == expected.slab and world.slab.painted > 0
}

test "wiping everything during a strike ends it, and leaves its tree and what that drained" {
  var world = charged_world()
  world.tap(finger, vec2(45, 60))
  run(edit world, 60)
  tree = copy world.slab.live
  sweep(edit world, :eraser(51), vec2(0, 30), vec2(90, 30))
  finish_strike(edit world)
  expect world.slab.scars == [Frozen.of(tree)] and world.slab.painted == tree.drained > 0
}
