import shading { vec2 }

pub const wiping_grid = Grid { columns: 40, rows: 28 }

// Every cell has charge and a wall, of any thickness up to the most that it can hold.
pub fn covered_slab() -> Slab {
  var slab = Slab(wiping_grid)
  for cell in 0..wiping_grid.size() {
    slab.add_charge(cell, u8(255 - cell % 255))
    slab.toughen(cell, u8(1 + cell % 255))
  }

  slab
}

// A slow, plain measure of how near a path comes to a cell's center. It walks the path in steps of
// a tenth of a cell at most, and shares no code with the eraser.
fn nearest_approach(path: [Vec2], cell: Size) -> F64 {
  (x, y) = (F64(cell % wiping_grid.columns) + 0.5, F64(cell / wiping_grid.columns) + 0.5)
  var nearest = 1e9
  for k in 1..path.size {
    (from, to) = (path[k - 1].to_f64(), path[k].to_f64())
    steps = ((to - from).length() * 10.0).to_int_clamped() + 1
    for step in 0..=steps {
      at = from.mix(to, F64(step) / F64(steps))
      nearest = min(nearest, (at.x - x).powi(2) + (at.y - y).powi(2))
    }
  }

  nearest.sqrt()
}

// The slab has to be a `covered_slab` that's clear under a ring's path, and as it was elsewhere.
pub fn expect_wiped_along(slab: Slab, path: [Vec2], radius: F64) {
  before = covered_slab()
  for cell in 0..wiping_grid.size() {
    away = nearest_approach(path, cell)
    paint = (slab.charge[cell], slab.toughness[cell])
    (is_clear, is_kept) = (paint == (0, 0), paint == (before.charge[cell], before.toughness[cell]))
    expect is_clear or (is_kept and away > radius - 0.01)
    expect is_kept or away < radius + 0.01
  }

  expect slab.painted == slab.charge.sum(amount => Int(amount))
}

test "a ring wipes all that it passes over and nothing else, on the slab or off its edges" (
  from: (u8, u8),
  to: (u8, u8),
  size: u8,
) {
  path = [from, to].map(((x, y)) => vec2(F32(x) / 4 - 12, F32(y) / 5 - 12))
  radius = 2 + F32(size) / 20
  var slab = covered_slab()
  has_wiped = Swath { from: path[0], to: path[1], radius }.wipe(edit slab)
  expect_wiped_along(slab, path, F64(radius))
  expect has_wiped == (slab != covered_slab())
}

test "a ring that stays where it is wipes a round hole, and then finds nothing more" {
  var slab = covered_slab()
  swath = Swath { from: vec2(20, 14), to: vec2(20, 14), radius: 3 }
  expect swath.wipe(edit slab)
  expect not swath.wipe(edit slab)
  expect slab.charge.chunks(40).map(row => row.count(amount => amount == 0))[10..18]
    == [0, 4, 6, 6, 6, 6, 4, 0]
}

test "a ring that crosses the slab from far away wipes a band from edge to edge" {
  var slab = covered_slab()
  expect Swath { from: vec2(20, -5000), to: vec2(20, 5000), radius: 5 }.wipe(edit slab)
  for cell, amount in slab.toughness { expect (amount == 0) == (15 <= cell % 40 < 25) }
}
