import random
import ./brush { Brush }
import ./designs { Design }
import ./desk { finish_strike }
import ./grid { Grid }
import ./session { Session }
import ./strike { Strike, play_out }

test "it aims at the edge that's nearest the charge, or at the bottom if there's none" {
  var slab = Slab(Grid { columns: 160, rows: 80 })
  expect best_edge(slab) == vec2(80, 80)
  Brush { paint: :charge, radius: 9 }.dab(edit slab, vec2(148, 30))
  expect best_edge(slab) == vec2(160, 30)
}

// Where Strike aims at one charged cell. On this slab, it tries a place at each side of a cell.
fn aim_at(column: Int, row: Int) -> Vec2 {
  var slab = Slab(Grid { columns: 8, rows: 8 })
  slab.add_charge(row * 8 + column, 1)
  best_edge(slab)
}

test "a tie goes to the place nearer the middle of its edge, and then to the bottom, left or right" {
  expect aim_at(2, 7) == vec2(3, 8) and aim_at(5, 7) == vec2(5, 8)
  expect aim_at(3, 4) == vec2(4, 8) and aim_at(3, 3) == vec2(0, 4)
  expect aim_at(4, 3) == vec2(8, 4)
}

// Presses Strike, and returns the column and the row of its nail, and what it drained.
fn press_strike(edit session: Session) -> (Int, Int, Int) {
  session.apply(:strike, none, 1)
  finish_strike(edit session)
  slab = session.world.slab
  scar = slab.scars[slab.scars.size - 1]
  nail = scar.channels[0].cell
  (slab.grid.column_of(nail), slab.grid.row_of(nail), scar.drained)
}

// The share of a design's charge that some presses of Strike drain, in percent.
fn percent_drained(design: Design, grid: Grid, presses: Int) -> Int {
  var session = Session(grid, 1, :design(design))
  session.skip_painting()
  for _ in 0..presses { _ = press_strike(edit session) }
  100 * session.world.slab.ledger().drained / session.world.slab.painted
}

test "Strike doesn't drive its nail into one of the maze's walls" {
  set_time_limit(2m)
  expect percent_drained(:maze, layout.grid_for(560.0, 240.0), 1) > 66
}

test "on a phone, three presses of Strike find all three of the orchard's clouds" {
  set_time_limit(2m)
  expect percent_drained(:orchard, layout.grid_for(390.0, 520.0), 3) > 80
}

test "a thin upright stroke is found, even where a slab's width is a multiple of eleven" {
  var slab = Slab(Grid { columns: 176, rows: 98 })
  _ = Brush { paint: :charge, radius: 3.9 }.drag(edit slab, vec2(171, 30), vec2(171, 68))
  expect best_edge(slab) == vec2(176, 49)
}

test "wherever walls divide a slab, one strike for each bay drains them all" (seed: u32) {
  set_time_limit(5m)
  var rng = random.new(seed), bays = List<Int>()
  (is_upright, bay_count) = (rng.chance(0.5), 2 + rng.below(2))

  // Each line of cells is in a numbered bay, or else is -1 and part of a wall.
  for bay in 0..bay_count {
    if bay > 0 { bays.grow_by(3 + rng.below(4), -1) }
    bays.grow_by(10 + rng.below(10), bay)
  }

  grid = if is_upright {
    Grid { columns: bays.size, rows: 20 }
  } else {
    Grid { columns: 20, rows: bays.size }
  }

  var slab = Slab(grid), strike = Strike(grid, seed)
  bay_of = List.filled_by(grid.size(), cell => {
    bays[if is_upright { grid.column_of(cell) } else { grid.row_of(cell) }]
  })

  for cell, bay in bay_of {
    if bay < 0 { slab.toughen(cell, 255) } else { slab.add_charge(cell, 200) }
  }

  for _ in 0..bay_count {
    strike.ground(edit slab, layout.cell_to_ground(grid, best_edge(slab)))
    play_out(edit strike, edit slab)
  }

  var left = List.filled(bay_count, 0)
  for cell, bay in bay_of {
    if bay >= 0 { left[bay] += slab.charge[cell] }
  }

  for bay in 0..bay_count {
    expect left[bay] < bay_of.count(other => other == bay) * 200 / 2
  }
}

test "even one charged cell, anywhere in any slab, is aimed at from an edge that's near it" (
  width: u8,
  height: u8,
  place: u16,
) {
  grid = Grid { columns: 16 + Int(width) / 2, rows: 16 + Int(height) / 2 }
  var slab = Slab(grid)
  cell = Int(place) % grid.size()
  slab.add_charge(cell, 255)

  (at, size) = (layout.center_of(grid, cell), layout.size_of(grid))
  to_nearest_edge = min(min(at.x, size.x - at.x), min(at.y, size.y - at.y))
  expect (best_edge(slab) - at).length() <= to_nearest_edge + max(size.x, size.y) / 8
}

test "a gap in a wall that lines the edges is found, wherever it is" (place: u8) {
  grid = Grid { columns: 64, rows: 40 }
  var slab = Slab(grid), rim = List<Size>()
  for cell in 0..grid.size() {
    (column, row) = (grid.column_of(cell), grid.row_of(cell))
    if 0 < column < 63 and 0 < row < 39 {
      slab.add_charge(cell, 100)
    } else if 0 < column < 63 or 0 < row < 39 {
      rim.push(cell)
    } else {
      slab.toughen(cell, 255)
    }
  }

  gap = rim.remove(Int(place) % rim.size)
  for cell in rim { slab.toughen(cell, 255) }
  expect layout.cell_to_ground(grid, best_edge(slab)) == gap
}

// ## Going round walls

fn build_wall(edit session: Session, y: F32, from: F32, to: F32) {
  for _ in 0..3 {
    desk.stroke(edit session, :toughen, vec2(from, y), vec2(to, y))
  }
}

test "Strike doesn't aim behind a wall that has a gap at its far end" {
  set_time_limit(5m)
  var session = desk.new_slab(1)
  desk.stroke(edit session, :charge, vec2(0.3, 0.62), vec2(0.45, 0.62))
  build_wall(edit session, 0.78, 0.03, 0.97)
  desk.stroke(edit session, :erase, vec2(0.84, 0.7), vec2(0.84, 0.86))
  expect session.world.slab.painted == 214_574

  (_, row, drained) = press_strike(edit session)
  expect row < session.world.slab.grid.rows * 3 / 4 and drained > 214_574 / 2
}

test "Strike aims at the open ends of a corridor, the second time too" {
  set_time_limit(5m)
  var session = desk.new_slab(each(1..4))
  desk.stroke(edit session, :charge, vec2(0.33, 0.5), vec2(0.67, 0.5))
  for y in [F32(0.27), 0.73] { build_wall(edit session, y, 0.2, 0.8) }
  expect session.world.slab.painted == 500_762

  for least in [500_762 / 2, 0] {
    (column, _, drained) = press_strike(edit session)
    expect column == 0 or column == session.world.slab.grid.columns - 1
    expect drained > least
  }
}

// Draws a straight wall, and returns the places just outside its corners. No two walls can meet at
// only a corner, since their far sides are never in line with a near one.
fn add_any_wall(edit slab: Slab, edit rng: random.Rng) -> List<Vec2> {
  (left, top) =
    (rng.between(-3, slab.grid.columns / 4) * 4, rng.between(-3, slab.grid.rows / 4) * 4)
  length = 2 + 4 * rng.below(30)
  (right, bottom) = if rng.chance(0.5) {
    (left + length, top + 2)
  } else {
    (left + 2, top + length)
  }

  for row in top..bottom {
    for column in left..right {
      slab.toughen(slab.grid.cell_at(column, row) else continue, 255)
    }
  }

  (low, high) = (vec2(F32(left), F32(top)) - 0.01, vec2(F32(right), F32(bottom)) + 0.01)
  [low, high, vec2(low.x, high.y), vec2(high.x, low.y)]
}

fn is_in_sight(slab: Slab, from: Vec2, to: Vec2) -> Bool {
  looks = ((to - from).length() * 4).to_int_clamped(1, 10_000)
  for look in 0..=looks {
    at = from.mix(to, F32(look) / F32(looks))
    if not layout.is_inside(slab.grid, at) { return false }
    cell = at.y.to_int_clamped() * slab.grid.columns + at.x.to_int_clamped()
    if slab.toughness[cell] > 0 { return false }
  }

  true
}

// The length of a taut string from the first of these points to each, which bends only at them.
fn string_lengths(slab: Slab, points: [Vec2]) -> List<F32> {
  var lengths = List.filled_by(points.size, k => if k == 0 { F32(0) } else { 1e9 })
  for _ in points {
    for a, from in points {
      for b, to in points {
        length = lengths[a] + (to - from).length()
        if length < lengths[b] and is_in_sight(slab, from, to) { lengths[b] = length }
      }
    }
  }

  lengths
}

// The charge within reach of a nail at this place, when all of it is in the `charged` cells.
fn plain_pull(slab: Slab, place: Vec2, charged: [Size], corners: [Vec2]) -> F32 {
  cells = [layout.cell_to_ground(slab.grid, place)] + charged
  lengths = string_lengths(slab, cells.map(cell => layout.center_of(slab.grid, cell)) + corners)
  var pull: F32 = 0
  for k, cell in charged { pull += F32(slab.charge[cell]) * exp(-lengths[k + 1] / 48) }
  pull
}

// The allowance is for measuring on a grid, and is as much as 8 cells of distance would lose.
test "among any walls, no place that Strike tries has much more charge within reach than its pick" (
  seed: u32,
) {
  set_time_limit(5m)
  var rng = random.new(seed), corners = List<Vec2>(), charged = Set<Size>()
  var slab = Slab(Grid { columns: 40 + rng.below(100), rows: 40 + rng.below(60) })
  for _ in 0..=rng.below(6) { corners.append(add_any_wall(edit slab, edit rng)) }
  for _ in 0..=rng.below(3) {
    cell = rng.below(slab.grid.size())
    slab.add_charge(cell, u8(1 + rng.below(255)))
    charged.add(cell)
  }

  pull = plain_pull(slab, best_edge(slab), charged.keys(), corners)
  for place in places_to_try(slab) {
    expect pull >= 0.85 * plain_pull(slab, place, charged.keys(), corners)
  }
}

test "charge that's wholly walled in is aimed at as though there were no wall, and so is none" {
  grid = Grid { columns: 160, rows: 80 }
  (center, nearest) = each((vec2(40, 20), vec2(40, 0)), (vec2(135, 50), vec2(160, 50)))
  var slab = Slab(grid)
  for cell in 0..grid.size() {
    if 10 < (layout.center_of(grid, cell) - center).length() < 13 { slab.toughen(cell, 255) }
  }

  expect best_edge(slab) == vec2(80, 80)
  Brush { paint: :charge, radius: 9 }.dab(edit slab, center)
  expect best_edge(slab) == nearest
}
