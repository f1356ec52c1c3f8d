import random
import ./solver { reach }

fn Field.potential_at(self, column: Int, row: Int) -> F64 {
  F64(@potential.latest[row * @grid.columns + column])
}

fn is_close(a: F64, b: F64, tolerance: F64) -> Bool {
  (a - b).abs() <= tolerance * max(b.abs(), 1.0)
}

// The same equation, solved the slow and obvious way.
fn plain_potential(grid: Grid, charge: [u8], is_grounded: [Bool]) -> List<F64> {
  var potential = List.filled(grid.size(), 0.0)
  for _ in 0..6000 {
    for cell in 0..grid.size() {
      if is_grounded[cell] { continue }
      var total = F64(charge[cell]), weight = 1.0 / (48.0 * 48.0)
      for step in [Step.east, Step.south, Step.west, Step.north] {
        total += potential[grid.neighbor(cell, step) else continue]
        weight += 1.0
      }

      potential[cell] = total / weight
    }
  }

  potential
}

test "the solver agrees with plain relaxation, on sides that are odd or even" {
  (columns, rows, seed) = (each(1, 8, 11), each(6, 7), each(0..3))
  grid = Grid { columns, rows }
  var rng = random.new(seed)
  charge = List.filled_by(grid.size(), _ => u8(rng.below(256)))
  is_grounded = List.filled_by(grid.size(), cell => cell == seed or rng.chance(0.05 * F64(seed)))

  var field = Field(grid)
  field.solve(charge, is_grounded, 60)
  for cell, expected in plain_potential(grid, charge, is_grounded) {
    expect is_close(field.potential_at(grid.column_of(cell), grid.row_of(cell)), expected, 0.001)
  }
}

test "beside a grounded edge, the potential of an even charge has the textbook shape" {
  grid = Grid { columns: 300, rows: 20 }
  is_grounded = List.filled_by(grid.size(), cell => grid.column_of(cell) == 0)
  var field = Field(grid)
  field.solve(List.filled(grid.size(), u8(10)), is_grounded, 40)
  for column in [1, 10, 48, 100] {
    expected = 10.0 * reach * reach * (1.0 - (-F64(column) / reach).exp())
    expect is_close(field.potential_at(column, 7), expected, 0.001)
  }
}

test "the field is far stronger at a channel's tip than beside its foot" {
  grid = Grid { columns: 61, rows: 61 }
  is_grounded = List.filled_by(
    grid.size(),
    cell => grid.row_of(cell) == 0 or (grid.column_of(cell) == 30 and grid.row_of(cell) <= 30),
  )
  var field = Field(grid)
  field.solve(List.filled(grid.size(), u8(100)), is_grounded, 20)
  (tip, foot) = (30 * 61 + 30, 2 * 61 + 30)
  expect field.along(tip, :south) > 20.0 * field.along(foot, :east) > 0.0
  expect is_close(field.along(tip, :south_east), field.potential_at(31, 31) / 1.41421, 0.001)
  expect is_close(field.along(tip, :south_east), field.along(tip, :south_west), 0.001)
}

// A field of 9 by 9 cells that's grounded in the middle, and was 1,200 everywhere else until the
// solver's last cycle changed one cell to `latest`.
fn field_with_change(column: Int, row: Int, latest: F32) -> Field {
  var field = Field(Grid { columns: 9, rows: 9 })
  field.potential.previous = List.filled_by(81, cell => if cell == 40 { 0 } else { 1200 })
  field.potential.latest = field.potential.previous
  field.potential.latest[row * 9 + column] = latest
  field
}

test "a settled field counts for five sixths of itself" {
  field = field_with_change(0, 0, 1200)
  expect field.along(40, :east) == 1200.0 and is_close(field.surely_along(40, :east), 1000.0, 1e-9)
  expect is_close(field.surely_along(40, :north_west), 707.1, 0.001)
}

test "it counts for less while any potential within two cells is changing, up or down" {
  (column, row) = (each(3, 7), each(2, 6))
  expect is_close(field_with_change(column, row, 1080).surely_along(40, :east), 700.0, 1e-6)
  expect is_close(field_with_change(column, row, 1500).surely_along(40, :east), 400.0, 1e-6)
  expect field_with_change(column, row, 600).surely_along(40, :east) == 0.0
  expect is_close(field_with_change(8, row, 600).surely_along(40, :east), 1000.0, 1e-9)
}

test "a solver that has gone wrong extends nothing" {
  wrong = each(F32(0) / 0, F32(1) / 0)
  expect not (field_with_change(each(5, 6), 4, wrong).surely_along(40, :east) > 0.0)
}
