import random
import ./layout

// A visitor can lead a channel into any of these shapes, with walls or a thin stroke of charge.
type Pattern = nail | upright | level | slanted | lattice | scattered

fn grounded_in(grid: Grid, pattern: Pattern, nail: Size, gap: Size) -> List<Bool> {
  var rng = random.new(nail)
  List.filled_by(grid.size(), cell => {
    (across, down) =
      (grid.column_of(cell) - grid.column_of(nail), grid.row_of(cell) - grid.row_of(nail))
    cell == nail or match pattern {
      :nail => false
      :upright => across % gap == 0
      :level => down % gap == 0
      :slanted => (across + down) % gap == 0
      :lattice => across % gap == 0 or down % gap == 0
      :scattered => rng.below(gap * 4) == 0
    }
  })
}

fn largest(potentials: [F32]) -> F32 { potentials.map(potential => potential.abs()).max() else 0 }

// Once the charge is taken away, any potential that's left is error. This is the share of that
// error which outlasts eight cycles, once the easy part has gone.
fn error_left(grid: Grid, is_grounded: [Bool]) -> F32 {
  var solver = for_grid(grid), rng = random.new(1)
  _ = solve(edit solver, List.filled_by(grid.size(), _ => u8(rng.below(256))), is_grounded, 2)
  no_charge = List.filled(grid.size(), u8(0))
  before = largest(solve(edit solver, no_charge, is_grounded, 4).latest)
  largest(solve(edit solver, no_charge, is_grounded, 8).latest) / max(before, 1e-30)
}

// That's 0.56 a cycle. The field's allowance for the solver's lag relies on it.
const most_error_left: F32 = 0.01

test "each cycle about halves the error, on any window's slab and around any shape of tree" (
  width: u8,
  height: u8,
  pattern: Pattern,
  nail: u16,
  gap: u8,
) {
  set_time_limit(2m)
  grid = layout.grid_for(F64(width) * 2.0 + 100.0, F64(height) * 2.0 + 100.0)
  is_grounded = grounded_in(grid, pattern, Int(nail) * 97 % grid.size(), Int(gap) + 2)
  expect error_left(grid, is_grounded) < most_error_left
}

// A solver that corrected each mesh only once made the error grow here.
test "the error dies away beside a straight channel, wherever that lies in a coarse cell" {
  set_time_limit(2m)
  grid = Grid { columns: 406, rows: 226 }
  is_grounded = grounded_in(grid, :upright, each(0, 63, 64, 127, 200, 383), 999)
  expect error_left(grid, is_grounded) < most_error_left
}
