// The electric field of the charge in the slab, around the channels that are grounded.
import ./grid { Grid, Step }
import ./solver { Solution, Solver }

const diagonal = 2.0.sqrt()

// Each cycle about halves the solver's error, so a potential has about its last change still to
// go. The field allows for three times that, going by the cells that are up to two away.
const changes_to_come = 3.0
const unrest_reach = 2

// That allowance is only an estimate, so the field has to be stronger by this much again.
pub const headroom = 1.2

pub type Field { grid: Grid, solver: Solver, pub readonly potential: Solution }

pub fn Field.new(grid: Grid) -> Field {
  zeros = List.filled(grid.size(), F32(0))
  Field {
    grid,
    solver: solver.for_grid(grid),
    potential: Solution { latest: zeros, previous: zeros },
  }
}

pub fn Field.solve(edit self, charge: [u8], is_grounded: [Bool], cycles: Size) {
  @potential = solver.solve(edit @solver, charge, is_grounded, cycles)
}

// How hard the field pulls on the way from a cell to its neighbor, as far as the solver knows.
// That's the rise in potential, divided by the distance. There's no field past the slab's edge.
pub fn Field.along(self, cell: Size, step: Step) -> F64 {
  neighbor = @grid.neighbor(cell, step) else return 0.0
  rise = F64(@potential.latest[neighbor]) - F64(@potential.latest[cell])
  if step.is_diagonal() { rise / diagonal } else { rise }
}

// The part of that pull which can be counted on. The solver lags behind a growing tree, and a
// channel mustn't break through on what isn't really there.
pub fn Field.surely_along(self, cell: Size, step: Step) -> F64 {
  spec pull = @along(cell, step)
  claim if result >= 1.0 and pull.abs() <= 1e50 { pull >= 1.19 * result }

  neighbor = @grid.neighbor(cell, step) else return 0.0
  discounted(@along(cell, step), @unrest_around(neighbor))
}

// The claim leaves a little room for rounding.
fn discounted(pull: F64, unrest: F64) -> F64 {
  claim if result >= 1.0 and pull.abs() <= 1e50 and not (unrest < 0.0) { pull >= 1.19 * result }

  if unrest < 1.0 / changes_to_come {
    pull * (1.0 - changes_to_come * unrest) / headroom
  } else {
    0.0
  }
}

// The largest share by which the last cycle changed a potential near this cell. The cell's own
// change isn't enough to go by, since two errors can cancel there for a cycle. A change in a lower
// potential counts as a share of this cell's, so a spent pocket doesn't hold up its neighbors.
fn Field.unrest_around(self, cell: Size) -> F64 {
  claim not (result < 0.0)

  (column, row) = (@grid.column_of(cell), @grid.row_of(cell))
  here = max(@potential.latest[cell], 1)
  var unrest = 0.0
  for down in -unrest_reach..=unrest_reach {
    for across in -unrest_reach..=unrest_reach {
      near = @grid.cell_at(column + across, row + down) else continue
      change = F64(@potential.latest[near]) - F64(@potential.previous[near])
      unrest = max(unrest, change.abs() / F64(max(@potential.latest[near], here)))
    }
  }

  unrest
}
