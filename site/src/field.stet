// The electric field of the charge in the slab, around the channels that are grounded.
import ./grid { Grid, Step }
import ./solver { Solution, Solver }

const diagonal = 2.0.sqrt()

pub type Field { grid: Grid, solver: Solver, pub readonly potential: Solution }

pub fn Field.new(grid: Grid) -> Field {
  zeros = List.filled(grid.size(), F32(0))
  Field {
    grid,
    solver: solver.for_grid(grid),
    potential: Solution { latest: zeros, previous: zeros },
  }
}

pub fn Field.solve(edit self, charge: [u8], is_grounded: [Bool], cycles: Size) {
  @potential = solver.solve(edit @solver, charge, is_grounded, cycles)
}

// How hard the field pulls on the way from a cell to its neighbor. That's the rise in potential,
// divided by the distance. There's no field past the slab's edge.
pub fn Field.along(self, cell: Size, step: Step) -> F64 {
  neighbor = @grid.neighbor(cell, step) else return 0.0
  rise = @expected_at(neighbor) - F64(@potential.latest[cell])
  if step.is_diagonal() { rise / diagonal } else { rise }
}

// The solver lags behind a growing tree. Where the potential is still falling, it has about twice
// its latest drop to go, and a channel mustn't break through on what isn't really there.
fn Field.expected_at(self, cell: Size) -> F64 {
  latest = F64(@potential.latest[cell])
  latest - 2.0 * max(F64(@potential.previous[cell]) - latest, 0.0)
}
