// Finds the potential of the charge in the slab by multigrid. It's most of each frame's work, so
// the page runs this module as Wasm, and the meshes stay there between calls.
import ./grid { Grid }
import ./mesh { Mesh }

// The slab is thin and its faces are near the ground, so a charge's pull fades away over about this
// many cells.
pub const reach = 48.0

const face_leak = 1.0 / (reach * reach)
const channel_leak = 1.0e12

// The coarsest mesh's cells are wider than `reach`, so relaxing is enough to solve it.
const mesh_count = 7

// The first mesh has the slab's own cells, and each of the rest is half as fine as the one before.
pub unique type Solver { meshes: List<Mesh> }

// The potential of each cell, after the last cycle and before it.
pub data Solution { latest: List<F32>, previous: List<F32> }

export fn for_grid(grid: Grid) -> Solver {
  var meshes: List<Mesh> = [Mesh(grid.columns, grid.rows)]
  for k in 1..mesh_count { meshes.push(meshes[k - 1].halved()) }
  Solver { meshes }
}

// This starts from the last answer. Each cycle removes about a third of the error, so a few are
// enough to follow a growing tree.
export fn solve(edit solver: Solver, charge: [u8], is_grounded: [Bool], cycles: Size) -> Solution {
  solver.pose(charge, is_grounded)
  for _ in 1..cycles { solver.run_cycle() }
  previous = solver.potentials()
  solver.run_cycle()
  Solution { latest: solver.potentials(), previous }
}

fn Solver.pose(edit self, charge: [u8], is_grounded: [Bool]) {
  edit mesh = @meshes[0]
  for row in 0..mesh.rows {
    (start, first_cell) = (mesh.index(0, row), row * mesh.columns)
    for column in 0..mesh.columns {
      cell = first_cell + column
      mesh.source[start + column] = F64(charge[cell])
      mesh.leak[start + column] = if is_grounded[cell] { channel_leak } else { face_leak }
    }
  }
}

fn Solver.potentials(self) -> List<F32> {
  mesh = @meshes[0]
  var potentials = List.filled(mesh.columns * mesh.rows, F32(0))
  for row in 0..mesh.rows {
    (start, first_cell) = (mesh.index(0, row), row * mesh.columns)
    for column in 0..mesh.columns {
      potentials[first_cell + column] = F32(mesh.potential[start + column])
    }
  }

  potentials
}

// The error is handed down to ever coarser meshes, and their corrections are handed back up.
fn Solver.run_cycle(edit self) {
  for k in 1..mesh_count {
    @meshes[k - 1].relax()
    @meshes[k].take_error_of(@meshes[k - 1])
  }

  for _ in 0..4 { @meshes[mesh_count - 1].relax() }
  for k in reverse 1..mesh_count {
    @meshes[k - 1].correct_by(@meshes[k])
    @meshes[k - 1].relax()
  }
}
