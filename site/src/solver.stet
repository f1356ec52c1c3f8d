// Finds the potential of the charge in the slab by multigrid. It's most of each frame's work, so
// the page runs this module as Wasm, and the meshes stay there between calls.
import ./grid { Grid }
import ./mesh { Mesh }

// The slab is thin and its faces are near the ground, so a charge's pull fades away over about this
// many cells.
pub const reach = 48.0

const face_leak = 1.0 / (reach * reach)

// The coarsest mesh's cells are wider than `reach`, so relaxing is enough to solve it.
const mesh_count = 7

// The first mesh has the slab's own cells, and each of the rest is half as fine as the one before.
pub unique type Solver { meshes: List<Mesh> }

// The potential of each cell, after the last cycle and before it.
pub data Solution { latest: List<F32>, previous: List<F32> }

export fn for_grid(grid: Grid) -> Solver {
  var meshes: List<Mesh> = [Mesh(grid.columns, grid.rows)]
  for k in 1..mesh_count { meshes.push(meshes[k - 1].halved()) }
  Solver { meshes }
}

// This starts from the last answer. Each cycle removes half of the error or more, so a few are
// enough to follow a growing tree.
export fn solve(edit solver: Solver, charge: [u8], is_grounded: [Bool], cycles: Size) -> Solution {
  require charge.size == is_grounded.size == solver.meshes[0].columns * solver.meshes[0].rows

  solver.pose(charge, is_grounded)
  for _ in 1..cycles { solver.run_cycle() }
  previous = solver.potentials()
  solver.run_cycle()
  Solution { latest: solver.potentials(), previous }
}

fn Solver.pose(edit self, charge: [u8], is_grounded: [Bool]) {
  edit mesh = @meshes[0]
  for row in 0..mesh.rows {
    (start, first_cell) = (mesh.index(0, row), row * mesh.columns)
    for column in 0..mesh.columns {
      cell = first_cell + column
      mesh.source[start + column] = F64(charge[cell])
      mesh.share[start + column] = if is_grounded[cell] { 0.0 } else { 1.0 / (4.0 + face_leak) }
    }
  }

  for k in 1..mesh_count { @meshes[k].take_leaks_of(@meshes[k - 1]) }
}

fn Solver.potentials(self) -> List<F32> {
  mesh = @meshes[0]
  var potentials = List.filled(mesh.columns * mesh.rows, F32(0))
  for row in 0..mesh.rows {
    (start, first_cell) = (mesh.index(0, row), row * mesh.columns)
    for column in 0..mesh.columns {
      potentials[first_cell + column] = F32(mesh.potential[start + column])
    }
  }

  potentials
}

fn Solver.run_cycle(edit self) {
  @meshes[0].relax()
  @correct(0)
}

// Hands a mesh's error down to the next, and that one's answer back up. A coarse mesh only knows
// roughly where a channel is, so it may correct too much. Unless each is corrected twice, that
// builds up from mesh to mesh, and beside a straight channel the error grows without end.
fn Solver.correct(edit self, k: Size) {
  decreases max(mesh_count - k, 0)

  if k + 1 < mesh_count {
    @meshes[k + 1].take_error_of(@meshes[k])
    for _ in 0..2 { @correct(k + 1) }
    @meshes[k].correct_by(@meshes[k + 1])
  }

  @meshes[k].relax()
}
