// The electric field of the charge in the slab, around the channels that are grounded.
import ./grid { Grid, Step }
import ./mesh { Mesh }

// The slab is thin and its faces are near the ground, so a charge's pull fades away over about this
// many cells.
pub const reach = 48.0

const face_leak = 1.0 / (reach * reach)
const channel_leak = 1.0e12
const diagonal = 2.0.sqrt()

// The coarsest mesh's cells are wider than `reach`, so relaxing is enough to solve it.
const mesh_count = 7

// The first mesh has the slab's own cells, and each of the rest is half as fine as the one before.
// `previous` is the first mesh's potential from before the latest cycle.
pub type Field { grid: Grid, meshes: List<Mesh>, previous: List<F64> }

pub fn Field.new(grid: Grid) -> Field {
  var meshes: List<Mesh> = [Mesh(grid.columns, grid.rows)]
  for k in 1..mesh_count { meshes.push(meshes[k - 1].halved()) }
  Field { grid, previous: meshes[0].potential, meshes }
}

pub fn Field.potential_at(self, column: Int, row: Int) -> F64 {
  @meshes[0].potential[@meshes[0].index(column, row)]
}

// How hard the field pulls on the way from a cell to its neighbor. That's the rise in potential,
// divided by the distance.
pub fn Field.along(self, cell: Size, step: Step) -> F64 {
  (column, row) = (@grid.column_of(cell), @grid.row_of(cell))
  rise = @expected_at(column + step.across, row + step.down) - @potential_at(column, row)
  if step.is_diagonal() { rise / diagonal } else { rise }
}

// The solver lags behind a growing tree. Where the potential is still falling, it has about twice
// its latest drop to go, and a channel mustn't break through on what isn't really there.
fn Field.expected_at(self, column: Int, row: Int) -> F64 {
  i = @meshes[0].index(column, row)
  potential = @meshes[0].potential[i]
  potential - 2.0 * max(@previous[i] - potential, 0.0)
}

// Solves by multigrid, starting from the last answer. Each cycle removes about a third of the
// error, so a few are enough to follow a growing tree.
pub fn Field.solve(edit self, charge: [u8], is_grounded: [Bool], cycles: Size) {
  @pose(charge, is_grounded)
  for _ in 1..cycles { @run_cycle() }
  for i, potential in @meshes[0].potential { @previous[i] = potential }
  @run_cycle()
}

fn Field.pose(edit self, charge: [u8], is_grounded: [Bool]) {
  edit mesh = @meshes[0]
  for row in 0..@grid.rows {
    (start, first_cell) = (mesh.index(0, row), row * @grid.columns)
    for column in 0..@grid.columns {
      cell = first_cell + column
      mesh.source[start + column] = F64(charge[cell])
      mesh.leak[start + column] = if is_grounded[cell] { channel_leak } else { face_leak }
    }
  }
}

// The error is handed down to ever coarser meshes, and their corrections are handed back up.
fn Field.run_cycle(edit self) {
  for k in 1..mesh_count {
    @meshes[k - 1].relax()
    @meshes[k].take_error_of(@meshes[k - 1])
  }

  for _ in 0..4 { @meshes[mesh_count - 1].relax() }
  for k in reverse 1..mesh_count {
    @meshes[k - 1].correct_by(@meshes[k])
    @meshes[k - 1].relax()
  }
}
