// One level of the field solver: Poisson's equation on a mesh of one fineness. In each cell,
//
//     (4 + leak) * potential = source + the potentials of the four cells beside it.
//
// `leak` says how strongly the cell is tied to the ground. It's kept as `share`, which is
// 1 / (4 + leak), and is 0 in a grounded cell. Every list has a margin of one cell all round, so
// the loops need no special case for the edges.
import ./grid { Length }

// A ring that's twice as wide outside as inside has a resistance of ln 2 / 2π, or 0.11. This is a
// little less, since a mesh that corrects too much can make the error grow.
const crossing_resistance = 0.1

pub type Mesh {
  pub readonly columns: Length,
  pub readonly rows: Length,
  pub potential: List<F64>,
  pub source: List<F64>,
  pub share: List<F64>,
}

pub fn Mesh.new(columns: Length, rows: Length) -> Mesh {
  zeros = List.filled((columns + 2) * (rows + 2), 0.0)
  Mesh { columns, rows, potential: zeros, source: zeros, share: zeros }
}

// A mesh with one cell for every four of this one's.
pub fn Mesh.halved(self) -> Mesh { Mesh(@columns.ceil_div(2), @rows.ceil_div(2)) }

pub fn Mesh.index(self, column: Int, row: Int) -> Int { (row + 1) * (@columns + 2) + column + 1 }

// Brings each cell into balance with its neighbors, which soon removes an error's fine detail but
// not its broad shape. The cells take turns by their color on a chessboard, so that no direction is
// favored.
pub fn Mesh.relax(edit self) {
  stride = @columns + 2
  for color in 0..2 {
    @mirror_edges()
    for row in 0..@rows {
      (start, end) = (@index(-1, row), @index(-1, row + 1))
      relax_row(
        edit @potential[start - stride..end + stride],
        @source[start..end],
        @share[start..end],
        (row + color) % 2,
      )
    }
  }

  @mirror_edges()
}

// `potential` has the rows above and below too.
fn relax_row(edit potential: [F64], source: [F64], share: [F64], first: Size) {
  require share.size == source.size >= 2, potential.size == 3 * source.size, first < 2

  stride = source.size
  for k in 1 + first..stride - 1 by 2 {
    i = stride + k
    around = potential[i - 1] + potential[i + 1] + potential[i - stride] + potential[i + stride]
    potential[i] = (source[k] + around) * share[k]
  }
}

// The slab's edges insulate, so the potential is the same just outside one as just inside.
fn Mesh.mirror_edges(edit self) {
  for row in 0..@rows {
    @potential[@index(-1, row)] = @potential[@index(0, row)]
    @potential[@index(@columns, row)] = @potential[@index(@columns - 1, row)]
  }

  for column in -1..=@columns {
    @potential[@index(column, -1)] = @potential[@index(column, 0)]
    @potential[@index(column, @rows)] = @potential[@index(column, @rows - 1)]
  }
}

// Gives each cell the leaks of the four finer ones that it covers. Charge has to cross the wider
// cell to reach a leak, so one thin channel doesn't ground it all. If it did, this mesh would
// correct too little near the tree, and the solver would lag far behind a strike.
pub fn Mesh.take_leaks_of(edit self, finer: Mesh) {
  for row in 0..@rows {
    start = @index(0, row)
    edit cells = @share[start..start + @columns]
    cells.fill(0.0)
    for fine_row in 2 * row..min(2 * row + 2, finer.rows) {
      shares = finer.row_of(finer.share, fine_row)
      for k in 0..finer.columns { cells[k / 2] += leak_from_afar(shares[k + 1]) }
    }

    for edit cell in cells { cell = 1.0 / (4.0 + cell) }
  }
}

// This is a cell's leak in series with `crossing_resistance`.
fn leak_from_afar(share: F64) -> F64 {
  lost = 1.0 - 4.0 * share
  lost / (share + lost * crossing_resistance)
}

// Makes this mesh's problem the error that's left in a finer one. Each cell gets the imbalances of
// the four that it covers, less what their own leaks would take.
pub fn Mesh.take_error_of(edit self, finer: Mesh) {
  @potential.fill(0.0)
  @source.fill(0.0)
  for row in 0..finer.rows {
    (above, level, below) = (
      finer.row_of(finer.potential, row - 1),
      finer.row_of(finer.potential, row),
      finer.row_of(finer.potential, row + 1),
    )
    (source, share) = (finer.row_of(finer.source, row), finer.row_of(finer.share, row))
    start = @index(0, row / 2)
    edit sums = @source[start..start + @columns]
    for k in 0..finer.columns {
      around = level[k] + level[k + 2] + above[k + 1] + below[k + 1]
      sums[k / 2] += 4.0 * ((source[k + 1] + around) * share[k + 1] - level[k + 1])
    }
  }
}

// Adds a coarser mesh's estimate of the error, blended from its four nearest cells. A cell that's
// tied to the ground stays there, whatever the error is around it.
pub fn Mesh.correct_by(edit self, coarser: Mesh) {
  for row in 0..@rows {
    near = coarser.row_of(coarser.potential, row / 2)
    far = coarser.row_of(coarser.potential, row / 2 + row % 2 * 2 - 1)
    (start, end) = (@index(0, row), @index(2 * coarser.columns, row))
    correct_row(edit @potential[start..end], @share[start..end], near, far)
  }
}

fn correct_row(edit potential: [F64], share: [F64], near: [F64], far: [F64]) {
  require far.size == near.size >= 2, share.size == potential.size == 2 * (near.size - 2)

  var left = 3.0 * near[0] + far[0], middle = 3.0 * near[1] + far[1]
  for k in 0..near.size - 2 {
    right = 3.0 * near[k + 2] + far[k + 2]
    potential[2 * k] += (3.0 * middle + left) * share[2 * k] / 4.0
    potential[2 * k + 1] += (3.0 * middle + right) * share[2 * k + 1] / 4.0
    (left, middle) = (middle, right)
  }
}

// One row of a list, with its margins.
inline fn Mesh.row_of(self, list: [F64], row: Int) -> [F64] {
  list[@index(-1, row)..][..@columns + 2]
}
