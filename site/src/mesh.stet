// One level of the field solver: Poisson's equation on a mesh of one fineness. In each cell,
//
//     (4 + leak) * potential = source + the potentials of the four cells beside it.
//
// `leak` says how strongly the cell is tied to the ground. Every list has a margin of one cell all
// round, so the loops need no special case for the edges.

pub type Mesh {
  pub readonly columns: Size,
  pub readonly rows: Size,
  pub potential: List<F64>,
  pub source: List<F64>,
  pub leak: List<F64>,
}

pub fn Mesh.new(columns: Size, rows: Size) -> Mesh {
  zeros = List.filled((columns + 2) * (rows + 2), 0.0)
  Mesh { columns, rows, potential: zeros, source: zeros, leak: zeros }
}

// A mesh with one cell for every four of this one's.
pub fn Mesh.halved(self) -> Mesh { Mesh(@columns.ceil_div(2), @rows.ceil_div(2)) }

pub fn Mesh.index(self, column: Int, row: Int) -> Int { (row + 1) * (@columns + 2) + column + 1 }

// Brings each cell into balance with its neighbors, which soon removes an error's fine detail but
// not its broad shape. The cells take turns by their color on a chessboard, so that no direction is
// favored.
pub fn Mesh.relax(edit self) {
  stride = @columns + 2
  for color in 0..2 {
    @mirror_edges()
    for row in 0..@rows {
      start = @index(0, row)
      for i in start + (row + color) % 2..start + @columns by 2 {
        around =
          @potential[i - 1] + @potential[i + 1] + @potential[i - stride] + @potential[i + stride]
        @potential[i] = (@source[i] + around) / (4.0 + @leak[i])
      }
    }
  }

  @mirror_edges()
}

// The slab's edges insulate, so the potential is the same just outside one as just inside.
fn Mesh.mirror_edges(edit self) {
  for row in 0..@rows {
    @potential[@index(-1, row)] = @potential[@index(0, row)]
    @potential[@index(@columns, row)] = @potential[@index(@columns - 1, row)]
  }

  for column in -1..=@columns {
    @potential[@index(column, -1)] = @potential[@index(column, 0)]
    @potential[@index(column, @rows)] = @potential[@index(column, @rows - 1)]
  }
}

// Makes this mesh's problem the error that's left in a finer one. Each cell gets the imbalances and
// the leaks of the four that it covers.
pub fn Mesh.take_error_of(edit self, finer: Mesh) {
  @potential.fill(0.0)
  @source.fill(0.0)
  @leak.fill(0.0)
  for row in 0..finer.rows {
    (fine_start, start) = (finer.index(0, row), @index(0, row / 2))
    for column in 0..finer.columns {
      @source[start + column / 2] += finer.imbalance(fine_start + column)
      @leak[start + column / 2] += finer.leak[fine_start + column]
    }
  }
}

fn Mesh.imbalance(self, i: Int) -> F64 {
  stride = @columns + 2
  around = @potential[i - 1] + @potential[i + 1] + @potential[i - stride] + @potential[i + stride]
  @source[i] + around - (4.0 + @leak[i]) * @potential[i]
}

// Adds a coarser mesh's estimate of the error, blended from its four nearest cells.
pub fn Mesh.correct_by(edit self, coarser: Mesh) {
  for row in 0..@rows {
    start = @index(0, row)
    near_row = coarser.index(0, row / 2)
    far_row = coarser.index(0, row / 2 + row % 2 * 2 - 1)
    for column in 0..@columns {
      near = column / 2
      far = near + column % 2 * 2 - 1
      error = 9.0 * coarser.potential[near_row + near]
        + 3.0 * (coarser.potential[near_row + far] + coarser.potential[far_row + near])
        + coarser.potential[far_row + far]

      // A cell that's tied to the ground stays there, whatever the error is around it.
      @potential[start + column] += error / (16.0 + 4.0 * @leak[start + column])
    }
  }
}
