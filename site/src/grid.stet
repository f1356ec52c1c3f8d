// The slab is a rectangle of square cells, which are numbered in rows from the top left.

pub type Length = Int where 1 <= it <= 1024

pub data Grid { columns: Length, rows: Length }

// The ways from a cell to the eight that touch it.
pub table Step | across: Int | down: Int {
  east         | 1           | 0
  south_east   | 1           | 1
  south        | 0           | 1
  south_west   | -1          | 1
  west         | -1          | 0
  north_west   | -1          | -1
  north        | 0           | -1
  north_east   | 1           | -1
}

pub fn Step.is_diagonal(self) -> Bool { @across != 0 and @down != 0 }

pub fn Grid.size(self) -> Size { @columns * @rows }

pub fn Grid.column_of(self, cell: Size) -> Int { cell % @columns }

pub fn Grid.row_of(self, cell: Size) -> Int { cell / @columns }

pub fn Grid.cell_at(self, column: Int, row: Int) -> Size? {
  claim (result is none) == not (0 <= column < @columns and 0 <= row < @rows)
  claim if result is some(cell) {
    cell < @size() and @column_of(cell) == column and @row_of(cell) == row
  }

  if not (0 <= column < @columns and 0 <= row < @rows) { return none }
  row * @columns + column
}

// This is none past the slab's edge.
pub fn Grid.neighbor(self, cell: Size, step: Step) -> Size? {
  claim if result is some(next) {
    next != cell and next < @size() and @are_touching(next, cell)
  }

  claim if result is some(next) {
    @column_of(next) - @column_of(cell) == step.across
      and @row_of(next) - @row_of(cell) == step.down
  }

  @cell_at(@column_of(cell) + step.across, @row_of(cell) + step.down)
}

// Whether two cells are the same, or share a side or a corner.
pub spec fn Grid.are_touching(self, a: Size, b: Size) -> Bool {
  (@column_of(a) - @column_of(b)).abs() <= 1 and (@row_of(a) - @row_of(b)).abs() <= 1
}
