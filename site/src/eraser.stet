// The eraser has a hard edge, and wipes all that its ring passes over. It doesn't dab as a brush
// does, since that would leave paint between the dabs and after the last.
import shading { Vec2, saturate }
import ./grid { Grid }
import ./layout
import ./slab { Slab, has_same_paint, is_wiped }

// What a ring passes over as it moves in a straight line.
pub data Swath { from: Vec2, to: Vec2, radius: F32 }

// The columns and rows that are worth looking at. `right` and `bottom` are just past them.
data Bounds { left: Int, top: Int, right: Int, bottom: Int }

fn Swath.bounds(self, grid: Grid) -> Bounds {
  (low, high) = (@from.min(@to) - @radius, @from.max(@to) + @radius + 1)
  Bounds {
    left: low.x.to_int_clamped(0, grid.columns),
    top: low.y.to_int_clamped(0, grid.rows),
    right: high.x.to_int_clamped(0, grid.columns),
    bottom: high.y.to_int_clamped(0, grid.rows),
  }
}

fn Swath.reaches(self, at: Vec2) -> Bool {
  way = @to - @from
  progress = if way.length_squared() > 0 { (at - @from).dot(way) / way.length_squared() } else { 0 }
  (at - @from - way * saturate(progress)).length() <= @radius
}

// Whether the ring passes over a cell's center.
pub spec fn Swath.covers(self, grid: Grid, cell: Size) -> Bool {
  bounds = @bounds(grid)
  bounds.left <= grid.column_of(cell) < bounds.right
    and bounds.top <= grid.row_of(cell) < bounds.bottom
    and @reaches(layout.center_of(grid, cell))
}

// Whether no paint is left along a path, and nothing else has changed.
pub spec fn is_wiped_along(after: Slab, before: Slab, path: [Swath]) -> Bool {
  is_wiped(after, before) and every cell in 0..before.grid.size() {
    if path.any(swath => swath.covers(before.grid, cell)) {
      after.is_clear(cell)
    } else {
      has_same_paint(after, before, cell)
    }
  }
}

spec fn Swath.is_wiped_up_to(self, row: Int, column: Int, after: Slab, before: Slab) -> Bool {
  grid = before.grid
  is_wiped(after, before) and every cell in 0..grid.size() {
    is_passed =
      grid.row_of(cell) < row or (grid.row_of(cell) == row and grid.column_of(cell) < column)
    if is_passed and @covers(grid, cell) {
      after.is_clear(cell)
    } else {
      has_same_paint(after, before, cell)
    }
  }
}

// Returns whether there was anything to wipe.
fn Swath.wipe(self, edit slab: Slab) -> Bool {
  claim is_wiped_along(slab, old slab, [self])
  claim result == (slab != old slab)

  bounds = @bounds(slab.grid)
  var has_wiped = false
  for row in bounds.top..bounds.bottom {
    for column in bounds.left..bounds.right {
      invariant @is_wiped_up_to(row, column, slab, old slab)

      cell = slab.grid.cell_at(column, row) else panic("the bounds are within the slab")
      if @reaches(layout.center_of(slab.grid, cell)) and slab.wipe(cell) { has_wiped = true }
    }
  }

  has_wiped
}

// An eraser that's down. `unwiped` is the way that it has come since it last wiped.
pub type Eraser { pub readonly radius: F32, pub readonly unwiped: List<Swath> = [] }

pub fn Eraser.new(radius: F32) -> Eraser { Eraser { radius } }

pub fn Eraser.pass_over(edit self, from: Vec2, to: Vec2) {
  @unwiped.push(Swath { from, to, radius: @radius })
}

// Wipes all that it has passed over, and returns whether there was anything there.
pub fn Eraser.wipe(edit self, edit slab: Slab) -> Bool {
  claim is_wiped_along(slab, old slab, old @unwiped) and @unwiped.is_empty()
  claim result == (slab != old slab)

  var has_wiped = false
  for swath in @unwiped {
    if swath.wipe(edit slab) { has_wiped = true }
  }

  @unwiped.clear()
  has_wiped
}
