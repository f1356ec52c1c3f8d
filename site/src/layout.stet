// Where the slab is in the picture. Places are measured in cells from its top left corner.
import shading { Camera2d, Vec2, vec2 }
import ./grid { Grid }

// The solver has to cover every cell in each frame, so a small screen gets a coarser slab.
const most_cells = 92_000.0
const least_pixels_per_cell = 2.4

// The room that's left around the slab, and the band inside it that counts as its edge. Both are
// shares of its shorter side.
const margin: F32 = 0.1
const edge_band: F32 = 0.04

// A slab of about the same shape as a canvas of this size, in CSS pixels.
pub fn grid_for(width: F64, height: F64) -> Grid {
  cells = (0.75 * width * height / least_pixels_per_cell.powi(2)).clamp(6000.0, most_cells)
  aspect = (width / max(height, 1.0)).clamp(0.6, 1.8)
  Grid {
    columns: (cells * aspect).sqrt().to_int_clamped(1, 1024),
    rows: (cells / aspect).sqrt().to_int_clamped(1, 1024),
  }
}

pub fn size_of(grid: Grid) -> Vec2 { vec2(F32(grid.columns), F32(grid.rows)) }

pub fn shorter_side(grid: Grid) -> F32 { F32(min(grid.columns, grid.rows)) }

pub fn center_of(grid: Grid, cell: Size) -> Vec2 {
  vec2(F32(grid.column_of(cell)) + 0.5, F32(grid.row_of(cell)) + 0.5)
}

pub fn is_inside(grid: Grid, at: Vec2) -> Bool {
  0 <= at.x < F32(grid.columns) and 0 <= at.y < F32(grid.rows)
}

// A camera that shows the whole slab in the middle of a picture. `aspect` is the picture's width
// over its height.
pub fn camera_for(grid: Grid, aspect: F32) -> Camera2d {
  needed = size_of(grid) + vec2(2, 2) * (margin * shorter_side(grid))
  size = vec2(aspect, 1) * max(needed.y, needed.x / aspect)
  Camera2d { top_left: (size_of(grid) - size) / 2, size }
}

// The cell that a tap grounds. A tap that's outside the slab, or nearly so, means its edge.
pub fn cell_to_ground(grid: Grid, tap: Vec2) -> Size {
  snap = (edge_band * shorter_side(grid)).to_int_clamped(0, 1024)
  (last_column, last_row) = (grid.columns - 1, grid.rows - 1)
  (column, row) = (tap.x.to_int_clamped(0, last_column), tap.y.to_int_clamped(0, last_row))
  nearest = min(min(column, last_column - column), min(row, last_row - row))
  (x, y) = match nearest {
    _ if nearest > snap => (column, row)
    _ if nearest == last_row - row => (column, last_row)
    _ if nearest == row => (column, 0)
    _ if nearest == column => (0, row)
    else => (last_column, row)
  }

  y * grid.columns + x
}
