// Measures the shortest ways through a slab that go round its walls. One press of Strike may
// search the whole slab dozens of times, so the page runs this module as Wasm.
import ./grid { Grid }

// A way is made of hops: to the eight cells that touch a cell, and a knight's eight moves.
data Hop { across: Int, down: Int, length: F64 }

const hops = all_hops()

// Hops zigzag where a line would run straight, which makes a way up to this many times as long.
const zigzag = 1.028

fn all_hops() -> List<Hop> {
  var found = List<Hop>()
  for down in -2..=2 {
    for across in -2..=2 {
      square = across * across + down * down
      if square is 1 | 2 | 5 { found.push(Hop { across, down, length: F64(square).sqrt() }) }
    }
  }

  found
}

// Whether a hop from this cell lands in the clear, and passes only clear cells on its way.
//
// A hop's midpoint lies between two cells, which are the ones that it passes. To find them, it's
// rounded to a whole cell toward the start along one axis, and toward the end along the other. So
// (2, 1) passes (1, 0) and (1, 1). A diagonal hop passes the cells on both sides, which keeps it
// from slipping through a slanted wall. A straight one has only its own two ends.
fn Hop.is_clear(self, toughness: [u8], columns: Int, cell: Size) -> Bool {
  (near_across, near_down) = (@across / 2, @down / 2)
  (far_across, far_down) = (@across - near_across, @down - near_down)
  toughness[cell + @down * columns + @across] == 0
    and toughness[cell + near_down * columns + far_across] == 0
    and toughness[cell + far_down * columns + near_across] == 0
}

// How far each cell is from `start`, which is infinite where there's no way. The zigzag is taken
// off, so a length may be 3% short, but one through open slab is never too long.
export fn lengths_from(grid: Grid, toughness: [u8], start: Size) -> List<F64> {
  require toughness.size == grid.size()

  (columns, rows) = (grid.columns, grid.rows)
  var lengths = List.filled(grid.size(), F64.infinity())
  var is_settled = List.filled(grid.size(), false)
  lengths[start] = 0.0

  // This is Dijkstra's search, in rings that are one cell wide. No hop is shorter than that, so
  // the order within a ring doesn't matter.
  var rings: List<List<Size>> = [[start]], radius = 0
  while radius < rings.size {
    for cell in replace(edit rings[radius], []) {
      if replace(edit is_settled[cell], true) { continue }
      (column, row) = (grid.column_of(cell), grid.row_of(cell))
      for hop in hops {
        if not (0 <= column + hop.across < columns and 0 <= row + hop.down < rows) { continue }
        (next, length) = (cell + hop.down * columns + hop.across, lengths[cell] + hop.length)
        if length >= lengths[next] or not hop.is_clear(toughness, columns, cell) { continue }
        lengths[next] = length
        ring = length.to_int_clamped()
        while rings.size <= ring { rings.push([]) }
        rings[ring].push(next)
      }
    }

    radius += 1
  }

  lengths.map(length => length / zigzag)
}
