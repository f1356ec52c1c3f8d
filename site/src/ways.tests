// Whether the way from the middle of a small slab to a cell is one hop, when another has a wall.
fn is_one_hop(to: (Int, Int), wall: (Int, Int)) -> Bool {
  (grid, middle) = (Grid { columns: 5, rows: 5 }, 12)
  var toughness = List.filled(grid.size(), u8(0))
  toughness[middle + wall.1 * 5 + wall.0] = 255
  length = lengths_from(grid, toughness, middle)[middle + to.1 * 5 + to.0]
  length <= F64(to.0).hypot(F64(to.1))
}

test "a wall only stops a hop that lands in it or brushes past it, whichever way that goes" {
  (x, y) = (each(1, -1), each(1, -1))
  (to, in_the_way): ((Int, Int), List<(Int, Int)>) = each(
    ((x, 0), []),
    ((0, y), []),
    ((x, y), [(x, 0), (0, y)]),
    ((2 * x, y), [(x, 0), (x, y)]),
    ((x, 2 * y), [(0, y), (x, y)]),
  )

  for down in -2..=2 {
    for across in -2..=2 {
      wall = (across, down)
      if wall == (0, 0) { continue }
      expect is_one_hop(to, wall) == not (wall == to or in_the_way.has(wall))
    }
  }
}
