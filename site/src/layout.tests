const test_grid = Grid { columns: 200, rows: 100 }

fn grounded(x: F32, y: F32) -> (Int, Int) {
  cell = cell_to_ground(test_grid, vec2(x, y))
  (test_grid.column_of(cell), test_grid.row_of(cell))
}

test "a tap near an edge or beyond it grounds that edge, and any other grounds the face" {
  expect grounded(50.5, 97) == (50, 99) and grounded(50.5, -30) == (50, 0)
  expect grounded(3, 40.5) == (0, 40) and grounded(900, 40.5) == (199, 40)
  expect grounded(-9, 500) == (0, 99) and grounded(50.5, 90.5) == (50, 90)
}

test "the camera shows the whole slab, unstretched, in a window of any shape" {
  aspect: F32 = each(0.3, 1, 2, 5)
  camera = camera_for(test_grid, aspect)
  far_corner = camera.top_left + camera.size
  expect camera.top_left.x < -9 and camera.top_left.y < -9
  expect far_corner.x > 209 and far_corner.y > 109
  expect (camera.size.x / camera.size.y - aspect).abs() < 0.001
}

test "the slab is neither too small to play with nor too large to solve" (width: u16, height: u16) {
  expect 5500 < grid_for(F64(width), F64(height)).size() <= 92_000
}
