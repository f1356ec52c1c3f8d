const test_grid = Grid { columns: 20, rows: 20 }

// A trunk goes up from (10, 19), and forks at (10, 15) into a busy twig and a quiet one.
fn forked_tree() -> Tree {
  var tree = Tree()
  tree.add(19 * 20 + 10, none, 0)
  for k in 1..=4 { tree.add((19 - k) * 20 + 10, k - 1, 100) }
  tree.add(14 * 20 + 9, 4, 200)
  tree.add(14 * 20 + 11, 4, 9000)
  tree
}

fn figure_after(steps: Int, is_live: Bool) -> Figure {
  var figure = Figure()
  for _ in 0..steps { figure.follow(forked_tree(), test_grid, is_live, 0.1) }
  figure
}

test "a channel that carried more charge is thicker" {
  radii = figure_after(1, true).segments.map(segment => segment.radius)
  expect radii[1] > radii[4] > radii[6] > radii[5] > 0
}

test "each segment joins its parent's, and stays close to its own cell" {
  (tree, figure) = (forked_tree(), figure_after(30, true))
  for id, channel in tree.channels {
    segment = figure.segments[id]
    expect (segment.to - layout.center_of(test_grid, channel.cell)).length() < 1
    expect segment.from == figure.segments[channel.parent else id].to
  }
}

test "current dies away when no more charge comes, but only an ended strike goes cold" {
  expect figure_after(1, true).segments[0].current > 500
  expect figure_after(99, true).segments[0].current < 1
  expect figure_after(99, false).is_cold() and not figure_after(99, true).is_cold()
}

test "a new twig lights its way back to the nail, and no other branch" {
  var figure = figure_after(10, true), tree = forked_tree()
  tree.add(13 * 20 + 8, 5, 0)
  figure.follow(tree, test_grid, true, 0.1)
  is_lit = figure.segments.map(segment => segment.extended == figure.age)
  expect is_lit == [true, true, true, true, true, true, false, false]
  expect figure.roots == [Root { id: 0, cell: 19 * 20 + 10 }]
}

test "more charge never makes a thinner channel, up to all that the largest slab can hold" {
  var through = 0
  while through < 1024 * 1024 * 255 {
    more = through + 1 + through / 1000
    expect radius_for(more) > radius_for(through) > 0
    through = more
  }
}
