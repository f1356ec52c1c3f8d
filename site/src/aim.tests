import ./brush { Brush }
import ./designs { Design }
import ./grid { Grid }
import ./session { Session }

test "it aims at the edge that's nearest the charge, or at the bottom if there's none" {
  var slab = Slab(Grid { columns: 160, rows: 80 })
  expect best_edge(slab) == vec2(80, 80)
  Brush { paint: :charge, radius: 9 }.dab(edit slab, vec2(148, 30))
  expect best_edge(slab) == vec2(160, 30)
}

// The share of a design's charge that some presses of Strike drain, in percent.
fn percent_drained(design: Design, grid: Grid, presses: Int) -> Int {
  var session = Session(grid, 1, :design(design))
  session.skip_painting()
  for _ in 0..presses {
    session.apply(:strike, none, 1)
    while session.world.is_striking() { session.step() }
  }

  100 * session.world.slab.ledger().drained / session.world.slab.painted
}

test "Strike doesn't drive its nail into one of the maze's walls" {
  set_time_limit(2m)
  expect percent_drained(:maze, layout.grid_for(560.0, 240.0), 1) > 66
}

test "on a phone, three presses of Strike find all three of the orchard's clouds" {
  set_time_limit(2m)
  expect percent_drained(:orchard, layout.grid_for(390.0, 520.0), 3) > 80
}

test "a thin upright stroke is found, even where a slab's width is a multiple of eleven" {
  var slab = Slab(Grid { columns: 176, rows: 98 })
  _ = Brush { paint: :charge, radius: 3.9 }.drag(edit slab, vec2(171, 30), vec2(171, 68))
  expect best_edge(slab) == vec2(176, 49)
}
