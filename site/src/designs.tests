import ./ghost { act_out }
import ./grid { Grid }
import ./layout

test "every design drains most of its charge, on a wide slab or a tall one" {
  set_time_limit(2m)
  grid = each(Grid { columns: 108, rows: 60 }, Grid { columns: 60, rows: 100 })
  design = each(Design.all)
  world = act_out(grid, design.acts(layout.size_of(grid)))
  expect world.slab.ledger().drained > world.slab.painted * 2 / 3 > 0
  expect world.slab.scars.size == (if design == :orchard { 3 } else { 1 })
  expect world.slab.scars.all(scar => scar.drained > world.slab.painted / 6)
}
