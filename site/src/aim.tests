import ./brush { Brush }
import ./grid { Grid }

test "it aims at the edge that's nearest the charge, or at the bottom if there's none" {
  var slab = Slab(Grid { columns: 160, rows: 80 })
  expect best_edge(slab) == vec2(80, 80)
  Brush { paint: :charge, radius: 9 }.dab(edit slab, vec2(148, 30))
  expect best_edge(slab) == vec2(160, 30)
}
