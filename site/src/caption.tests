import shading { vec2 }
import ./grid { Grid }
import ./rig { brush_of, finger, finish_strike, sweep }
import ./tool { Implement }
import ./tree { Breach }

fn strike(edit world: World) {
  world.tap(finger, vec2(20, 30))
  expect of(world).starts_with("The channels race")
  finish_strike(edit world)
}

test "the caption follows a visitor from painting to striking and back" {
  brush = brush_of(:charge, 8)
  var world = World(Grid { columns: 40, rows: 30 }, 1)
  strike(edit world)
  expect of(world).starts_with("Drag across")
  sweep(edit world, brush, vec2(10, 10), vec2(30, 10))
  expect of(world).starts_with("Tap an edge")

  strike(edit world)
  scar = copy world.slab.scars[1]
  expect of(world)
    .starts_with("{scar.channels.size} channels drained {scar.drained.with_commas()} nC.")

  sweep(edit world, brush_of(:toughness, 6), vec2(0, 29), vec2(40, 29))
  strike(edit world)
  expect of(world).starts_with("The field there was too weak.")
  sweep(edit world, brush, vec2(10, 10), vec2(30, 10))
  expect of(world).starts_with("Tap an edge")
}

// Crosses the slab from top to bottom.
fn stripe(edit world: World, implement: Implement, x: F32) {
  sweep(edit world, implement, vec2(x, -5), vec2(x, 35))
}

test "the caption invites a tap while there's fresh charge, however much else has been wiped" {
  (brush, eraser) = (brush_of(:charge, 4), Implement.eraser(5.1))
  var world = World(Grid { columns: 90, rows: 30 }, 1)
  stripe(edit world, brush, 20)
  stripe(edit world, eraser, 20)
  expect of(world).starts_with("Drag across")

  // The strike drains the first of these, and a wall keeps it from the rest.
  for x in [F32(20), 55, 55, 70, 70] { stripe(edit world, brush, x) }
  stripe(edit world, brush_of(:toughness, 4), 40)
  strike(edit world)
  summary = of(world)
  expect world.slab.ledger().left > world.slab.painted * 3 / 4
  stripe(edit world, eraser, 55)
  expect of(world) == summary and not summary.starts_with("Tap an edge")

  x = each(F32(20), 55, 85)
  stripe(edit world, brush, x)
  expect of(world).starts_with("Tap an edge")
  stripe(edit world, eraser, 70)
  expect of(world).starts_with("Tap an edge")
  stripe(edit world, eraser, x)
  expect of(world) == summary
}

fn reading(through: Int, pickup: Int, twigs: List<Int>) -> Text {
  sum_of(Branch { through, pickup, twigs, breach: none, crown: [], stem: [] })
}

expect reading(450, 450, []) == "This tip carried only the 450 nC that it picked up."

expect reading(1450, 450, [1000])
  == "1,450 nC passed here: 450 picked up, plus 1,000 from its twig."

expect reading(9, 2, [3, 4]) == "9 nC passed here: 2 picked up, plus 3 + 4 from its twigs."

fn tip_reading(breach: Breach?) -> Text {
  of_branch(Branch { through: 9, pickup: 9, twigs: [], breach, crown: [], stem: [] })
}

expect tip_reading(Breach { field: 1412, strength: 120 })
  == "{reading(9, 9, [])} Opened by a field of 1,412 against a strength of 120."

expect tip_reading(none) == "{reading(9, 9, [])} This is a nail, so no field was needed."
