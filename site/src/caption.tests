import shading { vec2 }
import ./brush { Brush }
import ./grid { Grid }
import ./tree { Breach }

fn paint(edit world: World) {
  world.press(1, vec2(10, 10), Brush { paint: :charge, radius: 8 })
  world.drag(1, vec2(30, 10))
  world.release(1)
}

fn strike(edit world: World) {
  world.tap(vec2(20, 30))
  expect of(world).starts_with("The channels race")
  while world.is_striking() { world.step() }
}

test "the caption follows a visitor from painting to striking and back" {
  var world = World(Grid { columns: 40, rows: 30 }, 1)
  strike(edit world)
  expect of(world).starts_with("Drag across")
  paint(edit world)
  expect of(world).starts_with("Tap an edge")

  strike(edit world)
  scar = copy world.slab.scars[1]
  expect of(world)
    .starts_with("{scar.channels.size} channels drained {scar.drained.with_commas()} nC.")

  world.press(1, vec2(0, 29), Brush { paint: :toughness, radius: 6 })
  world.drag(1, vec2(40, 29))
  world.release(1)
  strike(edit world)
  expect of(world).starts_with("The field there was too weak.")
  paint(edit world)
  expect of(world).starts_with("Tap an edge")
}

fn sweep(edit world: World, brush: Brush, x: F32) {
  world.press(1, vec2(x, -5), brush)
  world.drag(1, vec2(x, 35))
  world.release(1)
}

test "the caption invites a tap while there's fresh charge, however much else has been wiped" {
  (brush, eraser) = (Brush { paint: :charge, radius: 4 }, Brush { paint: none, radius: 6 })
  var world = World(Grid { columns: 90, rows: 30 }, 1)
  sweep(edit world, brush, 20)
  sweep(edit world, eraser, 20)
  expect of(world).starts_with("Drag across")

  // The strike drains the first of these, and a wall keeps it from the rest.
  for x in [F32(20), 55, 55, 70, 70] { sweep(edit world, brush, x) }
  sweep(edit world, Brush { paint: :toughness, radius: 4 }, 40)
  strike(edit world)
  summary = of(world)
  expect world.slab.ledger().left > world.slab.painted * 3 / 4
  sweep(edit world, eraser, 55)
  expect of(world) == summary and not summary.starts_with("Tap an edge")

  x = each(F32(20), 55, 85)
  sweep(edit world, brush, x)
  expect of(world).starts_with("Tap an edge")
  sweep(edit world, eraser, 70)
  expect of(world).starts_with("Tap an edge")
  sweep(edit world, eraser, x)
  expect of(world) == summary
}

fn reading(through: Int, pickup: Int, twigs: List<Int>) -> Text {
  sum_of(Branch { through, pickup, twigs, breach: none, crown: [], stem: [] })
}

expect reading(450, 450, []) == "This tip carried only the 450 nC that it picked up."

expect reading(1450, 450, [1000])
  == "1,450 nC passed here: 450 picked up, plus 1,000 from its twig."

expect reading(9, 2, [3, 4]) == "9 nC passed here: 2 picked up, plus 3 + 4 from its twigs."

fn tip_reading(breach: Breach?) -> Text {
  of_branch(Branch { through: 9, pickup: 9, twigs: [], breach, crown: [], stem: [] })
}

expect tip_reading(Breach { field: 1412, strength: 120 })
  == "{reading(9, 9, [])} Opened by a field of 1,412 against a strength of 120."

expect tip_reading(none) == "{reading(9, 9, [])} This is a nail, so no field was needed."
