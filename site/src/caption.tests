import shading { vec2 }
import ./brush { Brush }
import ./grid { Grid }
import ./tree { Breach }

fn paint(edit world: World) {
  world.press(1, vec2(10, 10), Brush { paint: :charge, radius: 8 })
  world.drag(1, vec2(30, 10))
  world.release(1)
}

fn strike(edit world: World) {
  world.tap(vec2(20, 30))
  expect of(world).starts_with("The channels race")
  while world.is_striking() { world.step() }
}

test "the caption follows a visitor from painting to striking and back" {
  var world = World(Grid { columns: 40, rows: 30 }, 1)
  strike(edit world)
  expect of(world).starts_with("Drag across")
  paint(edit world)
  expect of(world).starts_with("Tap an edge")

  strike(edit world)
  scar = copy world.slab.scars[1]
  expect of(world)
    .starts_with("{scar.channels.size} channels drained {scar.drained.with_commas()} nC.")

  world.press(1, vec2(0, 29), Brush { paint: :toughness, radius: 6 })
  world.drag(1, vec2(40, 29))
  world.release(1)
  strike(edit world)
  expect of(world).starts_with("The field there was too weak.")
  paint(edit world)
  expect of(world).starts_with("Tap an edge")
}

fn reading(through: Int, pickup: Int, twigs: List<Int>) -> Text {
  sum_of(Branch { through, pickup, twigs, breach: none, crown: [], stem: [] })
}

expect reading(450, 450, []) == "This tip carried only the 450 nC that it picked up."

expect reading(1450, 450, [1000])
  == "1,450 nC passed here: 450 picked up, plus 1,000 from its twig."

expect reading(9, 2, [3, 4]) == "9 nC passed here: 2 picked up, plus 3 + 4 from its twigs."

fn tip_reading(breach: Breach?) -> Text {
  of_branch(Branch { through: 9, pickup: 9, twigs: [], breach, crown: [], stem: [] })
}

expect tip_reading(Breach { field: 1412, strength: 120 })
  == "{reading(9, 9, [])} Opened by a field of 1,412 against a strength of 120."

expect tip_reading(none) == "{reading(9, 9, [])} This is a nail, so no field was needed."
