import random
import shading { vec2 }
import ./grid { Grid }
import ./rig { any_place, brush_of, finger, rig_grid, run }
import ./world { World }

const test_grid = Grid { columns: 100, rows: 40 }

test "a stroke paints under the brush and nowhere else" {
  var slab = Slab(test_grid)
  _ = Brush { paint: :charge, radius: 8 }.drag(edit slab, vec2(10, 20), vec2(70, 20))
  expect 130 < slab.charge[20 * 100 + 40] < 170
  expect slab.charge[29 * 100 + 40] == 0 and slab.charge[20 * 100 + 79] == 0
  expect slab.toughness.all(toughness => toughness == 0)
}

test "a stroke leaves the same paint whether it's quick or slow" {
  brush = Brush { paint: :charge, radius: 8 }
  var quick = Slab(test_grid), slow = Slab(test_grid), last_dab = vec2(10, 20)
  _ = brush.drag(edit quick, last_dab, vec2(70, 20))
  for x in 11..=70 {
    last_dab = brush.drag(edit slow, last_dab, vec2(F32(x), 20)).0
  }

  expect quick.charge == slow.charge
}

test "one pass of the tough brush makes a full wall, even where it hangs over the edge" {
  var slab = Slab(test_grid)
  _ = Brush { paint: :toughness, radius: 6 }.drag(edit slab, vec2(2, -20), vec2(2, 60))
  expect slab.toughness.chunks(100).all(row => row[2] == 255 and row[99] == 0)
  expect slab.painted == 0
}

fn fingerprint(amounts: [u8]) -> Int {
  var total = 0
  for amount in amounts { total = (total * 257 + amount) % 1_000_000_007 }
  total
}

// These numbers are from before there was an eraser.
test "Charge and Toughen paint as they always have, whether they wobble, race or rest" {
  var world = World(rig_grid, 1), rng = random.new(7)
  for number in 0..12 {
    paint: Paint = if number % 3 == 2 { :toughness } else { :charge }
    start = any_place(rig_grid, edit rng)
    world.press(finger, start, brush_of(paint, 2.5 + F32(number)))
    for nudge in [vec2(0, 2), vec2(-3, 1), vec2(4, 2)] { world.drag(finger, start + nudge) }
    world.drag(finger, any_place(rig_grid, edit rng))
    run(edit world, number * 4)
    world.release(finger)
  }

  slab = world.slab
  expect (slab.painted, fingerprint(slab.charge), fingerprint(slab.toughness))
    == (542859, 312054784, 537585415)
}
