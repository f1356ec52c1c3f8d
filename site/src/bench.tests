import shading { vec2 }
import ./brush { Brush }
import ./grid { Grid }
import ./session { Input, Opening }

const test_brush = Brush { paint: :charge, radius: 5 }

fn opened(opening: Opening) -> Session { Session(Grid { columns: 72, rows: 40 }, 1, opening) }

fn run(edit bench: Bench, steps: Int) {
  for _ in 0..steps { bench.current.step() }
}

// Leaves the brush down, and returns how much has been painted.
fn pour(edit bench: Bench, steps: Int) -> Int {
  bench.current.apply(:press(1, vec2(0.5, 0.5)), test_brush, 1.8)
  run(edit bench, steps)
  bench.current.world.slab.painted
}

test "a slab becomes the visitor's when they paint or strike it, but not when they only look" {
  var bench = Bench(opened(:tour(:tree)))
  (press, move) = (Input.press(1, vec2(0.5, 0.5)), Input.move(1, vec2(0.7, 0.5)))
  (inputs, brush, is_kept): (List<Input>, Brush?, Bool) = each(
    ([press, move], some(test_brush), true),
    ([press, :release(1)], test_brush, true),
    ([:strike], none, true),
    ([press], test_brush, false),
    ([press], none, false),
    ([move], test_brush, false),
    ([:stop_tour], test_brush, false),
  )

  for input in inputs { bench.current.apply(input, brush, 1.8) }
  bench.show(opened(:blank))
  expect (bench.kept is not none) == is_kept
}

test "no brush is still pouring on a slab that's brought back" {
  var bench = Bench(opened(each(Opening.blank, :design(:tree))))
  _ = pour(edit bench, 8)
  bench.current.apply(:move(1, vec2(0.7, 0.5)), test_brush, 1.8)
  painted = bench.current.world.slab.painted
  bench.show(opened(:blank))
  bench.undo()
  run(edit bench, 100)
  expect bench.current.world.slab.painted == painted > 0 and not bench.current.world.is_striking()
  expect bench.current.overlay(test_brush, false).outlines.is_empty()
}

test "Undo doesn't lose the slab that it replaces either" {
  var bench = Bench(opened(:blank))
  first = pour(edit bench, 30)
  bench.show(opened(:blank))
  second = pour(edit bench, 40)
  bench.undo()
  expect bench.current.world.slab.painted == first < second
  bench.undo()
  expect bench.current.world.slab.painted == second
}

fn send(edit bench: Bench, inputs: [Input]) {
  for input in inputs { bench.current.apply(input, test_brush, 1.8) }
}

const test_eraser = Brush { paint: none, radius: 5 }

test "the eraser takes over the tour, whose slab is the visitor's once it has wiped or struck it" {
  var bench = Bench(opened(:tour(:star)))
  run(edit bench, 8)
  (middle, corner) = (vec2(0.5, 0.5), vec2(0.12, 0.12))
  (from, to, steps, is_kept) = each(
    (corner, middle, 0, true),
    (middle, middle, 30, true),
    (corner, corner, 0, true),
    (corner, vec2(0.12, 0.9), 30, false),
    (corner, corner, 30, false),
  )

  bench.current.apply(:press(1, from), test_eraser, 1.8)
  bench.current.apply(:move(1, to), test_eraser, 1.8)
  run(edit bench, steps)
  bench.current.apply(:release(1), test_eraser, 1.8)
  expect bench.current.touring is none
  bench.show(opened(:blank))
  expect (bench.kept is not none) == is_kept
}

test "an eraser that's dragged over a clear slab doesn't push the visitor's last one out" {
  var bench = Bench(opened(:blank))
  painted = pour(edit bench, 60)
  bench.show(opened(:blank))
  for input in [Input.press(1, vec2(0.2, 0.5)), :move(1, vec2(0.8, 0.5)), :release(1)] {
    bench.current.apply(input, test_eraser, 1.8)
  }

  bench.show(opened(:blank))
  bench.undo()
  expect bench.current.world.slab.painted == painted > 0
}

fn replay_halfway(edit bench: Bench) {
  while not bench.current.can_replay() { bench.current.step() }
  send(edit bench, [:replay, :cue(:seek(bench.current.world.history.size() / 2))])
}

test "a slab that's replaced during a replay comes back whole, and can be replayed again" {
  var bench = Bench(opened(:blank))
  _ = pour(edit bench, 60)
  send(edit bench, [:cancel(1), :strike])
  replay_halfway(edit bench)
  whole = copy bench.current.world.slab
  expect bench.current.scene().slab != whole

  bench.show(opened(:blank))
  bench.undo()
  expect bench.current.scene().slab == whole
  replay_halfway(edit bench)
  expect bench.current.scene().slab.scars.is_empty()
}

test "replaying a slab, and touching it meanwhile, doesn't make it the visitor's" {
  var bench = Bench(opened(:blank))
  painted = pour(edit bench, 60)
  bench.show(opened(:tour(:star)))
  replay_halfway(edit bench)
  send(edit bench, [:press(1, vec2(0.5, 0.5)), :release(1), :strike, :end_replay])
  bench.show(opened(:blank))
  bench.undo()
  expect bench.current.world.slab.painted == painted
}
