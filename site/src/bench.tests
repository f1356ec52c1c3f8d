import shading { vec2 }
import ./desk { run, run_until_replayable, send, small_brush }
import ./grid { Grid }
import ./session { Input, Opening }
import ./tool { Implement }

fn opened(opening: Opening) -> Session { Session(Grid { columns: 72, rows: 40 }, 1, opening) }

// Leaves the brush down, and returns how much has been painted.
fn pour(edit bench: Bench, steps: Int) -> Int {
  send(edit bench.current, [:press(1, vec2(0.5, 0.5))])
  run(edit bench.current, steps)
  bench.current.world.slab.painted
}

test "a slab becomes the visitor's when they paint or strike it, but not when they only look" {
  var bench = Bench(opened(:tour(:tree)))
  (press, move) = (Input.press(1, vec2(0.5, 0.5)), Input.move(1, vec2(0.7, 0.5)))
  (inputs, held, is_kept): (List<Input>, Implement?, Bool) = each(
    ([press, move], some(small_brush), true),
    ([press, :release(1)], small_brush, true),
    ([:strike], none, true),
    ([press], small_brush, false),
    ([press], none, false),
    ([move], small_brush, false),
    ([:stop_tour], small_brush, false),
  )

  send(edit bench.current, inputs, holding: held)
  bench.show(opened(:blank))
  expect (bench.kept is not none) == is_kept
}

test "no brush is still pouring on a slab that's brought back" {
  var bench = Bench(opened(each(Opening.blank, :design(:tree))))
  _ = pour(edit bench, 8)
  send(edit bench.current, [:move(1, vec2(0.7, 0.5))])
  painted = bench.current.world.slab.painted
  bench.show(opened(:blank))
  bench.undo()
  run(edit bench.current, 100)
  expect bench.current.world.slab.painted == painted > 0 and not bench.current.world.is_striking()
  expect bench.current.overlay(small_brush, false).outlines.is_empty()
}

test "Undo doesn't lose the slab that it replaces either" {
  var bench = Bench(opened(:blank))
  first = pour(edit bench, 30)
  bench.show(opened(:blank))
  second = pour(edit bench, 40)
  bench.undo()
  expect bench.current.world.slab.painted == first < second
  bench.undo()
  expect bench.current.world.slab.painted == second
}

const test_eraser = Implement.eraser(4.25)

test "the eraser takes over the tour, whose slab is the visitor's once it has wiped or struck it" {
  var bench = Bench(opened(:tour(:star)))
  run(edit bench.current, 8)
  (middle, corner) = (vec2(0.5, 0.5), vec2(0.12, 0.12))
  (from, to, steps, is_kept) = each(
    (corner, middle, 0, true),
    (middle, middle, 30, true),
    (corner, corner, 0, true),
    (corner, vec2(0.12, 0.9), 30, false),
    (corner, corner, 30, false),
  )

  send(edit bench.current, [:press(1, from), :move(1, to)], holding: test_eraser)
  run(edit bench.current, steps)
  send(edit bench.current, [:release(1)], holding: test_eraser)
  expect bench.current.touring is none
  bench.show(opened(:blank))
  expect (bench.kept is not none) == is_kept
}

test "an eraser that's dragged over a clear slab doesn't push the visitor's last one out" {
  var bench = Bench(opened(:blank))
  painted = pour(edit bench, 60)
  bench.show(opened(:blank))
  drag: List<Input> = [:press(1, vec2(0.2, 0.5)), :move(1, vec2(0.8, 0.5)), :release(1)]
  send(edit bench.current, drag, holding: test_eraser)
  bench.show(opened(:blank))
  bench.undo()
  expect bench.current.world.slab.painted == painted > 0
}

fn replay_halfway(edit bench: Bench) {
  run_until_replayable(edit bench.current)
  send(edit bench.current, [:replay, :cue(:seek(bench.current.world.history.size() / 2))])
}

test "a slab that's replaced during a replay comes back whole, and can be replayed again" {
  var bench = Bench(opened(:blank))
  _ = pour(edit bench, 60)
  send(edit bench.current, [:cancel(1), :strike])
  replay_halfway(edit bench)
  whole = copy bench.current.world.slab
  expect bench.current.scene().slab != whole

  bench.show(opened(:blank))
  bench.undo()
  expect bench.current.scene().slab == whole
  replay_halfway(edit bench)
  expect bench.current.scene().slab.scars.is_empty()
}

test "replaying a slab, and touching it meanwhile, doesn't make it the visitor's" {
  var bench = Bench(opened(:blank))
  painted = pour(edit bench, 60)
  bench.show(opened(:tour(:star)))
  replay_halfway(edit bench)
  send(edit bench.current, [:press(1, vec2(0.5, 0.5)), :release(1), :strike, :end_replay])
  bench.show(opened(:blank))
  bench.undo()
  expect bench.current.world.slab.painted == painted
}
