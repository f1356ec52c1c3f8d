import random
import shading { vec2 }
import ./brush { Paint }
import ./desk { finish_strike, run, run_until_replayable, send, small_brush, steps_per_second }
import ./rig { brush_of }

const test_grid = Grid { columns: 72, rows: 40 }

test "the tour shows its figure for a while, and then dims the lights and moves on" {
  var session = Session(test_grid, 1, :tour(:islands))
  run_until_replayable(edit session)
  run(edit session, 7 * steps_per_second)
  expect session.sequel() is none and session.lighting() == 1
  run(edit session, 2 * steps_per_second)
  expect session.sequel() == some(Opening.tour(:tree)) and session.lighting() == 0
}

test "a visitor who takes over keeps the slab, and the ghost lets go of it" {
  var session = Session(test_grid, 1, :tour(:tree))
  run(edit session, 8)
  send(edit session, [each(Input.press(1, vec2(0.5, 0.5)), :strike, :stop_tour), :cancel(1)])
  painted = session.world.slab.painted
  run(edit session, 20 * steps_per_second)
  expect session.world.slab.painted == painted > 0
  expect session.sequel() is none and session.lighting() == 1
}

test "only moving the mouse doesn't stop the tour" {
  var session = Session(test_grid, 1, :tour(:tree))
  send(edit session, [:move(1, vec2(0.5, 0.5))])
  expect session.touring == some(Design.tree)
}

test "a touch that the browser takes away leaves no outline behind" {
  var session = Session(test_grid, 1, :blank)
  send(edit session, [:press(1, vec2(0.5, 0.5))])
  expect session.overlay(small_brush, false).outlines.size == 1
  send(edit session, [:cancel(1)])
  expect session.overlay(small_brush, false).outlines.is_empty()
}

test "however a touch ends, and whichever tool it had, no brush is outlined afterward" {
  var session = Session(test_grid, 1, :blank)
  send(edit session, [:strike], holding: none)
  run(edit session, steps_per_second)
  (tool, nail) = (each(some(small_brush), none), vec2(0.5, 0.92))
  send(edit session, [:press(1, nail), each(Input.release(1), :cancel(1))], holding: tool)
  expect session.overlay(small_brush, false).outlines.is_empty()
  if tool is none { expect session.overlay(none, false).branch is not none }

  send(edit session, [:move(2, nail)])
  expect session.overlay(small_brush, false).outlines.size == 1
}

// ## Replays

fn finished_tour() -> Session {
  var session = Session(test_grid, 1, :tour(:star))
  run_until_replayable(edit session)
  session
}

test "a replay needs a finished strike, and none under way" {
  var session = Session(test_grid, 1, :blank)
  send(edit session, [:replay, :strike, :replay])
  expect session.replay is none
  run(edit session, steps_per_second)
  send(edit session, [:strike, :replay])
  expect session.replay is none
  run(edit session, steps_per_second)
  send(edit session, [:replay])
  expect session.replay?.playhead.place.strike == 1
}

test "a replay stops the tour, even between two strikes of a design" {
  var session = Session(test_grid, 1, :tour(:orchard))
  run_until_replayable(edit session)
  send(edit session, [:replay])
  run(edit session, 60 * steps_per_second)
  send(edit session, [:end_replay])
  run(edit session, 10 * steps_per_second)
  expect session.sequel() is none and session.lighting() == 1
  expect session.world.history.starts.size == 1
}

test "a replay lifts a brush without a tap, and nothing done in it paints or strikes" {
  var session = finished_tour()
  (before, middle) = (copy session.world.slab, vec2(0.5, 0.5))
  send(edit session, [:press(1, middle), :press(2, middle), :replay, :release(1), :cue(:seek(30))])
  send(edit session, [:press(3, middle), :move(3, vec2(0.3, 0.3)), :release(3), :strike])
  send(edit session, [:press(3, middle), :release(3), :press(3, middle)])
  run(edit session, 2 * steps_per_second)
  overlay = session.overlay(small_brush, false)
  expect overlay.outlines.is_empty()
  expect 0 < (overlay.branch?.through else 0) <= session.scene().slab.live.drained

  send(edit session, [:end_replay, :release(2), :release(3)])
  run(edit session, steps_per_second)
  expect session.scene().slab == before
}

test "a replay lifts an eraser too, and nothing done in it wipes" {
  var session = finished_tour()
  (before, eraser) = (copy session.world.slab, Implement.eraser(51))
  middle = vec2(0.5, 0.5)
  send(edit session, [:press(1, middle), :replay], holding: eraser)
  send(edit session, [:press(2, middle), :move(2, vec2(0.2, 0.2))], holding: eraser)
  run(edit session, steps_per_second)
  send(edit session, [:end_replay, :move(1, vec2(0.8, 0.8)), :release(1), :release(2)])
  expect session.world.slab == before and before.ledger().left > 0 and not session.is_visitors()
}

test "a replay crackles only while it's playing" {
  var session = finished_tour()
  send(edit session, [:replay, :cue(:seek(30))])
  expect session.power() == 0
  send(edit session, [:cue(:play_or_pause)])
  expect session.power() > 0.15
}

// ## Whose slab it is

// A slab whose every cell is full, so that more paint adds nothing, as Try again leaves it.
fn retry_of_full_slab(grid: Grid) -> Session {
  var session = Session(grid, 1, :blank)
  for paint in Paint.all {
    session.apply(:press(1, vec2(0.5, 0.5)), brush_of(paint, 99), 1.5)
    run(edit session, 2 * steps_per_second)
  }

  send(edit session, [:cancel(1), :strike])
  finish_strike(edit session)
  send(edit session, [:replay])
  session.retry(2) else panic("a replay is on")
}

fn any_session(seed: Int) -> Session {
  var rng = random.new(seed)
  (grid, design) = (Grid { columns: 30, rows: 20 }, Design.all[rng.below(Design.all.size)])
  match rng.below(4) {
    0 => Session(grid, 1, :blank)
    1 => Session(grid, 1, :design(design))
    2 => Session(grid, 1, :tour(design))
    else => retry_of_full_slab(grid)
  }
}

// Many of these are beside the slab, and some are where a design's nail goes in.
fn any_spot(edit rng: random.Rng) -> Vec2 {
  shares: List<F32> = [-0.5, 0.02, 0.5, 0.5, 0.98, F32(rng.float())]
  vec2(shares[rng.below(shares.size)], shares[rng.below(shares.size)])
}

fn any_input(edit rng: random.Rng) -> Input {
  pointer = rng.below(2)
  match rng.below(12) {
    0..=3 => :press(pointer, any_spot(edit rng))
    4..=6 => :move(pointer, any_spot(edit rng))
    7 | 8 => :release(pointer)
    9 | 10 => :cancel(pointer)
    else => :strike
  }
}

// The twin has the same chances, and its tour stops at the same time, but nobody touches it.
test "a slab is the visitor's from just when it differs from one that they only watched" (
  seed: u32,
) {
  set_time_limit(5m)
  var touched = any_session(seed), twin = any_session(seed), rng = random.new(Int(seed) + 1)
  head_start = rng.below(120)
  for turn in 0..head_start + 150 {
    if turn >= head_start and rng.chance(0.15) {
      implement = [brush_of(:charge, 2.5), brush_of(:toughness, 2.5), :eraser(2.125)][rng.below(3)]
      held = if rng.chance(0.9) { some(implement) } else { none }
      touched.apply(any_input(edit rng), held, 1.5)
      if touched.touring is none { twin.apply(:stop_tour, none, 1.5) }
    } else {
      touched.step()
      twin.step()
    }

    expect touched.is_visitors() == (touched.world.slab != twin.world.slab)
      and not twin.is_visitors()
    if touched.is_visitors() { return }
  }
}
