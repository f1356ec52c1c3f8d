import random
import shading { vec2 }
import ./layout
import ./slab { Ledger }
import ./tracing
import ./witness { Note, Witness, eventful_strike, small_grid, three_strikes }

fn run(edit replay: Replay, world: World, steps: Int) {
  for _ in 0..steps { replay.step(world) }
}

fn position(replay: Replay) -> (Int, Int) {
  (replay.playhead.place.strike, replay.playhead.place.round)
}

fn expect_to_show(replay: Replay, note: Note) {
  expect replay.slab == note.slab and position(replay) == (Int(note.strike), Int(note.round))
  expect replay.figures.size == note.strike + min(note.round, 1)
  expect replay.figures[..note.strike].all(figure => figure.is_cold())
  figure = replay.figures.get(note.strike) else return
  expect figure.cooling == 0 and figure.segments.size == note.segments.size
  expect figure.roots.size
    == tree_of(note.slab, note.strike).channels.count(channel => channel.parent is none)
  for id, was in note.segments {
    now = figure.segments[id]
    expect (now.radius, now.born, now.extended) == (was.radius, was.born, was.extended)
    expect (now.to - was.to).length() < 1.5 and (now.current - was.current).abs() < 1
  }
}

test "each round is as it was noted, whether it's reached forward, backward or at random" {
  seen = if each(true, false) { eventful_strike() } else { three_strikes() }
  var replay = Replay(seen.world), rng = random.new(1)
  replay.obey(seen.world, :seek(0))
  for note in seen.notes {
    expect_to_show(replay, note)
    replay.obey(seen.world, :next_round)
  }

  for note in reverse seen.notes {
    expect_to_show(replay, note)
    replay.obey(seen.world, :previous_round)
  }

  var moments = List.filled_by(seen.notes.size, moment => moment)
  rng.shuffle(edit moments)
  for moment in moments {
    replay.obey(seen.world, :seek(moment))
    expect_to_show(replay, seen.notes[moment])
  }
}

test "a second plays 60 rounds at full speed, 15 at quarter speed, and none when paused" {
  seen = eventful_strike()
  var replay = Replay(seen.world)
  run(edit replay, seen.world, 60)
  expect position(replay) == (0, 60)
  replay.obey(seen.world, :change_speed)
  run(edit replay, seen.world, 60)
  expect position(replay) == (0, 75)
  replay.obey(seen.world, :play_or_pause)
  run(edit replay, seen.world, 60)
  expect position(replay) == (0, 75)
}

test "playing pauses at the timeline's end, and from there it plays every strike in order" {
  seen = three_strikes()
  var replay = Replay(seen.world)
  run(edit replay, seen.world, 1000)
  expect replay.slab.scars.size == 3 and not replay.playhead.is_playing
  expect replay.slab.painted == seen.notes[0].slab.painted < seen.world.slab.painted

  replay.obey(seen.world, :play_or_pause)
  for note in seen.notes {
    expect_to_show(replay, note)
    replay.step(seen.world)
  }

  expect not replay.playhead.is_playing
}

test "a replay opens on the latest strike, and can skip to the start of each" {
  seen = three_strikes()
  var replay = Replay(seen.world)
  expect position(replay) == (2, 0)
  replay.obey(seen.world, :next_strike)
  run(edit replay, seen.world, 5)
  expect position(replay) == (2, 5)

  replay.obey(seen.world, :previous_strike)
  run(edit replay, seen.world, 5)
  (painted, drained) = (seen.notes[0].slab.painted, seen.world.slab.scars[0].drained)
  expect position(replay) == (1, 0)
  expect replay.slab.ledger() == Ledger { painted, left: painted - drained, drained }
  for (cue, strike) in [(Cue.previous_strike, 0), (:previous_strike, 0), (:next_strike, 1)] {
    replay.obey(seen.world, cue)
    expect position(replay) == (strike, 0)
  }
}

test "soon after a jump, the field is that moment's own" {
  seen = eventful_strike()
  moment = each(1, 50, seen.notes.size - 2)
  var replay = Replay(seen.world), solved = Field(small_grid)
  replay.obey(seen.world, :seek(0))
  run(edit replay, seen.world, 20)
  replay.obey(seen.world, :seek(moment))
  run(edit replay, seen.world, 20)
  solved.solve(seen.notes[moment].slab.charge, seen.notes[moment].slab.is_live, 60)
  for cell, potential in replay.scene(0.0).potential {
    expect (potential - solved.potential.latest[cell]).abs() < 1
  }
}

test "halfway through a strike, Trace gives that moment's sums, and finds no twig that's to come" {
  var seen = Witness(each(1..6))
  seen.stroke(:charge, vec2(4, 14), vec2(38, 14))
  seen.tap(vec2(0, 14))
  seen.finish_strike()
  var replay = Replay(seen.world)
  replay.obey(seen.world, :seek(35))

  nail = tracing.branch_near(replay.scene(0.0), vec2(0, 14.5)) else panic("the nail is there")
  expect nail.through == replay.slab.ledger().drained < seen.world.slab.ledger().drained
  expect nail.breach is none
  expect tracing.branch_near(replay.scene(0.0), vec2(36, 14)) is none
  expect tracing.branch_near(seen.world.scene(), vec2(36, 14)) is not none
}

test "a wall and a later strike don't change the two numbers that Trace gives for a channel" {
  var seen = Witness(1)
  seen.stroke(:charge, vec2(4, 8), vec2(36, 8))
  seen.tap(vec2(20, 28))
  seen.finish_strike()
  spot = vec2(20, 23)
  breach = tracing.branch_near(seen.world.scene(), spot)?.breach else panic("the trunk is there")
  expect breach.strength == 120 and breach.field >= 121

  for y in 19..28 { seen.stroke(:toughness, vec2(0, F32(y)), vec2(40, F32(y))) }
  seen.tap(vec2(0, 0))
  seen.finish_strike()
  expect seen.world.slab.strength(layout.cell_to_ground(small_grid, spot)) == 65_145
  expect tracing.branch_near(seen.world.scene(), spot)?.breach == breach

  var replay = Replay(seen.world)
  replay.obey(seen.world, :seek(seen.world.history.starts[1] + each(-3, 3)))
  expect tracing.branch_near(replay.scene(0.0), spot)?.breach == breach
}
