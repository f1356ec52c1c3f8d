import shading { vec2 }
import ./rig { brush_of, sweep }
import ./witness { Witness, eventful_strike, second_nail, three_strikes }
import ./world { Hand }

test "a rival, a stroke and a wall are absent from the rounds before they came" {
  history = eventful_strike().world.history
  for round in 0..history.size() {
    then = history.slab_at(round)
    nails = then.live.channels.count(channel => channel.parent is none)
    if then.scars.is_empty() { expect nails == [0, 20].count(came => round > came) }
    expect (then.painted > history.slab_at(0).painted) == (round > 40)
    expect then.toughness.any(amount => amount > 0) == (round > 45)
  }
}

test "a wipe is absent from the rounds before it came, and shows in all the rest" {
  var seen = Witness(1)
  seen.stroke(:charge, vec2(4, 12), vec2(36, 12))
  seen.stroke(:toughness, vec2(34, 0), vec2(34, 28))
  seen.tap(vec2(8, 28))
  seen.run(20)
  sweep(edit seen.world, :eraser(5.1), vec2(34, 0), vec2(34, 28))
  seen.finish_strike()
  for round, note in seen.notes {
    then = seen.world.history.slab_at(round)
    expect then == note.slab and (then.painted < seen.notes[0].slab.painted) == (round > 20)
    expect then.toughness.all(amount => amount == 0) == (round > 20)
  }
}

test "whatever several visitors do at once, each moment is what the slab held then" (
  acts: List<(u8, u8, u8)>,
) {
  set_time_limit(2m)
  var seen = Witness(1, grid: Grid { columns: 20, rows: 14 })
  for (kind, x, y) in acts {
    (hand, at) = (Hand.pointer(Int(kind) / 9 % 3), vec2(F32(x % 28) - 4, F32(y % 22) - 4))
    match kind % 9 {
      0 => seen.tap(at)
      1 => seen.stroke(:charge, at, vec2(10, 7))
      2 => seen.world.press(hand, at, brush_of(:charge, 6))
      3 => seen.world.press(hand, at, brush_of(:toughness, 2))
      4 => seen.world.drag(hand, at)
      5 => seen.world.cancel(hand)
      6 => seen.world.press(hand, at, :eraser(3.4))
      else => seen.run(Int(x) / 3)
    }
  }

  seen.finish_strike()
  history = seen.world.history
  expect history.size() == seen.notes.size
  for moment, note in seen.notes {
    place = history.place_of(moment)
    expect history.slab_at(moment) == note.slab
    expect (place.strike, place.round) == (note.strike, note.round)
    expect place.strikes == seen.world.slab.scars.size
    expect place.rounds == seen.notes.count(other => other.strike == note.strike) - 1
  }
}

test "a strike that's tried again grows another tree, and each world keeps its own history" {
  original = three_strikes()
  strike = each(0..3)
  start = original.world.history.starts[strike]
  var retry = Witness {
    world: original.world.before_strike(strike, 2),
    notes: original.notes[..start],
  }

  expect retry.world.slab == original.notes[start].slab and retry.world.history.size() == start

  retry.tap(second_nail)
  retry.finish_strike()
  expect retry.world.slab.scars[strike] != original.world.slab.scars[strike]
  expect retry.world.history.starts.size == strike + 1
  for moment, note in retry.notes { expect retry.world.history.slab_at(moment) == note.slab }
  for moment, note in original.notes { expect original.world.history.slab_at(moment) == note.slab }

  untouched = three_strikes()
  expect original.world.slab == untouched.world.slab
  expect original.world.figures == untouched.world.figures
}
