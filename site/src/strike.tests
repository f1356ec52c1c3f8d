import shading
import ./desk { finish_strike, run, send, steps_per_second }
import ./slab { Slab }

const test_grid = Grid { columns: 72, rows: 48 }
const bottom_middle = 47 * 72 + 36

fn charged_where(is_charged: fn(Int, Int) -> Bool, amount: u8 = 150) -> Slab {
  var slab = Slab(test_grid)
  for cell in 0..test_grid.size() {
    if is_charged(test_grid.column_of(cell), test_grid.row_of(cell)) {
      slab.add_charge(cell, amount)
    }
  }

  slab
}

// Finishes a strike on a slab that has no world around it.
pub fn play_out(edit strike: Strike, edit slab: Slab) {
  while not slab.live.channels.is_empty() { strike.advance(edit slab) }
}

fn discharge(edit slab: Slab, nails: [Size], seed: Int = 1) {
  var strike = Strike(slab.grid, seed)
  for nail in nails { strike.ground(edit slab, nail) }
  play_out(edit strike, edit slab)
}

fn step_between(from: Size, to: Size) -> Step {
  Step.all.first_where(step => test_grid.neighbor(from, step) == some(to)) else panic("no gaps")
}

test "a strike crosses clear material to reach the charge, drains most of it, and ends" {
  var slab = charged_where((_, row) => row < 24)
  discharge(edit slab, [bottom_middle], seed: each(0..3))
  ledger = slab.ledger()
  expect ledger.painted == 72 * 24 * 150
  expect ledger.painted * 3 / 4 < ledger.drained < ledger.painted
  expect slab.scars.size == 1 and slab.scars[0].channels[0].through == ledger.drained
}

test "a tap on an empty slab leaves only the nail's mark" {
  var slab = Slab(test_grid)
  discharge(edit slab, [bottom_middle])
  expect slab.scars.map(scar => scar.channels.size) == [1]
}

test "charge that's painted in a strike's very last round keeps it going" {
  var slab = Slab(test_grid), strike = Strike(test_grid, 1)
  strike.ground(edit slab, bottom_middle)
  while strike.round < strike.last_round - 1 { strike.advance(edit slab) }
  for cell in 0..72 { slab.add_charge(cell, 50) }
  play_out(edit strike, edit slab)
  expect slab.scars[0].channels.any(channel => test_grid.row_of(channel.cell) <= 1)
}

test "a tough wall keeps a strike from the charge behind it, and a later strike finds that" {
  var slab = charged_where((column, _) => column < 32 or column >= 40)
  for cell in 0..test_grid.size() {
    if 33 <= test_grid.column_of(cell) < 39 { slab.toughen(cell, 255) }
  }

  half = 32 * 48 * 150
  discharge(edit slab, [24 * 72])
  expect slab.scars[0].channels.all(channel => test_grid.column_of(channel.cell) < 33)
  expect half * 3 / 4 < slab.scars[0].drained <= half

  discharge(edit slab, [24 * 72 + 71])
  expect slab.scars[1].channels.all(channel => test_grid.column_of(channel.cell) >= 39)
  expect half * 3 / 4 < slab.scars[1].drained <= half
}

// Whether a strike from the left gets through a wall to the right, with charge on both sides of it.
fn breaks_wall(toughness: u8, charge: u8) -> Bool {
  var slab = charged_where((column, _) => column < 32 or column >= 40, amount: charge)
  for cell in 0..test_grid.size() {
    if 33 <= test_grid.column_of(cell) < 39 { slab.toughen(cell, toughness) }
  }

  discharge(edit slab, [24 * 72])
  columns = slab.scars[0].channels.map(channel => test_grid.column_of(channel.cell))
  expect columns.has(32)
  columns.has(39)
}

// The charge beyond the wall makes a field there of about 26 times what each cell holds.
test "enough charge breaks a faint wall, and a tougher wall takes more" {
  expect breaks_wall(0, 10) and not breaks_wall(40, 10)
  expect breaks_wall(40, 100) and not breaks_wall(65, 100)
  expect breaks_wall(65, 255) and not breaks_wall(255, 255)
}

test "two nails at once share the charge between them" {
  var slab = charged_where((_, _) => true)
  discharge(edit slab, [24 * 72, 24 * 72 + 71])
  roots = slab.scars[0].channels.filter(channel => channel.parent is none)
  expect roots.size == 2 and roots.all(root => root.through > slab.painted / 5)
}

test "the leaders reach the far side long before the gaps behind them fill in" {
  var slab = charged_where((_, _) => true), strike = Strike(test_grid, each(0..3))
  strike.ground(edit slab, bottom_middle)
  while slab.live.channels.all(channel => test_grid.row_of(channel.cell) > 11) {
    strike.advance(edit slab)
  }

  leaders = slab.live.channels.size
  play_out(edit strike, edit slab)
  expect leaders * 3 < slab.scars[0].channels.size
}

// The slab's proof is about the field that it's given. This checks each new channel against a field
// that has been solved to the end.
test "no channel extends unless the fully solved field exceeds the strength there" {
  set_time_limit(120s)
  var slab = charged_where((column, row) => row < 36 or column > 50, amount: each(30, 255))
  for cell in 20 * 72..24 * 72 { slab.toughen(cell, u8(test_grid.column_of(cell))) }
  var strike = Strike(test_grid, 5), solved = Field(test_grid)
  strike.ground(edit slab, bottom_middle)
  while not slab.live.channels.is_empty() {
    solved.solve(slab.charge, slab.is_live, 25)
    known = slab.live.channels.size
    strike.advance(edit slab)
    for id in known..slab.live.channels.size {
      channel = slab.live.channels[id]
      start = slab.live.channels[channel.parent else panic("only the nail has no parent")].cell
      pull = solved.along(start, step_between(start, channel.cell))
      expect pull > F64(slab.strength(channel.cell))
    }
  }

  expect slab.scars[0].channels.size > 300
}

test "a faint strike doesn't give up while the field could still extend it" {
  var slab = charged_where((_, row) => row < 8, amount: each(5, 10))
  var strike = Strike(test_grid, each(1..4)), solved = Field(test_grid)
  strike.ground(edit slab, bottom_middle)
  play_out(edit strike, edit slab)

  var is_burned = List.filled(test_grid.size(), false)
  for channel in slab.scars[0].channels { is_burned[channel.cell] = true }
  solved.solve(slab.charge, is_burned, 40)
  for channel in slab.scars[0].channels {
    expect Step.all.all(step => solved.along(channel.cell, step) < 1.25 * 120.0)
  }
}

// ## Quick taps

fn nails_in(slab: Slab) -> Int {
  trees = slab.scars + [Frozen.of(slab.live)]
  trees.sum(tree => tree.channels.count(channel => channel.parent is none))
}

test "a strike grows through forty quick taps, each of which gets its nail" {
  set_time_limit(5m)
  rounds_apart = each(15, 6)
  var session = desk.new_slab(each(1..4))
  desk.stroke(edit session, :charge, shading.vec2(0.2, 0.5), shading.vec2(0.8, 0.5))
  for k in 0..40 {
    run(edit session, rounds_apart)
    desk.tap(edit session, shading.vec2(0.2 + 0.015 * F32(k), 0.97))
    expect nails_in(session.world.slab) == k + 1
  }

  expect session.world.slab.ledger().drained > 858_336 / 10
  finish_strike(edit session)
  present = session.world.slab.ledger()
  expect present.left + present.drained == 858_336 and session.world.slab.scars.size == 1

  send(edit session, [:replay, :cue(:seek(session.world.history.size() - 1))])
  expect session.scene().revision is :past(_)
  expect session.scene().slab.ledger() == present and nails_in(session.scene().slab) == 40
}

test "a strike that finds nothing ends 25 rounds after its latest nail, and a live cell takes none" {
  (second_tap, rounds): (F32?, Int) = each((none, 25), (some(F32(0.5)), 25), (0.7, 37))
  var session = desk.new_slab(1)
  desk.tap(edit session, shading.vec2(0.5, 0.5))
  run(edit session, steps_per_second / 5)
  if second_tap is some(x) { desk.tap(edit session, shading.vec2(x, 0.5)) }
  finish_strike(edit session)
  send(edit session, [:replay])
  expect session.replay?.playhead.place.rounds == rounds
}
