// Plays strikes for the tests, and keeps a plain copy of what each round held.
import shading { Vec2, vec2 }
import ./brush { Paint }
import ./figure { Segment }
import ./grid { Grid }
import ./rig { brush_of }
import ./slab { Slab }
import ./world { Hand, World }

pub const small_grid = Grid { columns: 40, rows: 28 }

// The tests keep the lower numbers for hands of their own.
const own_hand = Hand.pointer(9)

// `segments` are those of the strike's own figure.
pub data Note { strike: Size, round: Size, slab: Slab, segments: List<Segment> }

pub data Witness { world: World, notes: List<Note> = [] }

pub fn Witness.new(seed: Int, grid: Grid = small_grid) -> Witness {
  Witness { world: World(grid, seed) }
}

pub fn Witness.stroke(edit self, paint: Paint, from: Vec2, to: Vec2) {
  @world.press(own_hand, from, brush_of(paint, if paint == :charge { 7 } else { 2.5 }))
  @world.drag(own_hand, to)
  @world.cancel(own_hand)
}

pub fn Witness.tap(edit self, at: Vec2) {
  if not @world.is_striking() {
    @notes.push(Note { strike: @world.slab.scars.size, round: 0, slab: @world.slab, segments: [] })
  }

  @world.tap(own_hand, at)
}

pub fn Witness.run(edit self, steps: Int) {
  for _ in 0..steps {
    is_round = @world.is_striking()
    @world.step()
    if not is_round { continue }

    last = @notes[@notes.size - 1]
    segments = @world.figures[last.strike].segments
    @notes.push(Note { strike: last.strike, round: last.round + 1, slab: @world.slab, segments })
  }
}

pub fn Witness.finish_strike(edit self) {
  while @world.is_striking() { @run(1) }
}

// A strike that gets a rival nail after round 20, a stroke after round 40 and a wall after
// round 45.
pub fn eventful_strike() -> Witness {
  var witness = Witness(1)
  witness.stroke(:charge, vec2(4, 12), vec2(28, 12))
  witness.tap(vec2(20, 28))
  witness.run(20)
  witness.tap(vec2(0, 12))
  witness.run(20)
  witness.stroke(:charge, vec2(4, 22), vec2(36, 22))
  witness.run(5)
  witness.stroke(:toughness, vec2(30, 0), vec2(30, 20))
  witness.finish_strike()
  witness
}

pub const second_nail = vec2(40, 8)

// A wall divides the charge, so that the second strike finds plenty. More is painted after the
// third.
pub fn three_strikes() -> Witness {
  var witness = Witness(1)
  witness.stroke(:toughness, vec2(20, -2), vec2(20, 30))
  witness.stroke(:charge, vec2(2, 12), vec2(38, 12))
  for nail in [vec2(8, 28), second_nail, vec2(8, 0)] {
    witness.tap(nail)
    witness.finish_strike()
    witness.run(10)
  }

  witness.stroke(:charge, vec2(2, 20), vec2(38, 20))
  witness
}
