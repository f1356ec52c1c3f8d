// A new slab as a window of 800 by 600 has it, with the brush at size 6, but without a browser.
// Places run from (0, 0) to (1, 1) across the canvas.
import shading { Vec2 }
import ./brush { Brush, Paint }
import ./layout
import ./session { Session }

const aspect: F32 = 800.0 / 462.0

pub fn new_slab(seed: Int) -> Session { Session(layout.grid_for(800.0, 462.0), seed, :blank) }

pub fn stroke(edit session: Session, paint: Paint?, from: Vec2, to: Vec2) {
  share: F32 = if paint == :toughness { 0.006 } else { 0.02 }
  brush = Brush { paint, radius: 7 * layout.shorter_side(session.world.slab.grid) * share }
  session.apply(:press(1, from), brush, aspect)
  session.apply(:move(1, to), brush, aspect)
  session.apply(:release(1), brush, aspect)
}

pub fn tap(edit session: Session, at: Vec2) { stroke(edit session, :charge, at, at) }
