// How the tests work a session, as the page would but without a browser. Places run from (0, 0) to
// (1, 1) across the canvas.
import shading { Vec2 }
import ./layout
import ./rig { brush_of }
import ./session { Input, Session }
import ./tool { Implement, Tool }

pub const steps_per_second = 60
pub const small_brush = brush_of(:charge, 5)

pub fn send(
  edit session: Session,
  inputs: [Input],
  holding: Implement? = small_brush,
  aspect: F32 = 1.8,
) {
  for input in inputs { session.apply(input, holding, aspect) }
}

pub fn run(edit session: Session, steps: Int) {
  for _ in 0..steps { session.step() }
}

pub fn finish_strike(edit session: Session) {
  while session.world.is_striking() { session.step() }
}

// Plays a tour until its first strike has ended.
pub fn run_until_replayable(edit session: Session) {
  while not session.can_replay() { session.step() }
}

// ## A window of 800 by 600, with the brush at size 6

const canvas_width = 800.0
const canvas_height = 462.0

pub fn new_slab(seed: Int) -> Session {
  Session(layout.grid_for(canvas_width, canvas_height), seed, :blank)
}

pub fn stroke(edit session: Session, tool: Tool, from: Vec2, to: Vec2) {
  send(
    edit session,
    [:press(1, from), :move(1, to), :release(1)],
    holding: tool.implement(6, session.world.slab.grid),
    aspect: F32(canvas_width / canvas_height),
  )
}

pub fn tap(edit session: Session, at: Vec2) { stroke(edit session, :charge, at, at) }
