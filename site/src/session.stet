// One slab's time in the exhibit: its world, and where the visitor is pointing at it.
import shading { Vec2 }
import ./aim
import ./brush { Brush }
import ./caption
import ./designs { Design }
import ./ghost { Ghost }
import ./grid { Grid }
import ./layout
import ./overlay { Outline, Overlay }
import ./tracing
import ./world { World }

// A `spot` runs from (0, 0) to (1, 1) across the canvas.
pub type Input =
  | press(pointer: Int, spot: Vec2)
  | move(pointer: Int, spot: Vec2)
  | release(pointer: Int)
  | cancel(pointer: Int)
  | leave
  | strike

// What a new slab begins with. A design is painted, and then left for the visitor to strike.
pub type Opening = blank | design(Design)

pub type Session { pub readonly world: World, ghost: Ghost, pointing_at: Vec2? = none }

pub fn Session.new(grid: Grid, seed: Int, opening: Opening) -> Session {
  acts = match opening {
    :blank => []
    :design(design) => design.acts(layout.size_of(grid)).filter(act => act is :stroke(_, _))
  }

  Session { world: World(grid, seed), ghost: Ghost(acts) }
}

pub fn Session.step(edit self) {
  @ghost.step(edit @world)
  @world.step()
}

// `brush` is none while the visitor is tracing. `aspect` is the canvas's width over its height.
pub fn Session.apply(edit self, input: Input, brush: Brush?, aspect: F32) {
  camera = layout.camera_for(@world.slab.grid, aspect)
  match input {
    :press(pointer, spot) => {
      at = camera.top_left + spot * camera.size
      @pointing_at = at
      if brush is some(held) { @world.press(pointer, at, held) }
    }
    :move(pointer, spot) => {
      at = camera.top_left + spot * camera.size
      @pointing_at = at
      @world.drag(pointer, at)
    }
    :release(pointer) => {
      @world.release(pointer)

      // A finger that's lifted leaves no outline behind, but the branch that it traced stays lit.
      if brush is not none { @pointing_at = none }
    }
    :cancel(pointer) => @world.cancel(pointer)
    :leave => @pointing_at = none
    :strike => @world.tap(aim.best_edge(@world.slab))
  }
}

pub fn Session.overlay(self, brush: Brush?, shows_field: Bool) -> Overlay {
  var overlay = Overlay {
    shows_field,
    outlines: @world.touches.map((_, touch) => Outline.of(touch.brush, touch.at)),
    branch: none,
  }

  at = @pointing_at else return overlay
  match brush {
    none => overlay.branch = tracing.branch_near(@world, at)
    some(held) => if overlay.outlines.is_empty() { overlay.outlines.push(Outline.of(held, at)) }
  }

  overlay
}
