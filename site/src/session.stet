// One slab's time in the exhibit: its world, any tour or replay that's on, and where the visitor is
// pointing at it.
import shading { Camera2d, Vec2 }
import ./aim
import ./designs { Act, Design }
import ./ghost { Ghost }
import ./grid { Grid }
import ./layout
import ./overlay { Outline, Overlay }
import ./replay { Cue, Replay }
import ./scene { Scene }
import ./tool { Implement }
import ./tracing
import ./world { Hand, World, step_seconds }

// A `spot` runs from (0, 0) to (1, 1) across the canvas.
pub type Input =
  | press(pointer: Int, spot: Vec2)
  | move(pointer: Int, spot: Vec2)
  | release(pointer: Int)
  | cancel(pointer: Int)
  | leave
  | strike
  | stop_tour
  | replay
  | cue(Cue)
  | end_replay

// Where the visitor is pointing, in cells.
type Pointing = nowhere | at(Vec2) | lifted_from(Vec2)

fn Pointing.after(self, input: Input, camera: Camera2d) -> Pointing {
  match input {
    :press(_, spot) | :move(_, spot) => :at(place_of(spot, camera))
    :release(_) | :cancel(_) if self is :at(place) => :lifted_from(place)
    :leave => :nowhere
    else => self
  }
}

fn place_of(spot: Vec2, camera: Camera2d) -> Vec2 { camera.top_left + spot * camera.size }

// What a new slab begins with. A design is painted, and then left for the visitor to strike. The
// tour strikes it too, and then goes on to the next.
pub type Opening = blank | design(Design) | tour(Design)

// The tour leaves each finished figure on show for this long, and dims the lights to change the
// slab.
const seconds_on_show = 8.0
const seconds_to_dim = 0.35

// `touring` is the design that the tour is showing, and `on_show` is how long ago it was finished.
pub type Session {
  pub readonly world: World,
  pub readonly touring: Design?,
  pub readonly replay: Replay? = none,
  ghost: Ghost,
  on_show: F64 = 0.0,
  pointing: Pointing = :nowhere,
}
  // A replayed moment is exactly what the slab held then, however it was reached.
  claim if @replay is some(shown) { shown.is_true_to(@world.history) }
  // Nothing that begins a replay, ends it or happens during it changes the slab, or whose it is.
  claim if @replay is not none { @world.is_at_rest() and @ghost.is_done() }
  claim every method {
    if @replay is not none or old @replay is not none {
      identical(@world.slab, old @world.slab) and @is_visitors() == old @is_visitors()
    }
  }

pub fn Session.new(grid: Grid, seed: Int, opening: Opening) -> Session {
  claim not result.is_visitors()

  size = layout.size_of(grid)
  (acts, touring): (List<Act>, Design?) = match opening {
    :blank => ([], none)
    :design(design) => (design.acts(size).filter(act => act is :stroke(_, _)), none)
    :tour(design) => (design.acts(size), some(design))
  }

  Session { world: World(grid, seed), touring, ghost: Ghost(acts) }
}

// A new slab, on which to try the strike that's being replayed again.
pub fn Session.retry(self, seed: Int) -> Session? {
  claim (result is none) == (@replay is none)
  claim if result is some(next) { not next.is_visitors() }
  claim if result is some(next) and @replay is some(shown) {
    next.world.slab == @world.history.slabs[@world.history.starts[shown.playhead.place.strike]]
  }

  world = @world.before_strike((try @replay).playhead.place.strike, seed)
  Session { world, touring: none, ghost: Ghost([]) }
}

// A slab is the visitor's once any hand but the ghost's has changed it.
pub fn Session.is_visitors(self) -> Bool { @world.changed_by.any(hand => hand != :ghost) }

pub fn Session.step(edit self) {
  // Nothing that the ghost or a strike does makes a slab the visitor's.
  claim if (every hand, _ in old @world.touches { hand == :ghost }) {
    @is_visitors() == old @is_visitors()
  }

  @ghost.step(edit @world)
  @world.step()
  if @ghost.is_done() { @on_show += step_seconds }
  if edit @replay is some(shown) { shown.step(@world) }
}

pub fn Session.can_replay(self) -> Bool {
  not (@world.slab.scars.is_empty() or @world.is_striking())
}

pub fn Session.scene(self) -> Scene {
  if @replay is some(shown) { shown.scene(@world.time) } else { @world.scene() }
}

// How loud the crackle is. A paused replay is silent.
pub fn Session.power(self) -> F32 {
  if @replay is some(shown) and not shown.playhead.is_playing { 0 } else { @scene().power() }
}

pub fn Session.skip_painting(edit self) {
  while not (@ghost.is_done() or @world.is_striking()) { @step() }
}

// What comes after this slab, once the tour has finished with it. A visitor's own is never
// replaced.
pub fn Session.sequel(self) -> Opening? {
  if @on_show < seconds_on_show { return none }
  :tour((try @touring).next())
}

fn Session.stop_tour(edit self) {
  if @touring.take() is not none { @ghost.give_up(edit @world) }
}

// Takes every hand off a slab that's being put away or replayed, since it won't hear them lift, and
// leaves it in the present.
pub fn Session.let_go(edit self) {
  claim identical(@world.slab, old @world.slab)

  @world.cancel_all()
  (@ghost, @pointing, @replay) = (Ghost([]), :nowhere, none)
}

// How far up the lights are, from 0 to 1.
fn Session.lighting(self) -> F32 {
  until_change = if @touring is none { seconds_to_dim } else { seconds_on_show - @on_show }
  F32((min(@world.time, until_change) / seconds_to_dim).clamp(0.0, 1.0))
}

// `implement` is none while the visitor is tracing. `aspect` is the canvas's width over its height.
pub fn Session.apply(edit self, input: Input, implement: Implement?, aspect: F32) {
  // Input makes a slab the visitor's just when it changes that slab.
  claim @is_visitors() == (old @is_visitors() or @world.slab != old @world.slab)

  camera = layout.camera_for(@world.slab.grid, aspect)
  @pointing = @pointing.after(input, camera)
  match input {
    :press(pointer, spot) => @press(:pointer(pointer), place_of(spot, camera), implement)
    :move(pointer, spot) => @world.drag(:pointer(pointer), place_of(spot, camera))
    :release(pointer) => @world.release(:pointer(pointer))
    :cancel(pointer) => @world.cancel(:pointer(pointer))
    :leave => {}
    :strike => @strike()
    :stop_tour => @stop_tour()
    :replay => @begin_replay()
    :cue(cue) => if edit @replay is some(shown) { shown.obey(@world, cue) }
    :end_replay => @replay = none
  }
}

fn Session.press(edit self, hand: Hand, at: Vec2, implement: Implement?) {
  @stop_tour()
  if @usable(implement) is some(held) { @world.press(hand, at, held) }
}

// In a replay, every tool only traces.
fn Session.usable(self, implement: Implement?) -> Implement? {
  if @replay is none { implement } else { none }
}

fn Session.strike(edit self) {
  @stop_tour()
  if @replay is none { @world.tap(:strike_button, aim.best_edge(@world.slab)) }
}

fn Session.begin_replay(edit self) {
  if not @can_replay() { return }
  @stop_tour()
  @let_go()
  @replay = Replay(@world)
}

pub fn Session.overlay(self, implement: Implement?, shows_field: Bool) -> Overlay {
  var overlay = Overlay {
    shows_field,
    lighting: @lighting(),
    outlines: @world.touches.map((_, touch) => Outline.of(touch.implement(), touch.at)),
    branch: none,
  }

  // A finger that's lifted leaves no outline behind, but the branch that it traced stays lit.
  match (@usable(implement), @pointing) {
    (some(held), :at(place)) if overlay.outlines.is_empty() => {
      overlay.outlines.push(Outline.of(held, place))
    }
    (none, :at(place) | :lifted_from(place)) =>
      overlay.branch = tracing.branch_near(@scene(), place)
    else => {}
  }

  overlay
}
