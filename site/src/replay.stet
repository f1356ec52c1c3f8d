// Plays a world's history back. It only ever reads the world, and has a slab and a field of its own
// to show.
import ./field { Field }
import ./figure { Figure }
import ./history { History, Place }
import ./scene { Scene }
import ./slab { Slab }
import ./world { World, step_seconds, tree_of }

const steps_per_slow_round = 4

// No field is recorded. It's solved again, a little in each step, so a jump needn't wait for it.
const cycles_per_step = 2
const settling_steps = 12

pub type Cue =
  | play_or_pause
  | change_speed
  | seek(moment: Int)
  | previous_round
  | next_round
  | previous_strike
  | next_strike

// What the controls show.
pub data Playhead { place: Place, is_playing: Bool = true, is_slow: Bool = false }

// `slab` and `figures` are those of the moment on show, which has been there for `steps_on_show`.
pub type Replay {
  pub readonly playhead: Playhead,
  pub readonly slab: Slab,
  figures: List<Frozen<Figure>>,
  field: Field,
  steps_on_show: Int = 0,
}

// Whether the slab on show is exactly the one that the world held at that moment.
pub spec fn Replay.is_true_to(self, history: History) -> Bool {
  moment = @playhead.place.moment
  moment < history.slabs.size and @slab == history.slabs[moment]
}

// Plays the latest strike from its start.
pub fn Replay.new(world: World) -> Replay {
  claim result.is_true_to(world.history)

  place = world.history.place_of(world.history.starts[world.history.starts.size - 1])
  slab = world.history.slab_at(place.moment)
  figures = figures_at(world, place, slab)
  Replay { playhead: Playhead { place }, slab, figures, field: Field(world.slab.grid) }
}

fn figures_at(world: World, place: Place, slab: Slab) -> List<Frozen<Figure>> {
  var figures = world.figures_before(place.strike)
  if place.round > 0 {
    tree = tree_of(slab, place.strike)
    figures.push(Frozen.of(world.figures[place.strike].still(tree, place.round, F32(step_seconds))))
  }

  figures
}

// Each moment is made afresh, so it can't depend on the way that it was reached.
fn Replay.show(edit self, world: World, moment: Size) {
  claim @is_true_to(world.history) and @playhead.place.moment == moment

  @playhead.place = world.history.place_of(moment)
  @slab = world.history.slab_at(moment)
  @figures = figures_at(world, @playhead.place, @slab)
  @steps_on_show = 0
}

// Going to a moment pauses there, and there's no going past either end of the timeline.
fn Replay.go_to(edit self, world: World, moment: Int) {
  @playhead.is_playing = false
  if 0 <= moment < world.history.size() { @show(world, moment) }
}

pub fn Replay.obey(edit self, world: World, cue: Cue) {
  claim if (old self).is_true_to(world.history) { @is_true_to(world.history) }

  Place { moment, strike, .. } = @playhead.place
  starts = world.history.starts
  match cue {
    :play_or_pause => {
      if @playhead.place.is_last() { @show(world, 0) }
      @playhead.is_playing = not @playhead.is_playing
    }
    :change_speed => @playhead.is_slow = not @playhead.is_slow
    :seek(goal) => @go_to(world, goal)
    :previous_round => @go_to(world, moment - 1)
    :next_round => @go_to(world, moment + 1)
    :previous_strike => @go_to(world, starts[max(strike - 1, 0)])
    :next_strike => @go_to(world, starts.get(strike + 1) else return)
  }
}

pub fn Replay.step(edit self, world: World) {
  claim if (old self).is_true_to(world.history) { @is_true_to(world.history) }

  @steps_on_show += 1
  if @playhead.is_playing and (not @playhead.is_slow or @steps_on_show >= steps_per_slow_round) {
    @show(world, @playhead.place.moment + 1)
    @playhead.is_playing = not @playhead.place.is_last()
  }

  if @steps_on_show <= settling_steps { @field.solve(@slab.charge, @slab.is_live, cycles_per_step) }
}

pub fn Replay.scene(self, time: F64) -> Scene {
  Scene {
    slab: @slab,
    figures: @figures,
    potential: @field.potential.latest,
    time,
    revision: :past(@playhead.place.moment),
  }
}
