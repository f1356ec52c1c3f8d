// The exhibit: a slab, the hands that paint it, and the strikes that drain it. It holds nothing on
// the GPU, so a visitor's work outlives a GPU that's lost.
import shading { Vec2 }
import ./figure { Figure }
import ./grid { Grid }
import ./history { History }
import ./layout
import ./old_charge { OldCharge }
import ./scene { Scene }
import ./slab { Slab, gains_no_charge, gains_no_paint, keeps_trees, loses_no_paint }
import ./strike { Strike, has_at_most_a_nail_more, has_followed }
import ./tool { Implement }
import ./touch { Touch }
import ./tree { Tree }

pub const step_seconds = 1.0 / 60.0

// Who or what is working the slab. A pointer goes by the browser's number for it.
pub type Hand = pointer(Int) | strike_button | ghost

// There's a figure for each of the slab's scars, and then one for its live tree during a strike.
// `touches` has the hands that are down, and `changed_by` those that have added paint, wiped some
// or driven in a nail. `revision` goes up whenever the slab may have changed.
pub type World {
  pub readonly slab: Slab,
  pub readonly strike: Strike,
  pub readonly history: History,
  pub readonly figures: List<Frozen<Figure>> = [],
  pub readonly touches: Map<Hand, Touch> = Map(),
  pub readonly changed_by: Set<Hand> = Set(),
  pub readonly time: F64 = 0.0,
  pub readonly revision: Int = 0,
  old_charge: OldCharge = OldCharge(),
}
  claim @figures.size == @slab.scars.size + (if @slab.live.channels.is_empty() { 0 } else { 1 })
  // Nothing that a visitor does harms a tree, and only a brush adds charge or toughness.
  claim every method { keeps_trees(@slab, old @slab) }
  claim every method {
    if old @touches.is_empty() {
      gains_no_charge(@slab, old @slab) and @slab.toughness == old @slab.toughness
    }
  }
  // Erasers never add paint, and nothing else takes it back.
  claim every method {
    if (every _, touch in old @touches { touch.is_eraser() }) { gains_no_paint(@slab, old @slab) }
  }
  claim every method {
    if (every _, touch in old @touches { not touch.is_eraser() }) {
      loses_no_paint(@slab, old @slab)
    }
  }
  // Apart from a tap's nail, every channel grows where the strike's field exceeds the strength.
  claim every method except [tap, release] { has_followed(@strike.field, @slab, old @slab) }
  // That's about the live tree, so a scar may only be the live tree as the call found it.
  claim every method {
    @slab.scars == old @slab.scars or @slab.scars == old @slab.scars + [Frozen.of(old @slab.live)]
  }
  // The history is this slab's own, and only a tap or a round adds to it.
  claim @history.leads_to(@slab)
  claim every method except [tap, release, step] { identical(@history, old @history) }

pub fn World.new(grid: Grid, seed: Int) -> World {
  World { slab: Slab(grid), strike: Strike(grid, seed), history: History(grid) }
}

// A new world that's as this one was at round 0 of a strike, but has chances of its own.
pub fn World.before_strike(self, number: Size, seed: Int) -> World {
  claim result.slab == @history.slabs[@history.starts[number]]

  slab = @history.slab_at(@history.starts[number])
  figures = @figures_before(slab.scars.size)
  World { slab, strike: Strike(@slab.grid, seed), history: @history.before_strike(number), figures }
}

pub fn World.is_striking(self) -> Bool { not @slab.live.channels.is_empty() }

pub fn World.scene(self) -> Scene {
  Scene {
    slab: @slab,
    figures: @figures,
    potential: @strike.field.potential.latest,
    time: @time,
    revision: :present(@revision),
  }
}

// Whether any charge has been painted since the latest tap, and not wiped away.
pub fn World.has_fresh_charge(self) -> Bool { @old_charge.is_exceeded_in(@slab) }

pub fn World.press(edit self, hand: Hand, at: Vec2, implement: Implement) {
  @old_charge.forget_lost(@slab)
  @touches[hand] = Touch(implement, at)
}

pub fn World.drag(edit self, hand: Hand, at: Vec2) {
  claim has_credited(hand, self, old self)

  edit touch = @touches.get(hand) else return
  @revision += 1
  if touch.move_to(edit @slab, at) { @changed_by.add(hand) }
}

pub fn World.release(edit self, hand: Hand) {
  claim has_at_most_a_nail_more(@slab, old @slab)
  claim has_noted_any_start(self, old self)
  claim has_credited(hand, self, old self)

  touch = @touches.swap_remove(hand) else return
  if touch.is_tap { @tap(hand, touch.at) }
}

// The browser has taken the pointer away, which isn't a tap.
pub fn World.cancel(edit self, hand: Hand) { _ = @touches.swap_remove(hand) }

pub fn World.cancel_all(edit self) {
  claim identical(@slab, old @slab)

  @touches.clear()
}

pub fn World.tap(edit self, hand: Hand, at: Vec2) {
  claim @is_striking() and has_at_most_a_nail_more(@slab, old @slab)
  claim has_noted_any_start(self, old self)
  claim has_credited(hand, self, old self)

  if not @is_striking() {
    @history.begin_strike(@slab)
    @figures.push(Frozen.of(Figure()))
  }

  @old_charge = OldCharge.all_of(@slab)
  if @strike.ground(edit @slab, layout.cell_to_ground(@slab.grid, at)) { @changed_by.add(hand) }
}

// Whether this hand, and no other, has joined `changed_by` just if the slab has changed.
spec fn has_credited(hand: Hand, after: World, before: World) -> Bool {
  every other: Hand {
    after.changed_by.has(other)
      == (before.changed_by.has(other) or (other == hand and after.slab != before.slab))
  }
}

// If a strike has begun, the one new moment is the slab just before it, and otherwise there's none.
spec fn has_noted_any_start(after: World, before: World) -> Bool {
  if after.is_striking() and not before.is_striking() {
    after.history.slabs == before.history.slabs + [before.slab]
      and after.history.starts == before.history.starts + [before.history.size()]
  } else {
    identical(after.history, before.history)
  }
}

// Whether no strike is under way, and no brush is down.
pub spec fn World.is_at_rest(self) -> Bool { not @is_striking() and @touches.is_empty() }

pub fn World.step(edit self) {
  claim every hand in @changed_by { old @changed_by.has(hand) or old @touches.has(hand) }
  claim every hand in old @changed_by { @changed_by.has(hand) }

  // Each round is noted just as it leaves the slab, and the time between strikes isn't.
  claim if old @is_striking() {
    @history.slabs == old @history.slabs + [@slab] and @history.starts == old @history.starts
  } else {
    identical(@history, old @history)
  }

  claim if old @is_at_rest() {
    @is_at_rest() and identical(@slab, old @slab) and identical(@changed_by, old @changed_by)
  }

  @time += step_seconds
  is_round = @is_striking()
  if is_round or not @touches.is_empty() { @revision += 1 }
  for hand, edit touch in @touches {
    if touch.step(edit @slab) { @changed_by.add(hand) }
  }

  @strike.advance(edit @slab)
  if is_round { @history.note(@slab) }
  for number, edit figure in @figures {
    if figure.is_cold() { continue }
    is_live = number == @slab.scars.size
    tree = tree_of(@slab, number)
    figure.edit_value((edit it) => it.follow(tree, @slab.grid, is_live, F32(step_seconds)))
  }
}

// The figures of the strikes before this one, with no afterglow left.
pub fn World.figures_before(self, strike: Size) -> List<Frozen<Figure>> {
  @figures[..strike].map(figure => if figure.is_cold() {
    figure
  } else {
    Frozen.of(figure.frosted())
  })
}

// The tree that a figure shows.
pub fn tree_of(slab: Slab, figure: Size) -> read Tree {
  if figure < slab.scars.size { slab.scars[figure] } else { slab.live }
}
