// How a discharge grows. Each round solves the field and then extends channels at random, most
// often where the field is strongest. A branch that gets ahead drains the field around it, and so
// starves those behind.
import random
import vectors { Vec2, vec2 }
import ./field { Field, headroom }
import ./grid { Grid, Step }
import ./slab { Slab, gains_no_charge, keeps_trees }
import ./tree { has_grown_from }

// The higher this is, the more the strongest tips win, and the barer the tree.
const greed = 1.25

// A crack prefers to run straight on, which makes its twigs lean outward like a fern's. It keeps
// `inertia` of its heading at each step.
const straightness = 2.4
const inertia = 0.85

// The chance that the most eager channel extends in a round.
const pace = 0.7

// Two cycles leave the field a little too strong here and there, which `Field.surely_along` allows
// for.
const cycles_per_round = 2

// A new nail changes the whole field, so a strike neither starts nor ends until the solver has had
// this long. But a rival doesn't stop it growing, or quick taps would freeze it. That's as safe as
// a wipe is, since `Field.surely_along` discounts a field that's still changing.
const settling_rounds = 15

// A tip that has just moved may pause while the solver catches up, so one quiet round isn't the
// end.
const quiet_rounds_to_end = 10

// `headings` has one entry for each of the slab's live channels. `round` is the latest that this
// strike has played, and it ends with `last_round` unless a nail or a channel puts that off.
pub type Strike {
  pub readonly field: Field,
  headings: List<Vec2<F64>> = [],
  round: Size = 0,
  last_round: Size = 0,
  rng: random.Rng,
}

// A step that a channel could take, and how eager it is to take one.
data Sprout { id: Size, step: Step, urge: F64 }

pub fn Strike.new(grid: Grid, seed: Int) -> Strike {
  Strike { field: Field(grid), rng: random.new(seed) }
}

pub spec fn has_at_most_a_nail_more(after: Slab, before: Slab) -> Bool {
  count = before.live.channels.size
  after.scars.size == before.scars.size
    and after.toughness == before.toughness
    and (after.live.channels.size == count
      or (after.live.channels.size == count + 1 and after.live.channels[count].parent is none))
}

// Starts a strike at a cell, or gives the one that's under way another root. Returns whether a nail
// went in, which it doesn't where the cell is grounded already.
pub fn Strike.ground(edit self, edit slab: Slab, cell: Size) -> ignorable Bool {
  claim result == (slab != old slab)
  claim keeps_trees(slab, old slab) and gains_no_charge(slab, old slab)
  claim has_at_most_a_nail_more(slab, old slab) and not slab.live.channels.is_empty()

  if slab.live.channels.is_empty() { @round = 0 }
  if not slab.ground(cell) { return false }
  @headings.push(inward(slab.grid, cell))
  @last_round = @round + settling_rounds + quiet_rounds_to_end
  true
}

// A nail in an edge splits the slab straight inward, and one in the face favors no direction.
pub fn inward(grid: Grid, cell: Size) -> Vec2<F64> {
  var sum = Vec2<F64>.zero()
  for step in Step.all {
    if grid.neighbor(cell, step) is none { sum -= direction(step) }
  }

  sum.normalize_or_zero()
}

fn direction(step: Step) -> Vec2<F64> {
  vec2(F64(step.across), F64(step.down)) * (if step.is_diagonal() { 0.5.sqrt() } else { 1.0 })
}

// Whether each new channel has grown from one that was there before, where this field exceeds the
// strength. So none is a new root, and none has grown on the field of a tip that it never saw.
pub spec fn has_followed(field: Field, after: Slab, before: Slab) -> Bool {
  every id in before.live.channels.size..after.live.channels.size {
    channel = after.live.channels[id]
    channel.parent is some(parent) and parent < before.live.channels.size and any step in Step.all {
      start = after.live.channels[parent].cell
      after.grid.neighbor(start, step) == some(channel.cell)
        and field.surely_along(start, step) > F64(after.strength(channel.cell))
    }
  }
}

// Plays one round, whose channels all grow at once. When the field is too weak everywhere, the
// strike is over and its tree cools.
pub fn Strike.advance(edit self, edit slab: Slab) {
  claim has_followed(@field, slab, old slab)

  // That field is solved afresh, for the slab as it was when the round began.
  claim before Slab.extend { Field.solve returned _ }
  claim before Field.solve(_, charge, is_grounded, _) {
    charge == old slab.charge and is_grounded == old slab.is_live
  }

  claim keeps_trees(slab, old slab) and gains_no_charge(slab, old slab)
  claim slab.toughness == old slab.toughness
  claim if old slab.live.channels.is_empty() { identical(slab, old slab) }
  claim if slab.scars.size > old slab.scars.size {
    slab.scars == old slab.scars + [Frozen.of(old slab.live)]
      and slab.live.channels.is_empty()
      and not old slab.live.channels.is_empty()
  } else {
    slab.live.channels.is_empty() == old slab.live.channels.is_empty()
  }

  if slab.live.channels.is_empty() { return }
  @field.solve(slab.charge, slab.is_live, cycles_per_round)
  @round += 1
  if @round <= settling_rounds { return }

  if @grow(edit slab) {
    @last_round = max(@last_round, @round + quiet_rounds_to_end)
  } else if @round == @last_round {
    slab.cool()
    @headings.clear()
  }
}

// Returns false if no step even looks open. One that the slab still refuses keeps the strike going,
// since the field there has yet to settle.
fn Strike.grow(edit self, edit slab: Slab) -> Bool {
  claim has_followed(@field, slab, old slab)
  claim has_grown_from(slab.live.channels, old slab.live.channels)
  claim gains_no_charge(slab, old slab)
  claim slab.grid == old slab.grid and slab.toughness == old slab.toughness
  claim identical(slab.scars, old slab.scars)
  claim result or identical(slab, old slab)

  var sprouts = List<Sprout>()
  for id in 0..slab.live.channels.size {
    invariant every sprout in sprouts { sprout.id < id }

    if @sprout_of(slab, id) is some(sprout) { sprouts.push(sprout) }
  }

  strongest = sprouts.max_by(sprout => sprout.urge) else return false
  for sprout in sprouts {
    invariant has_followed(@field, slab, old slab)

    is_chosen = @rng.chance(pace * sprout.urge / strongest.urge)
    if is_chosen and slab.extend(sprout.id, sprout.step, @field) {
      @headings.push(@headings[sprout.id] * inertia + direction(sprout.step) * (1.0 - inertia))
    }
  }

  true
}

// Picks one of the steps that look open to a channel, each in proportion to its urge. The slab has
// the last word.
fn Strike.sprout_of(edit self, slab: Slab, id: Size) -> Sprout? {
  start = slab.live.channels[id].cell
  var total = 0.0, chosen = Step.east
  for step in Step.all {
    end = slab.grid.neighbor(start, step) else continue
    if slab.is_live[end] { continue }
    stress = @field.along(start, step) / F64(slab.strength(end))
    if stress <= headroom { continue }

    urge = stress.pow(greed) * (straightness * direction(step).dot(@headings[id])).exp()
    total += urge
    if @rng.chance(urge / total) { chosen = step }
  }

  if total > 0.0 { Sprout { id, step: chosen, urge: total } } else { none }
}
