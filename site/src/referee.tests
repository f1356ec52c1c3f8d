// Judges a strike's rounds against the true field. It works that out for itself, in another way
// than the solver does, and shares no code with it.
import ./grid { Grid, Step }
import ./slab { Slab }
import ./world { World }

const face_leak = 1.0 / (48.0 * 48.0)

// No potential is out by more than the largest imbalance over `face_leak`, so by less than 1.
const largest_imbalance = 0.0004

// `unpainted_rounds` counts the rounds since the slab last got more charge, and `stalled_rounds`
// those in a row that had field to follow, and grew nothing.
pub type Referee {
  potential: List<F64>,
  painted: Int = 0,
  unpainted_rounds: Int = 0,
  stalled_rounds: Int = 0,
  pub readonly channels_judged: Int = 0,
}

pub fn Referee.new(grid: Grid) -> Referee { Referee { potential: List.filled(grid.size(), 0.0) } }

// Steps the world, and judges its round by the slab as it was when that began.
pub fn Referee.watch_step(edit self, edit world: World) {
  // The brushes pour before the round.
  var before = copy world.slab, touches = copy world.touches
  for _, edit touch in touches { touch.step(edit before) }
  @unpainted_rounds = if before.painted == @painted { @unpainted_rounds + 1 } else { 0 }
  @painted = before.painted

  world.step()
  has_grown = world.slab.live.channels.size > before.live.channels.size
  has_ended = world.slab.scars.size > before.scars.size
  if has_grown or has_ended { @solve(before) }
  if has_grown { @judge_growth(before, world) }
  if has_ended and @unpainted_rounds >= 10 { expect not @has_field_to_follow(before) }
}

// This also lets a strike stall for no more than half a second. It's slower, since it has to solve
// the rounds in which nothing grows.
pub fn Referee.time_step(edit self, edit world: World) {
  judged = @channels_judged
  @watch_step(edit world)
  is_idle = world.is_striking() and @channels_judged == judged
  if is_idle { @solve(world.slab) }
  @stalled_rounds = if is_idle and @has_field_to_follow(world.slab) {
    @stalled_rounds + 1
  } else {
    0
  }

  expect @stalled_rounds <= 30
}

pub fn Referee.watch_strike(edit self, edit world: World) {
  while world.is_striking() { @watch_step(edit world) }
}

fn Referee.judge_growth(edit self, before: Slab, world: World) {
  for channel in world.slab.live.channels[before.live.channels.size..] {
    parent = before.live.channels[channel.parent else panic("only a tap makes a root")]
    expect @stress(before, parent.cell, channel.cell) > 1.0
    @channels_judged += 1
  }

  // Few of the steps that are allowed get taken, so a rare mistake shows up far sooner among all of
  // them. None may use up even half of the headroom.
  for id, channel in before.live.channels {
    for step in Step.all {
      end = before.grid.neighbor(channel.cell, step) else continue
      if before.can_extend(id, step, world.strike.field) {
        expect @stress(before, channel.cell, end) > 1.1
      }
    }
  }
}

fn Referee.has_field_to_follow(self, slab: Slab) -> Bool {
  for channel in slab.live.channels {
    for step in Step.all {
      end = slab.grid.neighbor(channel.cell, step) else continue
      if not (@stress(slab, channel.cell, end) < 1.25) { return true }
    }
  }

  false
}

// The field from a grounded cell to its neighbor, as a multiple of the strength there.
fn Referee.stress(self, slab: Slab, start: Size, end: Size) -> F64 {
  columns = slab.grid.columns
  (across, down) = (end % columns - start % columns, end / columns - start / columns)
  strength = 120.0 + F64(slab.toughness[end]).powi(2)
  @potential[end] / F64(across * across + down * down).sqrt() / strength
}

// This is the method of conjugate gradients, starting from the last answer.
fn Referee.solve(edit self, slab: Slab) {
  size = slab.grid.size()
  for cell in 0..size {
    if slab.is_live[cell] { @potential[cell] = 0.0 }
  }

  var outflow = List.filled(size, 0.0)
  find_outflow(slab, @potential, edit outflow)
  var imbalance = List.filled_by(size, cell => F64(slab.charge[cell]) - outflow[cell])
  for cell in 0..size {
    if slab.is_live[cell] { imbalance[cell] = 0.0 }
  }

  var heading = copy imbalance, error = dot(imbalance, imbalance)
  while imbalance.any(amount => amount.abs() > largest_imbalance) {
    find_outflow(slab, heading, edit outflow)
    length = error / dot(heading, outflow)
    for cell in 0..size {
      @potential[cell] += length * heading[cell]
      imbalance[cell] -= length * outflow[cell]
    }

    last_error = replace(edit error, dot(imbalance, imbalance))
    for cell in 0..size {
      heading[cell] = imbalance[cell] + heading[cell] * (error / last_error)
    }
  }
}

// The charge that each cell would need to have this potential. Nothing flows past the slab's edge.
fn find_outflow(slab: Slab, potential: [F64], edit outflow: [F64]) {
  (columns, rows) = (slab.grid.columns, slab.grid.rows)
  for row in 0..rows {
    for column in 0..columns {
      cell = row * columns + column
      here = potential[cell]
      var total = here * face_leak
      if column > 0 { total += here - potential[cell - 1] }
      if column + 1 < columns { total += here - potential[cell + 1] }
      if row > 0 { total += here - potential[cell - columns] }
      if row + 1 < rows { total += here - potential[cell + columns] }
      outflow[cell] = if slab.is_live[cell] { 0.0 } else { total }
    }
  }
}

fn dot(a: [F64], b: [F64]) -> F64 {
  var total = 0.0
  for k in 0..a.size { total += a[k] * b[k] }
  total
}
