// How a tree looks: where its channels run, how thick they are, and how much current is in them.
// The tree itself only knows cells and charges.
import shading { Quad, Vec2, random, saturate, vec2 }
import ./grid { Grid }
import ./layout
import ./tree { Tree }

// A figure has stopped glowing by this long after its strike has ended.
pub const afterglow_seconds: F32 = 6

// In each step, a channel's current moves this far toward the charge that has just passed.
const current_gain: F32 = 0.08

// One channel, from its parent's place to its own. `current` is the charge that has lately passed
// in each step. `born` is the figure's age when it appeared, and `extended` its age when anything
// last grew beyond it. `distance` is how far it is from the nail, along the branches.
pub data Segment {
  from: Vec2,
  to: Vec2,
  radius: F32 = 0,
  current: F32 = 0,
  born: F32,
  extended: F32 = -99,
  distance: F32,
}

// The current on a scale that suits the eye and the ear, where 1 is a large strike at its height.
pub fn Segment.power(self) -> F32 { (max(@current, 0) / 20_000).pow(0.4) }

// A nail's own segment has no length, so it's given a direction.
pub fn Segment.quad(self, reach: F32) -> Quad {
  Quad.stroke(@from, if @to == @from { @to + vec2(0.01, 0) } else { @to }, reach)
}

// How far along the segment a place is, from 0 beside its start to 1 beside its end.
pub fn Segment.progress_of(self, at: Vec2) -> F32 {
  (at - @from).dot(@to - @from) / max((@to - @from).length_squared(), 0.0001)
}

pub fn Segment.distance_to(self, at: Vec2) -> F32 {
  (at - @from.mix(@to, saturate(@progress_of(at)))).length()
}

// A channel that a nail made.
pub data Root { id: Size, cell: Size }

// What the CPU remembers of a channel. Its `heir` is its busiest twig, which carries its line on.
data Joint { home: Vec2, through: Int = 0, heir: Size? = none }

// There's a segment and a joint for each channel, in the same order. `age` is the time since the
// strike began, and `cooling` the time since it ended.
pub type Figure {
  pub readonly segments: List<Segment> = [],
  pub readonly roots: List<Root> = [],
  pub readonly age: F32 = 0,
  pub readonly cooling: F32 = 0,
  joints: List<Joint> = [],
}

pub fn Figure.new() -> Figure { Figure {} }

pub fn Figure.is_cold(self) -> Bool { @cooling >= afterglow_seconds }

// A channel is thickest where the most charge has passed. One that carried none is a hairline.
fn radius_for(through: Int) -> F32 { 0.0058 * (F32(through) + 40).pow(0.375) }

// The channels stop moving when their strike ends, so a replay always finds them where they were.
pub fn Figure.follow(edit self, tree: Tree, grid: Grid, is_live: Bool, seconds: F32) {
  @age += seconds
  if not is_live { @cooling += seconds }
  for id in @segments.size..tree.channels.size { @add(tree, grid, id) }
  for id in 0..@segments.size {
    @measure(tree, id)
    if is_live and tree.channels[id].parent is some(parent) { @smooth(id, parent) }
  }
}

// Each channel is shifted a little within its cell, which hides the grid.
fn Figure.add(edit self, tree: Tree, grid: Grid, id: Size) {
  channel = tree.channels[id]
  shift = vec2(random(channel.cell * 2) - 0.5, random(channel.cell * 2 + 1) - 0.5) * 0.7
  home = layout.center_of(grid, channel.cell) + shift
  distance = if channel.parent is some(parent) { @segments[parent].distance + 1 } else { 0 }
  @joints.push(Joint { home })
  @segments.push(Segment { from: home, to: home, born: @age, distance })
  if channel.parent is none { @roots.push(Root { id, cell: channel.cell }) }
  @mark_extended(tree, channel.parent)
}

// Lights the way from a growing tip back to its nail, even where no charge is flowing yet.
fn Figure.mark_extended(edit self, tree: Tree, from: Size?) {
  var next = from
  while next is some(id) and @segments[id].extended != @age {
    @segments[id].extended = @age
    next = tree.channels[id].parent
  }
}

fn Figure.measure(edit self, tree: Tree, id: Size) {
  channel = tree.channels[id]
  passed = channel.through - @joints[id].through
  edit segment = @segments[id]
  segment.current += (F32(passed) - segment.current) * current_gain
  if passed == 0 and segment.radius > 0 { return }

  @joints[id].through = channel.through
  segment.radius = radius_for(channel.through)
  edit parent = @joints[channel.parent else return]
  if parent.heir is some(heir) and tree.channels[heir].through >= channel.through { return }
  parent.heir = id
}

// A channel is drawn toward its parent and its heir, which turns a staircase of cells into a curve.
fn Figure.smooth(edit self, id: Size, parent: Size) {
  from = @segments[parent].to
  if @joints[id].heir is some(heir) {
    @segments[id].to = (from + @joints[id].home + @segments[heir].to) / 3
  }

  @segments[id].from = from
}

// ## Looking back

pub fn Figure.frosted(self) -> Figure { Figure { ..self, cooling: afterglow_seconds } }

// A still of this figure after its first `steps`, when it had only grown into `tree`. Its channels
// lie where they came to rest, so they don't quiver from one still to the next.
pub fn Figure.still(self, tree: Tree, steps: Size, seconds: F32) -> Figure {
  // This rounds as `follow` did, so that no channel is born after it.
  var age: F32 = 0
  for _ in 0..steps { age += seconds }

  count = tree.channels.size
  var segments = List.filled_by(count, id => {
    Segment { from, to, born, distance, .. } = @segments[id]
    channel = tree.channels[id]
    current = F32(channel.pickup) * current_gain * (1 - current_gain).pow((age - born) / seconds)
    Segment { from, to, radius: radius_for(channel.through), current, born, distance }
  })

  for id in reverse 0..count {
    Segment { current, born, extended, .. } = segments[id]
    edit parent = segments[tree.channels[id].parent else continue]
    parent.current += current
    parent.extended = max(parent.extended, max(born, extended))
  }

  Figure { segments, roots: @roots.filter(root => root.id < count), age }
}
