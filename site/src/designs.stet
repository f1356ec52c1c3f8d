// Ready-made things to paint and strike. Each is a script of what a visitor could do by hand.
import math { tau }
import shading { Vec2, direction, mix, vec2 }
import ./brush { Brush, Paint }

pub table Design | title: Str | blurb: Str {
  tree           | "Tree"     | "One nail drains a whole cloud, so the trunk carries it all."
  star           | "Star"     | "A nail in the middle drains the charge from every side."
  orchard        | "Orchard"  | "Walls keep each strike from the charge that the next will find."
  spiral         | "Spiral"   | "The field can't break the tough wall, so the channels wind round it."
  rivals         | "Rivals"   | "Four nails compete, and each starves the others where they meet."
  maze           | "Maze"     | "The leaders feel their way round each wall to the charge beyond."
  islands        | "Islands"  | "Channels cross clear material to reach charge, and thicken when they find it."
}

pub fn Design.next(self) -> Design { Design.all[(Int(self) + 1) % Design.all.size] }

// `wait` lasts until the strike has ended.
pub type Act = stroke(brush: Brush, path: List<Vec2>) | tap(Vec2) | wait

// Writes a script for a slab of `size` cells. Its places run from (0, 0) to (1, 1) across the slab,
// and its radii are shares of the slab's shorter side.
type Script { size: Vec2, acts: List<Act> = [] }

pub fn Design.acts(self, size: Vec2) -> List<Act> {
  var script = Script { size }
  match self {
    :tree => script.tree()
    :star => script.star()
    :orchard => script.orchard()
    :spiral => script.spiral()
    :rivals => script.rivals()
    :maze => script.maze()
    :islands => script.islands()
  }

  script.acts
}

fn Script.tree(edit self) {
  @cloud(vec2(0.5, 0.42), vec2(0.4, 0.33), 0.1)
  @strike([vec2(0.5, 1)])
}

fn Script.star(edit self) {
  @cloud(vec2(0.5, 0.5), vec2(0.43, 0.39), 0.1)
  @strike([vec2(0.5, 0.5)])
}

fn Script.orchard(edit self) {
  for x in [F32(0.333), 0.667] { @wall([vec2(x, -0.02), vec2(x, 1.02)]) }
  for x in [F32(0.16), 0.5, 0.84] { @cloud(vec2(x, 0.42), vec2(0.105, 0.33), 0.07) }
  for x in [F32(0.16), 0.84, 0.5] { @strike([vec2(x, 1)]) }
}

fn Script.spiral(edit self) {
  (center, radii) = (vec2(0.5, 0.5), vec2(0.5, 0.5))

  // The wall is the charge's coil turned halfway round, without its two ends.
  @wall(coil(center, -radii, 1.5)[14..62])
  @stroke(:charge, 0.17, coil(center, radii, 1.5))
  @strike([center])
}

fn Script.rivals(edit self) {
  zigzag = List.filled_by(11, k => vec2(0.08 + F32(k) * 0.084, if k % 2 == 0 { 0.1 } else { 0.9 }))
  @stroke(:charge, 0.16, zigzag)
  @strike([vec2(0, 0.7), vec2(0.36, 0), vec2(1, 0.7), vec2(0.55, 1)])
}

fn Script.maze(edit self) {
  @wall([vec2(0.25, 1.02), vec2(0.25, 0.36)])
  @wall([vec2(0.5, -0.02), vec2(0.5, 0.64)])
  @wall([vec2(0.75, 1.02), vec2(0.75, 0.36)])
  @stroke(:charge, 0.19, List.filled_by(97, k => {
    x = mix(0.1, 0.9, F32(k) / 96)
    vec2(x, 0.5 + 0.33 * (x * 2 * tau).cos())
  }))

  @strike([vec2(0.1, 1)])
}

fn Script.islands(edit self) {
  for center in [
    vec2(0.13, 0.62), vec2(0.27, 0.24), vec2(0.52, 0.2), vec2(0.77, 0.27), vec2(0.88, 0.66),
  ] {
    @cloud(center, vec2(0.15, 0.15) * @shorter_side() / @size, 0.05)
  }

  @strike([vec2(0.5, 1)])
}

fn Script.shorter_side(self) -> F32 { min(@size.x, @size.y) }

fn Script.stroke(edit self, paint: Paint, radius: F32, path: [Vec2]) {
  brush = Brush { paint, radius: max(radius * @shorter_side(), 2.5) }
  @acts.push(:stroke(brush, path.map(place => place * @size)))
}

fn Script.wall(edit self, path: [Vec2]) { @stroke(:toughness, 0.024, path) }

// Fills an ellipse with charge, by a coil whose turns just overlap.
fn Script.cloud(edit self, center: Vec2, radii: Vec2, brush_radius: F32) {
  widest = max(radii.x * @size.x, radii.y * @size.y)
  turns = widest / (1.45 * brush_radius * @shorter_side())
  @stroke(:charge, brush_radius, coil(center, radii, turns))
}

// Taps all of these at once, and waits for the strike to end.
fn Script.strike(edit self, places: [Vec2]) {
  for place in places { @acts.push(:tap(place * @size)) }
  @acts.push(:wait)
}

// A spiral that widens from its center to the bottom of an ellipse.
fn coil(center: Vec2, radii: Vec2, turns: F32) -> List<Vec2> {
  count = (turns * 48).to_int_clamped(2, 10_000)
  List.filled_by(count + 1, k => {
    progress = F32(k) / F32(count)
    center + direction((progress - 1) * turns * tau + tau / 4) * radii * progress
  })
}
