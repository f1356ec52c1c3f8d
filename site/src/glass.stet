// The shaders for the slab itself, for what's painted into it, and for the dark room around it.
import graphics { Texture }
import shading {
  Rgb, Vec2, abs, exp, floor, fract, noise, random, rgb, saturate, sin, smoothstep, vec2,
}

pub const charge_color = rgb(0.02, 0.5, 0.55)
pub const toughness_color = rgb(0.9, 0.4, 0.07)
const edge_light = rgb(0.35, 0.55, 1)

// The polished rim lies outside the cells, and is this many cells wide.
pub const rim: F32 = 4

// `size` is the slab's, and `pixel` is the width of one pixel, both in cells. `paint` has the
// charge in its red channel and the toughness in its green.
pub data Glass { size: Vec2, pixel: F32, time: F32, paint: Texture }

// The distance to the slab's face, which is negative inside it.
pub fn Glass.distance(self, at: Vec2) -> F32 {
  beyond = (at - @size / 2).map(abs) - @size / 2
  vec2(max(beyond.x, 0), max(beyond.y, 0)).length() + min(max(beyond.x, beyond.y), 0)
}

pub fn Glass.color_at(self, at: Vec2) -> Rgb {
  distance = @distance(at)
  on_face = smoothstep(@pixel, 0, distance)
  on_slab = smoothstep(rim + @pixel, rim, distance)
  @room(at).mix(@rim_color(at).mix(@face(at), on_face), on_slab) + @edge_lines(at)
}

// The slab is lit from below, and some of that light spills onto the wall behind it.
fn Glass.room(self, at: Vec2) -> Rgb {
  lowness = saturate(at.y / @size.y)
  edge_light * (exp(-max(@distance(at), 0) / 9) * (0.006 + 0.05 * lowness.powi(4)))
}

fn Glass.rim_color(self, at: Vec2) -> Rgb {
  lowness = saturate(at.y / @size.y)
  streaks = noise(vec2((at.x + at.y * 0.7) * 0.025, @distance(at) * 0.35))
  edge_light * ((0.02 + 0.16 * lowness.powi(3)) * (0.3 + 1.6 * streaks * streaks))
}

// The two corners of the rim catch the light.
fn Glass.edge_lines(self, at: Vec2) -> Rgb {
  distance = @distance(at)
  lines = smoothstep(@pixel * 1.3, 0, abs(distance - rim))
    + 0.4 * smoothstep(@pixel * 1.3, 0, abs(distance))
  gleam = noise(vec2((at.x - at.y) * 0.014, 3.7)).powi(3)
  edge_light.mix(rgb(1, 1, 1), 0.3)
    * (lines * (0.1 + 0.6 * gleam + 0.4 * saturate(at.y / @size.y).powi(6)))
}

fn Glass.face(self, at: Vec2) -> Rgb {
  uv = at / @size
  slant = uv.x * 0.8 + uv.y * 0.35
  sheen = smoothstep(0.1, 0.3, slant) * smoothstep(0.34, 0.33, slant)
    + 0.5 * smoothstep(0.03, 0.02, abs(slant - 0.385))
  depth =
    0.007 + 0.016 * saturate(uv.y).powi(3) + 0.014 * exp(min(@distance(at), 0) / 6) + 0.004 * sheen
  paint = @paint.sample(uv)
  edge_light * depth + @charge(at, paint.r) + @toughness(at, paint.g)
}

// Trapped charge is a slowly churning mist, with motes that twinkle in it.
fn Glass.charge(self, at: Vec2, amount: F32) -> Rgb {
  swirl = noise(at * 0.03 + vec2(@time * 0.1, 0)) * 2.5
  mist = noise(at * 0.07 + vec2(swirl, swirl - @time * 0.2))
  haze = amount * (0.3 + amount) * (0.1 + 0.16 * mist)
  charge_color * haze + rgb(0.4, 1, 0.95) * @motes(at, amount)
}

// Each square of a lattice has one mote, which shows if there's enough charge around it.
fn Glass.motes(self, at: Vec2, amount: F32) -> F32 {
  square = (at / 3).map(floor)
  seed = (square.x * 4 + square.y * 4096).to_int_clamped(0, 4_000_000)
  turn = @time * (0.6 + random(seed) * 1.6) + random(seed + 1) * 60
  place =
    (square + vec2(0.5, 0.5) + vec2(random(seed + 2) - 0.5, random(seed + 3) - 0.5) * 0.66) * 3
  dot = smoothstep(0.15 + @pixel * 0.8, 0, (at - place).length())
  dot * smoothstep(0, 0.15, amount * amount - random(seed))
    * (0.06 + 0.9 * saturate(sin(turn)).powi(8))
}

// Tough material is amber, with a honeycomb in it and a bright border.
fn Glass.toughness(self, at: Vec2, amount: F32) -> Rgb {
  comb = smoothstep(0.5 - 0.03 - @pixel / 4.5, 0.5, honeycomb(at / 4.5))
  border = smoothstep(0.3, 0, abs(amount - 0.45))
  toughness_color * (amount * (0.045 + 0.16 * comb) + 0.14 * border)
}

// This is 0 in the middle of each hexagon, and 0.5 on its walls.
fn honeycomb(at: Vec2) -> F32 {
  period = vec2(1, 1.732)
  first = (((at / period).map(fract) - vec2(0.5, 0.5)) * period).map(abs)
  second = period / 2 - first
  nearest = if first.length_squared() < second.length_squared() { first } else { second }
  max(nearest.x, nearest.dot(vec2(0.5, 0.866)))
}
