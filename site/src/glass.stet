// The shaders for the slab itself, and for the dark room around it.
import graphics { Texture }
import shading { Camera2d, Rgb, Rgba, Vec2, abs, exp, noise, rgb, saturate, sin, smoothstep, vec2 }
import ./frost { flash_color }
import ./pigments

const edge_light = rgb(0.22, 0.42, 1)

// The polished rim lies outside the cells, and is this many cells wide.
pub const rim: F32 = 4

// `size` is the slab's, and `pixel` is the width of one pixel, both in cells. `paint` has the
// charge in its red channel and the toughness in its green. `marks` is the camera's picture of the
// figures.
pub data Glass {
  size: Vec2,
  camera: Camera2d,
  pixel: F32,
  time: F32,
  paint: Texture,
  marks: Texture,
}

// The distance to the slab's face, which is negative inside it.
pub fn Glass.distance(self, at: Vec2) -> F32 {
  beyond = (at - @size / 2).map(abs) - @size / 2
  vec2(max(beyond.x, 0), max(beyond.y, 0)).length() + min(max(beyond.x, beyond.y), 0)
}

pub fn Glass.color_at(self, at: Vec2) -> Rgb {
  distance = @distance(at)
  on_face = smoothstep(@pixel, 0, distance)
  on_slab = smoothstep(rim + @pixel, rim, distance)
  slab = @rim_color(at).mix(@face(at), on_face) + @figures(at)
  @room(at).mix(slab, on_slab) + @edge_lines(at)
}

fn Glass.marks_at(self, at: Vec2) -> Rgba { @marks.sample((at - @camera.top_left) / @camera.size) }

fn light_of(mark: Rgba) -> Rgb { mark.rgb() + flash_color * mark.a }

// Flakes of frost glint as a band of light drifts over them, and the slab's back face adds a faint
// second image.
fn Glass.figures(self, at: Vec2) -> Rgb {
  mark = @marks_at(at)
  band = saturate(sin((at.x + at.y * 0.6) * 0.016 - @time * 0.45)).powi(4)
  glint = noise(at * 1.9 + vec2(@time * 0.5, 0)).powi(10) * (1 + 9 * band)
  reflection = light_of(@marks_at(@size / 2 + (at - @size / 2) * 1.018 - vec2(0, 1.2)))
  light_of(mark) + mark.rgb() * (band * 0.3 + glint) + reflection * edge_light * 0.07
}

// The slab is lit from below, and some of that light spills onto the wall behind it.
fn Glass.room(self, at: Vec2) -> Rgb {
  lowness = saturate(at.y / @size.y)
  edge_light * (exp(-max(@distance(at), 0) / 9) * (0.006 + 0.05 * lowness.powi(4)))
}

fn Glass.rim_color(self, at: Vec2) -> Rgb {
  lowness = saturate(at.y / @size.y)
  streaks = noise(vec2((at.x + at.y * 0.7) * 0.025, @distance(at) * 0.35))
  lit = edge_light * ((0.02 + 0.16 * lowness.powi(3)) * (0.3 + 1.6 * streaks * streaks))

  // The rim is a prism, and shows a squeezed mirror image of what's near it.
  on_edge = at.max(Vec2.zero()).min(@size)
  lit + light_of(@marks_at(on_edge + (on_edge - at) * 4)) * 0.2
}

// The two corners of the rim catch the light.
fn Glass.edge_lines(self, at: Vec2) -> Rgb {
  distance = @distance(at)
  lines = smoothstep(@pixel * 1.3, 0, abs(distance - rim))
    + 0.4 * smoothstep(@pixel * 1.3, 0, abs(distance))
  gleam = noise(vec2((at.x - at.y) * 0.014, 3.7)).powi(3)
  edge_light.mix(rgb(1, 1, 1), 0.3)
    * (lines * (0.1 + 0.6 * gleam + 0.4 * saturate(at.y / @size.y).powi(6)))
}

fn Glass.face(self, at: Vec2) -> Rgb {
  uv = at / @size
  slant = uv.x * 0.8 + uv.y * 0.35
  sheen = smoothstep(0.1, 0.3, slant) * smoothstep(0.34, 0.33, slant)
    + 0.5 * smoothstep(0.03, 0.02, abs(slant - 0.385))
  depth =
    0.006 + 0.01 * saturate(uv.y).powi(4) + 0.012 * exp(min(@distance(at), 0) / 6) + 0.004 * sheen
  paint = @paint.sample(uv)
  edge_light * depth
    + pigments.charge(at, paint.r, @time, @pixel) * (1 - paint.g)
    + pigments.toughness(at, paint.g, @pixel)
}
