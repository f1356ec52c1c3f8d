// The shaders for a figure's channels, which flash violet and then cool to frost.
import shading { Quad, Rgb, Rgba, Vec2, exp, mix, noise, rgb, saturate, sin, smoothstep, vec2 }
import ./figure { Figure, Segment, afterglow_seconds }

pub const flash_color = rgb(0.33, 0.115, 1)

// Each strike lies at its own depth and catches the light differently, which tells them apart.
const tints: [Rgb; _] = [
  rgb(0.25, 0.5, 1), rgb(0.95, 0.42, 0.8), rgb(0.5, 0.95, 0.7), rgb(0.6, 0.45, 1),
]

// What all of one figure's segments share. `pixel` is the width of one pixel, in cells.
pub data Frost { tint: Rgb, age: F32, cooling: F32, pixel: F32 }

pub fn Frost.of(figure: Figure, number: Size, pixel: F32) -> Frost {
  Frost { tint: tints[number % tints.size], age: figure.age, cooling: figure.cooling, pixel }
}

// How far the tiny cracks beside a channel reach from its middle.
fn feather_reach(segment: Segment) -> F32 {
  0.45 + segment.radius * 2.2 + segment.radius.sqrt() * 1.2
}

pub fn Frost.quad(self, segment: Segment) -> Quad { segment.quad(feather_reach(segment) + @pixel) }

// The color is the frost's, and the alpha is how brightly the channel is flashing.
pub fn Frost.mark(self, segment: Segment, at: Vec2) -> Rgba {
  away = segment.distance_to(at)

  // A channel that's thinner than a pixel is drawn a pixel wide, and fainter.
  width = max(segment.radius, @pixel * 0.5)
  core =
    smoothstep(width + @pixel * 0.6, width - @pixel * 0.6, away) * (segment.radius / width).pow(0.9)
  grain =
    mix(1, 0.55 + noise(at * 1.7) * noise(at * 0.6) * 2.6, smoothstep(0.2, 0.9, segment.radius))
  feathers = feathers_at(segment, at)
  color = @tint.mix(rgb(1, 1, 1), 0.55 * smoothstep(0, 0.9, segment.radius)) * (core * grain)
  (color.max(@tint * feathers) * @frostiness(segment)).with_alpha(core * @heat(segment))
}

// Fine cracks lean away from the nail on both sides, as the barbs of a feather do.
fn feathers_at(segment: Segment, at: Vec2) -> F32 {
  (along, away) = (segment.progress_of(at), segment.distance_to(at))
  barb = segment.distance + along - away * 1.1
  side: F32 = if (segment.to - segment.from).cross(at - segment.from) > 0 { 7 } else { 19 }
  length = feather_reach(segment) * (0.35 + 0.65 * noise(vec2(barb * 0.9, side)))
  barbs = noise(vec2(barb * 2.6, side + 5)).powi(2) * smoothstep(length, 0, away)
  is_beside = smoothstep(1, 0.6, (along - 0.5).abs())
  barbs * is_beside * (0.15 + 1.1 * saturate(segment.radius))
}

// The frost comes up as the flash dies down.
fn Frost.frostiness(self, segment: Segment) -> F32 {
  mix(0.1, 1, smoothstep(0, 2.5 + segment.radius, @cooling))
}

// A channel sparks as it opens, flickers while it leads to a growing tip, and glows with the
// current in it, which runs toward the nail in pulses. The thickest stay hot for longest.
fn Frost.heat(self, segment: Segment) -> F32 {
  spark = 16 * exp((segment.born - @age) * 9)
  leading = 7 * exp((segment.extended - @age) * 5)
  pulse = 1 + 0.35 * sin(segment.distance * 0.22 + @age * 15)
  current = 0.42 * max(segment.current, 0).pow(0.3) * pulse
  ember = (1.3 + segment.radius * 1.5) * exp(-@cooling / (0.6 + segment.radius * 0.5))
  (spark + max(leading, current) + ember) * smoothstep(afterglow_seconds, 3, @cooling)
}
