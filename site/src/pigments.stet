// The shaders for what's painted into the slab. Places and `pixel`, the width of one pixel, are in
// cells, and amounts run from 0 to 1.
import shading { Rgb, Vec2, abs, floor, fract, noise, random, rgb, saturate, sin, smoothstep, vec2 }

pub const charge_color = rgb(0.02, 0.55, 0.6)
pub const toughness_color = rgb(0.9, 0.38, 0.05)
const deep_charge_color = rgb(0, 0.24, 0.6)

// Trapped charge is a slowly churning mist, with bright wisps and motes that twinkle in it.
pub fn charge(at: Vec2, amount: F32, time: F32, pixel: F32) -> Rgb {
  swirl = noise(at * 0.025 + vec2(time * 0.1, 0)) * 3
  mist = noise(at * 0.05 + vec2(swirl, swirl - time * 0.2))
  wisps = (1 - abs(mist - noise(at * 0.08 + vec2(-swirl, time * 0.15)))).powi(14)
  haze =
    deep_charge_color.mix(charge_color, 0.35 + 0.4 * mist) * (0.15 + 0.06 * mist + 0.05 * wisps)
  haze * (amount * (1.3 - 0.3 * amount)) + rgb(0.3, 1, 0.95) * motes(at, amount, time, pixel)
}

// Each square of a lattice has one mote, which shows if there's enough charge around it.
fn motes(at: Vec2, amount: F32, time: F32, pixel: F32) -> F32 {
  square = (at / 3).map(floor)
  seed = (square.x * 4 + square.y * 4096).to_int_clamped(0, 4_000_000)
  turn = time * (0.6 + random(seed) * 1.6) + random(seed + 1) * 60
  place = (square + vec2(0.17, 0.17) + vec2(random(seed + 2), random(seed + 3)) * 0.66) * 3
  dot = smoothstep(0.15 + pixel * 0.8, 0, (at - place).length())
  twinkle = 0.1 + 0.9 * saturate(sin(turn)).powi(8)
  dot * twinkle * smoothstep(0, 0.15, amount * amount - random(seed))
}

// Tough material is amber, with a honeycomb in it and a bright border.
pub fn toughness(at: Vec2, amount: F32, pixel: F32) -> Rgb {
  comb = smoothstep(0.47 - pixel / 4.5, 0.5, honeycomb(at / 4.5))
  border = smoothstep(0.35, 0, abs(amount - 0.45))
  toughness_color * (amount * (0.07 + 0.2 * comb) + 0.24 * border)
}

// This is 0 in the middle of each hexagon, and 0.5 on its walls.
fn honeycomb(at: Vec2) -> F32 {
  period = vec2(1, 1.732)
  first = (((at / period).map(fract) - vec2(0.5, 0.5)) * period).map(abs)
  second = period / 2 - first
  nearest = if first.length_squared() < second.length_squared() { first } else { second }
  max(nearest.x, nearest.dot(vec2(0.5, 0.866)))
}
