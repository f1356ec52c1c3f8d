// The glow around bright things, and the curve that fits their light onto a screen.
import graphics { Frame, Texture }
import shading { Rgb, Vec2, black, exp, gray, smoothstep, transparent, vec2 }

const level_count = 6

// Only the light above this glows, which keeps the clear parts of the slab dark.
const threshold: F32 = 0.12

// The scene is halved again and again, and the halves are then added up from the smallest. That
// gives a glow that's tight around a light, and also reaches far.
pub fn glow_of(edit frame: Frame, scene: Texture) -> Texture {
  var levels: List<Texture> = [halved(edit frame, scene, threshold)]
  for k in 1..level_count { levels.push(halved(edit frame, levels[k - 1], 0)) }

  var glow = levels[level_count - 1]
  for level in reverse levels[..level_count - 1] {
    wider = glow
    glow = frame.render_to_texture(level.width, level.height, transparent, (edit pass) => {
      pass.fill(pixel => level.sample(pixel.uv).rgb() + blurred(wider, pixel.uv))
    })
  }

  glow
}

fn halved(edit frame: Frame, source: Texture, least: F32) -> Texture {
  frame.render_to_texture(
    source.width.ceil_div(2),
    source.height.ceil_div(2),
    transparent,
    (edit pass) => {
      pass.fill(pixel => (blurred(source, pixel.uv) - gray(least)).max(black))
    },
  )
}

fn blurred(source: Texture, uv: Vec2) -> Rgb {
  (x, y) = (0.9 / F32(source.width), 0.9 / F32(source.height))
  above = source.sample(uv + vec2(-x, -y)) + source.sample(uv + vec2(x, -y))
  below = source.sample(uv + vec2(-x, y)) + source.sample(uv + vec2(x, y))
  (above + below).rgb() / 4
}

// The picture fades out at its borders, so that no glow is cut off where the page begins.
pub fn vignette(uv: Vec2) -> F32 {
  smoothstep(0, 0.02, min(uv.x, 1 - uv.x)) * smoothstep(0, 0.05, min(uv.y, 1 - uv.y))
}

// Deepens the shadows, and lets the brightest light fade gently to white.
pub fn expose(light: Rgb) -> Rgb {
  light.max(black).map(amount => (1 - exp(amount * -1.9)).pow(1.3))
}
