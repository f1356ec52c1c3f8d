// The lines of equal potential, which show the field that a strike is following. They crowd
// together where it's strong, in front of the leading tips, and leave the starved places behind
// them empty.
import gpu
import graphics { Grid, RenderPass }
import shading { Quad, abs, fract, mix, rgb, smoothstep }
import ./layout
import ./scene { Scene }

const line_color = rgb(0.25, 0.3, 1)

// `potential` is scratch space that has a cell for each of the slab's.
pub fn draw(edit pass: RenderPass, edit potential: Grid<F32>, scene: Scene, time: F32) {
  figure = scene.figures.last() else return
  opacity = smoothstep(0.1, 0.7, figure.age) * smoothstep(0.5, 0, figure.cooling)
  if opacity == 0 { return }

  potential.cells = gpu.Buffer.of(scene.potential)
  size = layout.size_of(scene.slab.grid)
  pass.draw_quads(
    gpu.Buffer.of([Quad.rectangle(size / 2, size, 0)]),
    :add,
    face => face,
    (pixel, _) => {
      level = level_of(potential.sample(pixel.uv, mix))
      steepness = pixel.derivative(_ => level).length()
      line_color.with_alpha(brightness(level, steepness, time) * opacity)
    },
  )
}

// The lines are on a square-root scale, so that a faint field shows some and a strong one isn't
// solid.
fn level_of(potential: F32) -> F32 { max(potential, 0).sqrt() / 18 }

// The lines drift toward the channels, as the charge does. `steepness` is how much the level
// changes in one pixel. Lines that would be too close to tell apart are left out.
fn brightness(level: F32, steepness: F32, time: F32) -> F32 {
  pixels_away = abs(fract(level + time * 0.5) - 0.5) / max(steepness, 0.0001)
  is_legible = smoothstep(0.45, 0.2, steepness) * smoothstep(1.5, 4, level)
  smoothstep(1.2, 0.2, pixels_away) * is_legible * (0.03 + steepness * 1.5)
}
