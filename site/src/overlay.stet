// What's drawn over the slab for the visitor's sake: the outlines of brushes, and a traced branch.
import gpu
import graphics { RenderPass }
import shading { Quad, Rgb, Vec2, abs, rgb, saturate, sin, smoothstep, vec2 }
import ./brush { Paint }
import ./figure { Segment }
import ./pigments
import ./tool { Implement }
import ./tracing { Branch }

const crown_color = rgb(2.2, 1.1, 0.12)
const stem_color = rgb(1.3, 0.3, 0.04)
const eraser_color = rgb(0.55, 0.55, 0.6)

// `lighting` dims the whole picture, and is 1 unless the slab is being changed.
pub data Overlay { shows_field: Bool, lighting: F32, outlines: List<Outline>, branch: Branch? }

pub data Outline { center: Vec2, radius: F32, color: Rgb }

pub fn Outline.of(implement: Implement, center: Vec2) -> Outline {
  match implement {
    :brush(brush) => Outline { center, radius: brush.ring_radius(), color: color_of(brush.paint) }
    :eraser(radius) => Outline { center, radius, color: eraser_color }
  }
}

table color_of(paint: Paint) -> Rgb {
  :charge    => pigments.charge_color
  :toughness => pigments.toughness_color
}

pub fn Overlay.draw(self, edit pass: RenderPass, pixel_width: F32, time: F32) {
  if @branch is some(branch) {
    // The stem is only a thread, as wide as this branch's own share of the trunk.
    radius = branch.crown[0].radius
    stem = branch.stem.map(segment => Segment { ..segment, radius })
    draw_segments(edit pass, stem, stem_color, pixel_width, time)
    draw_segments(edit pass, branch.crown, crown_color, pixel_width, time)
  }

  pass.draw_quads(
    gpu.Buffer.of(@outlines),
    :add,
    outline => Quad.square(outline.center, outline.radius + 2 * pixel_width),
    (pixel, outline) => {
      away = abs((pixel.position_2d() - outline.center).length() - outline.radius)
      outline.color.with_alpha(smoothstep(1.5 * pixel_width, 0, away))
    },
  )
}

// Beads of light run along the branch, the way that its charge did.
fn draw_segments(
  edit pass: RenderPass,
  segments: [Segment],
  color: Rgb,
  pixel_width: F32,
  time: F32,
) {
  pass.draw_quads(
    gpu.Buffer.of(segments),
    :alpha,
    segment => segment.quad(segment.radius + 1.5 * pixel_width),
    (pixel, segment) => {
      away = segment.distance_to(pixel.position_2d()) - segment.radius
      bead = saturate(sin(segment.distance * 0.3 + time * 6)).powi(4)
      (color * (0.3 + 0.3 * saturate(segment.radius * 3) + 0.6 * bead)).with_alpha(
        smoothstep(1.2 * pixel_width, 0.4 * pixel_width, away)
      )
    },
  )
}
