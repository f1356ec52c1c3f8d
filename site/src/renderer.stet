// Draws a Scene. All that's kept on the GPU is here, and can be made again from the scene.
import browser
import gpu
import graphics { Frame, Grid, RenderPass, Texture }
import shading { black, rgba, transparent }
import ./bloom
import ./contours
import ./figure { Segment }
import ./figure_cache { FigureCache }
import ./frost { Frost }
import ./glass { Glass }
import ./layout
import ./nail
import ./overlay { Overlay }
import ./scene { Revision, Scene }
import ./slab { Slab }

const glow_strength: F32 = 0.11

// `paint` shows the scene as it was at `revision`.
pub type Renderer {
  paint: Texture,
  potential: Grid<F32>,
  revision: Revision? = none,
  figures: FigureCache = FigureCache(),
}

pub fn Renderer.new(scene: Scene) -> Renderer {
  grid = scene.slab.grid
  Renderer {
    paint: graphics.create_writable_texture(grid.columns, grid.rows),
    potential: Grid.filled(grid.columns, grid.rows, F32(0)),
  }
}

pub fn Renderer.draw(edit self, scene: Scene, canvas: HTMLCanvasElement, overlay: Overlay) {
  @catch_up(scene)
  var frame = Frame.new(canvas)
  camera = layout.camera_for(scene.slab.grid, F32(frame.width) / F32(frame.height))
  pixel_width = camera.size.y / F32(frame.height)

  marks = frame.render_to_texture(frame.width, frame.height, transparent, (edit pass) => {
    pass.camera = camera
    @draw_figures(edit pass, scene, pixel_width)
  })

  glass = Glass {
    size: layout.size_of(scene.slab.grid),
    camera,
    pixel: pixel_width,
    time: F32(scene.time % 3600.0),
    paint: @paint,
    marks,
  }

  picture = frame.render_to_texture(frame.width, frame.height, transparent, (edit pass) => {
    pass.camera = camera
    pass.fill(pixel => glass.color_at(pixel.position_2d()))
    if overlay.shows_field { contours.draw(edit pass, edit @potential, scene, glass.time) }
    overlay.draw(edit pass, pixel_width, glass.time)
    draw_nails(edit pass, scene, pixel_width)
  })

  lighting = overlay.lighting
  glow = bloom.glow_of(edit frame, picture)
  frame.render_to_screen(black, (edit pass) => pass.fill(pixel => {
    light = picture.sample(pixel.uv) + glow.sample(pixel.uv) * glow_strength
    bloom.expose(light.rgb() * (bloom.vignette(pixel.uv) * lighting))
  }))
}

fn Renderer.catch_up(edit self, scene: Scene) {
  if replace(edit @revision, scene.revision) != scene.revision { @upload_paint(scene.slab) }
  @figures.catch_up(scene.figures)
}

fn Renderer.draw_figures(self, edit pass: RenderPass, scene: Scene, pixel_width: F32) {
  for number, figure in scene.figures {
    frost = Frost.of(figure, number, pixel_width)
    @figures.lend(number, figure, segments => draw_segments(edit pass, segments, frost))
  }
}

// Segments overlap at every joint, so each pixel keeps the brightest and not their sum.
fn draw_segments(edit pass: RenderPass, segments: gpu.Buffer<Segment>, frost: Frost) {
  pass.draw_quads(
    segments,
    :max,
    segment => frost.quad(segment),
    (pixel, segment) => frost.mark(segment, pixel.position_2d()),
  )
}

fn draw_nails(edit pass: RenderPass, scene: Scene, pixel_width: F32) {
  nails = scene.figures.flat_map(figure => nail.nails_of(figure, scene.slab.grid))
  pass.draw_quads(
    gpu.Buffer.of(nails),
    :premultiplied,
    each_nail => each_nail.quad(),
    (pixel, each_nail) => each_nail.color_at(pixel.position_2d(), pixel_width),
  )
  pass.draw_quads(
    gpu.Buffer.of(nails.flat_map(nail.sparks_of)),
    :add,
    spark => spark.quad(pixel_width),
    (pixel, spark) => spark.color_at(pixel.uv),
  )
}

// The charge is blurred a little, so that what's left between the twigs doesn't show its squares.
fn Renderer.upload_paint(self, slab: Slab) {
  (charge, toughness) = (gpu.Buffer.of(slab.charge), gpu.Buffer.of(slab.toughness))
  (columns, rows) = (slab.grid.columns, slab.grid.rows)
  @paint.fill((column, row) => {
    var total: F32 = 0
    for down in -1..=1 {
      for across in -1..=1 {
        cell = (row + down).clamp(0, rows - 1) * columns + (column + across).clamp(0, columns - 1)
        total += F32(charge.items()[cell])
      }
    }

    rgba(total / (9 * 255), F32(toughness.items()[row * columns + column]) / 255, 0, 1)
  })
}
