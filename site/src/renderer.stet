// Draws a World. All that's kept on the GPU is here, and can be made again from the world.
import browser
import gpu
import graphics { Frame, Texture }
import shading { black, rgba }
import ./glass { Glass }
import ./layout
import ./slab { Slab }
import ./world { World }

pub type Renderer { paint: Texture, revision: Int? = none }

pub fn Renderer.new(world: World) -> Renderer {
  Renderer {
    paint: graphics.create_writable_texture(world.slab.grid.columns, world.slab.grid.rows),
  }
}

pub fn Renderer.draw(edit self, world: World, canvas: HTMLCanvasElement) {
  if replace(edit @revision, world.revision) != world.revision { @upload_paint(world.slab) }
  frame = Frame.new(canvas)
  camera = layout.camera_for(world.slab.grid, F32(frame.width) / F32(frame.height))
  glass = Glass {
    size: layout.size_of(world.slab.grid),
    pixel: camera.size.y / F32(frame.height),
    time: F32(world.time % 3600.0),
    paint: @paint,
  }

  frame.render_to_screen(black, (edit pass) => {
    pass.camera = camera
    pass.fill(pixel => glass.color_at(pixel.position_2d()))
  })
}

// The charge is blurred a little, so that what's left between the twigs doesn't show its squares.
fn Renderer.upload_paint(self, slab: Slab) {
  (charge, toughness) = (gpu.Buffer.of(slab.charge), gpu.Buffer.of(slab.toughness))
  (columns, rows) = (slab.grid.columns, slab.grid.rows)
  @paint.fill((column, row) => {
    var total: F32 = 0
    for down in -1..=1 {
      for across in -1..=1 {
        cell = (row + down).clamp(0, rows - 1) * columns + (column + across).clamp(0, columns - 1)
        total += F32(charge.items()[cell])
      }
    }

    rgba(total / (9 * 255), F32(toughness.items()[row * columns + column]) / 255, 0, 1)
  })
}
