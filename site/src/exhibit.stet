// The loop that runs the world, and what it tells the page. Handlers leave their input in a queue,
// since the world is large and belongs to that loop.
import browser
import gpu
import graphics
import shading { Vec2 }
import ./aim
import ./brush { Brush }
import ./caption
import ./layout
import ./renderer { Renderer }
import ./settings
import ./slab { Ledger }
import ./world { World, step_seconds }

// A `spot` runs from (0, 0) to (1, 1) across the canvas.
pub type Input =
  | press(pointer: Int, spot: Vec2)
  | move(pointer: Int, spot: Vec2)
  | release(pointer: Int)
  | cancel(pointer: Int)
  | strike
  | new_slab

// Each GPU that the browser gives the page has a new number.
pub type GpuState = awaited | missing | ready(Int)

pub var gpu_state = GpuState.awaited
pub var ledger = Ledger {}
pub var caption_text = ""
var inputs: List<Input> = []

pub fn send(input: Input) {
  if @gpu_state is :ready(_) { @inputs.push(input) }
}

// A browser may take its GPU away, as after a long sleep, and then have none for a while.
task find_gpu {
  var found = 0
  loop {
    if await gpu.start() {
      found += 1
      @gpu_state = :ready(found)
      await gpu.lost()
      @gpu_state = :awaited
    } else {
      @gpu_state = :missing
    }

    await sleep(2s)
  }
}

pub fn run(canvas: HTMLCanvasElement) {
  await until @gpu_state is :ready(_)
  var world = world_for(canvas)
  loop {
    await until @gpu_state is :ready(_)
    await play(edit world, canvas)
  }
}

fn world_for(canvas: HTMLCanvasElement) -> World {
  grid = layout.grid_for(F64(canvas.client_width), F64(canvas.client_height))
  World(grid, Random.below(1_000_000))
}

// Plays for as long as the GPU lasts.
fn play(edit world: World, canvas: HTMLCanvasElement) {
  this_gpu = @gpu_state
  var renderer = Renderer(world)
  var last_frame = await Window.next_frame(), unspent = step_seconds / 4.0
  loop {
    now = await Window.next_frame()
    if @gpu_state != this_gpu { return }

    // A machine that can't keep up gets a slower flash, and not ever longer frames.
    unspent = min(unspent + (now - last_frame) / 1000.0, 2.25 * step_seconds)
    last_frame = now
    graphics.resize_to_display(canvas)
    for input in replace(edit @inputs, []) { apply(edit world, edit renderer, input, canvas) }
    while unspent >= step_seconds {
      world.step()
      unspent -= step_seconds
    }

    renderer.draw(world, canvas, settings.shows_field)
    (@ledger, @caption_text) = (world.slab.ledger(), caption.of(world))
  }
}

fn apply(edit world: World, edit renderer: Renderer, input: Input, canvas: HTMLCanvasElement) {
  camera = layout.camera_for(world.slab.grid, F32(canvas.width) / F32(max(canvas.height, 1)))
  brush = Brush {
    paint: settings.paint,
    radius: settings.brush_share * layout.shorter_side(world.slab.grid),
  }

  match input {
    :press(pointer, spot) => world.press(pointer, camera.top_left + spot * camera.size, brush)
    :move(pointer, spot) => world.drag(pointer, camera.top_left + spot * camera.size)
    :release(pointer) => world.release(pointer)
    :cancel(pointer) => world.cancel(pointer)
    :strike => world.tap(aim.best_edge(world.slab))
    :new_slab => {
      world = world_for(canvas)
      renderer = Renderer(world)
    }
  }
}
