// The page's state, and the loop that runs the world. Handlers leave their input in a queue, since
// the world is large and belongs to that loop.
import browser
import gpu
import graphics
import shading { Vec2, vec2 }
import ./brush { Brush }
import ./layout
import ./renderer { Renderer }
import ./world { World, step_seconds }

// A `spot` runs from (0, 0) to (1, 1) across the canvas.
pub type Input =
  | press(pointer: Int, spot: Vec2)
  | drag(pointer: Int, spot: Vec2)
  | release(pointer: Int)
  | cancel(pointer: Int)

// Each GPU that the browser gives the page has a new number.
pub type GpuState = awaited | missing | ready(Int)

pub var gpu_state = GpuState.awaited
var inputs: List<Input> = []

pub fn send(input: Input) { @inputs.push(input) }

pub fn spot_of(event: PointerEvent) -> Vec2 {
  vec2(F32(event.x / max(event.width, 1.0)), F32(event.y / max(event.height, 1.0)))
}

// A browser may take its GPU away, as after a long sleep, and then have none for a while.
task find_gpu {
  var found = 0
  loop {
    if await gpu.start() {
      found += 1
      @gpu_state = :ready(found)
      await gpu.lost()
      @gpu_state = :awaited
    } else {
      @gpu_state = :missing
    }

    await sleep(2s)
  }
}

pub fn run(canvas: HTMLCanvasElement) {
  await until @gpu_state is :ready(_)
  grid = layout.grid_for(F64(canvas.client_width), F64(canvas.client_height))
  var world = World(grid, Random.below(1_000_000))
  loop {
    await until @gpu_state is :ready(_)
    await play(edit world, canvas)
  }
}

// Plays for as long as the GPU lasts.
fn play(edit world: World, canvas: HTMLCanvasElement) {
  this_gpu = @gpu_state
  var renderer = Renderer(world)
  var last_frame = await Window.next_frame(), unspent = step_seconds / 4.0
  loop {
    now = await Window.next_frame()
    if @gpu_state != this_gpu { return }

    // A machine that can't keep up gets a slower flash, and not ever longer frames.
    unspent = min(unspent + (now - last_frame) / 1000.0, 2.25 * step_seconds)
    last_frame = now
    graphics.resize_to_display(canvas)
    for input in replace(edit @inputs, []) { apply(edit world, input, canvas) }
    while unspent >= step_seconds {
      world.step()
      unspent -= step_seconds
    }

    renderer.draw(world, canvas)
  }
}

fn apply(edit world: World, input: Input, canvas: HTMLCanvasElement) {
  camera = layout.camera_for(world.slab.grid, F32(canvas.width) / F32(max(canvas.height, 1)))
  brush = Brush { paint: :charge, radius: 24 }
  match input {
    :press(pointer, spot) => world.press(pointer, camera.top_left + spot * camera.size, brush)
    :drag(pointer, spot) => world.drag(pointer, camera.top_left + spot * camera.size)
    :release(pointer) => world.release(pointer)
    :cancel(pointer) => world.cancel(pointer)
  }
}
