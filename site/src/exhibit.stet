// The loop that runs the world, and what it tells the page. Handlers leave their input in a queue,
// since the world is large and belongs to that loop.
import browser
import gpu
import graphics
import ./bench { Bench }
import ./caption
import ./layout
import ./renderer { Renderer }
import ./replay { Playhead }
import ./session { Input, Opening, Session }
import ./settings
import ./slab { Ledger }
import ./world { step_seconds }

// Each GPU that the browser gives the page has a new number.
pub type GpuState = awaited | missing | ready(Int)

// Try again waits for the `earlier` input, which may have chosen another strike.
type Change = open(Opening) | undo | try_again(earlier: List<Input>)

pub var gpu_state = GpuState.awaited
pub var ledger = Ledger {}
pub var caption_text = ""
pub var is_touring = false
pub var can_undo = false
pub var can_replay = false
pub var playhead: Playhead? = none
pub var power: F32 = 0
var inputs: List<Input> = []
var next_change: Change? = none

// A replay's controls go at once, since a new slab takes its shape from the room that's left.
pub fn replace_slab(opening: Opening) {
  (@next_change, @inputs, @playhead) = (:open(opening), [], none)
}

pub fn undo() {
  if @can_undo { (@next_change, @inputs) = (:undo, []) }
}

pub fn try_again() {
  if @next_change is none { @next_change = :try_again(replace(edit @inputs, [])) }
}

// Nothing can be done without a GPU, but a brush that's lifted meanwhile mustn't go on pouring
// later.
pub fn send(input: Input) {
  if @gpu_state is :ready(_) or input is :release(_) | :cancel(_) { @inputs.push(input) }
}

// A browser may take its GPU away, as after a long sleep, and then have none for a while.
task find_gpu {
  var found = 0
  loop {
    if await gpu.start() {
      found += 1
      @gpu_state = :ready(found)
      await gpu.lost()
      (@gpu_state, @power) = (:awaited, 0)
    } else {
      @gpu_state = :missing
    }

    await sleep(2s)
  }
}

pub fn run(canvas: HTMLCanvasElement) {
  await until @gpu_state is :ready(_)

  // The first thing that a visitor sees is a strike, unless they've asked for less motion.
  is_calm = window.match_media("(prefers-reduced-motion: reduce)").matches
  var bench = Bench(session_for(canvas, if is_calm { :design(:tree) } else { :tour(:tree) }))
  bench.current.skip_painting()
  loop {
    await until @gpu_state is :ready(_)
    match @next_change.take() {
      some(:open(opening)) => bench.show(session_for(canvas, opening))
      some(:undo) => bench.undo()
      some(:try_again(earlier)) => {
        hand_over(earlier, edit bench.current, canvas)
        bench.try_again(fresh_seed())
      }
      none => {}
    }

    @can_undo = bench.kept is not none
    await play(edit bench.current, canvas)
  }
}

fn fresh_seed() -> Int { Random.below(1_000_000) }

fn session_for(canvas: HTMLCanvasElement, opening: Opening) -> Session {
  grid = layout.grid_for(F64(canvas.client_width), F64(canvas.client_height))
  Session(grid, fresh_seed(), opening)
}

// Plays for as long as the slab and the GPU both last.
fn play(edit session: Session, canvas: HTMLCanvasElement) {
  this_gpu = @gpu_state
  var renderer = Renderer(session.scene())
  var last_frame = await Window.next_frame(), unspent = step_seconds / 4.0
  loop {
    now = await Window.next_frame()
    if @gpu_state != this_gpu or @next_change is not none { return }

    // A machine that can't keep up gets a slower flash, and not ever longer frames.
    unspent = min(unspent + (now - last_frame) / 1000.0, 2.25 * step_seconds)
    last_frame = now
    graphics.resize_to_display(canvas)
    hand_over(replace(edit @inputs, []), edit session, canvas)
    while unspent >= step_seconds {
      session.step()
      unspent -= step_seconds
    }

    show(session, edit renderer, canvas)
    if session.sequel() is some(opening) { @next_change = :open(opening) }
  }
}

fn hand_over(queued: [Input], edit session: Session, canvas: HTMLCanvasElement) {
  implement = settings.implement_for(session.world.slab.grid)
  aspect = F32(canvas.width) / F32(max(canvas.height, 1))
  for input in queued { session.apply(input, implement, aspect) }
}

fn show(session: Session, edit renderer: Renderer, canvas: HTMLCanvasElement) {
  overlay = session.overlay(settings.implement_for(session.world.slab.grid), settings.shows_field)
  renderer.draw(session.scene(), canvas, overlay)
  @ledger = session.scene().slab.ledger()
  @power = session.power()
  @can_replay = session.can_replay()
  @playhead = session.replay?.playhead
  @is_touring = session.touring is not none
  @caption_text = if session.touring is some(design) {
    caption.of_tour(design)
  } else if settings.tool == :trace or session.replay is not none {
    caption.of_branch(overlay.branch)
  } else {
    caption.of(session.world)
  }
}
