// An unseen hand that acts out a design, with the same touches that a visitor would make.
import shading { Vec2 }
import ./brush { Brush }
import ./designs { Act }
import ./world { Hand, World }

// A stroke takes this many steps for each cell of its length, within these limits.
const steps_per_cell: F32 = 0.04
const fewest_steps = 18
const most_steps = 100

// `steps` counts those that have been spent on the first of `acts`.
pub type Ghost { acts: List<Act>, steps: Int = 0 }

pub fn Ghost.new(acts: List<Act>) -> Ghost { Ghost { acts } }

pub fn Ghost.is_done(self) -> Bool { @acts.is_empty() }

// Whether no other hand has been put down, or is counted as having changed the slab.
spec fn is_only_the_ghosts_doing(after: World, before: World) -> Bool {
  every hand: Hand {
    if hand != :ghost {
      after.changed_by.has(hand) == before.changed_by.has(hand)
        and after.touches.has(hand) == before.touches.has(hand)
    }
  }
}

pub fn Ghost.step(edit self, edit world: World) {
  act = @acts.first() else return
  is_finished = match act {
    :stroke(brush, path) => paint(edit world, brush, path, @steps)
    :tap(at) => {
      world.tap(:ghost, at)
      true
    }
    :wait => not world.is_striking()
  }

  @steps += 1
  if is_finished {
    _ = @acts.remove(0)
    @steps = 0
  }
}

pub fn Ghost.give_up(edit self, edit world: World) {
  world.cancel(:ghost)
  @acts.clear()
}

// Paints one step's share of a stroke, and returns whether that was the last.
fn paint(edit world: World, brush: Brush, path: [Vec2], step: Int) -> Bool {
  claim is_only_the_ghosts_doing(world, old world)

  var length: F32 = 0
  for k in 1..path.size { length += (path[k] - path[k - 1]).length() }
  steps = (length * steps_per_cell).to_int_clamped(fewest_steps, most_steps)

  if step == 0 { world.press(:ghost, path[0], :brush(brush)) }
  legs = path.size - 1
  for part in step * legs + 1..=(step + 1) * legs {
    leg = (part - 1) / steps
    world.drag(:ghost, path[leg].mix(path[leg + 1], F32(part - leg * steps) / F32(steps)))
  }

  if step + 1 < steps { return false }
  world.cancel(:ghost)
  true
}
