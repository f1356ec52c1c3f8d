// A finger or a button that's down. It paints or wipes once it has moved or lingered, and if it's
// lifted before that, it was a tap.
import shading { Vec2 }
import ./brush { Brush }
import ./eraser { Eraser, Swath, is_wiped_along }
import ./layout
import ./slab { Slab, is_painted_over, is_wiped }
import ./tool { Implement }

// A tap may wander by this many cells, and last for this many steps.
const tap_wobble: F32 = 3.5
const tap_steps = 24

const steps_between_pours = 4

type Work = painting(brush: Brush, last_dab: Vec2) | wiping(Eraser)

// `start` is where it came down, and `is_tap` says that it would be a tap if it were lifted now.
pub type Touch {
  pub readonly at: Vec2,
  pub readonly is_tap: Bool = true,
  start: Vec2,
  steps_at_rest: Int = 0,
  work: Work,
}
  claim every method { identical(@implement(), old @implement()) }

pub fn Touch.new(implement: Implement, at: Vec2) -> Touch {
  claim identical(result.implement(), implement)

  work: Work = match implement {
    :brush(brush) => :painting(brush, at)
    :eraser(radius) => :wiping(Eraser(radius))
  }

  Touch { at, start: at, work }
}

pub fn Touch.implement(self) -> Implement {
  match @work {
    :painting(brush, _) => :brush(brush)
    :wiping(eraser) => :eraser(eraser.radius)
  }
}

pub spec fn Touch.is_eraser(self) -> Bool { @work is :wiping(_) }

// This and `step` return whether they added or wiped any paint.
pub fn Touch.move_to(edit self, edit slab: Slab, at: Vec2) -> ignorable Bool {
  claim result == (slab != old slab)
  claim if @is_eraser() { is_wiped(slab, old slab) } else { is_painted_over(slab, old slab) }
  claim if @is_eraser() { has_erased_to(self, old self, at, slab, old slab) }

  (from, was_tap) = (@at, @is_tap)
  (@at, @is_tap) = (at, was_tap and (at - @start).length() <= tap_wobble)
  match edit @work {
    :painting(brush, last_dab) => {
      if @is_tap { return false }

      // A stroke begins with a dab, since a short one may not get as far as the next.
      has_begun = was_tap and brush.dab(edit slab, @start)
      (dab, has_trailed) = brush.drag(edit slab, last_dab, at)
      if dab != last_dab { (last_dab, @steps_at_rest) = (dab, 0) }
      has_begun or has_trailed
    }
    :wiping(eraser) => {
      eraser.pass_over(from, at)
      not @is_tap and eraser.wipe(edit slab)
    }
  }
}

// Whether an eraser has wiped just the way that it has come. While it may still be a tap, it wipes
// nothing, and forgets none of that way.
spec fn has_erased_to(touch: Touch, was: Touch, at: Vec2, after: Slab, before: Slab) -> Bool {
  (:wiping(eraser), :wiping(earlier)) = (touch.work, was.work) else return false
  path = earlier.unwiped + [Swath { from: was.at, to: at, radius: earlier.radius }]
  identical(touch.at, at)
    and if touch.is_tap {
      identical(after, before) and identical(eraser.unwiped, path) and was.is_tap
    } else {
      is_wiped_along(after, before, path) and eraser.unwiped.is_empty()
    }
}

// A touch that's held still keeps pouring or wiping. Beside the slab, a press is a tap however long
// it lasts.
pub fn Touch.step(edit self, edit slab: Slab) -> ignorable Bool {
  claim result == (slab != old slab)
  claim if @is_eraser() { is_wiped(slab, old slab) } else { is_painted_over(slab, old slab) }
  claim if @is_eraser() {
    identical(slab, old slab) or has_erased_to(self, old self, old @at, slab, old slab)
  }

  if not layout.is_inside(slab.grid, @at) { return false }
  @steps_at_rest += 1
  if @steps_at_rest <= tap_steps or @steps_at_rest % steps_between_pours != 0 { return false }
  @is_tap = false
  match edit @work {
    :painting(brush, _) => brush.dab(edit slab, @at)
    :wiping(eraser) => {
      eraser.pass_over(@at, @at)
      eraser.wipe(edit slab)
    }
  }
}
