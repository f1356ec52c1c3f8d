// A finger or a button that's down. It paints or wipes once it has moved or lingered, and if it's
// lifted before that, it was a tap.
import shading { Vec2 }
import ./brush { Brush }
import ./eraser { Swath, is_wiped_along }
import ./layout
import ./slab { Slab, is_painted_over, is_wiped }

// A tap may wander by this many cells, and last for this many steps.
const tap_wobble: F32 = 3.5
const tap_steps = 24

const steps_between_pours = 4

// `unwiped` is the way that an eraser has come while it might still have been a tap.
pub type Touch {
  pub readonly brush: Brush,
  pub readonly at: Vec2,
  pub readonly is_painting: Bool = false,
  unwiped: List<Swath> = [],
  last_dab: Vec2,
  steps_at_rest: Int = 0,
}
  claim every method { identical(@brush, old @brush) }

pub fn Touch.new(brush: Brush, at: Vec2) -> Touch { Touch { brush, at, last_dab: at } }

// This and `step` return whether they added or wiped any paint.
pub fn Touch.move_to(edit self, edit slab: Slab, at: Vec2) -> ignorable Bool {
  claim result == (slab != old slab)
  claim if @brush.is_eraser() { is_wiped(slab, old slab) } else { is_painted_over(slab, old slab) }
  claim if @brush.is_eraser() { has_erased_to(self, old self, at, slab, old slab) }

  if @brush.is_eraser() { return @erase_to(edit slab, at) }
  @at = at
  var has_painted = false
  if not @is_painting {
    if (at - @last_dab).length() <= tap_wobble { return false }

    // A stroke begins with a dab, since a short one may not get as far as the next.
    @is_painting = true
    has_painted = @brush.dab(edit slab, @last_dab)
  }

  (dab, has_trailed) = @brush.drag(edit slab, @last_dab, at)
  if dab != @last_dab { (@last_dab, @steps_at_rest) = (dab, 0) }
  has_painted or has_trailed
}

// Whether an eraser has wiped just the way that it has come. While it may still be a tap, it wipes
// nothing, and forgets none of that way.
spec fn has_erased_to(touch: Touch, was: Touch, at: Vec2, after: Slab, before: Slab) -> Bool {
  path = was.unwiped + [Swath { from: was.at, to: at, radius: was.brush.ring_radius() }]
  identical(touch.at, at)
    and if touch.is_painting {
      is_wiped_along(after, before, path) and touch.unwiped.is_empty()
    } else {
      identical(after, before) and identical(touch.unwiped, path) and not was.is_painting
    }
}

// An eraser never dabs, so its `last_dab` is where it came down.
fn Touch.erase_to(edit self, edit slab: Slab, at: Vec2) -> Bool {
  claim result == (slab != old slab)
  claim has_erased_to(self, old self, at, slab, old slab)

  @unwiped.push(Swath { from: @at, to: at, radius: @brush.ring_radius() })
  @at = at
  if (at - @last_dab).length() > tap_wobble { @is_painting = true }
  if not @is_painting { return false }

  var has_wiped = false
  for swath in @unwiped {
    if swath.wipe(edit slab) { has_wiped = true }
  }

  @unwiped.clear()
  has_wiped
}

// A brush that's held still keeps pouring or wiping. Beside the slab, a press is a tap however long
// it lasts.
pub fn Touch.step(edit self, edit slab: Slab) -> ignorable Bool {
  claim result == (slab != old slab)
  claim if @brush.is_eraser() { is_wiped(slab, old slab) } else { is_painted_over(slab, old slab) }
  claim if @brush.is_eraser() {
    identical(slab, old slab) or has_erased_to(self, old self, old @at, slab, old slab)
  }

  if not layout.is_inside(slab.grid, @at) { return false }
  @steps_at_rest += 1
  if @steps_at_rest <= tap_steps or @steps_at_rest % steps_between_pours != 0 { return false }
  @is_painting = true
  if @brush.is_eraser() { @erase_to(edit slab, copy @at) } else { @brush.dab(edit slab, @at) }
}
