// The soft round brushes that put charge and toughness into the slab.
import shading { Vec2, smoothstep }
import ./layout
import ./slab { Slab, is_painted_over }

// One pass of the brush leaves about six dabs on each cell. That's well over half of the charge
// that a cell can hold, and all of its toughness.
pub table Paint | per_dab: F32 {
  charge        | 26
  toughness     | 60
}

pub data Brush { paint: Paint, radius: F32 }

// Paint has faded to nothing at a brush's radius, so the ring that's shown is a little inside that.
pub fn Brush.ring_radius(self) -> F32 { @radius * 0.85 }

// Returns whether it added any paint.
pub fn Brush.dab(self, edit slab: Slab, center: Vec2) -> ignorable Bool {
  claim result == (slab != old slab)
  claim is_painted_over(slab, old slab)
  claim @paint == :charge or slab.charge == old slab.charge
  claim @paint == :toughness or slab.toughness == old slab.toughness

  span = @radius.to_int_clamped(0, 1024) + 1
  (middle_column, middle_row) = (center.x.to_int_clamped(), center.y.to_int_clamped())
  var has_painted = false
  for row in middle_row - span..=middle_row + span {
    for column in middle_column - span..=middle_column + span {
      invariant has_painted == (slab != old slab)

      cell = slab.grid.cell_at(column, row) else continue
      distance = (layout.center_of(slab.grid, cell) - center).length()
      share = smoothstep(@radius, @radius * 0.45, distance)
      amount = u8((@paint.per_dab * share + 0.5).to_int_clamped(0, 255))
      has_fit = match @paint {
        :charge => slab.add_charge(cell, amount)
        :toughness => slab.toughen(cell, amount)
      }

      if has_fit { has_painted = true }
    }
  }

  has_painted
}

// Dabs at even spaces on the way from the last dab to `goal`, so that a stroke is the same however
// fast it's made. Returns where the last dab now is, and whether any paint was added.
pub fn Brush.drag(self, edit slab: Slab, last_dab: Vec2, goal: Vec2) -> (Vec2, Bool) {
  claim result.1 == (slab != old slab)
  claim is_painted_over(slab, old slab)

  spacing = max(@radius / 4, 0.5)
  var at = last_dab, has_painted = false
  while (goal - at).length() >= spacing {
    at += (goal - at).normalize_or_zero() * spacing
    if @dab(edit slab, at) { has_painted = true }
  }

  (at, has_painted)
}
