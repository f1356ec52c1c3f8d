// What the visitor has chosen with the controls.
import ./brush { Paint }

pub var paint = Paint.charge
pub var brush_size = 6
pub var shows_field = true

// The brush's radius, as a share of the slab's shorter side. A wall wants a finer brush than a
// cloud.
pub live brush_share = F32(@brush_size + 1) * (if @paint == :charge { 0.02 } else { 0.006 })

pub fn choose(paint: Paint) { @paint = paint }

pub fn toggle_field() { @shows_field = not @shows_field }

pub fn set_brush_size(size: Int) { @brush_size = size.clamp(1, 10) }
