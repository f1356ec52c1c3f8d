// The Designs menu closes at the first half of a double click, so the second half falls on what was
// under it. That's the slab, or on a phone, the Strike button.

// The two halves are at most this far apart.
const most_ms = 500.0
const most_pixels = 24.0

var first_half: PointerEvent? = none

pub fn begin(event: PointerEvent) { @first_half = event }

// This goes by when the press was made, since a new slab can keep the page busy for a while.
pub fn is_second_half(press: PointerEvent) -> Bool {
  first = @first_half else return false
  press.time_stamp - first.time_stamp <= most_ms
    and (press.client_x - first.client_x).hypot(press.client_y - first.client_y) <= most_pixels
}
