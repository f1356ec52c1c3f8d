// The canvas, and the pointers and keys that work on it.
import browser
import page
import shading { Vec2, vec2 }
import ./double_click
import ./exhibit { send }

// The keyboard moves a cursor, which acts as one more pointer. No real one has this number.
const keyboard = -98

// An arrow moves the cursor by this many pixels, or by the fine step with Shift.
const step_pixels: F32 = 10
const fine_step_pixels: F32 = 2

var cursor = vec2(0.5, 0.5)

fn spot_of(event: PointerEvent) -> Vec2 {
  vec2(F32(event.x / max(event.width, 1.0)), F32(event.y / max(event.height, 1.0)))
}

fn press_pointer(event: PointerEvent) {
  if event.button != 0 or double_click.is_second_half(event) { return }
  send(:press(event.id, spot_of(event)))
}

// Space and Enter are the cursor's button.
fn is_button(event: KeyEvent) -> Bool { event.key is " " | "Enter" }

table way_of(key: Str) -> Vec2? {
  "ArrowLeft"  => vec2(-1, 0)
  "ArrowRight" => vec2(1, 0)
  "ArrowUp"    => vec2(0, -1)
  "ArrowDown"  => vec2(0, 1)
  else         => none
}

fn press_key(event: KeyEvent) {
  if event.ctrl or event.alt or event.meta { return }
  if way_of(event.key) is some(way) {
    move_cursor(way * (if event.shift { fine_step_pixels } else { step_pixels }))
  } else if is_button(event) {
    if not event.repeat { send(:press(keyboard, @cursor)) }
  } else {
    return
  }

  event.prevent_default()
}

fn move_cursor(pixels: Vec2) {
  box = page.rect("canvas") else panic("the canvas has the focus")
  size = vec2(F32(max(box.width, 1.0)), F32(max(box.height, 1.0)))
  @cursor = (@cursor + pixels / size).max(Vec2.zero()).min(vec2(1, 1))
  send(:move(keyboard, @cursor))
}

pub view Stage() {
  <div class="stage">
    <canvas
      role="application"
      tabindex="0"
      aria-label="A clear slab. Drag to paint charge into it, and tap to ground it."
      aria-describedby="keys-hint"
      on.mount={await exhibit.run(element)}
      on.pointerdown={press_pointer(event)}
      on.pointermove={send(:move(event.id, spot_of(event)))}
      on.pointerup={send(:release(event.id))}
      on.pointerleave={if not event.touch { send(:leave) }}
      on.pointercancel={send(:cancel(event.id))}
      on.keydown={press_key(event)}
      on.keyup={if is_button(event) { send(:release(keyboard)) }}
      on.blur={send(:cancel(keyboard))}
    ></canvas>
    <span class="cursor" style.left="{@cursor.x * 100}%" style.top="{@cursor.y * 100}%"></span>
    <p id="keys-hint">
      "The arrows move the cursor. Tap Space to strike, or hold it to paint or erase."
    </p>
  </div>
}
