// Double clicks and double taps on a design.
import test_tabs { BrowserTab, css, wait }
import ./designs { Design }
import ./visitor {
  caption, open_desktop_slab, open_phone_slab, paint_stroke, replace_and_undo, stroke_totals,
  totals,
}

with test_tabs

// Presses whatever is at this place in the window, and stays down.
fn press_at(tab: BrowserTab, x: F64, y: F64, by_finger: Bool) {
  if by_finger { return tab.finger_down(css("main"), x, y) }
  tab.point_at(css("main"), x, y)
  tab.pointer_down()
}

fn lift(tab: BrowserTab, by_finger: Bool) {
  if by_finger { tab.finger_up() } else { tab.pointer_up() }
}

// Chooses a design at some share of the way along its item, and returns where that was.
fn pick(tab: BrowserTab, title: Str, along: F64, by_finger: Bool) -> (F64, F64) {
  tab.click("Designs")
  item = tab.bounding_box(title)
  (x, y) = (item.x + item.width * along, item.y + item.height / 2.0)
  press_at(tab, x, y, by_finger)
  lift(tab, by_finger)
  (x, y)
}

fn pick_twice(tab: BrowserTab, title: Str, gap: Duration, by_finger: Bool) {
  (x, y) = pick(tab, title, 0.7, by_finger)
  wait(gap)
  press_at(tab, x, y, by_finger)
  lift(tab, by_finger)
  wait(50ms)
}

test "a double click on a design doesn't strike it, but a click a second later does" {
  set_time_limit(12m)
  tab = open_desktop_slab()
  paint_stroke(tab)
  pick_twice(tab, "Star", 120ms, false)
  wait(3s)
  expect totals(tab) == [4_587_179, 0, 4_587_179] and tab.is_disabled("Replay")
  replace_and_undo(tab)
  expect totals(tab) == stroke_totals

  pick_twice(tab, "Star", 1s, false)
  expect caption(tab).starts_with("The channels race")
}

// On a phone, Star is over the slab, and Islands is over the Strike button.
test "a double tap on a design leaves no nail" {
  set_time_limit(12m)
  tab = open_phone_slab()
  pick_twice(tab, each("Star", "Islands"), 120ms, true)
  expect caption(tab).starts_with("Tap an edge")
}

// Undo only brings the stroke back if the design was neither struck nor painted.
test "whatever lies under a design, a second press there does nothing, however it's timed or ended" {
  set_time_limit(12m)
  by_finger = each(false, true)
  tab = if by_finger { open_phone_slab() } else { open_desktop_slab() }
  paint_stroke(tab)
  noted = totals(tab)
  for k, design in Design.all {
    (x, y) = pick(tab, design.title, if k % 2 == 0 { 0.8 } else { 0.3 }, by_finger)
    wait(80ms * k)
    press_at(tab, x + 5.0, y - 5.0, by_finger)
    match k % 3 {
      0 => wait(100ms)
      1 => wait(600ms)
      _ if by_finger => tab.finger_move(css("main"), 180.0, 300.0)
      else => tab.point_at(css("main"), 180.0, 300.0)
    }

    lift(tab, by_finger)
    wait(35ms)
    replace_and_undo(tab)
    expect (design, totals(tab)) == (design, noted)
  }
}

test "just after a design is chosen, a press that's elsewhere or later still strikes" {
  set_time_limit(12m)
  tab = open_phone_slab()
  for title in ["Star", "Islands"] {
    for (gap, aside) in [(100ms, 36.0), (520ms, 0.0)] {
      (x, y) = pick(tab, title, 0.9, true)
      wait(gap)
      press_at(tab, x - aside, y, true)
      lift(tab, true)
      wait(35ms)
      expect caption(tab).starts_with("The channels race")
    }
  }
}
