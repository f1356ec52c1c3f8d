// What becomes of a visitor's slab, as they work the page.
import test_tabs { BrowserTab, css, wait }
import ./designs { Design }
import ./visitor {
  canvas, caption, choose_design, click, color, draw, finish_strike, is_amber, open_desktop_slab,
  open_phone_slab, paint_stroke, stroke, stroke_totals, tap, totals,
}

with test_tabs

fn replace_and_undo(tab: BrowserTab) {
  click(tab, "New slab")
  click(tab, "Undo")
}

test "a drag beside a design, even while it's being painted, leaves the visitor's slab in Undo" {
  set_time_limit(12m)
  tab = open_desktop_slab()
  paint_stroke(tab)
  choose_design(tab, "Tree")
  wait(each(3s, 100ms))
  click(tab, "Toughen")
  stroke(tab, (0.02, 0.4), (0.02, 0.6))
  replace_and_undo(tab)
  expect totals(tab) == stroke_totals
}

test "a wall on a design makes it the visitor's, and Undo brings back both" {
  set_time_limit(12m)
  tab = open_desktop_slab()
  paint_stroke(tab)
  choose_design(tab, "Tree")
  wait(3s)
  click(tab, "Toughen")
  stroke(tab, (0.3, 0.5), (0.6, 0.5))
  replace_and_undo(tab)
  draw(tab)
  expect totals(tab) == [3_863_529, 0, 3_863_529] and is_amber(color(tab, (0.45, 0.5)))
}

test "a touch that the browser cancels leaves the visitor's slab in Undo" {
  set_time_limit(12m)
  tab = open_phone_slab()
  paint_stroke(tab)
  noted = totals(tab)
  click(tab, "New slab")
  tab.finger_down(canvas, 180.0, 240.0)
  wait(100ms)
  tab.cancel_touch()
  wait(50ms)
  replace_and_undo(tab)
  expect totals(tab) == noted and noted[2] > 0
}

fn strike_at(tab: BrowserTab, y: F64) -> List<Int> {
  tap(tab, (0.5, y))
  finish_strike(tab)
  totals(tab)
}

test "Try again's slab is only kept for Undo once the visitor has changed it" {
  set_time_limit(12m)
  tab = open_desktop_slab()
  paint_stroke(tab)
  one_tree = strike_at(tab, 0.97)
  two_trees = strike_at(tab, 0.03)
  for label in ["Replay", "Try again", "Replay", "Try again"] { click(tab, label) }
  expect totals(tab) == stroke_totals and one_tree != two_trees

  struck_copy = if each(false, true) { some(strike_at(tab, 0.97)) } else { none }
  click(tab, "Undo")
  expect totals(tab) == two_trees and tab.is_disabled("Undo") == (struck_copy is none)
  if struck_copy is some(noted) {
    click(tab, "Undo")
    expect totals(tab) == noted and noted != two_trees
  }
}

// ## Double clicks on a design

// Presses whatever is at this place in the window, and stays down.
fn press_at(tab: BrowserTab, x: F64, y: F64, by_finger: Bool) {
  if by_finger { return tab.finger_down(css("main"), x, y) }
  tab.point_at(css("main"), x, y)
  tab.pointer_down()
}

fn lift(tab: BrowserTab, by_finger: Bool) {
  if by_finger { tab.finger_up() } else { tab.pointer_up() }
}

// Chooses a design at some share of the way along its item, and returns where that was.
fn pick(tab: BrowserTab, title: Str, along: F64, by_finger: Bool) -> (F64, F64) {
  tab.click("Designs")
  item = tab.bounding_box(title)
  (x, y) = (item.x + item.width * along, item.y + item.height / 2.0)
  press_at(tab, x, y, by_finger)
  lift(tab, by_finger)
  (x, y)
}

fn pick_twice(tab: BrowserTab, title: Str, gap: Duration, by_finger: Bool) {
  (x, y) = pick(tab, title, 0.7, by_finger)
  wait(gap)
  press_at(tab, x, y, by_finger)
  lift(tab, by_finger)
  wait(50ms)
}

test "a double click on a design doesn't strike it, but a click a second later does" {
  set_time_limit(12m)
  tab = open_desktop_slab()
  paint_stroke(tab)
  pick_twice(tab, "Star", 120ms, false)
  wait(3s)
  expect totals(tab) == [4_587_179, 0, 4_587_179] and tab.is_disabled("Replay")
  replace_and_undo(tab)
  expect totals(tab) == stroke_totals

  pick_twice(tab, "Star", 1s, false)
  expect caption(tab).starts_with("The channels race")
}

// On a phone, Star is over the slab, and Islands is over the Strike button.
test "a double tap on a design leaves no nail" {
  set_time_limit(12m)
  tab = open_phone_slab()
  pick_twice(tab, each("Star", "Islands"), 120ms, true)
  expect caption(tab).starts_with("Tap an edge")
}

// Undo only brings the stroke back if the design was neither struck nor painted.
test "whatever lies under a design, a second press there does nothing, however it's timed or ended" {
  set_time_limit(12m)
  by_finger = each(false, true)
  tab = if by_finger { open_phone_slab() } else { open_desktop_slab() }
  paint_stroke(tab)
  noted = totals(tab)
  for k, design in Design.all {
    (x, y) = pick(tab, design.title, if k % 2 == 0 { 0.8 } else { 0.3 }, by_finger)
    wait(80ms * k)
    press_at(tab, x + 5.0, y - 5.0, by_finger)
    match k % 3 {
      0 => wait(100ms)
      1 => wait(600ms)
      _ if by_finger => tab.finger_move(css("main"), 180.0, 300.0)
      else => tab.point_at(css("main"), 180.0, 300.0)
    }

    lift(tab, by_finger)
    wait(35ms)
    replace_and_undo(tab)
    expect (design, totals(tab)) == (design, noted)
  }
}

test "just after a design is chosen, a press that's elsewhere or later still strikes" {
  set_time_limit(12m)
  tab = open_phone_slab()
  for title in ["Star", "Islands"] {
    for (gap, aside) in [(100ms, 36.0), (520ms, 0.0)] {
      (x, y) = pick(tab, title, 0.9, true)
      wait(gap)
      press_at(tab, x - aside, y, true)
      lift(tab, true)
      wait(35ms)
      expect caption(tab).starts_with("The channels race")
    }
  }
}
