// The mouse and the keyboard on the slab.
import test_tabs { BrowserTab, wait }
import ./visitor {
  canvas, caption, color, draw, finish_strike, is_amber, is_dark, is_frost, is_teal,
  open_desktop_slab, open_small_slab, paint_stroke, point, scan, stroke_totals, totals, traced_sum,
}

with test_tabs

test "the brush's outline follows the mouse" {
  set_time_limit(12m)
  tab = open_small_slab()
  point(tab, (0.3, 0.5))
  draw(tab)
  expect is_dark(color(tab, (0.3, 0.5))) and not scan(tab, 0.5, 0.33, 0.38).all(is_dark)
  point(tab, (0.7, 0.5))
  draw(tab)
  expect scan(tab, 0.5, 0.33, 0.38).all(is_dark)
}

test "a right click neither strikes nor paints" {
  set_time_limit(12m)
  tab = open_desktop_slab()
  paint_stroke(tab)
  tab.right_click(canvas)
  wait(1s)
  expect totals(tab) == stroke_totals and caption(tab).starts_with("Tap an edge")
  expect tab.is_disabled("Replay")
}

fn press_keys(tab: BrowserTab, key: Str, times: Int) {
  for _ in 0..times { tab.press(key) }
  wait(35ms)
}

test "a keyboard alone can paint charge" {
  set_time_limit(12m)
  tab = open_small_slab()
  tab.focus(canvas)
  tab.key_down("space")
  press_keys(tab, "left", 10)
  tab.key_up("space")
  wait(35ms)
  expect totals(tab)[2] > 10_000 and caption(tab).starts_with("Tap an edge")
}

test "fifty fine steps of the cursor paint as much as ten plain ones" {
  set_time_limit(12m)
  tab = open_desktop_slab()
  (key, times) = each(("right", 10), ("shift+right", 50))
  tab.focus(canvas)
  tab.key_down("space")
  press_keys(tab, key, times)
  tab.key_up("space")
  wait(35ms)
  expect totals(tab) == [190_714, 0, 190_714]
}

test "a keyboard can do all that a mouse can on the slab, wherever its cursor is" {
  set_time_limit(12m)
  tab = open_small_slab()
  tab.focus(canvas)

  // Pour charge on the left, and draw a wall on the right.
  press_keys(tab, "left", 12)
  tab.key_down("space")
  wait(1s)
  tab.key_up("space")
  press_keys(tab, "right", 24)
  tab.press("t")
  tab.key_down("enter")
  press_keys(tab, "up", 6)
  tab.key_up("enter")
  draw(tab)
  expect is_teal(color(tab, (0.3, 0.5))) and is_amber(color(tab, (0.71, 0.4)))

  // The cursor stops at the canvas's border, where a tap grounds the bottom edge.
  press_keys(tab, "left", 24)
  press_keys(tab, "down", 40)
  press_keys(tab, "space", 1)
  finish_strike(tab)
  wait(7s)
  draw(tab)
  drained = totals(tab)[1]
  expect drained > 0 and scan(tab, 0.89, 0.27, 0.31).any(is_frost)

  tab.press("r")
  press_keys(tab, "up", 2)
  numbers = traced_sum(tab)
  expect drained / 3 < numbers[0] <= drained and numbers[0] == numbers[1..].sum()
}

test "a key that's let go elsewhere doesn't go on pouring, or strike" {
  set_time_limit(12m)
  tab = open_small_slab()
  tab.focus(canvas)
  tab.key_down("space")
  wait(550ms)
  tab.press(each("tab", "?"))
  wait(35ms)
  painted = totals(tab)[2]
  wait(1s)
  expect painted > 0 and totals(tab) == [painted, 0, painted]
}
