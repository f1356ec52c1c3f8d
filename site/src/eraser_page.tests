// The eraser, as a visitor works it on the page.
import test_tabs { BrowserTab, css, wait }
import ./visitor {
  canvas, caption, choose_tool, click, color, draw, draw_without_ring, expect_controls_within,
  finish_strike, is_amber, is_dark, is_frost, is_teal, open_desktop_slab, open_on_tour,
  open_phone_slab, paint_stroke, point, press, scan, stroke, stroke_totals, tap, totals,
}

with test_tabs

test "one quick pass wipes a thick stroke, and leaves another stroke as it was" {
  set_time_limit(12m)
  tab = open_desktop_slab()
  stroke(tab, (0.17, 0.4), (0.17, 0.6))
  ledger = totals(tab)
  for _ in 0..3 { stroke(tab, (0.8, 0.4), (0.8, 0.6)) }
  draw(tab)
  expect is_teal(color(tab, (0.8, 0.5))) and totals(tab)[2] > ledger[2]

  choose_tool(tab, "Erase", 10)
  stroke(tab, (0.8, 0.4), (0.8, 0.6))
  draw_without_ring(tab)
  for y in [0.33, 0.5, 0.67] { expect scan(tab, y, 0.72, 0.88).all(is_dark) }
  expect is_teal(color(tab, (0.17, 0.5))) and totals(tab) == ledger
}

test "a wiped stroke doesn't count as painted, and can be painted again" {
  set_time_limit(12m)
  tab = open_desktop_slab()
  paint_stroke(tab)
  ledger = totals(tab)
  choose_tool(tab, "Erase", 10)
  paint_stroke(tab)
  expect totals(tab) == [0, 0, 0] and caption(tab).starts_with("Drag across")
  choose_tool(tab, "Charge", 6)
  paint_stroke(tab)
  expect totals(tab) == ledger and ledger[2] > 0
}

// The wall's gap is between the two pixels that are returned.
fn gap_in_wall(tab: BrowserTab) -> (Int, Int) {
  draw_without_ring(tab)
  line = scan(tab, 0.64, 0.4, 0.6)
  left = line[..80].find_last_where(is_amber) else panic("the wall's left part is there")
  right = 80 + (line[80..].find_where(is_amber) else panic("the wall's right part is there"))
  expect line[left + 3..right - 2].all(is_dark)
  (320 + left, 320 + right)
}

test "a gap that's wiped in a wall is as wide as the ring, and lets a strike through" {
  set_time_limit(12m)
  tab = open_desktop_slab()
  stroke(tab, (0.2, 0.36), (0.8, 0.36))
  click(tab, "Toughen")
  for _ in 0..3 { stroke(tab, (0.03, 0.64), (0.97, 0.64)) }
  ledger = totals(tab)
  tap(tab, (0.5, 0.92))
  finish_strike(tab)
  expect totals(tab) == ledger

  click(tab, "Erase")
  stroke(tab, (0.5, 0.59), (0.5, 0.8))
  (left, right) = gap_in_wall(tab)
  expect (left - 354).abs() <= 3 and (right - 446).abs() <= 3 and totals(tab) == ledger

  tap(tab, (0.5, 0.92))
  finish_strike(tab)
  expect totals(tab)[1] > ledger[2] / 2 and totals(tab)[2] == ledger[2]

  press(tab, "f v [ ]")
  expect totals(tab) == ledger and gap_in_wall(tab) == (left, right)
  press(tab, "[")
  draw_without_ring(tab)
  expect scan(tab, 0.64, 0.47, 0.53).any(is_amber)
}

// Drags along the line of `paint_stroke`, and presses a key halfway without lifting.
fn stroke_with_key(tab: BrowserTab, key: Str) {
  point(tab, (0.2, 0.5))
  tab.pointer_down()
  point(tab, (0.5, 0.5))
  wait(35ms)
  press(tab, key)
  point(tab, (0.8, 0.5))
  tab.pointer_up()
  wait(35ms)
}

test "a drag goes on painting or wiping as it began, though another tool is chosen halfway" {
  set_time_limit(12m)
  tab = open_desktop_slab()
  stroke_with_key(tab, "e")
  expect tab.attribute("Erase", "aria-pressed") == "true" and totals(tab) == stroke_totals
  tab.type("Brush size", "10")
  stroke_with_key(tab, "c")
  expect tab.attribute("Charge", "aria-pressed") == "true" and totals(tab) == [0, 0, 0]
}

test "an eraser that's held just beside the slab wipes nothing, and strikes when it's lifted" {
  set_time_limit(12m)
  tab = open_desktop_slab()
  paint_stroke(tab)
  choose_tool(tab, "Erase", 10)
  point(tab, (0.06, 0.5))
  tab.pointer_down()
  wait(2s)
  expect totals(tab) == stroke_totals and caption(tab).starts_with("Tap an edge")
  tab.pointer_up()
  wait(35ms)
  expect caption(tab).starts_with("The channels race") and totals(tab)[2] == stroke_totals[2]
}

test "a tap with the eraser strikes, and wipes nothing" {
  set_time_limit(12m)
  tab = open_desktop_slab()
  paint_stroke(tab)
  painted = totals(tab)[2]
  click(tab, "Erase")
  tap(tab, (0.5, each(0.92, 0.5)))
  expect caption(tab).starts_with("The channels race") and totals(tab)[2] == painted
}

test "holding Space with the eraser wipes a round hole at the cursor" {
  set_time_limit(12m)
  tab = open_desktop_slab()
  paint_stroke(tab)
  painted = totals(tab)[2]
  tab.focus("Charge")
  press(tab, "shift+tab e")
  expect tab.is_focused(canvas) and tab.attribute("Erase", "aria-pressed") == "true"
  tab.key_down("space")
  wait(1s)
  tab.key_up("space")
  press(tab, "tab")
  draw_without_ring(tab)

  // The hole is 92 pixels wide in the middle, and 69 wide at 30 pixels above or below that.
  for (y, width) in [(0.5, 92), (0.435, 69), (0.565, 69)] {
    expect (scan(tab, y, 0.4, 0.6).count(pixel => pixel.g < 20) - width).abs() <= 6
  }

  expect is_teal(color(tab, (0.25, 0.5))) and is_teal(color(tab, (0.75, 0.5)))
  left = totals(tab)[0]
  expect 0 < left < painted and totals(tab) == [left, 0, left]
}

test "wiping a clear slab, and off each of its edges, does nothing" {
  set_time_limit(12m)
  tab = open_desktop_slab()
  click(tab, "Erase")
  for share in [0.1, 0.3, 0.5, 0.7, 0.9] {
    for x in [0.0, 0.999] { stroke(tab, (0.5, share), (x, share)) }
    for y in [-0.05, 1.05] { stroke(tab, (share, 0.5), (share, y)) }
  }

  expect caption(tab).starts_with("Drag across") and totals(tab) == [0, 0, 0]
  wait(1s)
  draw_without_ring(tab)
  for y in [0.15, 0.5, 0.85] { expect scan(tab, y, 0.12, 0.88).all(is_dark) }
  expect tab.is_disabled("Replay")
}

test "on a phone, all four tools fit beside a slab as large as ever, and two fingers wipe at once" {
  set_time_limit(12m)
  tab = open_phone_slab()
  slab = tab.bounding_box(canvas)
  expect slab.width == 360.0 and slab.height >= 479.0
  expect tab.texts(css(".segmented button")) == ["Charge", "Toughen", "Erase", "Trace"]
  expect_controls_within(tab, 360, 700)

  fingers = [(1, 120.0), (2, 360.0)]
  for (_, y) in fingers {
    tab.finger_down(canvas, 150.0, y)
    tab.finger_move(canvas, 210.0, y)
    tab.finger_up()
  }

  wait(50ms)
  expect totals(tab)[2] > 0
  tab.tap("Erase")
  tab.type("Brush size", "10")
  for (finger, y) in fingers { tab.finger_down(canvas, 150.0, y, finger: finger) }
  for (finger, y) in fingers { tab.finger_move(canvas, 210.0, y, finger: finger) }
  for (finger, _) in fingers { tab.finger_up(finger: finger) }
  wait(50ms)
  expect totals(tab) == [0, 0, 0] and caption(tab).starts_with("Drag across")
}

// How many pixels to the right of the pointer its ring is brightest.
fn ring_radius(tab: BrowserTab) -> Int {
  point(tab, (0.5, 0.5))
  draw(tab)
  greens = scan(tab, 0.5, 0.5, 0.6).map(pixel => pixel.g)
  greens.find(greens.max() else 0) else panic("the line has pixels")
}

test "the eraser's ring is as large as the Charge brush's" {
  set_time_limit(12m)
  tab = open_desktop_slab()
  for (size, radius) in [(1, 13), (6, 45), (10, 71)] {
    choose_tool(tab, "Charge", size)
    charge_ring = ring_radius(tab)
    choose_tool(tab, "Erase", size)
    expect ring_radius(tab) == charge_ring and (charge_ring - radius).abs() <= 1
  }
}

test "choosing the eraser stops the tour, and wiping leaves a finished tree alone" {
  set_time_limit(12m)
  tab = open_on_tour()
  press(tab, "e")
  expect tab.attribute("Tour", "aria-pressed") == "false"
  finish_strike(tab)
  drained = totals(tab)[1]
  tab.type("Brush size", "10")
  for y in [0.15, 0.35, 0.55, 0.75] { stroke(tab, (0.02, y), (0.98, y)) }
  wait(7s)
  draw_without_ring(tab)
  expect totals(tab) == [0, drained, drained] and scan(tab, 0.5, 0.3, 0.7).count(is_frost) >= 5
}
