// A replay, as a visitor works it on the page.
import test_tabs { BoundingBox, BrowserTab, becomes_true, css, wait }
import ./visitor {
  canvas, caption, click, color, draw, expect_controls_within, finish_strike, is_dark, is_frost,
  is_teal, is_violet, open_desktop_slab, open_on_tour, open_small_slab, paint_stroke, position,
  press, scan, seek, strike_a_figure, stroke, stroke_totals, tap, totals, traced_sum,
}

with test_tabs

test "Replay waits for a finished strike, and plays it from the whole stroke to the last round" {
  set_time_limit(12m)
  tab = open_small_slab()
  expect tab.is_disabled("Replay")
  stroke(tab, (0.3, 0.6), (0.5, 0.6))
  expect tab.is_disabled("Replay")
  tap(tab, (0.4, 0.98))
  expect tab.is_disabled("Replay")
  finish_strike(tab)
  ledger = totals(tab)

  click(tab, "Replay")
  [_, _, start, rounds] = position(tab) else panic("the label has four numbers")
  expect start <= 3 and not tab.is_visible("Toughen")
  wait(1s)
  expect position(tab)[2] == start + 60
  tab.click("Quarter speed")
  wait(1s)
  expect tab.is_visible("Strike 1 of 1, round {start + 75} of {rounds}")
  tab.click("Quarter speed")
  expect becomes_true(10s, () => tab.is_visible("Play"))
  expect position(tab) == [1, 1, rounds, rounds] and totals(tab) == ledger

  seek(tab, 0)
  draw(tab)
  expect totals(tab) == [ledger[2], 0, ledger[2]]
  expect scan(tab, 0.6, 0.32, 0.48).count(is_teal) > 80 and scan(tab, 0.85, 0.3, 0.5).all(is_dark)
  expect is_dark(color(tab, (0.4, 0.965)))
}

test "a paused strike stays violet, with its nail and its field, and a touch traces its sums" {
  set_time_limit(12m)
  tab = open_small_slab()
  stroke(tab, (0.2, 0.5), (0.35, 0.5))
  tap(tab, (0.25, 0.98))
  finish_strike(tab)
  drained = totals(tab)[1]
  press(tab, "v")
  seek(tab, 70)
  wait(7s)
  draw(tab)
  expect scan(tab, 0.8, 0.19, 0.35).any(is_violet) and not is_dark(color(tab, (0.25, 0.965)))
  expect scan(tab, 0.4, 0.45, 0.7).any(pixel => pixel.b > 25)
  click(tab, "Field")
  draw(tab)
  expect scan(tab, 0.4, 0.45, 0.7).all(pixel => pixel.b < 15)

  tap(tab, (0.25, 0.93))
  expect traced_sum(tab)[0] == totals(tab)[1] and 0 < totals(tab)[1] < drained
  expect caption(tab).ends_with("no field was needed.")
}

test "nothing done in a replay changes the slab or the tool, however it's left" {
  set_time_limit(12m)
  tab = open_small_slab()
  strike_a_figure(tab)
  (ledger, summary) = (totals(tab), caption(tab))
  press(tab, "t v")
  seek(tab, 40)
  stroke(tab, (0.5, 0.3), (0.7, 0.3))
  tap(tab, (0.6, 0.3))
  tab.pointer_down()
  wait(1s)
  tab.pointer_up()
  press(tab, "s c e ? escape")
  expect not tab.is_visible("Lichtenberg figures")
  expect position(tab)[2] == 40 and totals(tab) != ledger

  // A tooltip listens for Escape too.
  tab.hover("Play")
  wait(1s)
  press(tab, "escape")
  draw(tab)
  expect totals(tab) == ledger and caption(tab) == summary
  expect is_dark(color(tab, (0.6, 0.3))) and tab.attribute("Toughen", "aria-pressed") == "true"

  for key in ["n", "p"] {
    press(tab, "v")
    seek(tab, 40)
    press(tab, key)
    expect position(tab).is_empty() and tab.is_disabled("Replay")
    press(tab, "u")
    expect totals(tab) == ledger and tab.is_enabled("Replay")
  }
}

test "a keyboard can work every control of a replay" {
  set_time_limit(12m)
  tab = open_small_slab()
  for _ in 0..2 {
    press(tab, "s")
    finish_strike(tab)
  }

  tab.focus("Replay")
  press(tab, "enter [")
  expect position(tab) == [1, 2, 0, 25]
  press(tab, "] . . ,")
  expect position(tab) == [2, 2, 1, 25]
  press(tab, "tab")
  expect tab.is_focused("Timeline")
  for _ in 0..3 { tab.press("left") }
  wait(50ms)
  expect position(tab) == [1, 2, 24, 25]
  press(tab, "q k")
  expect tab.is_visible("Pause") and tab.attribute("Quarter speed", "aria-pressed") == "true"
  tab.focus("Done")
  press(tab, "space")
  expect position(tab).is_empty()
}

test "a replay fits a phone, where a finger can work it, and tracing doesn't shift the slab" {
  set_time_limit(12m)
  tab = open_on_tour(width: 360, height: 700, has_touch: true)
  expect becomes_true(20s, () => tab.is_enabled("Replay"))
  tab.tap("Replay")
  wait(50ms)
  slab = tab.bounding_box(canvas)
  expect slab.height > 400.0 and not tab.overflows_horizontally(css("html"))
  expect_controls_within(tab, 360, 700)

  width = tab.bounding_box("Timeline").width
  tab.finger_down("Timeline", 8.0, 8.0)
  for share in [0.3, 0.5] {
    tab.finger_move("Timeline", width * share, 8.0)
    wait(50ms)
  }

  tab.finger_up()
  [_, _, round, rounds] = position(tab) else panic("the label has four numbers")
  expect (round - rounds / 2).abs() < 5
  tab.tap("Round forward")
  tab.finger_down(canvas, slab.width * 0.5, slab.height * 0.89)
  tab.finger_up()
  wait(50ms)
  expect position(tab)[2] == round + 1 and tab.bounding_box(canvas) == slab
  expect caption(tab).ends_with("against a strength of 120.")
}

// Opens the page on a slab that has had one short strike.
fn open_struck_slab(width: Int, has_touch: Bool = false) -> BrowserTab {
  tab = open_on_tour(width: width, height: 600, has_touch: has_touch)
  press(tab, "n s")
  finish_strike(tab)
  tab
}

test "opening and leaving a replay neither moves nor resizes the slab" {
  set_time_limit(12m)
  tab = open_struck_slab(800)
  for width in [768, 800, 900, 1024, 1280] {
    tab.resize(width, 600)
    slab = tab.bounding_box(canvas)
    click(tab, "Replay")
    expect tab.is_visible("Timeline") and tab.bounding_box(canvas) == slab
    expect_controls_within(tab, width, 600)
    click(tab, "Done")
    expect tab.bounding_box(canvas) == slab
  }
}

// Where the slab is, in a window in which every control has room to be worked.
fn slab_in_window(tab: BrowserTab, width: Int, height: Int) -> BoundingBox {
  tab.resize(width, height)
  expect_controls_within(tab, width, height)
  controls = tab.bounding_boxes(css("footer button, footer input"))
  for k, box in controls {
    expect box.width >= 24.0 and box.height >= 24.0
    expect not controls[..k].any(other => other.overlaps(box))
  }

  expect tab.bounding_box(css("footer input")).width >= 48.0
  tab.bounding_box(canvas)
}

test "in any window from 768 pixels wide, with a mouse or a finger, a replay leaves the slab put" {
  set_time_limit(12m)
  tab = open_struck_slab(800, has_touch: each(false, true))
  height = each(390, 600)

  // The styles change at whole rems, so these widths are on both sides of every change.
  widths = List.filled_by(100, k => 768 + k / 2 * 16 + k % 2)
  slabs = widths.map(width => slab_in_window(tab, width, height))
  click(tab, "Replay")
  click(tab, "Previous strike")
  for k, width in widths {
    expect (width, slab_in_window(tab, width, height)) == (width, slabs[k])
  }
}

test "a finger can work a replay whose controls only just fit on one row" {
  set_time_limit(12m)
  tab = open_struck_slab(768, has_touch: true)
  click(tab, "Replay")
  timeline = tab.bounding_box("Timeline")
  expect not timeline.overlaps(tab.bounding_box(css(".timeline > span")))
  tab.finger_down("Timeline", timeline.width * 0.4, timeline.height / 2.0)
  tab.finger_up()
  tab.tap("Round forward")
  tab.tap("Field")
  wait(50ms)
  expect position(tab) == [1, 1, 11, 25] and tab.attribute("Field", "aria-pressed") == "false"
  tab.tap("Done")
  wait(50ms)
  expect position(tab).is_empty()
}

test "Try again in the second of three strikes leaves one tree, and Undo brings back all three" {
  set_time_limit(12m)
  tab = open_small_slab()
  for x in [0.25, 0.68] { stroke(tab, (x, 0.7), (x + 0.07, 0.7)) }
  press(tab, "t")
  stroke(tab, (0.5, 0.02), (0.5, 0.98))
  var ledgers = List<List<Int>>()
  for x in [0.28, 0.71, 0.35] {
    tap(tab, (x, 0.98))
    finish_strike(tab)
    ledgers.push(totals(tab))
  }

  press(tab, "c")
  stroke(tab, (0.3, 0.2), (0.4, 0.2))
  present = totals(tab)
  click(tab, "Replay")
  expect position(tab)[..2] == [3, 3]
  expect becomes_true(10s, () => tab.is_visible("Play"))
  expect totals(tab) == ledgers[2] and ledgers[2][2] < present[2]
  click(tab, "Previous strike")
  draw(tab)
  expect position(tab)[..3] == [2, 3, 0] and totals(tab) == ledgers[0]
  expect scan(tab, 0.75, 0.23, 0.35).any(is_frost) and scan(tab, 0.88, 0.6, 0.78).all(is_dark)

  // The last two presses come within one frame.
  click(tab, "Next strike")
  tab.press(",")
  press(tab, "a")
  wait(400ms)
  draw(tab)
  expect totals(tab) == ledgers[0] and caption(tab).starts_with("Tap an edge")
  expect scan(tab, 0.75, 0.23, 0.35).any(is_frost) and scan(tab, 0.88, 0.6, 0.78).all(is_dark)
  click(tab, "Replay")
  expect position(tab)[..2] == [1, 1]
  click(tab, "Done")
  tap(tab, (0.71, 0.98))
  finish_strike(tab)
  expect totals(tab)[1] > ledgers[0][1] and totals(tab) != ledgers[1]

  click(tab, "Undo")
  expect totals(tab) == present
  click(tab, "Replay")
  expect position(tab)[..2] == [3, 3]
  click(tab, "Try again")
  expect totals(tab) == ledgers[1] and position(tab).is_empty()
}

// A wide slab only fills a band across the middle of a tall canvas. Even a clear slab is a little
// blue, and the room around it is black.
fn is_slab_tall(tab: BrowserTab) -> Bool {
  wait(400ms)
  draw(tab)
  expect color(tab, (0.5, 0.4)).b > 6
  color(tab, (0.5, 0.15)).b > 6
}

test "Try again keeps a slab's shape when the window has changed, and New slab takes the window's" {
  set_time_limit(12m)
  tab = open_desktop_slab()
  paint_stroke(tab)
  tap(tab, (0.5, 0.97))
  finish_strike(tab)
  tab.resize(360, 700)
  click(tab, "Replay")
  click(tab, "Try again")
  expect not is_slab_tall(tab) and totals(tab) == stroke_totals
  click(tab, "New slab")
  expect is_slab_tall(tab)
}
