import test_tabs { BrowserTab, becomes_true, css, open_tab, wait }
import ./visitor {
  canvas, caption, color, draw, finish_strike, is_amber, is_dark, is_frost, is_teal, is_violet,
  open_on_tour, open_small_slab, point, scan, streaks_in, strike_a_figure, stroke, tap, totals,
  traced_sum,
}

with test_tabs

// Fills the slab's upper half, from 0.25 to 0.75 across the canvas.
fn paint_cloud(tab: BrowserTab) {
  tab.type("Brush size", "10")
  stroke(tab, (0.25, 0.3), (0.75, 0.3))
  stroke(tab, (0.25, 0.5), (0.75, 0.5))
}

test "charge and toughness show where they're painted, and a new slab has neither" {
  set_time_limit(12m)
  tab = open_small_slab()
  stroke(tab, (0.2, 0.3), (0.5, 0.3))
  tab.click("Toughen")
  stroke(tab, (0.5, 0.7), (0.8, 0.7))
  draw(tab)
  expect is_teal(color(tab, (0.35, 0.3))) and is_amber(color(tab, (0.65, 0.7)))
  expect is_dark(color(tab, (0.35, 0.7))) and is_dark(color(tab, (0.7, 0.3)))

  tab.click("New slab")
  draw(tab)
  expect is_dark(color(tab, (0.35, 0.3))) and is_dark(color(tab, (0.65, 0.7)))
  expect totals(tab) == [0, 0, 0]
}

test "a tap on the edge flashes violet, and leaves a frosted tree where the charge was" {
  set_time_limit(12m)
  tab = open_small_slab()
  stroke(tab, (0.2, 0.5), (0.5, 0.5))
  tap(tab, (0.35, 0.98))
  wait(1.5s)
  draw(tab)
  expect scan(tab, 0.8, 0.25, 0.45).any(is_violet)

  finish_strike(tab)
  wait(7s)
  draw(tab)
  crown = scan(tab, 0.5, 0.25, 0.45)
  expect crown.count(is_frost) >= 5 and not crown.any(is_violet)
  expect scan(tab, 0.8, 0.25, 0.45).any(is_frost)
  expect scan(tab, 0.25, 0.72, 0.78).all(is_dark)
}

test "the frosted trunk is thicker than the twigs, and the charge that it drained is gone" {
  set_time_limit(12m)
  tab = open_small_slab()
  paint_cloud(tab)
  draw(tab)
  expect scan(tab, 0.4, 0.3, 0.7).count(is_teal) > 200

  tap(tab, (0.5, 0.98))
  finish_strike(tab)
  wait(7s)
  draw(tab)
  expect scan(tab, 0.4, 0.3, 0.7).count(is_teal) < 70
  expect scan(tab, 0.89, 0.44, 0.56).count(pixel => pixel.r > 160) >= 4
  twigs = scan(tab, 0.2, 0.3, 0.7)
  expect streaks_in(twigs) > 10 and twigs.count(pixel => pixel.r > 160) < 4
}

test "a strong strike throws sparks from its nail, and its glow lights the clear slab" {
  set_time_limit(12m)
  tab = open_small_slab()
  paint_cloud(tab)
  tap(tab, (0.5, 0.98))
  wait(2.2s)
  draw(tab)
  beside_nail = [0.955, 0.96, 0.965, 0.97, 0.975].flat_map(y => [
    scan(tab, y, 0.42, 0.49),
    scan(tab, y, 0.51, 0.58),
  ])
  expect beside_nail.sum(row => streaks_in(row)) >= 3
  expect scan(tab, 0.84, 0.4, 0.6).all(pixel => pixel.r > 15)
}

test "a second strike leaves a rose-colored tree, and the first stays as it was" {
  set_time_limit(12m)
  tab = open_small_slab()
  for x in [0.25, 0.68] {
    stroke(tab, (x, 0.7), (x + 0.07, 0.7))
    tap(tab, (x + 0.03, 0.98))
    finish_strike(tab)
  }

  wait(7s)
  draw(tab)
  expect scan(tab, 0.75, 0.23, 0.35).any(is_frost)
  expect scan(tab, 0.75, 0.65, 0.77).any(pixel => pixel.r > 150 and pixel.r >= pixel.b > pixel.g)
}

test "the ledger adds up before, during and after a strike" {
  set_time_limit(12m)
  tab = open_small_slab()
  expect caption(tab) == "Drag across the slab to paint charge into it."
  stroke(tab, (0.3, 0.7), (0.5, 0.7))
  painted = totals(tab)[2]
  expect painted > 100_000 and totals(tab) == [painted, 0, painted]

  tab.press("s")
  wait(1s)
  early = totals(tab)[1]
  expect early > 0 and totals(tab) == [painted - early, early, painted]

  finish_strike(tab)
  drained = totals(tab)[1]
  expect drained > early and totals(tab) == [painted - drained, drained, painted]
  expect caption(tab).contains("channels drained {drained.with_commas()} nC.")
}

test "a larger brush paints more" {
  set_time_limit(12m)
  tab = open_small_slab()
  tab.type("Brush size", "1")
  stroke(tab, (0.3, 0.2), (0.7, 0.2))
  thin = totals(tab)[2]
  tab.type("Brush size", "9")
  stroke(tab, (0.3, 0.6), (0.7, 0.6))
  expect 4 * thin < totals(tab)[2] - thin < 6 * thin
}

test "a visitor's work outlives a lost GPU" {
  set_time_limit(12m)
  tab = open_small_slab()
  stroke(tab, (0.2, 0.3), (0.5, 0.3))
  tab.lose_gpu(missing_for: 1s)
  wait(3s)
  draw(tab)
  expect is_teal(color(tab, (0.35, 0.3)))
}

test "the page fits a phone" {
  set_time_limit(12m)
  tab = open_on_tour(width: 360, height: 700)
  expect not tab.overflows_horizontally(css("html"))
  expect tab.bounding_box(css("canvas")).height > 400.0
}

test "a browser without a GPU is told what's missing" {
  tab = open_tab("/")
  wait(100ms)
  expect caption(tab) == "This page needs WebGPU."
}

test "a nail sticks out of the edge that's tapped, and is pulled out afterward" {
  set_time_limit(12m)
  tab = open_small_slab()
  tap(tab, (0.4, 0.99))
  wait(1s)
  draw(tab)
  expect not is_dark(color(tab, (0.4, 0.965))) and is_dark(color(tab, (0.45, 0.965)))
  wait(3s)
  draw(tab)
  expect is_dark(color(tab, (0.4, 0.965)))
}

test "lines of equal potential cross the clear slab during a strike, unless they're turned off" {
  set_time_limit(12m)
  tab = open_small_slab()
  stroke(tab, (0.2, 0.5), (0.35, 0.5))
  tap(tab, (0.25, 0.98))
  wait(800ms)
  draw(tab)
  expect 3 <= scan(tab, 0.4, 0.45, 0.7).count(pixel => pixel.b > 25) <= 20

  tab.click("Field")
  draw(tab)
  expect scan(tab, 0.4, 0.45, 0.7).all(pixel => pixel.b < 15)
}

test "tracing a branch lights it in gold, spells out its sum, and paints nothing" {
  set_time_limit(12m)
  tab = open_small_slab()
  stroke(tab, (0.3, 0.6), (0.5, 0.6))
  tap(tab, (0.4, 0.98))
  finish_strike(tab)
  before = totals(tab)

  tab.click("Trace")
  stroke(tab, (0.7, 0.2), (0.8, 0.2))
  expect caption(tab) == "Point at a branch to see where its charge came from."
  tap(tab, (0.4, 0.93))
  draw(tab)
  numbers = traced_sum(tab)
  expect before[1] / 3 < numbers[0] <= before[1] and numbers[0] == numbers[1..].sum()
  expect scan(tab, 0.6, 0.3, 0.5).count(is_amber) >= 3
  expect totals(tab) == before
}

test "the brush's outline follows the mouse" {
  set_time_limit(12m)
  tab = open_small_slab()
  point(tab, (0.3, 0.5))
  draw(tab)
  expect is_dark(color(tab, (0.3, 0.5))) and not scan(tab, 0.5, 0.33, 0.38).all(is_dark)
  point(tab, (0.7, 0.5))
  draw(tab)
  expect scan(tab, 0.5, 0.33, 0.38).all(is_dark)
}

test "a design is painted into a new slab, and left for the visitor to strike" {
  set_time_limit(12m)
  tab = open_small_slab()
  tab.click("Designs")
  tab.click("Orchard")
  wait(3s)
  draw(tab)
  expect is_teal(color(tab, (0.5, 0.45))) and scan(tab, 0.8, 0.36, 0.43).any(is_amber)
  expect totals(tab)[1] == 0 and caption(tab).starts_with("Tap an edge")
}

test "the page opens on a strike, and the tour goes on by itself until it's stopped" {
  set_time_limit(12m)
  tab = open_on_tour()
  expect caption(tab).starts_with("One nail drains") and totals(tab)[2] > 500_000
  expect tab.attribute("Tour", "aria-pressed") == "true"
  expect becomes_true(30s, () => caption(tab).starts_with("A nail in the middle"))

  wait(200ms)
  tab.click("Tour")
  wait(100ms)
  expect tab.attribute("Tour", "aria-pressed") == "false"
    and caption(tab).starts_with("Tap an edge")
}

test "for a visitor who wants less motion, the first slab waits to be struck" {
  set_time_limit(12m)
  tab = open_on_tour()
  tab.set_reduced_motion(true)
  tab.reload()
  wait(1s)
  expect caption(tab).starts_with("Tap an edge") and totals(tab)[1] == 0
}

test "a brush that's lifted while the GPU is away doesn't go on pouring" {
  set_time_limit(12m)
  tab = open_small_slab()
  point(tab, (0.5, 0.5))
  tab.pointer_down()
  wait(550ms)
  painted = totals(tab)[2]
  tab.lose_gpu(missing_for: 1s)
  wait(100ms)
  tab.pointer_up()
  wait(4s)
  expect totals(tab)[2] == painted > 0
}

test "sound is off until it's asked for" {
  set_time_limit(12m)
  tab = open_on_tour()
  expect tab.attribute("Sound", "aria-pressed") == "false"
  tab.click("Sound")
  wait(500ms)
  expect tab.attribute("Sound", "aria-pressed") == "true" and tab.browser_messages().is_empty()
  tab.press("m")
  expect tab.attribute("Sound", "aria-pressed") == "false"
}

test "the placard explains the exhibit and lists its keys" {
  tab = open_tab("/")
  tab.click("About")
  expect tab.is_visible("Lichtenberg figures") and tab.has_text(css(".shortcuts"), "Toughen")
  expect tab.has_text(css(".placard"), "Replay plays") and tab.has_text(css(".shortcuts"), "Replay")
  expect tab.has_text(css(".placard"), "Erase wipes")
  expect tab.texts(css(".shortcuts")).join("").replace(" ", "").contains("EraseE")
  tab.click("Close")
  expect not tab.is_visible("Lichtenberg figures")
}

test "a key that's held down switches its control only once" {
  tab = open_tab("/")
  tab.key_down("f")
  tab.key_repeat("f")
  expect tab.attribute("Field", "aria-pressed") == "false"
}

test "a visitor who presses Tour can get their figure back" {
  set_time_limit(12m)
  tab = open_small_slab()
  strike_a_figure(tab)
  (ledger, summary) = (totals(tab), caption(tab))
  wait(7s)
  tab.click("Tour")
  wait(1s)
  expect totals(tab) != ledger

  tab.click("Undo")
  wait(100ms)
  draw(tab)
  expect totals(tab) == ledger and caption(tab) == summary
  expect scan(tab, 0.75, 0.28, 0.42).any(is_frost)
}

test "whatever replaces a visitor's slab, and however often, Undo brings it back" {
  set_time_limit(12m)
  tab = open_small_slab()
  stroke(tab, (0.3, 0.7), (0.4, 0.7))
  ledger = totals(tab)
  ways: List<List<Text>> = [["New slab"], ["Tour"], ["Designs", "Star"]]
  for first in ways {
    for second in ways {
      for label in first + second {
        tab.click(label)
        wait(50ms)
      }

      expect totals(tab) != ledger
      tab.click("Undo")
      wait(50ms)
      expect totals(tab) == ledger
    }
  }
}

fn press_keys(tab: BrowserTab, key: Str, times: Int) {
  for _ in 0..times { tab.press(key) }
  wait(35ms)
}

test "a keyboard alone can paint charge" {
  set_time_limit(12m)
  tab = open_small_slab()
  tab.focus(canvas)
  tab.key_down("space")
  press_keys(tab, "left", 10)
  tab.key_up("space")
  wait(35ms)
  expect totals(tab)[2] > 10_000 and caption(tab).starts_with("Tap an edge")
}

test "a keyboard can do all that a mouse can on the slab, wherever its cursor is" {
  set_time_limit(12m)
  tab = open_small_slab()
  tab.focus(canvas)

  // Pour charge on the left, and draw a wall on the right.
  press_keys(tab, "left", 12)
  tab.key_down("space")
  wait(1s)
  tab.key_up("space")
  press_keys(tab, "right", 24)
  tab.press("t")
  tab.key_down("enter")
  press_keys(tab, "up", 6)
  tab.key_up("enter")
  draw(tab)
  expect is_teal(color(tab, (0.3, 0.5))) and is_amber(color(tab, (0.71, 0.4)))

  // The cursor stops at the canvas's border, where a tap grounds the bottom edge.
  press_keys(tab, "left", 24)
  press_keys(tab, "down", 40)
  press_keys(tab, "space", 1)
  finish_strike(tab)
  wait(7s)
  draw(tab)
  drained = totals(tab)[1]
  expect drained > 0 and scan(tab, 0.89, 0.27, 0.31).any(is_frost)

  tab.press("r")
  press_keys(tab, "up", 2)
  numbers = traced_sum(tab)
  expect drained / 3 < numbers[0] <= drained and numbers[0] == numbers[1..].sum()
}

test "a key that's let go elsewhere doesn't go on pouring, or strike" {
  set_time_limit(12m)
  tab = open_small_slab()
  tab.focus(canvas)
  tab.key_down("space")
  wait(550ms)
  tab.press(each("tab", "?"))
  wait(35ms)
  painted = totals(tab)[2]
  wait(1s)
  expect painted > 0 and totals(tab) == [painted, 0, painted]
}
