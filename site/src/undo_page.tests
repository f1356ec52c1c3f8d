// Which slab Undo brings back, as a visitor works the page.
import test_tabs { BrowserTab, wait }
import ./visitor {
  canvas, caption, choose_design, click, color, draw, draw_without_ring, finish_strike, is_amber,
  is_dark, is_frost, is_teal, open_desktop_slab, open_phone_slab, open_small_slab, paint_stroke,
  point, replace_and_undo, scan, strike_a_figure, stroke, stroke_totals, tap, totals,
}

with test_tabs

test "a visitor who presses Tour can get their figure back" {
  set_time_limit(12m)
  tab = open_small_slab()
  strike_a_figure(tab)
  (ledger, summary) = (totals(tab), caption(tab))
  wait(7s)
  tab.click("Tour")
  wait(1s)
  expect totals(tab) != ledger

  tab.click("Undo")
  wait(100ms)
  draw(tab)
  expect totals(tab) == ledger and caption(tab) == summary
  expect scan(tab, 0.75, 0.28, 0.42).any(is_frost)
}

test "whatever replaces a visitor's slab, and however often, Undo brings it back" {
  set_time_limit(12m)
  tab = open_small_slab()
  stroke(tab, (0.3, 0.7), (0.4, 0.7))
  ledger = totals(tab)
  ways: List<List<Text>> = [["New slab"], ["Tour"], ["Designs", "Star"]]
  for first in ways {
    for second in ways {
      for label in first + second {
        tab.click(label)
        wait(50ms)
      }

      expect totals(tab) != ledger
      tab.click("Undo")
      wait(50ms)
      expect totals(tab) == ledger
    }
  }
}

test "a drag beside a design, even while it's being painted, leaves the visitor's slab in Undo" {
  set_time_limit(12m)
  tab = open_desktop_slab()
  paint_stroke(tab)
  choose_design(tab, "Tree")
  wait(each(3s, 100ms))
  click(tab, "Toughen")
  stroke(tab, (0.02, 0.4), (0.02, 0.6))
  replace_and_undo(tab)
  expect totals(tab) == stroke_totals
}

test "a wall on a design makes it the visitor's, and Undo brings back both" {
  set_time_limit(12m)
  tab = open_desktop_slab()
  paint_stroke(tab)
  choose_design(tab, "Tree")
  wait(3s)
  click(tab, "Toughen")
  stroke(tab, (0.3, 0.5), (0.6, 0.5))
  replace_and_undo(tab)
  draw(tab)
  expect totals(tab) == [3_863_529, 0, 3_863_529] and is_amber(color(tab, (0.45, 0.5)))
}

test "a wall that's poured while a design is being painted makes it the visitor's, and it's finished" {
  set_time_limit(12m)
  tab = open_desktop_slab()
  paint_stroke(tab)
  click(tab, "Toughen")
  choose_design(tab, "Star")
  point(tab, (0.15, 0.2))
  tab.pointer_down()
  wait(1s)
  tab.pointer_up()
  wait(2s)
  star: List<Int> = [4_587_179, 0, 4_587_179]
  expect totals(tab) == star

  replace_and_undo(tab)
  draw_without_ring(tab)
  expect totals(tab) == star and is_amber(color(tab, (0.15, 0.2)))
}

test "a design that's been wiped is the visitor's, and Undo brings it back with its wipe" {
  set_time_limit(12m)
  tab = open_desktop_slab()
  tab.click("Designs")
  tab.click("Tree")
  wait(3s)
  whole = totals(tab)
  click(tab, "Erase")
  stroke(tab, (0.4, 0.3), (0.4, 0.5))
  ledger = totals(tab)
  click(tab, "New slab")
  expect totals(tab) == [0, 0, 0]
  click(tab, "Undo")
  draw_without_ring(tab)
  expect totals(tab) == ledger and 0 < ledger[2] < whole[2]
  expect scan(tab, 0.4, 0.36, 0.44).all(is_dark) and is_teal(color(tab, (0.6, 0.4)))
}

test "a touch that the browser cancels leaves the visitor's slab in Undo" {
  set_time_limit(12m)
  tab = open_phone_slab()
  paint_stroke(tab)
  noted = totals(tab)
  click(tab, "New slab")
  tab.finger_down(canvas, 180.0, 240.0)
  wait(100ms)
  tab.cancel_touch()
  wait(50ms)
  replace_and_undo(tab)
  expect totals(tab) == noted and noted[2] > 0
}

fn strike_at(tab: BrowserTab, y: F64) -> List<Int> {
  tap(tab, (0.5, y))
  finish_strike(tab)
  totals(tab)
}

test "Try again's slab is only kept for Undo once the visitor has changed it" {
  set_time_limit(12m)
  tab = open_desktop_slab()
  paint_stroke(tab)
  one_tree = strike_at(tab, 0.97)
  two_trees = strike_at(tab, 0.03)
  for label in ["Replay", "Try again", "Replay", "Try again"] { click(tab, label) }
  expect totals(tab) == stroke_totals and one_tree != two_trees

  struck_copy = if each(false, true) { some(strike_at(tab, 0.97)) } else { none }
  click(tab, "Undo")
  expect totals(tab) == two_trees and tab.is_disabled("Undo") == (struck_copy is none)
  if struck_copy is some(noted) {
    click(tab, "Undo")
    expect totals(tab) == noted and noted != two_trees
  }
}
