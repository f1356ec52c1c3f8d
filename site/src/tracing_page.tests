// Trace, as a visitor works it on the page.
import test_tabs
import ./visitor {
  caption, draw, finish_strike, is_amber, open_small_slab, scan, stroke, tap, totals, traced_sum,
}

with test_tabs

test "tracing a branch lights it in gold, spells out its sum, and paints nothing" {
  set_time_limit(12m)
  tab = open_small_slab()
  stroke(tab, (0.3, 0.6), (0.5, 0.6))
  tap(tab, (0.4, 0.98))
  finish_strike(tab)
  before = totals(tab)

  tab.click("Trace")
  stroke(tab, (0.7, 0.2), (0.8, 0.2))
  expect caption(tab) == "Point at a branch to see where its charge came from."
  tap(tab, (0.4, 0.93))
  draw(tab)
  numbers = traced_sum(tab)
  expect before[1] / 3 < numbers[0] <= before[1] and numbers[0] == numbers[1..].sum()
  expect scan(tab, 0.6, 0.3, 0.5).count(is_amber) >= 3
  expect totals(tab) == before
}
