// The page as a whole, and its ledger.
import test_tabs { css, wait }
import ./visitor { caption, finish_strike, open_on_tour, open_small_slab, stroke, totals }

with test_tabs

test "the ledger adds up before, during and after a strike" {
  set_time_limit(12m)
  tab = open_small_slab()
  expect caption(tab) == "Drag across the slab to paint charge into it."
  stroke(tab, (0.3, 0.7), (0.5, 0.7))
  painted = totals(tab)[2]
  expect painted > 100_000 and totals(tab) == [painted, 0, painted]

  tab.press("s")
  wait(1s)
  early = totals(tab)[1]
  expect early > 0 and totals(tab) == [painted - early, early, painted]

  finish_strike(tab)
  drained = totals(tab)[1]
  expect drained > early and totals(tab) == [painted - drained, drained, painted]
  expect caption(tab).contains("channels drained {drained.with_commas()} nC.")
}

test "the page fits a phone" {
  set_time_limit(12m)
  tab = open_on_tour(width: 360, height: 700)
  expect not tab.overflows_horizontally(css("html"))
  expect tab.bounding_box(css("canvas")).height > 400.0
}
