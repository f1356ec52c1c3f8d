// The designs and their tour, as a visitor sees them on the page.
import test_tabs { becomes_true, wait }
import ./visitor {
  caption, color, draw, is_amber, is_teal, open_on_tour, open_small_slab, scan, totals,
}

with test_tabs

test "a design is painted into a new slab, and left for the visitor to strike" {
  set_time_limit(12m)
  tab = open_small_slab()
  tab.click("Designs")
  tab.click("Orchard")
  wait(3s)
  draw(tab)
  expect is_teal(color(tab, (0.5, 0.45))) and scan(tab, 0.8, 0.36, 0.43).any(is_amber)
  expect totals(tab)[1] == 0 and caption(tab).starts_with("Tap an edge")
}

test "the page opens on a strike, and the tour goes on by itself until it's stopped" {
  set_time_limit(12m)
  tab = open_on_tour()
  expect caption(tab).starts_with("One nail drains") and totals(tab)[2] > 500_000
  expect tab.attribute("Tour", "aria-pressed") == "true"
  expect becomes_true(30s, () => caption(tab).starts_with("A nail in the middle"))

  wait(200ms)
  tab.click("Tour")
  wait(100ms)
  expect tab.attribute("Tour", "aria-pressed") == "false"
    and caption(tab).starts_with("Tap an edge")
}

test "for a visitor who wants less motion, the first slab waits to be struck" {
  set_time_limit(12m)
  tab = open_on_tour()
  tab.set_reduced_motion(true)
  tab.reload()
  wait(1s)
  expect caption(tab).starts_with("Tap an edge") and totals(tab)[1] == 0
}
