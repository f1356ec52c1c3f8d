// The Strike button, as a visitor works it on the page.
import test_tabs
import ./visitor { click, finish_strike, open_desktop_slab, stroke, totals }

with test_tabs

test "Strike finds the charge above a wall whose only gap is far away" {
  set_time_limit(12m)
  tab = open_desktop_slab()
  stroke(tab, (0.3, 0.62), (0.45, 0.62))
  click(tab, "Toughen")
  for _ in 0..3 { stroke(tab, (0.03, 0.78), (0.97, 0.78)) }
  click(tab, "Erase")
  stroke(tab, (0.84, 0.7), (0.84, 0.86))
  click(tab, "Strike")
  finish_strike(tab)
  expect totals(tab)[2] == 214_574 and totals(tab)[1] > 214_574 / 2
}
