// The Strike button, as a visitor works it on the page.
import test_tabs { wait }
import ./visitor {
  caption, click, color, draw, finish_strike, is_dark, open_desktop_slab, stroke, totals,
}

with test_tabs

test "Strike finds the charge above a wall whose only gap is far away" {
  set_time_limit(12m)
  tab = open_desktop_slab()
  stroke(tab, (0.3, 0.62), (0.45, 0.62))
  click(tab, "Toughen")
  for _ in 0..3 { stroke(tab, (0.03, 0.78), (0.97, 0.78)) }
  click(tab, "Erase")
  stroke(tab, (0.84, 0.7), (0.84, 0.86))
  click(tab, "Strike")
  finish_strike(tab)
  expect totals(tab)[2] == 214_574 and totals(tab)[1] > 214_574 / 2
}

test "with a wall and no charge, Strike drives its nail into the middle of the bottom edge" {
  set_time_limit(12m)
  tab = open_desktop_slab()
  click(tab, "Toughen")
  stroke(tab, (0.2, 0.5), (0.8, 0.5))
  click(tab, "Strike")
  wait(1s)
  draw(tab)
  expect not is_dark(color(tab, (0.5, 0.965)))
  expect is_dark(color(tab, (0.47, 0.965))) and is_dark(color(tab, (0.53, 0.965)))
  expect totals(tab) == [0, 0, 0] and caption(tab).starts_with("Drag across")
}
