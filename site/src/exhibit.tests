// The page when its GPU is lost or missing.
import test_tabs { open_tab, wait }
import ./visitor { caption, color, draw, is_teal, open_small_slab, point, stroke, totals }

with test_tabs

test "a visitor's work outlives a lost GPU" {
  set_time_limit(12m)
  tab = open_small_slab()
  stroke(tab, (0.2, 0.3), (0.5, 0.3))
  tab.lose_gpu(missing_for: 1s)
  wait(3s)
  draw(tab)
  expect is_teal(color(tab, (0.35, 0.3)))
}

test "a brush that's lifted while the GPU is away doesn't go on pouring" {
  set_time_limit(12m)
  tab = open_small_slab()
  point(tab, (0.5, 0.5))
  tab.pointer_down()
  wait(550ms)
  painted = totals(tab)[2]
  tab.lose_gpu(missing_for: 1s)
  wait(100ms)
  tab.pointer_up()
  wait(4s)
  expect totals(tab)[2] == painted > 0
}

test "a browser without a GPU is told what's missing" {
  tab = open_tab("/")
  wait(100ms)
  expect caption(tab) == "This page needs WebGPU."
}
