// What the picture shows of the paint, a strike and its tree. replay_picture.tests has a replay's.
import test_tabs { BrowserTab, wait }
import ./visitor {
  color, draw, finish_strike, is_amber, is_dark, is_frost, is_teal, is_violet, open_small_slab,
  scan, streaks_in, stroke, tap, totals,
}

with test_tabs

// Fills the slab's upper half, from 0.25 to 0.75 across the canvas.
fn paint_cloud(tab: BrowserTab) {
  tab.type("Brush size", "10")
  stroke(tab, (0.25, 0.3), (0.75, 0.3))
  stroke(tab, (0.25, 0.5), (0.75, 0.5))
}

test "charge and toughness show where they're painted, and a new slab has neither" {
  set_time_limit(12m)
  tab = open_small_slab()
  stroke(tab, (0.2, 0.3), (0.5, 0.3))
  tab.click("Toughen")
  stroke(tab, (0.5, 0.7), (0.8, 0.7))
  draw(tab)
  expect is_teal(color(tab, (0.35, 0.3))) and is_amber(color(tab, (0.65, 0.7)))
  expect is_dark(color(tab, (0.35, 0.7))) and is_dark(color(tab, (0.7, 0.3)))

  tab.click("New slab")
  draw(tab)
  expect is_dark(color(tab, (0.35, 0.3))) and is_dark(color(tab, (0.65, 0.7)))
  expect totals(tab) == [0, 0, 0]
}

test "a tap on the edge flashes violet, and leaves a frosted tree where the charge was" {
  set_time_limit(12m)
  tab = open_small_slab()
  stroke(tab, (0.2, 0.5), (0.5, 0.5))
  tap(tab, (0.35, 0.98))
  wait(1.5s)
  draw(tab)
  expect scan(tab, 0.8, 0.25, 0.45).any(is_violet)

  finish_strike(tab)
  wait(7s)
  draw(tab)
  crown = scan(tab, 0.5, 0.25, 0.45)
  expect crown.count(is_frost) >= 5 and not crown.any(is_violet)
  expect scan(tab, 0.8, 0.25, 0.45).any(is_frost)
  expect scan(tab, 0.25, 0.72, 0.78).all(is_dark)
}

test "the frosted trunk is thicker than the twigs, and the charge that it drained is gone" {
  set_time_limit(12m)
  tab = open_small_slab()
  paint_cloud(tab)
  draw(tab)
  expect scan(tab, 0.4, 0.3, 0.7).count(is_teal) > 200

  tap(tab, (0.5, 0.98))
  finish_strike(tab)
  wait(7s)
  draw(tab)
  expect scan(tab, 0.4, 0.3, 0.7).count(is_teal) < 70
  expect scan(tab, 0.89, 0.44, 0.56).count(pixel => pixel.r > 160) >= 4
  twigs = scan(tab, 0.2, 0.3, 0.7)
  expect streaks_in(twigs) > 10 and twigs.count(pixel => pixel.r > 160) < 4
}

test "a strong strike throws sparks from its nail, and its glow lights the clear slab" {
  set_time_limit(12m)
  tab = open_small_slab()
  paint_cloud(tab)
  tap(tab, (0.5, 0.98))
  wait(2.2s)
  draw(tab)
  beside_nail = [0.955, 0.96, 0.965, 0.97, 0.975].flat_map(y => [
    scan(tab, y, 0.42, 0.49),
    scan(tab, y, 0.51, 0.58),
  ])
  expect beside_nail.sum(row => streaks_in(row)) >= 3
  expect scan(tab, 0.84, 0.4, 0.6).all(pixel => pixel.r > 15)
}

test "a second strike leaves a rose-colored tree, and the first stays as it was" {
  set_time_limit(12m)
  tab = open_small_slab()
  for x in [0.25, 0.68] {
    stroke(tab, (x, 0.7), (x + 0.07, 0.7))
    tap(tab, (x + 0.03, 0.98))
    finish_strike(tab)
  }

  wait(7s)
  draw(tab)
  expect scan(tab, 0.75, 0.23, 0.35).any(is_frost)
  expect scan(tab, 0.75, 0.65, 0.77).any(pixel => pixel.r > 150 and pixel.r >= pixel.b > pixel.g)
}

test "a nail sticks out of the edge that's tapped, and is pulled out afterward" {
  set_time_limit(12m)
  tab = open_small_slab()
  tap(tab, (0.4, 0.99))
  wait(1s)
  draw(tab)
  expect not is_dark(color(tab, (0.4, 0.965))) and is_dark(color(tab, (0.45, 0.965)))
  wait(3s)
  draw(tab)
  expect is_dark(color(tab, (0.4, 0.965)))
}

test "lines of equal potential cross the clear slab during a strike, unless they're turned off" {
  set_time_limit(12m)
  tab = open_small_slab()
  stroke(tab, (0.2, 0.5), (0.35, 0.5))
  tap(tab, (0.25, 0.98))
  wait(800ms)
  draw(tab)
  expect 3 <= scan(tab, 0.4, 0.45, 0.7).count(pixel => pixel.b > 25) <= 20

  tab.click("Field")
  draw(tab)
  expect scan(tab, 0.4, 0.45, 0.7).all(pixel => pixel.b < 15)
}
