// The bar under the slab, and its keys. replay_page.tests has a replay's controls.
import test_tabs { open_tab, wait }
import ./visitor { open_on_tour, open_small_slab, stroke, totals }

with test_tabs

test "a larger brush paints more" {
  set_time_limit(12m)
  tab = open_small_slab()
  tab.type("Brush size", "1")
  stroke(tab, (0.3, 0.2), (0.7, 0.2))
  thin = totals(tab)[2]
  tab.type("Brush size", "9")
  stroke(tab, (0.3, 0.6), (0.7, 0.6))
  expect 4 * thin < totals(tab)[2] - thin < 6 * thin
}

test "sound is off until it's asked for" {
  set_time_limit(12m)
  tab = open_on_tour()
  expect tab.attribute("Sound", "aria-pressed") == "false"
  tab.click("Sound")
  wait(500ms)
  expect tab.attribute("Sound", "aria-pressed") == "true" and tab.browser_messages().is_empty()
  tab.press("m")
  expect tab.attribute("Sound", "aria-pressed") == "false"
}

test "a key that's held down switches its control only once" {
  tab = open_tab("/")
  tab.key_down("f")
  tab.key_repeat("f")
  expect tab.attribute("Field", "aria-pressed") == "false"
}
