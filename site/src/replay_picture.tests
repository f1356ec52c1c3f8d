// What the picture shows of a replay, after all that the renderer has drawn before.
import test_tabs { BrowserTab, TestColor, becomes_true, wait }
import ./visitor {
  click, color, draw, finish_strike, is_dark, is_frost, is_teal, is_violet, open_desktop_slab,
  open_on_tour, paint_stroke, position, scan, seek, stroke, tap,
}

with test_tabs

// Level lines across the slab. The first stroke is in the `middle`, and the second is `low`.
data Picture {
  top: List<TestColor>,
  middle: List<TestColor>,
  low: List<TestColor>,
  bottom: List<TestColor>,
}

fn look(tab: BrowserTab) -> Picture {
  draw(tab)
  Picture {
    top: scan(tab, 0.2, 0.35, 0.65),
    middle: scan(tab, 0.5, 0.2, 0.8),
    low: scan(tab, 0.72, 0.35, 0.65),
    bottom: scan(tab, 0.85, 0.35, 0.65),
  }
}

fn Picture.pixels(self) -> List<TestColor> { @top + @middle + @low + @bottom }

// Even the clear slab is a little blue.
fn is_black(pixel: TestColor) -> Bool { pixel.b == 0 }

fn is_rose(pixel: TestColor) -> Bool { pixel.r > 150 and pixel.r >= pixel.b > pixel.g }

// A mote that twinkles in the charge is cyan, and the mist behind it can tip that just toward blue.
fn is_mote(pixel: TestColor) -> Bool { pixel.g > pixel.r + 60 and pixel.b <= pixel.g + 4 }

fn is_channel(pixel: TestColor) -> Bool {
  pixel.b > 170 and pixel.b > pixel.g and not is_mote(pixel)
}

fn is_clear(line: [TestColor]) -> Bool { line.all(pixel => is_dark(pixel) and not is_black(pixel)) }

fn is_untouched_charge(line: [TestColor]) -> Bool {
  line.count(is_teal) * 10 > line.size * 9
    and not line.any(pixel => is_channel(pixel) or is_black(pixel))
}

// The frost glints, so its edges can be brighter in one picture than in the other.
fn expect_alike(first: Picture, second: Picture) {
  others = second.pixels()
  for k, pixel in first.pixels() {
    expect is_violet(pixel) == is_violet(others[k]) and not is_black(others[k])
    expect not (is_channel(pixel) and is_dark(others[k]))
    expect not (is_dark(pixel) and is_channel(others[k]))
  }
}

// The field's lines drift, so they're turned off.
fn strike_from_bottom() -> BrowserTab {
  tab = open_desktop_slab()
  click(tab, "Field")
  paint_stroke(tab)
  tap(tab, (0.5, 0.98))
  finish_strike(tab)
  tab
}

fn strike_from_bottom_and_top() -> BrowserTab {
  tab = strike_from_bottom()
  stroke(tab, (0.2, 0.72), (0.8, 0.72))
  tap(tab, (0.5, 0.02))
  finish_strike(tab)
  tab
}

// Goes to a round of the first strike or the second.
fn look_at(tab: BrowserTab, strike: Int, round: Int) -> Picture {
  seek(tab, 0)
  seek(tab, (strike - 1) * (position(tab)[3] + 1) + round)
  expect (position(tab)[0], position(tab)[2]) == (strike, round)
  look(tab)
}

fn expect_first_tree_frosted(picture: Picture) {
  expect picture.bottom.any(is_frost) and not picture.bottom.any(is_violet)
  expect picture.middle[..100].any(is_frost) and picture.middle[380..].any(is_frost)
  expect not picture.pixels().any(is_black)
}

test "ten seconds after a strike, its round 1 has the nail and the whole stroke, and no tree" {
  set_time_limit(20m)
  tab = strike_from_bottom()
  wait(10s)
  click(tab, "Replay")
  picture = look_at(tab, 1, 1)
  expect is_untouched_charge(picture.middle)
  expect is_clear(picture.top) and is_clear(picture.low) and is_clear(scan(tab, 0.8, 0.35, 0.65))
  expect not is_dark(color(tab, (0.5, 0.915)))
}

test "a round looks the same ten seconds after its strike as it did at once" {
  set_time_limit(20m)
  tab = strike_from_bottom()
  click(tab, "Replay")
  at_once = look_at(tab, 1, 100)
  click(tab, "Done")
  wait(10s)
  click(tab, "Replay")
  later = look_at(tab, 1, 100)
  expect_alike(at_once, later)
  expect later.low.any(is_violet) and is_untouched_charge(later.middle) and is_clear(later.top)
}

test "each of two strikes shows only what had grown by then, also after Done and after Undo" {
  set_time_limit(20m)
  tab = strike_from_bottom_and_top()
  click(tab, "Replay")
  second = look_at(tab, 2, 100)
  expect_first_tree_frosted(second)
  expect second.top.any(is_violet) and not second.low.any(is_violet)

  first = look_at(tab, 1, 100)
  expect is_clear(first.top) and is_untouched_charge(first.middle)
  expect first.low.any(is_violet) and not first.low.any(is_teal)
  expect_alike(second, look_at(tab, 2, 100))

  _ = look_at(tab, 1, 100)
  click(tab, "Done")
  wait(10s)
  present = look(tab)
  expect present.bottom.any(is_frost) and present.middle.count(is_frost) > 20
  expect present.top.any(is_rose) and present.low.any(is_rose)

  for label in ["New slab", "Undo", "Replay"] { click(tab, label) }
  start = look_at(tab, 2, 1)
  expect_first_tree_frosted(start)
  expect is_clear(start.top) and not start.pixels().any(is_violet)
  expect_alike(second, look_at(tab, 2, 100))
}

test "after Try again, a replay grows the new tree, and has nothing of the one that it replaced" {
  set_time_limit(20m)
  tab = strike_from_bottom_and_top()
  click(tab, "Replay")
  _ = look_at(tab, 2, 200)
  click(tab, "Try again")
  tap(tab, (0.02, 0.72))
  finish_strike(tab)
  wait(10s)
  click(tab, "Replay")
  rounds = position(tab)[3]

  early = look_at(tab, 2, 60)
  expect_first_tree_frosted(early)
  expect scan(tab, 0.72, 0.08, 0.2).any(is_violet) and not early.pixels().any(is_violet)
  expect is_clear(early.top)
  for round in [rounds / 2, rounds] {
    picture = look_at(tab, 2, round)
    expect picture.low.any(is_violet) and not picture.pixels().any(is_black)
    expect not picture.top.any(is_channel)
  }
}

test "on a phone, the tour's Tree grows from the bottom edge when it's replayed seven seconds on" {
  set_time_limit(20m)
  tab = open_on_tour(width: 360, height: 700)
  expect becomes_true(20s, () => tab.is_enabled("Replay"))
  wait(7s)
  click(tab, "Replay")
  rounds = position(tab)[3]
  for round in [1, rounds / 6, rounds / 2, rounds] {
    seek(tab, round)
    draw(tab)
    (crown, trunk) = (scan(tab, 0.25, 0.2, 0.8), scan(tab, 0.85, 0.2, 0.8))
    expect trunk.any(is_violet) == (round > 1) and crown.any(is_violet) == (round > rounds / 2)
    expect not (crown + trunk + scan(tab, 0.945, 0.2, 0.8)).any(is_black)
  }
}
