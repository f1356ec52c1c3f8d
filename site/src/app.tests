import test_tabs { BrowserTab, TestColor, css, open_blank_tab, open_tab, wait }

with test_tabs

const canvas = css("canvas")

// The GPU is drawn in software, so it only draws when a test is about to look.
fn open_exhibit() -> BrowserTab {
  tab = open_blank_tab()
  tab.add_gpu()
  tab.resize(480, 300)
  tab.set_gpu_drawing(false)
  tab.visit("/")
  wait(100ms)
  tab
}

fn draw(tab: BrowserTab) {
  tab.set_gpu_drawing(true)
  wait(35ms)
  tab.set_gpu_drawing(false)
}

fn stroke(tab: BrowserTab, from: (F64, F64), to: (F64, F64)) {
  tab.point_at(canvas, from.0, from.1)
  tab.pointer_down()
  tab.point_at(canvas, to.0, to.1)
  tab.pointer_up()
  wait(35ms)
}

fn tap(tab: BrowserTab, x: F64, y: F64) {
  tab.point_at(canvas, x, y)
  tab.pointer_down()
  tab.pointer_up()
  wait(35ms)
}

// The colors along a level line, two pixels apart.
fn scan(tab: BrowserTab, y: F64, from: Int, to: Int) -> List<TestColor> {
  List.filled_by((to - from) / 2, k => tab.color_at(canvas, F64(from + k * 2), y))
}

fn is_violet(color: TestColor) -> Bool { color.b > 170 and color.r > color.g + 25 }

fn is_frost(color: TestColor) -> Bool { color.b > 170 and color.b > color.g > color.r }

fn is_dark(color: TestColor) -> Bool { max(color.r, max(color.g, color.b)) < 60 }

fn is_teal(color: TestColor) -> Bool { color.g > color.r + 35 and color.b > color.r + 35 }

test "charge glows where it's painted, and nowhere else" {
  tab = open_exhibit()
  stroke(tab, (100.0, 90.0), (240.0, 90.0))
  draw(tab)
  expect is_teal(tab.color_at(canvas, 170.0, 90.0))
  expect is_dark(tab.color_at(canvas, 170.0, 210.0)) and is_dark(tab.color_at(canvas, 350.0, 90.0))
}

test "a browser without a GPU is told what's missing" {
  tab = open_tab("/")
  wait(100ms)
  expect tab.is_visible("This page needs WebGPU.")
}

test "a tap on the edge flashes violet, and leaves a frosted tree where the charge was" {
  set_time_limit(2m)
  tab = open_exhibit()
  stroke(tab, (100.0, 150.0), (240.0, 150.0))
  tap(tab, 170.0, 295.0)
  wait(1.5s)
  draw(tab)
  expect scan(tab, 255.0, 130, 210).any(is_violet)

  wait(11s)
  draw(tab)
  crown = scan(tab, 150.0, 110, 230)
  expect crown.count(is_frost) >= 5 and not crown.any(is_violet)
  expect scan(tab, 255.0, 130, 210).any(is_frost)
  expect scan(tab, 70.0, 340, 380).all(is_dark)
}
