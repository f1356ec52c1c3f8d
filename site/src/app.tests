import test_tabs { BrowserTab, TestColor, css, open_blank_tab, open_tab, wait }

with test_tabs

const canvas = css("canvas")

// The GPU is drawn in software, so it only draws when a test is about to look.
fn open_exhibit() -> BrowserTab {
  tab = open_blank_tab()
  tab.add_gpu()
  tab.resize(480, 300)
  tab.set_gpu_drawing(false)
  tab.visit("/")
  wait(100ms)
  tab
}

fn draw(tab: BrowserTab) {
  tab.set_gpu_drawing(true)
  wait(35ms)
  tab.set_gpu_drawing(false)
}

fn stroke(tab: BrowserTab, from: (F64, F64), to: (F64, F64)) {
  tab.point_at(canvas, from.0, from.1)
  tab.pointer_down()
  tab.point_at(canvas, to.0, to.1)
  tab.pointer_up()
  wait(35ms)
}

fn is_dark(color: TestColor) -> Bool { max(color.r, max(color.g, color.b)) < 60 }

fn is_teal(color: TestColor) -> Bool { color.g > color.r + 35 and color.b > color.r + 35 }

test "charge glows where it's painted, and nowhere else" {
  tab = open_exhibit()
  stroke(tab, (100.0, 90.0), (240.0, 90.0))
  draw(tab)
  expect is_teal(tab.color_at(canvas, 170.0, 90.0))
  expect is_dark(tab.color_at(canvas, 170.0, 210.0)) and is_dark(tab.color_at(canvas, 350.0, 90.0))
}

test "a browser without a GPU is told what's missing" {
  tab = open_tab("/")
  wait(100ms)
  expect tab.is_visible("This page needs WebGPU.")
}
