// What the page's tests do and look for, as a visitor would.
import test_tabs { BrowserTab, TestColor, css, open_blank_tab, wait }

pub const canvas = css("canvas")

// A place in the canvas, from (0, 0) to (1, 1).
pub type Spot = (F64, F64)

// ## Opening the page

fn blank_window(width: Int, height: Int, has_touch: Bool) -> BrowserTab {
  tab = open_blank_tab()
  if has_touch { tab.add_touch_screen() }
  tab.resize(width, height)
  tab
}

// There's no slab, but the rest of the page is laid out as usual.
pub fn open_without_gpu(width: Int, height: Int, has_touch: Bool = false) -> BrowserTab {
  tab = blank_window(width, height, has_touch)
  tab.visit("/")
  tab
}

// The page as a visitor finds it. The GPU is drawn in software, so it only draws when a test is
// about to look.
pub fn open_on_tour(width: Int = 560, height: Int = 440, has_touch: Bool = false) -> BrowserTab {
  tab = blank_window(width, height, has_touch)
  tab.add_gpu()
  tab.set_gpu_drawing(false)
  tab.visit("/")
  wait(100ms)
  tab
}

// A clear slab on a canvas of 560 by 240 pixels, however much room the controls take, which is
// quick to draw. It runs from about 0.18 to 0.82 across the canvas, and from 0.08 to 0.92 down it.
pub fn open_small_slab() -> BrowserTab {
  tab = open_on_tour()
  tab.resize(560, 440 + 240 - tab.bounding_box(canvas).height.to_int_clamped(0, 440))
  tab.click("New slab")
  wait(400ms)
  tab
}

// A clear slab in a window of 800 by 600. It runs from about 0.08 to 0.92 of the canvas, each way.
// The ring is 92 pixels across at size 6, and 144 at size 10.
pub fn open_desktop_slab() -> BrowserTab {
  tab = open_on_tour(width: 800, height: 600)
  tab.click("New slab")
  wait(400ms)
  tab
}

// A clear slab on a touch screen of 360 by 700.
pub fn open_phone_slab() -> BrowserTab {
  tab = open_on_tour(width: 360, height: 700, has_touch: true)
  tab.tap("New slab")
  wait(400ms)
  tab
}

// ## Working it and looking at it

pub fn draw(tab: BrowserTab) {
  tab.set_gpu_drawing(true)
  wait(50ms)
  tab.set_gpu_drawing(false)
}

// Moves the pointer off the canvas first, since its ring would be in the picture.
pub fn draw_without_ring(tab: BrowserTab) {
  tab.hover(css("h1"))
  draw(tab)
}

pub fn point(tab: BrowserTab, spot: Spot) {
  box = tab.bounding_box(canvas)
  tab.point_at(canvas, spot.0 * box.width, spot.1 * box.height)
}

pub fn stroke(tab: BrowserTab, from: Spot, to: Spot) {
  point(tab, from)
  tab.pointer_down()
  point(tab, to)
  tab.pointer_up()
  wait(35ms)
}

pub fn tap(tab: BrowserTab, spot: Spot) { stroke(tab, spot, spot) }

// The ledger of `paint_stroke` on the slab of `open_desktop_slab`.
pub const stroke_totals: List<Int> = [858_336, 0, 858_336]

pub fn paint_stroke(tab: BrowserTab) { stroke(tab, (0.2, 0.5), (0.8, 0.5)) }

pub fn caption(tab: BrowserTab) -> Text { tab.texts(css(".caption")).join("") }

pub fn finish_strike(tab: BrowserTab) {
  while caption(tab).starts_with("The channels race") { wait(500ms) }
}

pub fn strike_a_figure(tab: BrowserTab) {
  stroke(tab, (0.3, 0.7), (0.4, 0.7))
  tap(tab, (0.35, 0.98))
  finish_strike(tab)
}

// The numbers that are written in a text, without their commas.
pub fn numbers_in(text: Str) -> List<Int> {
  text.replace(",", "").split(' ').list().filter_map(word => word.to_int())
}

// The total that Trace gives, and then its parts.
pub fn traced_sum(tab: BrowserTab) -> List<Int> { numbers_in(caption(tab).cut('.').0) }

// The charge in the slab, the charge drained and the charge painted.
pub fn totals(tab: BrowserTab) -> List<Int> { numbers_in(tab.texts(css(".ledger dd")).join(" ")) }

// The strike, how many there are, the round, and the strike's last round.
pub fn position(tab: BrowserTab) -> List<Int> {
  numbers_in(tab.texts(css(".timeline > span")).join(""))
}

pub fn click(tab: BrowserTab, label: Str) {
  tab.click(label)
  wait(50ms)
}

pub fn choose_tool(tab: BrowserTab, tool: Str, size: Int) {
  tab.type("Brush size", "{size}")
  click(tab, tool)
}

pub fn choose_design(tab: BrowserTab, title: Str) {
  tab.click("Designs")
  click(tab, title)
}

pub fn replace_and_undo(tab: BrowserTab) {
  click(tab, "New slab")
  click(tab, "Undo")
}

pub fn press(tab: BrowserTab, keys: Str) {
  for key in keys.split(' ') {
    tab.press(key)
    wait(50ms)
  }
}

pub fn seek(tab: BrowserTab, moment: Int) {
  tab.type("Timeline", "{moment}")
  wait(50ms)
}

pub fn expect_controls_within(tab: BrowserTab, width: Int, height: Int) {
  for box in tab.bounding_boxes(css("footer button, footer input, .timeline > span")) {
    expect box.x >= 0.0 and box.x + box.width <= F64(width) and box.y + box.height <= F64(height)
  }
}

pub fn color(tab: BrowserTab, spot: Spot) -> TestColor {
  box = tab.bounding_box(canvas)
  tab.color_at(canvas, spot.0 * box.width, spot.1 * box.height)
}

// The color of each pixel along a level line.
pub fn scan(tab: BrowserTab, y: F64, from: F64, to: F64) -> List<TestColor> {
  box = tab.bounding_box(canvas)
  count = ((to - from) * box.width).to_int_clamped(0, 1000)
  List.filled_by(count, k => tab.color_at(canvas, from * box.width + F64(k), y * box.height))
}

// How many times the red jumps from one pixel to the next, as it does at a thin bright line.
pub fn streaks_in(colors: [TestColor]) -> Int {
  var streaks = 0
  for k in 1..colors.size {
    if colors[k].r > colors[k - 1].r + 15 { streaks += 1 }
  }

  streaks
}

pub fn is_dark(color: TestColor) -> Bool { max(color.r, max(color.g, color.b)) < 60 }

pub fn is_teal(color: TestColor) -> Bool { min(color.g, color.b) > color.r + 35 and color.b < 150 }

pub fn is_amber(color: TestColor) -> Bool { color.r > color.g > color.b and color.r > color.b + 35 }

pub fn is_violet(color: TestColor) -> Bool { color.b > 170 and color.r > color.g + 25 }

pub fn is_frost(color: TestColor) -> Bool { color.b > 170 and color.b > color.g > color.r }
