import test_tabs { BrowserTab, css, open_tab, wait }
import ./visitor { click, open_without_gpu, tap }

with test_tabs

const placard = css(".placard")

test "the placard explains the exhibit and lists its keys" {
  tab = open_tab("/")
  tab.click("About")
  expect tab.is_visible("Lichtenberg figures") and tab.has_text(css(".shortcuts"), "Toughen")
  expect tab.has_text(css(".placard"), "Replay plays") and tab.has_text(css(".shortcuts"), "Replay")
  expect tab.has_text(css(".placard"), "Erase wipes")
  expect tab.texts(css(".shortcuts")).join("").replace(" ", "").contains("EraseE")
  tab.click("Close")
  expect not tab.is_visible("Lichtenberg figures")
}

// Whether all of something is in the part of the placard that shows.
fn is_in_view(tab: BrowserTab, target: Str) -> Bool {
  (frame, box) = (tab.bounding_box(placard), tab.bounding_box(target))
  max(frame.y, 0.0) <= box.y and box.y + box.height <= frame.y + frame.height
}

fn shows_start(tab: BrowserTab) -> Bool {
  is_in_view(tab, css("h2", text: "Lichtenberg figures"))
    and is_in_view(tab, css(".placard h2 + p"))
}

type Way = tap | click | key

fn open_about(tab: BrowserTab, way: Way) {
  match way {
    :tap => tab.tap("About")
    :click => tab.click("About")
    :key => tab.press("?")
  }

  wait(300ms)
}

test "About opens at its heading, even if it was closed at its end" {
  set_time_limit(5m)
  way = each(Way.all)
  tab = if way == :tap {
    open_without_gpu(360, 700, has_touch: true)
  } else {
    open_without_gpu(800, 600)
  }

  open_about(tab, way)
  expect shows_start(tab)
  tab.scroll_by(placard, 0.0, 5000.0)
  expect is_in_view(tab, "Close") and not shows_start(tab)
  tab.click("Close")
  wait(1s)
  open_about(tab, way)
  expect shows_start(tab)
}

test "a keyboard can scroll About, reach Close, and close it with Escape" {
  set_time_limit(5m)
  tab = open_without_gpu(800, 600)
  open_about(tab, :key)
  tab.press("end")
  expect is_in_view(tab, "Close") and not shows_start(tab)
  tab.press("home")
  expect shows_start(tab)
  tab.press("tab")
  expect tab.is_focused("Close") and is_in_view(tab, "Close")
  tab.press("escape")
  expect not tab.is_visible("Lichtenberg figures")
}
