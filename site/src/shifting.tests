// A click or a tap does what its preview showed, however the maze has moved in the window.
import test_tabs { BrowserTab, css, open_tab, wait }
import ./page_helpers { has_wall, point, wall_count }
import ./score_helpers { open_score }

with test_tabs

fn label(tab: BrowserTab) -> Text { tab.texts(css(".verdict")).join("") }

fn chime_count(tab: BrowserTab) -> Int { tab.count(css(".chime")) }

// This and `click_in_place` leave the mouse where it is.
fn turn_wheel(tab: BrowserTab, pixels: Int) {
  tab.scroll_by(css("#maze"), 0.0, F64(pixels))
  wait(50ms)
}

fn click_in_place(tab: BrowserTab) {
  tab.pointer_down()
  tab.pointer_up()
}

// The mouse points at the gap from (3, 3) to (4, 3), and then the page is scrolled under it.
fn scrolled_tab(width: Int, height: Int, has_score: Bool) -> BrowserTab {
  tab = open_tab("/")
  tab.resize(width, height)
  if has_score { open_score(tab, 12) }
  point(tab, 350, 300)
  expect label(tab) == "Split 48 → 44 + 6"
  turn_wheel(tab, 100)
  tab
}

test "the preview follows to what's under the pointer when the wheel turns" {
  (width, height, has_score) =
    each((1440, 800, true), (1280, 720, true), (1920, 950, true), (800, 700, false))
  tab = scrolled_tab(width, height, has_score)
  expect label(tab) == "Split 48 → 34 + 12"
  click_in_place(tab)
  expect (wall_count(tab), chime_count(tab)) == (64, 43) and not has_wall(tab, "M300 400 L400 400")
}

test "the preview follows back when the wheel turns back" {
  tab = scrolled_tab(1440, 800, true)
  turn_wheel(tab, -100)
  expect label(tab) == "Split 48 → 44 + 6"
  click_in_place(tab)
  expect (wall_count(tab), chime_count(tab)) == (66, 44) and has_wall(tab, "M300 300 L400 300")
}
