import test_tabs { css, open_tab }
import ./page_helpers { click_at, lengths }

with test_tabs

// In pixels. A swipe on the maze lays walls, so the page can only be scrolled from outside it.
const fingertip = 44.0

test "the page fits a phone and a tablet, and a click still lands on its gap" {
  tab = open_tab("/")
  tab.resize(each(340, 920), 800)
  expect not tab.overflows_horizontally(css("html"))
  click_at(tab, 250, 300)
  expect lengths(tab) == "26 24 24 20 14 12 6 6"
}

test "a phone on its side leaves a strip beside the maze to scroll by" {
  tab = open_tab("/")
  tab.resize(844, 390)
  expect tab.bounding_box(css("#maze")).height <= 390.0 - fingertip
}

test "nothing breaks under random use" {
  set_time_limit(120s)
  open_tab("/").run_random_steps(40)
}
