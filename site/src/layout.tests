// With a score beside the maze, the maze is in view while it's written, and covers nothing.
import test_tabs { BrowserTab, css, open_tab }
import ./page_helpers { chime_count, first_maze_walls, wall_count }
import ./score_helpers { cell, open_score }

with test_tabs

const laptops: List<(Int, Int)> = [
  (1280, 720), (1366, 650), (1440, 800), (1536, 730), (1280, 600), (1920, 950), (1024, 640),
  (900, 540),
]

// The score of the tune of 12 is open, and the page is at its top.
fn tab_of_size(width: Int, height: Int) -> BrowserTab {
  tab = open_tab("/")
  tab.resize(width, height)
  open_score(tab, 12)
  scroll(tab, -5000.0)
  tab
}

fn scroll(tab: BrowserTab, pixels: F64) { tab.scroll_by(css("body"), 0.0, pixels) }

// Calls `look` where the page is, and again after each step down to its bottom.
fn scroll_through(tab: BrowserTab, step: F64, look: fn()) {
  loop {
    look()
    top = tab.bounding_box(css("body")).y
    scroll(tab, step)
    if tab.bounding_box(css("body")).y == top { return }
  }
}

fn is_in_window(tab: BrowserTab, height: Int, target: Str) -> Bool {
  box = tab.bounding_box(target)
  box.y >= -0.5 and box.y + box.height <= F64(height) + 0.5
}

// Unlike `tab.click`, this lands on whatever is on top.
fn click_middle(tab: BrowserTab, target: Str) {
  (box, page) = (tab.bounding_box(target), tab.bounding_box(css("body")))
  tab.point_at(css("body"), box.x + box.width / 2.0 - page.x, box.y + box.height / 2.0 - page.y)
  tab.pointer_down()
  tab.pointer_up()
}

// Scrolls as far down as leaves the target wholly in the window, and clicks it there.
fn click_at_highest(tab: BrowserTab, height: Int, target: Str) {
  scroll(tab, tab.bounding_box(target).y.floor())
  expect is_in_window(tab, height, target)
  click_middle(tab, target)
}

// Scrolls no further than it has to, up or down.
fn bring_into_view(tab: BrowserTab, height: Int, target: Str) {
  box = tab.bounding_box(target)
  scroll(tab, min(box.y.floor(), 0.0) + max((box.y + box.height).ceil() - F64(height), 0.0))
  expect is_in_window(tab, height, target)
}

fn stage_covers(tab: BrowserTab, target: Str) -> Bool {
  boxes = tab.bounding_boxes(target)
  tab.bounding_boxes(css("#maze, .minotaur, .speech"))
    .any(part => boxes.any(box => part.overlaps(box)))
}

test "on a laptop, the maze and the minotaur never overlap the tools or the tunes" {
  set_time_limit(2m)
  (width, height) = laptops[each(0..laptops.size)]
  tab = tab_of_size(width, height)
  scroll_through(tab, 10.0, () => { expect not stage_covers(tab, css(".toolbox, .tunes")) })
}

test "a tool takes its click, however far down the page is scrolled" {
  (width, height) = each((1280, 720), (1366, 650))
  tab = tab_of_size(width, height)
  click_at_highest(tab, height, "Chimes")
  expect wall_count(tab) == first_maze_walls and tab.is_disabled("Undo")
  expect tab.attribute("Chimes", "aria-pressed") == "true"
}

test "a material that's chosen below the score is written on its lowest row" {
  (width, height) = each((1366, 650), (1280, 600))
  tab = tab_of_size(width, height)
  click_at_highest(tab, height, "Gong")
  bring_into_view(tab, height, cell(2, "low C"))
  expect is_in_window(tab, height, css("#maze"))
  click_middle(tab, cell(2, "low C"))
  expect tab.value("Line") == "CcG. G.C. G..G" and chime_count(tab) == 45
  expect tab.name_of(cell(2, "low C")) == "Beat 2, low C, gong"
}

test "on a laptop, each row of the score can be in view with the whole maze" {
  set_time_limit(2m)
  (width, height) = laptops[each(0..laptops.size)]
  tab = tab_of_size(width, height)
  for row in 1..=15 {
    bring_into_view(tab, height, css("#staff tbody tr:nth-child({row})"))
    expect is_in_window(tab, height, css("#maze"))
  }
}

fn press_until_focused(tab: BrowserTab, height: Int, key: Str, target: Str) {
  for _ in 0..40 {
    tab.press(key)
    expect is_in_window(tab, height, css(":focus")) and not stage_covers(tab, css(":focus"))
    if tab.is_focused(target) { return }
  }

  panic("{key} never reached {target}")
}

test "Tab goes from the score through the tools and back, and its control always shows" {
  set_time_limit(2m)
  (width, height) = each((1366, 650), (1280, 600))
  tab = tab_of_size(width, height)
  tab.focus(cell(1, "high C"))
  press_until_focused(tab, height, "tab", css(".mode select"))
  press_until_focused(tab, height, "shift+tab", cell(1, "high C"))
}
