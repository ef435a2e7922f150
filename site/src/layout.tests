// With a score beside the maze, the maze is in view while it's written, and covers nothing.
import random
import test_tabs { BrowserTab, css }
import ./page_helpers { chime_count, first_maze_walls, wall_count }
import ./presets { Preset }
import ./score_helpers { cell, scored_tab_of_size }
import ./shapes { Point }
import ./song_code { encode }
import ./window_helpers { click_in_place, point_in_window, scroll, tab_of_size }

with test_tabs

const laptops: List<(Int, Int)> = [
  (1280, 720), (1366, 650), (1440, 800), (1536, 730), (1280, 600), (1920, 950), (1024, 640),
  (900, 540),
]

// Calls `look` where the page is, and again after each step down to its bottom.
fn scroll_through(tab: BrowserTab, height: Int, step: F64, look: fn()) {
  page = tab.bounding_box(css("body"))
  var left = page.y + page.height - F64(height)
  look()
  while left > 0.0 {
    scroll(tab, step)
    left -= step
    look()
  }

  expect tab.bounding_box(css("body")).y + page.height <= F64(height) + 1.0
}

fn is_in_window(tab: BrowserTab, height: Int, target: Str) -> Bool {
  box = tab.bounding_box(target)
  box.y >= -0.5 and box.y + box.height <= F64(height) + 0.5
}

fn click_middle(tab: BrowserTab, target: Str) {
  box = tab.bounding_box(target)
  point_in_window(tab, Point { x: box.x + box.width / 2.0, y: box.y + box.height / 2.0 })
  click_in_place(tab)
}

// Scrolls as far down as leaves the target wholly in the window, and clicks it there.
fn click_at_highest(tab: BrowserTab, height: Int, target: Str) {
  scroll(tab, tab.bounding_box(target).y.floor())
  expect is_in_window(tab, height, target)
  click_middle(tab, target)
}

// Scrolls no further than it has to, up or down.
fn bring_into_view(tab: BrowserTab, height: Int, target: Str) {
  box = tab.bounding_box(target)
  scroll(tab, min(box.y.floor(), 0.0) + max((box.y + box.height).ceil() - F64(height), 0.0))
  expect is_in_window(tab, height, target)
}

fn stage_covers(tab: BrowserTab, target: Str) -> Bool {
  boxes = tab.bounding_boxes(target)
  tab.bounding_boxes(css("#maze, .minotaur, .speech"))
    .any(part => boxes.any(box => part.overlaps(box)))
}

test "on a laptop, the maze and the minotaur never overlap the tools or the tunes" {
  set_time_limit(2m)
  (width, height) = laptops[each(0..laptops.size)]
  tab = scored_tab_of_size(width, height)
  scroll_through(tab, height, 10.0, () => { expect not stage_covers(tab, css(".toolbox, .tunes")) })
}

test "a tool takes its click, however far down the page is scrolled" {
  (width, height) = each((1280, 720), (1366, 650))
  tab = scored_tab_of_size(width, height)
  click_at_highest(tab, height, "Chimes")
  expect wall_count(tab) == first_maze_walls and tab.is_disabled("Undo")
  expect tab.attribute("Chimes", "aria-pressed") == "true"
}

test "a material that's chosen below the score is written on its lowest row" {
  (width, height) = each((1366, 650), (1280, 600))
  tab = scored_tab_of_size(width, height)
  click_at_highest(tab, height, "Gong")
  bring_into_view(tab, height, cell(2, "low C"))
  expect is_in_window(tab, height, css("#maze"))
  click_middle(tab, cell(2, "low C"))
  expect tab.value("Line") == "CcG. G.C. G..G" and chime_count(tab) == 45
  expect tab.name_of(cell(2, "low C")) == "Beat 2, low C, gong"
}

test "on a laptop, each row of the score can be in view with the whole maze" {
  set_time_limit(2m)
  (width, height) = laptops[each(0..laptops.size)]
  tab = scored_tab_of_size(width, height)
  for row in 1..=15 {
    bring_into_view(tab, height, css("#staff tbody tr:nth-child({row})"))
    expect is_in_window(tab, height, css("#maze"))
  }
}

fn press_until_focused(tab: BrowserTab, height: Int, key: Str, target: Str) {
  for _ in 0..40 {
    tab.press(key)
    expect is_in_window(tab, height, css(":focus")) and not stage_covers(tab, css(":focus"))

    // This step fails if anything else is on top there.
    box = tab.bounding_box(css(":focus"))
    tab.point_at(css(":focus"), box.width / 2.0, box.height / 2.0)
    if tab.is_focused(target) { return }
  }

  panic("{key} never reached {target}")
}

test "Tab goes from the score through the tools and back, and its control always shows" {
  set_time_limit(2m)
  (width, height) = each((1366, 650), (1280, 600))
  tab = scored_tab_of_size(width, height)
  tab.focus(cell(1, "high C"))
  press_until_focused(tab, height, "tab", css(".mode select"))
  press_until_focused(tab, height, "shift+tab", cell(1, "high C"))
}

// These are all the kinds of window that have the score beside the maze.
table WindowKind | widths: (Int, Int) | heights: (Int, Int) {
  phone_on_side  | (560, 940)         | (320, 512)
  small          | (700, 896)         | (513, 690)
  laptop         | (897, 1600)        | (513, 890)
  wide_and_short | (1600, 2200)       | (513, 660)
  large          | (1600, 2200)       | (800, 1300)
  upright_tablet | (897, 1000)        | (1000, 1400)
}

// Draws a window of this kind, and a score of one of the mazes. Also gives the window's height.
fn drawn_tab(kind: WindowKind, round: Int) -> (BrowserTab, Int) {
  var rng = random.new(u32(round * WindowKind.all.size + Int(kind)))
  width = kind.widths.0 + rng.below(kind.widths.1 - kind.widths.0 + 1)
  height = kind.heights.0 + rng.below(kind.heights.1 - kind.heights.0 + 1)
  presets = Preset.all.filter(preset => not preset.song().piece.maze.walls.is_empty())
  song = presets[rng.below(presets.size)].song()
  tab = tab_of_size(width, height, address: "/#{encode(song)}")
  tab.click(css(".tune:nth-child({1 + rng.below(tab.count(css(".tune")))}) .opener"))
  expect tab.bounding_box(css("#score")).x > tab.bounding_box(css("#maze")).x
  (tab, height)
}

test "beside any score, in any window, the maze and the minotaur cover nothing and stay in view" {
  set_time_limit(2m)
  (tab, height) = drawn_tab(each(WindowKind.all), each(0..2))
  scroll_through(tab, height, 90.0, () => {
    expect not stage_covers(tab, css("h1, .controls button, main section"))
    expect is_in_window(tab, height, css("#maze"))
  })
}

test "beside any score, in any window, nothing lies over a control that Tab has reached" {
  set_time_limit(2m)
  (tab, height) = drawn_tab(each(WindowKind.all), 2)
  tab.focus(cell(1, "high C"))
  press_until_focused(tab, height, "tab", css(".tune:first-child .opener"))
  press_until_focused(tab, height, "shift+tab", cell(1, "high C"))
}
