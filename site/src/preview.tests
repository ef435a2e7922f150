import random
import test_tabs { BrowserTab, css, open_tab }
import ./helpers { scattered_maze }
import ./page_helpers {
  chime_at, has_wall, label, lengths, point, press_at, said, visitor_count, wall_count,
}
import ./song { Song }
import ./song_code { encode }

with test_tabs

// A selector for each element that this one matches.
fn one_by_one(tab: BrowserTab, selector: Str) -> List<Text> {
  List.filled_by(tab.count(css(selector)), i => "#maze > :nth-child({i + 1} of {selector})")
}

fn attribute(tab: BrowserTab, selector: Str, name: Str) -> Text {
  tab.attribute(css(selector), name) else panic("an attribute is missing")
}

// The color and the path of each.
fn threads(tab: BrowserTab, selector: Str) -> List<Text> {
  one_by_one(tab, selector)
    .map(thread => "{attribute(tab, thread, "style")} {attribute(tab, "{thread} .line", "d")}")
}

fn walls(tab: BrowserTab, selector: Str) -> List<Text> {
  one_by_one(tab, selector).map(wall => attribute(tab, wall, "d"))
}

// Makes the edit that's being previewed. What was drawn as going must go, what was drawn as coming
// must come, and the other circuits must stay as they were.
fn expect_preview_to_come_true(tab: BrowserTab, make_edit: fn()) {
  (staying, going) = (threads(tab, ".thread:not(.going)"), threads(tab, ".thread.going"))
  coming = threads(tab, ".coming-thread")
  (going_walls, coming_walls) = (walls(tab, ".wall.going"), walls(tab, ".coming-wall"))
  staying_walls = tab.count(css(".wall:not(.going)"))
  visitors = visitor_count(tab) + tab.count(css(".coming-visitor"))
  expect not (going + coming).is_empty() and not going.any(thread => coming.has(thread))

  make_edit()
  expect threads(tab, ".thread").sorted() == (staying + coming).sorted()
  expect wall_count(tab) == staying_walls + coming_walls.size
  expect visitor_count(tab) == visitors
  expect coming_walls.all(wall => has_wall(tab, wall))
  expect not going_walls.any(wall => has_wall(tab, wall))
  expect tab.count(css(".going, .coming-thread, .coming-wall, .coming-visitor, .verdict")) == 0
}

// Presses at the first point of the first maze, drags through the rest, and lets go.
fn try_gesture(path: [(Int, Int)], verdict: Str, lengths_after: Str) {
  tab = open_tab("/")
  press_at(tab, path[0].0, path[0].1)
  for (x, y) in path[1..] { point(tab, x, y) }
  expect label(tab) == verdict
  expect_preview_to_come_true(tab, () => tab.pointer_up())
  expect lengths(tab) == lengths_after
}

test "a new wall's split is drawn as it turns out" {
  try_gesture([(250, 300)], "Split 48 → 26 + 24", "26 24 24 20 14 12 6 6")
}

test "the label leaves the small tune in the middle of the spiral in view" {
  tab = open_tab("/")
  point(tab, 350, 300)
  small_tune = tab.bounding_box(css(".coming-thread[style*=' 79;']"))
  expect label(tab) == "Split 48 → 44 + 6"
  expect not tab.bounding_box(css(".verdict")).overlaps(small_tune)
}

test "a new wall's join is drawn as it turns out" {
  try_gesture([(450, 0)], "Join 24 + 20 → 46", "48 46 14 12 6 6")
}

test "a removal's split is drawn as it turns out" {
  try_gesture([(150, 0)], "Split 24 → 18 + 4", "48 20 18 14 12 6 6 4")
}

test "a removal's join is drawn as it turns out" {
  try_gesture([(700, 350)], "Join 6 + 6 → 10", "48 24 20 14 12 10")
}

// The wall leaves a split behind it, and joins the shorter half to the tune of 20.
test "a dragged wall's circuits are drawn as they turn out" {
  try_gesture([(150, 0), (450, 0)], "24 + 20 → 26 + 18", "48 26 18 14 12 6 6")
}

test "a run of walls is drawn as it turns out, even where it passes over one that stands" {
  try_gesture([(640, 400), (800, 400), (800, 500)], "Join 48 + 14 + 6 → 72", "72 24 20 12 6")
}

test "a dragged wall's chimes are drawn where they'll hang, and not where they were" {
  tab = open_tab("/")
  press_at(tab, 450, 100)
  point(tab, 650, 300)
  expect chime_at(tab, 650, 275) == "E♭" and chime_at(tab, 650, 325) == "C"
  expect chime_at(tab, 450, 75) is none and chime_at(tab, 450, 125) is none
  expect_preview_to_come_true(tab, () => tab.pointer_up())
}

// Each maze takes a few seconds in Chromium, which is too long for generated seeds.
test "random edits to sparse and crowded mazes are drawn as they turn out" {
  set_time_limit(2m)
  seed = u32(each(0..12))
  var song = Song {}
  song.piece.apply(:build(scattered_maze(seed).walls.keys()))
  tab = open_tab("/#{encode(song)}")
  tab.press_in(css("#maze"), "left")

  var rng = random.new(seed)
  keys = ["left", "right", "up", "down", "t", "m"]
  for _ in 0..3 {
    for _ in 0..4 { tab.press(keys[rng.below(keys.size)]) }

    // A wall can't be put down on another, so drop it, and remove that one instead.
    if said(tab) == "Letting go here changes nothing." { tab.press("escape") }
    expect_preview_to_come_true(tab, () => tab.press("enter"))
  }
}
