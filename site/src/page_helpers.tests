// Steps and questions that the page tests share. Points are in the picture's units, 100 to a panel.
import test_tabs { BrowserTab, css }

pub fn point(tab: BrowserTab, x: Int, y: Int) { tab.point_at(css("#maze"), F64(x), F64(y)) }

pub fn press_at(tab: BrowserTab, x: Int, y: Int) {
  point(tab, x, y)
  tab.pointer_down()
}

pub fn click_at(tab: BrowserTab, x: Int, y: Int) {
  press_at(tab, x, y)
  tab.pointer_up()
}

pub fn said(tab: BrowserTab) -> Text { tab.texts(css(".speech"))[0] }

// The preview's label, or "" if there's none.
pub fn label(tab: BrowserTab) -> Text { tab.texts(css(".verdict")).join("\n") }

pub fn has_wall(tab: BrowserTab, path: Str) -> Bool { tab.count(css(".wall[d='{path}']")) == 1 }

pub const first_maze_walls = 65

pub fn wall_count(tab: BrowserTab) -> Int { tab.count(css(".wall")) }

pub fn chime_count(tab: BrowserTab) -> Int { tab.count(css(".chime")) }

pub fn chime_at(tab: BrowserTab, x: Int, y: Int) -> Text? {
  letters = tab.texts(css(".chime[transform='translate({x} {y})']"))
  expect letters.size <= 1
  letters.first()
}

pub fn visitors_at(tab: BrowserTab, x: Int, y: Int) -> Int {
  tab.count(css(".visitor[transform='translate({x}.0 {y}.0)']"))
}

pub fn visitor_count(tab: BrowserTab) -> Int { tab.count(css(".visitor")) }

// How many visitors each tune in the list has, from the top down.
pub fn walkers(tab: BrowserTab) -> Text { tab.texts(css(".walkers")).join(" ") }

pub fn drag(tab: BrowserTab, from: (Int, Int), to: (Int, Int)) {
  press_at(tab, from.0, from.1)
  point(tab, to.0, to.1)
  tab.pointer_up()
}

// The lengths in the list of tunes, from the top down.
pub fn lengths(tab: BrowserTab) -> Text { tab.texts(css(".length b")).join(" ") }

pub const first_maze_lengths = "48 24 20 14 12 6 6"

pub fn open_maze(tab: BrowserTab, title: Str) {
  tab.click("Mazes")
  tab.click(title)
}

// The address that Share gives for the maze as it is now.
pub fn link_from(tab: BrowserTab) -> Text {
  tab.click("Share")
  link = "/#{tab.value("Link").cut('#').1 else ""}"
  tab.click("Close")
  link
}

// Presses each key wherever the focus is. They're written with spaces between, as in "up m enter".
pub fn press_keys(tab: BrowserTab, keys: Str) {
  for key in keys.split(' ') { tab.press(key) }
}

// The first arrow brings the hand to the wall from 400,300 to 500,300.
pub fn press_keys_in_maze(tab: BrowserTab, keys: Str) {
  tab.focus(css("#maze"))
  press_keys(tab, keys)
}
