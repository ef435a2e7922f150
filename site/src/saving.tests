import test_tabs { css, open_blank_tab, open_tab }
import ./page_helpers { first_maze_lengths, lengths, open_maze }
import ./presets { Preset }

with test_tabs

test "the maze is still there after a reload, and so is an Undo" {
  tab = open_tab("/")
  open_maze(tab, "The song of Seikilos")
  tab.type("Tempo", "90")
  open_maze(tab, "A bare floor")
  tab.click("Undo")
  tab.reload()
  expect lengths(tab) == "48 12" and tab.value("Tempo") == "90"
}

test "of two open tabs, the one that changed last is kept, and neither disturbs the other" {
  (first, second) = (open_tab("/"), open_tab("/"))
  open_maze(first, "The song of Seikilos")
  open_maze(second, "The bull dance")
  expect lengths(first) == "48 12" and lengths(open_tab("/")) == "32 20 4 4 2 2"
  first.type("Tempo", "90")
  expect lengths(second) == "32 20 4 4 2 2" and lengths(open_tab("/")) == "48 12"
}

test "a maze that you made can be had back after a preset, a link or an older tab replaces it" {
  (older, tab) = (open_tab("/"), open_tab("/"))
  for key in ["left", "left", "left", "enter"] { tab.press_in(css("#maze"), key) }
  match each(0..3) {
    0 => open_maze(tab, "The bull dance")
    1 => open_tab("/#{encode(Preset.bull.song())}").type("Tempo", "90")
    else => older.type("Tempo", "90")
  }

  tab.reload()
  expect lengths(tab) != "26 24 24 20 14 12 6 6"
  open_maze(tab, "Your earlier mazes")
  tab.click("66 walls and 44 chimes, at 200")
  expect lengths(tab) == "26 24 24 20 14 12 6 6"
}

test "a save that can't be read gives the first maze" {
  tab = open_blank_tab()
  tab.store(:local, "song", "moo")
  tab.visit("/")
  expect lengths(tab) == first_maze_lengths
}

test "a browser that can't save says so once, and the page goes on" {
  tab = open_tab("/")
  tab.set_storage_full(true)
  open_maze(tab, "The bull dance")
  open_maze(tab, "The song of Seikilos")
  expect lengths(tab) == "48 12" and tab.count(css(".toast", showing: "can't save")) == 1
}
