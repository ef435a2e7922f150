import test_tabs { css, open_tab }
import ./page_helpers {
  chime_at, click_at, first_maze_lengths, first_maze_walls, has_wall, label, lengths, point,
  press_at, press_keys_in_maze, said, wall_count,
}

with test_tabs

test "a wall can be previewed, built and undone by keys alone" {
  tab = open_tab("/")
  press_keys_in_maze(tab, "left left left")
  expect said(tab) == "A wall here splits a tune of 48 beats into 26 and 24."
  press_keys_in_maze(tab, "enter")
  expect lengths(tab) == "26 24 24 20 14 12 6 6"
  press_keys_in_maze(tab, "ctrl+z")
  expect lengths(tab) == first_maze_lengths
}

test "a wall can be carried by keys, and the hand stops at the edge of the floor" {
  tab = open_tab("/")
  press_keys_in_maze(tab, "up m up")
  expect said(tab) == "Letting go here changes nothing."
  press_keys_in_maze(tab, "up up up up enter")
  expect has_wall(tab, "M400 0 L500 0") and not has_wall(tab, "M400 300 L500 300")
}

test "a wall that was picked up by a key is put down by a click, as its preview says" {
  tab = open_tab("/")
  tab.focus(css("#maze"))
  point(tab, 450, 100)
  tab.press("m")
  point(tab, 650, 300)
  expect said(tab) == "Moving the wall here turns tunes of 48 and 6 beats into 34 and 20."
  click_at(tab, 650, 300)
  expect lengths(tab) == "34 24 20 20 14 12 6"
  expect has_wall(tab, "M600 300 L700 300") and not has_wall(tab, "M400 100 L500 100")
}

test "a chime can be chosen and hung by keys" {
  tab = open_tab("/")
  press_keys_in_maze(tab, "c . up left t f enter")
  expect chime_at(tab, 275, 350) == "D"
}

test "the hand stays after Escape, leaves with the focus, and comes back to the middle" {
  tab = open_tab("/")
  press_keys_in_maze(tab, "left left left")
  expect label(tab) == "Split 48 → 26 + 24"
  tab.press("escape")
  expect label(tab) == "Split 48 → 26 + 24"
  for key in ["tab", "shift+tab"] {
    tab.press(key)
    expect label(tab) == "" and tab.count(css(".going, .coming-wall, .target")) == 0
  }

  tab.press("left")
  expect label(tab) == "48 → 46" and tab.attribute(css(".wall.going"), "d") == "M400 300 L500 300"
  for button in ["Pause", "Play"] {
    tab.press("space")
    expect tab.is_visible(button)
  }

  expect wall_count(tab) == first_maze_walls and tab.is_disabled("Undo")
}

test "the keys for notes stop at the ends of the rack" {
  tab = open_tab("/")
  for _ in 0..10 { tab.press(".") }
  for chosen in ["Chimes", "Bronze", "top C"] {
    expect tab.attribute(chosen, "aria-pressed") == "true"
  }

  for _ in 0..20 { tab.press(",") }
  expect tab.attribute("low C", "aria-pressed") == "true" and tab.is_disabled("Undo")
}

test "an Undo or a change of tool in the middle of a drag drops the wall where it was" {
  tab = open_tab("/")
  click_at(tab, 450, 0)
  press_at(tab, 450, 100)
  point(tab, 650, 300)
  tab.press(each("ctrl+z", "c"))
  point(tab, 450, 200)
  tab.pointer_up()
  tab.hover("Play")
  expect has_wall(tab, "M400 100 L500 100") and has_wall(tab, "M400 200 L500 200")
  expect chime_at(tab, 450, 175) is none
}

test "the help lists the shortcuts, explains the score and the newcomers, and closes" {
  tab = open_tab("/")
  tab.click("Help")
  expect tab.is_visible("A higher note") and tab.is_visible("Writing in a score")
  expect tab.has_text(css(".help"), "C' for top C, and a dot for a rest")
  expect tab.has_text(css(".help"), "While Keep tunes playing is on")
  tab.press("escape")
  expect not tab.is_visible("A higher note")
}
