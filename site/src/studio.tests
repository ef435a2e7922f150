import test_tabs { open_tab }
import ./page_helpers {
  chime_at, click_at, first_maze_lengths, lengths, open_maze, point, said, visitor_count,
  visitors_at, wall_count,
}
import ./window_helpers { click_in_place }

with test_tabs

test "Undo brings back a wall, its chime and its visitor, and doesn't rewind the music" {
  tab = open_tab("/")
  expect tab.is_disabled("Undo") and tab.is_disabled("Redo")
  click_at(tab, 700, 350)
  expect lengths(tab) == "48 24 20 14 12 10"
  tab.click("Play one beat")
  tab.click("Play one beat")

  tab.click("Undo")
  expect lengths(tab) == first_maze_lengths and chime_at(tab, 675, 350) == "g"
  expect visitors_at(tab, 850, 275) == 1 and visitors_at(tab, 150, -25) == 1
  expect tab.is_disabled("Undo")

  tab.click("Redo")
  expect lengths(tab) == "48 24 20 14 12 10" and visitors_at(tab, 150, -25) == 1
}

test "Undo and Redo count only the beats since their step, even past a whole lap" {
  tab = open_tab("/")
  tab.click("Play one beat")
  open_maze(tab, "A bare floor")
  for _ in 0..7 { tab.click("Play one beat") }

  // Eight beats are a lap and two panels for the drums' visitor.
  tab.click("Undo")
  expect visitors_at(tab, 850, 275) == 1

  tab.click("Send a visitor home from the tune of 24 beats")
  tab.click("Undo")
  for _ in 0..4 { tab.click("Play one beat") }
  tab.click("Redo")
  expect visitors_at(tab, 675, 350) == 1 and visitor_count(tab) == 5
}

test "another maze brings its own tempo and tuning, and opening it can be undone" {
  tab = open_tab("/")
  tab.type("Tempo", "100")
  tab.type("Tempo", "110")
  open_maze(tab, "The bull dance")
  expect lengths(tab) == "32 20 4 4 2 2"
  expect tab.value("Tempo") == "320" and tab.value("Tuning") == "phrygian"

  tab.click("Undo")
  expect lengths(tab) == first_maze_lengths
  expect tab.value("Tempo") == "110" and tab.value("Tuning") == "aeolian"
  tab.click("Undo")
  expect tab.value("Tempo") == "200" and tab.is_disabled("Undo")
}

test "changes of tempo are one step of Undo across a beat, but not across an edit" {
  tab = open_tab("/")
  tab.type("Tempo", "210")
  tab.click("Play one beat")
  tab.type("Tempo", "220")
  click_at(tab, 350, 300)
  tab.type("Tempo", "230")
  for (tempo, walls) in [("220", 66), ("220", 65), ("200", 65)] {
    tab.click("Undo")
    expect tab.value("Tempo") == tempo and wall_count(tab) == walls
  }

  expect tab.is_disabled("Undo")
}

test "Undo goes back 200 steps, and no further" {
  set_time_limit(5m)
  tab = open_tab("/")
  point(tab, 350, 300)
  for _ in 0..201 { click_in_place(tab) }
  expect wall_count(tab) == 66
  for _ in 0..200 {
    expect tab.is_enabled("Undo")
    tab.press("ctrl+z")
  }

  expect tab.is_disabled("Undo") and wall_count(tab) == 66
}

test "a visitor outlasts the last wall, and goes to the next one that's built" {
  tab = open_tab("/")
  open_maze(tab, "A bare floor")
  expect tab.is_visible("0 tunes") and visitor_count(tab) == 0
  click_at(tab, 150, 300)
  tab.click("Invite a visitor to the tune of 2 beats")
  click_at(tab, 150, 300)
  expect said(tab)
    == "Done. Removing that wall ended a tune of 2 beats. 1 visitor is waiting for a new wall."
  tab.click("Play one beat")
  expect visitors_at(tab, 150, 275) == 1
  click_at(tab, 600, 350)
  expect visitors_at(tab, 575, 350) == 1
}
