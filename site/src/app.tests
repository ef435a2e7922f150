import test_tabs { becomes_true, css, open_tab }
import ./page_helpers { chime_count, click_at, label, lengths, point, visitor_count, walkers }
import ./score_helpers { open_score, reads }
import ./speaker_helpers { Silence, heard }
import ./window_helpers { tab_of_size }

with test_tabs

// In pixels. A swipe on the maze lays walls, so the page can only be scrolled from outside it.
const fingertip = 44.0

test "the page fits a phone and a tablet, and a click still lands on its gap" {
  tab = tab_of_size(each(340, 920), 800)
  expect not tab.overflows_horizontally(css("html"))
  click_at(tab, 250, 300)
  expect lengths(tab) == "26 24 24 20 14 12 6 6"
}

test "any window has room for the whole maze, and for a strip to scroll by" {
  set_time_limit(120s)
  tab = open_tab("/")
  for width in [340, 667, 844, 915, 1400] {
    for height in [300, 390, 600, 900] {
      tab.resize(width, height)
      maze = tab.bounding_box(css("#maze"))
      expect maze.height <= F64(height) - fingertip and maze.width <= F64(width)
      expect maze.width >= 300.0
    }
  }
}

test "the example in README.md runs as shown" with Speaker = Silence {} {
  set_time_limit(120s)
  tab = open_tab("/")
  tab.set_frame_rate(4)
  tab.click("Play")
  expect walkers(tab) == "2 1 1 0 1 1 0"
  point(tab, 350, 300)
  expect label(tab) == "Split 48 → 44 + 6"
  click_at(tab, 350, 300)
  expect lengths(tab) == "44 24 20 14 12 6 6 6" and visitor_count(tab) == 7

  open_score(tab, 14)
  expect reads(tab) == ".............."
  tab.type("Line", "CDE | g.C'")
  tab.press("enter")
  expect reads(tab) == "CDEg.C'........" and chime_count(tab) == 44 + 5
  tab.click("Invite a visitor to the tune of 14 beats")
  expect visitor_count(tab) == 8

  // No other bronze chime is a top C.
  expect becomes_true(5s, () => heard(:bronze).has("1047"))
}

test "nothing breaks under random use" {
  set_time_limit(120s)
  open_tab("/").run_random_steps(40)
}
