import test_tabs { css, open_tab }
import ./page_helpers { chime_at, click_at, wall_count }
import ./score_helpers { open_score }
import ./window_helpers { tab_of_size }

with test_tabs

test "the first maze is drawn with its walls, its chimes and a thread for each circuit" {
  tab = open_tab("/")
  expect wall_count(tab) == (48 + 24 + 20 + 14 + 12 + 6 + 6) / 2
  expect tab.count(css(".thread")) == 7
  expect tab.count(css(".thread.silent")) == 2
  expect chime_at(tab, 450, 75) == "E♭"
}

test "circuits have the same color just when they have the same length" {
  tab = open_tab("/")

  // Lengths of 48, 24, 20, 14, 12 and 6 have these hues.
  counts = [283, 216, 197, 159, 143, 79].map(hue => tab.count(css(".thread[style*=' {hue};']")))
  expect counts == [1, 1, 1, 1, 1, 2]

  // Those of 48 and 24 are deep, those of 20 and 12 light, and those of 14, 6 and 6 in between.
  shades = [61, 82, 71].map(shade => tab.count(css(".thread[style*='lightness: {shade};']")))
  expect shades == [2, 2, 3]
}

test "a chime shows its octave" {
  tab = open_tab("/")
  tab.click("top C")
  click_at(tab, 850, 275)
  expect [chime_at(tab, 750, 275), chime_at(tab, 50, -25), chime_at(tab, 850, 275)]
    == ["c", "C", "C'"]
  expect tab.count(css(".chime[transform='translate(750 275)'] .low")) == 1
  expect tab.count(css(".chime[transform='translate(50 -25)'] .low")) == 0
}

// A line of text that's 12 pixels high has letters of about 11.
test "a chime's letter can be read on a phone, with or without a score open" {
  tab = tab_of_size(390, 800)
  if each(false, true) { open_score(tab, 12) }
  expect tab.bounding_boxes(css(".chime .letter")).all(letter => letter.height.round() >= 12.0)
}
