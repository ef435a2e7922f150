import test_tabs { css, open_tab }

with test_tabs

test "the first maze is drawn with its walls, its chimes and a thread for each circuit" {
  tab = open_tab("/")
  expect tab.count(css(".wall")) == (48 + 24 + 20 + 14 + 12 + 6 + 6) / 2
  expect tab.count(css(".thread")) == 7
  expect tab.count(css(".thread.silent")) == 2
  expect tab.texts(css(`.chime[transform="translate(450 75)"]`)) == ["E♭"]
}

test "circuits have the same color just when they have the same length" {
  tab = open_tab("/")

  // Lengths of 48, 24, 20, 14, 12 and 6 have these hues.
  counts = [283, 216, 197, 159, 143, 79].map(hue => tab.count(css(".thread[style*=' {hue};']")))
  expect counts == [1, 1, 1, 1, 1, 2]

  // Those of 48 and 24 are deep, those of 20 and 12 light, and those of 14, 6 and 6 in between.
  shades = [61, 82, 71].map(shade => tab.count(css(".thread[style*='lightness: {shade};']")))
  expect shades == [2, 2, 3]
}
