import test_tabs { BrowserTab, css, open_tab }
import ./page_helpers { chime_at, click_at, press_keys }
import ./score_helpers { cell, chimes_in_score, grid_reads, open_score, tab_with_score }
import ./speaker { Speaker }
import ./speaker_helpers { Silence, heard }
import ./window_helpers { tab_of_size }

with test_tabs

fn is_lit(tab: BrowserTab, x: Int, y: Int) -> Bool {
  tab.count(css(".lit[transform^='translate({x} {y})']")) == 1
}

test "a click hangs a note and sounds it, replaces another, or takes that very chime down"
    with Speaker = Silence {} {
  tab = tab_with_score(12)
  if each(false, true) { tab.click("Play") }
  tab.click(cell(2, "high A♭"))
  expect grid_reads(tab) == "CAG.G.C.G..G" and chime_at(tab, 50, 525) == "A♭"
  expect heard(:bronze).has("831")

  tab.click(cell(2, "high D"))
  tab.click(cell(1, "high C"))
  expect grid_reads(tab) == "CDG.G.C.G..G" and chimes_in_score(tab, "bronze") == 2
  expect tab.name_of(cell(1, "high C")) == "Beat 1, high C, bronze"

  tab.click(cell(1, "high C"))
  expect grid_reads(tab) == ".DG.G.C.G..G" and chime_at(tab, 50, 475) is none
  for _ in 0..4 { tab.click("Undo") }
  expect chimes_in_score(tab, "wood") == 6 and tab.is_disabled("Undo")
}

test "a chime that's hung in the maze shows in the score" {
  tab = tab_with_score(12)
  tab.click("top C")
  click_at(tab, 50, 525)
  expect grid_reads(tab) == "CC'G.G.C.G..G"
}

test "pointing at a column lights its panel, until the pointer leaves" {
  tab = tab_with_score(12)
  tab.hover(cell(1, "low D"))
  expect is_lit(tab, 50, 475)
  tab.hover(css("#staff .count", text: "2"))
  expect is_lit(tab, 50, 525)
  tab.hover("Play")
  expect tab.count(css(".lit")) == 0
}

test "a finger lights a column's panel, by its number or by a cell" {
  tab = tab_of_size(390, 800)
  open_score(tab, 12)
  tab.tap(css("#staff .count", text: "2"))
  expect is_lit(tab, 50, 525) and tab.is_disabled("Undo")
  tab.tap(cell(1, "high D"))
  expect is_lit(tab, 50, 475) and chime_at(tab, 50, 475) == "D"
  tab.tap(css("#staff .count", text: "2"))
  expect is_lit(tab, 50, 525)
}

test "a score can be opened and written by keys alone, and Tab stops in its grid just once" {
  tab = open_tab("/")
  tab.press_in("Open the score of the tune of 14 beats", "enter")
  tab.press("tab")
  expect tab.is_focused("Earlier")
  for _ in 0..10 { tab.press("tab") }
  expect is_lit(tab, 750, 475)
  press_keys(tab, "left enter right up space pagedown down down enter end right enter")
  press_keys(tab, "pageup enter home up up up up up up up up up enter")
  expect grid_reads(tab) == "C'D...b...b...b"

  press_keys(tab, "end shift+tab")
  expect tab.is_focused("Repeat to fill") and tab.count(css(".lit")) == 0
  tab.press("tab")
  expect tab.is_focused(cell(14, "top C"))
}

test "the keys bring their cell into view, and still have one after the tune shrinks" {
  tab = tab_with_score(48)
  tab.press_in(cell(1, "high C"), "end")
  (staff, last) = (tab.bounding_box(css("#staff")), tab.bounding_box(cell(48, "high C")))
  expect last.x + last.width <= staff.x + staff.width + 1.0

  tab.press("home")
  expect not tab.bounding_box(cell(1, "high C"))
    .overlaps(tab.bounding_box(css("th", text: "high C")))

  tab.press("end")
  click_at(tab, 350, 300)
  tab.press_in("Repeat to fill", "tab")
  expect tab.is_focused(cell(44, "high C"))
}
