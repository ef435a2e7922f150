import test_tabs { css, open_tab, wait }
import ./page_helpers {
  chime_at, click_at, first_maze_lengths, lengths, point, press_at, said, visitors_at, walkers,
}

with test_tabs

test "each side of a wall takes a chime of its own, and a second click takes it down" {
  tab = open_tab("/")
  tab.click("low D")
  click_at(tab, 750, 575)
  tab.click("high E♭")
  click_at(tab, 750, 625)
  expect said(tab) == "Done. The bronze high E♭ went on this panel."
  tab.hover("Play")
  expect chime_at(tab, 750, 575) == "d" and chime_at(tab, 750, 625) == "E♭"

  click_at(tab, 750, 575)
  expect said(tab) == "Done. The bronze high E♭ replaced the bronze low D."
  click_at(tab, 750, 575)
  tab.hover("Play")
  expect chime_at(tab, 750, 575) is none and chime_at(tab, 750, 625) == "E♭"
}

test "a chime can be dragged to another wall, but not hung in a gap" {
  tab = open_tab("/")
  tab.click("Chimes")
  press_at(tab, 450, 75)
  point(tab, 750, 575)
  tab.pointer_up()
  click_at(tab, 450, -25)
  expect chime_at(tab, 450, 75) is none and chime_at(tab, 750, 575) == "E♭"
  expect chime_at(tab, 450, -25) is none and lengths(tab) == first_maze_lengths
}

test "a click invites a visitor to a panel, and another sends them home" {
  tab = open_tab("/")
  tab.click("Visitors")
  click_at(tab, 750, 575)
  expect visitors_at(tab, 750, 575) == 1 and tab.count(css(".thread.silent")) == 1
  click_at(tab, 750, 575)
  expect visitors_at(tab, 750, 575) == 0 and tab.count(css(".thread.silent")) == 2
}

test "a click sends a visitor home, even if they walk on before the button is up" {
  tab = open_tab("/")
  tab.click("Visitors")
  tab.click("Play")
  wait(400ms)
  press_at(tab, 50, -25)
  expect said(tab) == "This visitor goes home."
  wait(100ms)
  expect tab.count(css("[transform^='translate(150 -25)'] > .target")) == 1
  tab.pointer_up()
  expect walkers(tab) == "2 0 1 0 1 1 0"
}
