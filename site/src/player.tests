import test_tabs { open_tab, wait }
import ./page_helpers { visitors_at }

with test_tabs

// These follow the first maze's visitor in the top left corner, whose circuit has 24 panels.
test "a visitor passes one panel on each beat, and is first back after as many as there are" {
  tab = open_tab("/")
  for beat in 1..=24 {
    tab.click("Play one beat")
    if beat <= 4 { expect visitors_at(tab, beat * 100 - 50, -25) == 1 }
    expect visitors_at(tab, -25, 50) == Int(beat == 24)
  }
}

test "visitors walk at the tempo, and stand still in a pause" {
  tab = open_tab("/")
  tab.type("Tempo", "60")
  expect tab.is_visible("60 beats a minute")
  tab.click("Play")
  wait(3s)
  tab.click("Pause")
  wait(5s)
  expect visitors_at(tab, 250, -25) == 1
}

test "a new tempo takes over from the next beat, and the music goes on in a hidden tab" {
  tab = open_tab("/")
  tab.type("Tempo", "60")
  tab.click("Play")
  wait(1s)
  tab.type("Tempo", "120")
  tab.hide()
  wait(1750ms)
  tab.show()
  tab.click("Pause")
  expect visitors_at(tab, 350, -25) == 1
}

test "playing one beat pauses the music" {
  tab = open_tab("/")
  tab.type("Tempo", "60")
  tab.click("Play")
  wait(1s)
  tab.click("Play one beat")
  wait(5s)
  expect tab.is_visible("Play") and visitors_at(tab, 150, -25) == 1
}
