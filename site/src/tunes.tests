import test_tabs { css, open_tab, wait }
import ./page_helpers { click_at, first_maze_lengths, lengths, point, visitor_count, walkers }

with test_tabs

test "the list has each tune's length and visitors, and follows a split" {
  tab = open_tab("/")
  expect tab.is_visible("7 tunes") and lengths(tab) == first_maze_lengths
  expect walkers(tab) == "2 1 1 0 1 1 0"

  // The tune of 14 has no visitor, so it doesn't count.
  expect tab.is_visible("The walk repeats every 240 beats")

  point(tab, 250, 300)
  expect tab.texts(css(".tune.going .length b")) == ["48"]
  click_at(tab, 250, 300)
  expect tab.is_visible("8 tunes") and lengths(tab) == "26 24 24 20 14 12 6 6"
  expect tab.is_visible("The walk repeats every 1,560 beats")
}

test "a tune's thumbnail shows its notes in order, and where its visitor is" {
  tab = open_tab("/")
  gongs = ".tune:nth-child(2)"

  // Each of its 24 beats is 6 wide.
  expect tab.count(css("{gongs} .note")) == 5
  for (x, y) in [(3, 18), (39, 20), (75, 22), (111, 20), (129, 26)] {
    expect tab.count(css("{gongs} .note[cx='{x}.0'][cy='{y}']")) == 1
  }

  expect tab.attribute(css("{gongs} .playhead"), "x") == "138.0"
  tab.click("Invite a visitor to the tune of 24 beats")
  expect tab.count(css("{gongs} .playhead[x='66.0']")) == 1
}

test "visitors can be invited until the maze is full, and sent home until a tune is silent" {
  tab = open_tab("/")
  for _ in 0..6 { tab.click("Invite a visitor to the tune of 14 beats") }
  expect visitor_count(tab) == 12
  expect tab.is_disabled("Invite a visitor to the tune of 48 beats")

  tab.click("Send a visitor home from the tune of 20 beats")
  expect tab.is_disabled("Send a visitor home from the tune of 20 beats")
  expect walkers(tab) == "2 1 0 6 1 1 0"
  expect tab.is_visible("The walk repeats every 336 beats")
}

test "pointing at a tune dims the other circuits" {
  tab = open_tab("/")
  tab.hover(css(".tune:first-child"))
  expect tab.count(css(".thread.aside")) == 6
  tab.hover("Play")
  expect tab.count(css(".thread.aside")) == 0
}

test "the keyboard can find a tune in the maze too" {
  tab = open_tab("/")
  tab.focus("Invite a visitor to the tune of 24 beats")
  expect tab.count(css(".thread.aside")) == 6
  expect tab.count(css(".thread[style*=' 216;']:not(.aside)")) == 1
  tab.focus("Play")
  expect tab.count(css(".thread.aside")) == 0
}

// In a full maze, a silent tune can neither gain a visitor nor lose one.
test "Tab lights up every tune in turn, whichever of its buttons are disabled" {
  tab = open_tab("/")
  for _ in 0..each(0, 6) { tab.click("Invite a visitor to the tune of 48 beats") }
  tab.hover("Play")
  tab.focus("Tuning")

  var lit = Set<Text>()
  for _ in 0..21 {
    tab.press("tab")
    if tab.count(css(".thread.aside")) == 6 {
      lit.add(tab.attribute(css(".thread:not(.aside) .line"), "d") else panic("it has no path"))
    }
  }

  expect lit.size == 7
}

test "the maze isn't left dim by a button that's disabled while it has the focus" {
  tab = open_tab("/")

  // Pointing moves the test to Chromium, since it's the real browser's events that matter here.
  point(tab, 0, 0)
  tab.hover("Play")
  tab.press_in("Send a visitor home from the tune of 24 beats", "enter")
  wait(1s)
  tab.focus("Play")
  expect tab.count(css(".thread.aside")) == 0
}
