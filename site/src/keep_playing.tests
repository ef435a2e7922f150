// Keep tunes playing, as it's seen and heard on the page.
import test_tabs { BrowserTab, css, open_tab }
import ./page_helpers {
  click_at, drag, first_maze_lengths, lengths, link_from, point, press_at, said, visitor_count,
  visitors_at, walkers,
}
import ./score_helpers { chimes_in_score, open_score, reads, walked_beats, write }
import ./speaker { Speaker }
import ./speaker_helpers { Silence, heard }

with test_tabs

const checkbox = "Keep tunes playing"

// The new tune of 6 is listed before the first maze's two.
const split_lengths = "44 24 20 14 12 6 6 6"

fn click_in_spiral(tab: BrowserTab) { click_at(tab, 350, 300) }

// Whether the preview's faint visitors are at just these points.
fn previews_newcomers(tab: BrowserTab, points: [(Int, Int)]) -> Bool {
  tab.count(css(".coming-visitor")) == points.size
    and points.all(
      ((x, y)) => tab.count(css(".coming-visitor[transform^='translate({x} {y})']")) == 1
    )
}

// This tells tunes of the same length apart. The top row is 1.
fn open_listed_score(tab: BrowserTab, row: Int) { tab.click(css(".tune:nth-child({row}) .opener")) }

test "closing the spiral brings a newcomer, who plays the new tune from beat 1"
    with Speaker = Silence {} {
  tab = open_tab("/")
  expect tab.is_checked(checkbox)
  point(tab, 350, 300)
  expect previews_newcomers(tab, [(450, 225)]) and visitor_count(tab) == 6
  expect said(tab) == "A wall here splits a tune of 48 beats into 44 and 6. 1 new visitor comes."
  click_in_spiral(tab)
  expect previews_newcomers(tab, []) and said(tab).ends_with(" 1 new visitor came.")
  expect lengths(tab) == split_lengths and visitors_at(tab, 450, 225) == 1
  open_listed_score(tab, 6)
  expect reads(tab) == "...GEF" and walked_beats(tab) == "6"
  open_score(tab, 44)
  expect walked_beats(tab) == "20 44"

  // The two on the 44 ring bronze too, so they go home.
  for _ in 0..2 { tab.click("Send a visitor home from the tune of 44 beats") }
  for rung in ["", "", "", "784", "784 622", "784 622 698"] {
    tab.click("Play one beat")
    expect heard(:bronze).join(" ") == rung
  }
}

test "a wall and its newcomer are one step of Undo, and are saved and shared" {
  tab = open_tab("/")
  click_in_spiral(tab)
  tab.click("Undo")
  expect lengths(tab) == first_maze_lengths and visitor_count(tab) == 6 and tab.is_disabled("Undo")
  tab.click("Redo")
  expect lengths(tab) == split_lengths and visitor_count(tab) == 7
  tab.reload()
  expect lengths(tab) == split_lengths and visitor_count(tab) == 7

  friend = open_tab(link_from(tab), browser: "friend")
  expect lengths(friend) == split_lengths and visitor_count(friend) == 7
}

test "a newcomer stays when the halves are joined again" {
  tab = open_tab("/")
  click_in_spiral(tab)
  click_in_spiral(tab)
  open_score(tab, 48)
  expect walked_beats(tab) == "19 24 48"
}

test "nobody comes to a tune that has a visitor, or no chime, or only chimes that weren't heard" {
  tab = open_tab("/")
  always(
    () => not said(tab).contains("new visitor"),
    () => {
      click_at(tab, 250, 300)
      expect lengths(tab) == "26 24 24 20 14 12 6 6" and walkers(tab) == "1 1 1 1 0 1 1 0"
      click_at(tab, 50, 300)
      expect lengths(tab) == "26 24 22 20 14 12 6 6 4" and visitor_count(tab) == 6

      tab.click("Send a visitor home from the tune of 12 beats")
      click_at(tab, 100, 550)
      expect lengths(tab) == "26 24 22 20 14 10 6 6 4 4"
      open_score(tab, 14)
      write(tab, "CDE")
      expect reads(tab) == "CDE..........." and walkers(tab) == "1 1 1 1 0 0 1 0 0 0"
    },
  )
}

test "a visitor who loses their wall moves first, and a newcomer takes the half that's left" {
  tab = open_tab("/")
  click_at(tab, 450, 400)
  expect lengths(tab) == "32 24 20 14 14 12 6 6"
  expect visitors_at(tab, 350, 375) == 1 and visitor_count(tab) == 6

  click_at(tab, 0, 550)
  expect visitors_at(tab, 50, 525) == 1 and visitors_at(tab, 50, 625) == 1
  expect visitor_count(tab) == 7
  expect said(tab).ends_with("8 and 2. 1 visitor moved to the nearest wall. 1 new visitor came.")
  open_score(tab, 8)
  expect reads(tab) == ".G.C.G.." and walked_beats(tab) == "8"
}

test "a dragged wall can bring two newcomers, or carry a chime that was heard into a silent tune" {
  tab = open_tab("/")
  press_at(tab, 300, 350)
  point(tab, 350, 300)
  expect previews_newcomers(tab, [(450, 225), (275, 250)])
  expect said(tab).ends_with("into 36, 6 and 6. 2 new visitors come.")
  tab.pointer_up()
  expect said(tab).ends_with("into 36, 6 and 6. 2 new visitors came.")
  expect lengths(tab) == "36 24 20 14 12 6 6 6 6" and visitor_count(tab) == 8
  expect visitors_at(tab, 450, 225) == 1 and visitors_at(tab, 275, 250) == 1
  tab.click("Undo")
  expect lengths(tab) == first_maze_lengths and visitor_count(tab) == 6

  drag(tab, (350, 600), (450, 600))
  expect lengths(tab) == "48 24 20 16 10 6 6"
  expect visitors_at(tab, 750, 525) == 1 and visitor_count(tab) == 7
  open_score(tab, 16)
  expect reads(tab) == "........C......." and chimes_in_score(tab, "wood") == 1
}

test "the preview goes by where the visitors are now, even while the hand is still" {
  tab = open_tab("/")
  tab.focus(css("#maze"))
  point(tab, 100, 550)
  expect previews_newcomers(tab, [(75, 550)])
  for _ in 0..2 { tab.press("b") }
  expect previews_newcomers(tab, [(-25, 550)])
  click_at(tab, 100, 550)
  expect visitors_at(tab, -25, 550) == 1 and visitor_count(tab) == 7
}

test "a full maze takes no more newcomers, and the minotaur says so" {
  tab = open_tab("/")
  for _ in 0..5 { tab.click("Invite a visitor to the tune of 24 beats") }
  press_at(tab, 300, 350)
  point(tab, 350, 300)
  expect previews_newcomers(tab, [(275, 250)])
  expect said(tab).ends_with("6. 1 new visitor comes. My maze is full, so 1 tune falls silent.")
  tab.pointer_up()
  expect said(tab).ends_with("6. 1 new visitor came. My maze is full, so 1 tune fell silent.")
  expect walkers(tab) == "2 6 1 0 1 1 0 1 0"

  // Its chimes aren't being heard any more, so room that's made later brings nobody.
  tab.click("Send a visitor home from the tune of 24 beats")
  click_at(tab, 450, 600)
  expect visitor_count(tab) == 11
}

test "the checkbox turns newcomers off, and is no part of the maze or of Undo" {
  tab = open_tab("/")
  tab.click(checkbox)
  expect not tab.is_checked(checkbox) and tab.is_disabled("Undo")
  point(tab, 350, 300)
  expect previews_newcomers(tab, [])
  expect said(tab) == "A wall here splits a tune of 48 beats into 44 and 6."
  click_in_spiral(tab)
  expect lengths(tab) == split_lengths and walkers(tab) == "2 1 1 0 1 0 1 0"

  tab.click(checkbox)
  expect visitor_count(tab) == 6
  for button in ["Undo", "Redo"] {
    tab.click(button)
    expect visitor_count(tab) == 6 and tab.is_checked(checkbox)
  }

  tab.click(checkbox)
  tab.reload()
  expect tab.is_checked(checkbox) and lengths(tab) == split_lengths and visitor_count(tab) == 6
}

test "turning the checkbox off sends nobody home, and the shortcuts work from it" {
  tab = open_tab("/")
  click_in_spiral(tab)
  tab.click(checkbox)
  expect visitor_count(tab) == 7
  tab.press("ctrl+z")
  expect visitor_count(tab) == 6
  tab.press("ctrl+shift+z")
  expect visitor_count(tab) == 7 and not tab.is_checked(checkbox)
}
