import test_tabs { BrowserTab, css, open_tab }
import ./page_helpers { click_at, lengths, open_maze, point, press_at }
import ./presets { Preset }
import ./score_helpers {
  cell, chimes_in_score, grid_reads, open_score, score_beats, tab_with_score, touch_tab_with_score,
  walked_beats,
}
import ./song_code { encode }
import ./window_helpers { tab_of_size }

with test_tabs

const spiral = "G.EC.EF.Db..C.EAGEF.....E.Cg.Cb.FD.bE.Ca.CD..b.."

test "one score is open at a time, with its notes, their materials and its visitors" {
  tab = open_tab("/")
  expect score_beats(tab) == 0
  open_score(tab, 48)
  expect grid_reads(tab) == spiral and walked_beats(tab) == "24 48"

  open_score(tab, 12)
  expect grid_reads(tab) == "C.G.G.C.G..G" and chimes_in_score(tab, "wood") == 6
  expect tab.texts(css("#staff .count")).join(" ") == "1 2 3 4 5 6 7 8 9 10 11 12"
  expect tab.texts(css("#staff tbody th"))[6..9] == ["high D", "high C", "low B♭"]
  expect walked_beats(tab) == "12"
  tab.click("Play one beat")
  expect walked_beats(tab) == "1" and tab.count(css("#staff .walked")) == 1

  tab.press_in("Close the score", "enter")
  expect score_beats(tab) == 0 and tab.is_focused("Open the score of the tune of 12 beats")
}

test "closing a score with the mouse doesn't leave the other tunes dim" {
  tab = tab_with_score(12)
  tab.click("Close the score")
  tab.hover("Play")
  expect score_beats(tab) == 0 and tab.count(css(".thread.aside")) == 0
}

test "nothing breaks under random use with a score open" {
  set_time_limit(120s)
  tab_with_score(12).run_random_steps(40)
}

test "a score follows a split and its Undo, and closes when its first wall is removed" {
  tab = tab_with_score(48)
  click_at(tab, 350, 300)
  expect grid_reads(tab) == "G.EC.EF.Db..C.EA....E.Cg.Cb.FD.bE.Ca.CD..b.."
  tab.click("Undo")
  expect grid_reads(tab) == spiral
  click_at(tab, 250, 100)
  expect score_beats(tab) == 0
  tab.click("Undo")
  expect score_beats(tab) == 0
}

test "after a join, it's the new beat 1 that a score goes with" {
  tab = tab_with_score(14)
  click_at(tab, 450, 600)
  expect score_beats(tab) == 28 and grid_reads(tab).starts_with("C.G.G.")
  tab.click("Undo")
  expect grid_reads(tab) == "C.G.G.C.G..G"
  tab.click("Redo")
  expect score_beats(tab) == 28
}

test "a score closes when its first wall is moved, or is taken away by Undo" {
  tab = tab_with_score(48)
  press_at(tab, 250, 100)
  point(tab, 450, 0)
  tab.pointer_up()
  expect score_beats(tab) == 0

  open_maze(tab, "A bare floor")
  click_at(tab, 150, 300)
  open_score(tab, 2)
  expect grid_reads(tab) == ".."
  tab.click("Undo")
  expect score_beats(tab) == 0
}

// All three mazes have the wall from (2, 1) to (3, 1).
test "a score closes when another maze is opened, even one that has its first wall" {
  tab = tab_with_score(48)
  open_maze(tab, "The bull dance")
  expect score_beats(tab) == 0

  open_score(tab, 32)
  tab.visit("/#{encode(Preset.thread.song())}")
  expect score_beats(tab) == 0

  open_score(tab, 48)
  tab.back()
  expect lengths(tab) == "32 20 4 4 2 2" and score_beats(tab) == 0
}

fn expect_maze_in_view(tab: BrowserTab, height: Int) {
  maze = tab.bounding_box(css("#maze"))
  expect maze.y > -1.0 and maze.y + maze.height <= F64(height) and maze.width >= 300.0
  expect not tab.overflows_horizontally(css("html"))
}

test "the maze stays in view and usable beside a score, in any window" {
  set_time_limit(120s)
  (width, height) = each((340, 640), (390, 800), (844, 390), (820, 1180), (1280, 720))
  tab = tab_of_size(width, height)
  open_score(tab, 48)
  expect_maze_in_view(tab, height)
  top = tab.bounding_box(css("#score-top"))
  expect 0.0 <= top.y <= F64(height) - top.height
    and not top.overlaps(tab.bounding_box(css("#maze")))

  for cell in ["#cell-0-14", "#cell-47-0"] {
    tab.hover(css(cell))
    expect_maze_in_view(tab, height)
    expect not tab.bounding_box(css(cell)).overlaps(tab.bounding_box(css("#maze")))
  }

  click_at(tab, 350, 300)
  expect score_beats(tab) == 44
}

// Each is wholly in the window, and none lies over another.
fn expect_in_view(tab: BrowserTab, height: Int, targets: [Text]) {
  boxes = targets.map(target => tab.bounding_box(target))
  for i, box in boxes {
    expect box.y >= 0.0 and box.y + box.height <= F64(height) + 0.5
    expect not boxes[..i].any(other => other.overlaps(box))
  }

  expect not tab.overflows_horizontally(css("html"))
}

test "the maze, Play and Undo stay in view on a phone or an upright tablet, however far it's scrolled" {
  set_time_limit(120s)
  (width, height) = each((390, 800), (844, 390), (820, 1100), (320, 640), (932, 430), (1024, 1366))
  tab = touch_tab_with_score(width, height)
  pinned: List<Text> = [css("#maze"), "Play", "Undo"]
  expect_in_view(tab, height, pinned + [css("#score-top")])
  tab.click(cell(1, "low C"))
  expect grid_reads(tab) == "c.G.G.C.G..G"
  expect_in_view(tab, height, pinned + [cell(1, "low C")])

  place = tab.bounding_box(cell(1, "low C"))
  tab.click("Undo")
  expect grid_reads(tab) == "C.G.G.C.G..G" and tab.bounding_box(cell(1, "low C")) == place

  tab.scroll_by(cell(1, "low C"), 0.0, 5000.0)
  expect_in_view(tab, height, pinned)
}

test "the keyboard reaches every pinned control without scrolling the score away" {
  set_time_limit(120s)
  (width, height) = each((390, 800), (844, 390))
  tab = touch_tab_with_score(width, height)
  tab.click(cell(1, "low C"))
  place = tab.bounding_box(cell(1, "low C"))
  tab.focus("Play")
  for control in ["Play one beat", "Tempo", "Mazes", "Undo", "Share", "Help"] {
    tab.press("tab")
    expect tab.name_of(css(":focus")) == control and tab.bounding_box(cell(1, "low C")) == place
    expect_in_view(tab, height, [css(":focus")])
  }
}
