import random
import test_tabs { BrowserTab, becomes_true, css, open_tab, wait }
import ./grid
import ./page_helpers { chime_at, chime_count, click_at, lengths, link_from, press_keys }
import ./presets { Preset }
import ./score_helpers {
  cell, chimes_in_score, grid_reads, open_score, reads, refusal, score_beats, tab_with_score,
  walked_beats, write,
}
import ./song { Song }
import ./song_code { encode }
import ./speaker { Speaker }
import ./speaker_helpers { Silence, heard }
import ./window_helpers { tab_of_size }

with test_tabs

test "each button changes the whole tune in one step, and keeps its materials and its visitor" {
  tab = tab_with_score(12)
  for (button, line) in [
    ("Later", "GC.G.G.C.G.."),
    ("Earlier", ".G.G.C.G..GC"),
    ("Backward", "G..G.C.G.G.C"),
    ("Higher", "D.A.A.D.A..A"),
    ("Lower", "b.F.F.b.F..F"),
  ] {
    tab.click(button)
    expect reads(tab) == line and chimes_in_score(tab, "wood") == 6 and walked_beats(tab) == "12"
    if button == "Higher" { expect chime_at(tab, 25, 550) == "A♭" }
    tab.click("Undo")
    expect reads(tab) == "C.G.G.C.G..G" and tab.is_disabled("Undo")
  }
}

test "a button that's refused, or changes nothing, makes no step" {
  tab = tab_with_score(14)
  for button in ["Earlier", "Later", "Backward", "Higher", "Lower", "Recast"] { tab.click(button) }
  expect refusal(tab) == "" and tab.is_disabled("Undo")

  tab.click(css(".tune:nth-child(6) .opener"))
  tab.click("Lower")
  expect refusal(tab) == "The low C on beat 1 can't go any lower."
  expect reads(tab) == "c..G.g" and tab.is_disabled("Undo")
}

test "an unchanged note keeps its material, and the others take the chosen one" {
  tab = tab_with_score(12)
  tab.click("Gong")
  tab.click("Write")
  expect chimes_in_score(tab, "wood") == 6 and tab.is_disabled("Undo")

  write(tab, "C.G.A. | C.G..G")
  expect tab.is_visible("Beat 5, high A♭, gong") and chimes_in_score(tab, "wood") == 5
  tab.click(cell(1, "high C"))
  expect tab.is_visible("Beat 1, high C, gong")
  tab.click(cell(1, "high C"))
  tab.click("Recast")
  expect reads(tab) == "..G.A.C.G..G" and chimes_in_score(tab, "gong") == 5

  for _ in 0..4 { tab.click("Undo") }
  expect tab.is_disabled("Undo") and tab.stored(:local, "song") == encode(Preset.thread.song())
}

test "a change in a shared maze's score makes it your own, and leaves the score open" {
  tab = open_tab("/#{encode(Preset.seikilos.song())}")
  open_score(tab, 12)
  tab.click("Gong")
  tab.click("Recast")
  expect tab.stored(:local, "song") is none

  tab.click("Later")
  expect reads(tab) == ".C.....g...." and tab.address() == "/"
  tab.reload()
  open_score(tab, 12)
  expect reads(tab) == ".C.....g...."
}

test "a short line ends in rests or repeats, and an empty one clears the tune" {
  tab = tab_with_score(14)
  write(tab, "CDE | g.C'")
  expect reads(tab) == "CDEg.C'........" and chimes_in_score(tab, "bronze") == 5
  tab.click("Higher")
  expect refusal(tab) == "The top C on beat 6 can't go any higher."
  expect reads(tab) == "CDEg.C'........"

  tab.click("Repeat to fill")
  write(tab, "CDE | g.C'")
  expect reads(tab) == "CDEg.C'CDEg.C'CD" and chimes_in_score(tab, "bronze") == 12
  write(tab, "")
  expect reads(tab) == ".............." and walked_beats(tab) == ""
}

test "a refusal says why and changes nothing, and the line can be written once it fits" {
  tab = tab_with_score(14)
  for (line, stray) in [
    ("CDH", "H"),
    ("D'", "'"),
    ("C E♭ x", "♭"),
    ("CDEC CDEC CDEC CDEC 🎵", "🎵"),
  ] {
    write(tab, line)
    expect refusal(tab).starts_with("I can't read “{stray}”") and tab.value("Line") == line
  }

  write(tab, "CDEC CDEC EFG. EFG.")
  tab.click("Play one beat")
  expect refusal(tab) == "That line has 16 beats, and this tune has only 14."
  expect grid_reads(tab) == ".............." and tab.is_disabled("Undo")

  click_at(tab, 450, 600)
  expect score_beats(tab) == 28 and tab.value("Line") == "CDEC CDEC EFG. EFG."
  expect refusal(tab) == ""
  tab.click("Write")
  expect reads(tab) == "CDECCDECEFG.EFG............."
  expect tab.count(css(".chime[transform^='translate(50 475)'] .material-wood")) == 1
  expect (chimes_in_score(tab, "wood"), chimes_in_score(tab, "bronze")) == (1, 13)
}

test "what's typed outlasts edits and beats, until Escape or another score" {
  tab = tab_with_score(12)
  tab.type("Line", "abc")
  tab.click(cell(2, "low D"))
  tab.click("Play one beat")
  tab.click("Later")
  tab.click("Undo")
  open_score(tab, 12)
  expect tab.value("Line") == "abc"

  tab.press_in("Line", "escape")
  expect reads(tab) == "CdG.G.C.G..G"
  tab.click("Undo")
  expect reads(tab) == "C.G.G.C.G..G"

  write(tab, "x")
  open_score(tab, 14)
  expect reads(tab) == ".............." and refusal(tab) == ""
  write(tab, "x")
  tab.click("Close the score")
  open_score(tab, 14)
  expect reads(tab) == ".............." and refusal(tab) == ""
}

fn tab_after_writing_and_ctrl_z() -> BrowserTab {
  tab = tab_with_score(12)
  tab.type("Line", "CDE")
  tab.press("enter")
  tab.press("ctrl+z")
  tab
}

test "the line goes on following the tune after a Ctrl+Z in it that changes nothing" {
  tab = tab_after_writing_and_ctrl_z()
  tab.click("Undo")
  expect tab.value("Line") == "C.G. G.C. G..G"
  tab.click(cell(2, "low C"))
  expect tab.value("Line") == "CcG. G.C. G..G"
  tab.click("Write")
  expect reads(tab) == "CcG.G.C.G..G" and chime_count(tab) == 45
}

test "what's typed after that Ctrl+Z still stays" {
  tab = tab_after_writing_and_ctrl_z()
  tab.click("Later")
  expect tab.value("Line") == ".CDE .... ...."
  tab.type("Line", "GAB")
  tab.click(cell(6, "low C"))
  expect tab.value("Line") == "GAB"
  tab.click("Write")
  expect tab.value("Line") == "GAB. .... ...."
}

// This reads the grid, and holds as long as the tune has no top C.
fn tunes_line(tab: BrowserTab) -> Text {
  grid_reads(tab).bytes.chunks(4).map(group => group.utf8_lossy()).join(" ")
}

// A session takes seconds, which is too long for generated seeds.
test "whatever keys were pressed in it, a line that reads as its tune follows it, and no other does" {
  set_time_limit(120s)
  var rng = random.new(u32(each(0..4)))
  tab = tab_with_score(12)
  strokes = ["d", "d backspace", "d ctrl+z", "ctrl+a e enter", "ctrl+z", "ctrl+shift+z", "escape"]
  for _ in 0..6 {
    tab.press_in("Line", "end")
    for _ in 0..2 { press_keys(tab, strokes[rng.below(strokes.size)]) }

    shown = tab.value("Line")
    is_changed = shown != tunes_line(tab)
    tab.click("Later")
    expect tab.value("Line") == if is_changed { shown } else { tunes_line(tab) }
  }
}

test "writing inside a room leaves the tune on the other side of its walls alone" {
  tab = open_tab("/")
  tab.click(css(".tune:last-child .opener"))
  write(tab, "cdefga")
  expect [chime_at(tab, 750, 325), chime_at(tab, 725, 350), chime_at(tab, 850, 325)]
    == ["c", "d", "a♭"]
  tab.click(css(".tune:nth-child(6) .opener"))
  expect reads(tab) == "c..G.g" and chimes_in_score(tab, "drum") == 3
}

test "a line is typed while the music plays, and is then heard, saved and shared"
    with Speaker = Silence {} {
  set_time_limit(120s)
  tab = open_tab("/")
  tab.set_frame_rate(4)

  // That leaves the new tune as the only bronze that's heard.
  for _ in 0..2 { tab.click("Send a visitor home from the tune of 48 beats") }
  tab.click("Play")
  open_score(tab, 14)
  tab.type("Line", "")
  for key in ["b", "c", ".", "shift+c"] {
    tab.press(key)
    wait(700ms)
  }

  expect tab.is_visible("Pause") and tab.value("Line") == "bc.C"
  expect tab.attribute("Walls", "aria-pressed") == "true"
  expect tab.attribute("high C", "aria-pressed") == "true"

  tab.press("enter")
  tab.click("Invite a visitor to the tune of 14 beats")
  expect becomes_true(10s, () => walked_beats(tab) == "14")
  tab.click("Pause")
  for _ in 0..2 {
    lap = List.filled_by(14, _ => {
      before = heard(:bronze).size
      tab.click("Play one beat")
      heard(:bronze)[before..].join(" ")
    })

    expect lap == ["466", "262", "", "523"] + List<Text>.filled(10, "")
  }

  friend = open_tab(link_from(tab), browser: "friend")
  tab.reload()
  for other in [tab, friend] {
    open_score(other, 14)
    expect reads(other) == "bc.C.........."
  }
}

test "no key that's typed in the line is a shortcut, not even Undo's" {
  tab = tab_with_score(14)
  write(tab, "c")
  tab.type("Line", "pbwcv,.")
  expect tab.value("Line") == "pbwcv,."
  tab.press(each("ctrl+z", "ctrl+shift+z"))
  expect grid_reads(tab) == "c............." and tab.is_visible("Play")
  expect tab.attribute("Walls", "aria-pressed") == "true"
}

test "the longest tune can be filled, and its last chime reached on a phone" {
  set_time_limit(120s)
  var song = Song {}
  song.piece.apply(:build(grid.all_gaps.filter(gap => gap.is_upright or gap.y == 0)))
  tab = tab_of_size(390, 800, address: "/#{encode(song)}")
  open_score(tab, 138)
  tab.click("Repeat to fill")
  write(tab, "cdefgab")
  expect chime_count(tab) == 138 and chime_at(tab, -25, 50) == "g"

  tab.scroll_by(css("#staff"), 4000.0, 0.0)
  last = tab.bounding_box(cell(138, "low G"))
  expect last.x > 0.0 and last.x + last.width <= 390.0 and min(last.width, last.height) >= 24.0
  expect not tab.overflows_horizontally(css("html"))
  tab.tap(cell(138, "low G"))
  expect chime_count(tab) == 137 and chime_at(tab, -25, 50) is none

  tab.click("Undo")
  expect chime_count(tab) == 138
  tab.click("Undo")
  expect chime_count(tab) == 0 and lengths(tab) == "138"
}
