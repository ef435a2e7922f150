// Steps and questions that the score's tests share. Beats are counted from 1, as on the page.
import test_tabs { BrowserTab, css, open_blank_tab, open_tab }
import ./window_helpers { scroll, tab_of_size }

pub fn open_score(tab: BrowserTab, beats: Int) {
  tab.click("Open the score of the tune of {beats} beats")
}

// The first maze, with one of its scores open.
pub fn tab_with_score(beats: Int) -> BrowserTab {
  tab = open_tab("/")
  open_score(tab, beats)
  tab
}

// The score of the tune of 12 is open, and the page is at its top.
pub fn scored_tab_of_size(width: Int, height: Int) -> BrowserTab {
  tab = tab_of_size(width, height)
  open_score(tab, 12)
  scroll(tab, -5000.0)
  tab
}

pub fn touch_tab_with_score(width: Int, height: Int) -> BrowserTab {
  tab = open_blank_tab()
  tab.add_touch_screen()
  tab.visit("/")
  tab.resize(width, height)
  open_score(tab, 12)
  tab
}

// It's 0 if no score is open.
pub fn score_beats(tab: BrowserTab) -> Int { tab.count(css("#staff .beat")) }

// From the top row down.
const spellings: List<Text> = [
  "C'", "B", "A", "G", "F", "E", "D", "C", "b", "a", "g", "f", "e", "d", "c",
]

// Reads the tune back from where the chimes are in the grid, and spells it as a line.
pub fn grid_reads(tab: BrowserTab) -> Text {
  var beats: List<Text> = List.filled(score_beats(tab), "")
  for row, spelling in spellings {
    for at, text in tab.texts(css("#staff tbody tr:nth-child({row + 1}) td")) {
      if not text.is_empty() { beats[at] += spelling }
    }
  }

  beats.map(notes => if notes.is_empty() { "." } else { notes }).join("")
}

pub fn chimes_in_score(tab: BrowserTab, material: Str) -> Int {
  tab.count(css("#staff .material-{material}"))
}

// The numbers of the beats that have a visitor.
pub fn walked_beats(tab: BrowserTab) -> Text {
  tab.texts(css("#staff .beat:has(svg) .count")).join(" ")
}

// `note` is a row's name, such as "high C".
pub fn cell(beat: Int, note: Str) -> Text {
  label = "Beat {beat}, {note}"
  css("#staff button:is([aria-label='{label}'], [aria-label^='{label},'])")
}

pub fn write(tab: BrowserTab, line: Str) {
  tab.type("Line", line)
  tab.click("Write")
}

// The tune, which the line and the grid have to agree on.
pub fn reads(tab: BrowserTab) -> Text {
  line = tab.value("Line").replace(" ", "")
  expect line == grid_reads(tab)
  line
}

pub fn refusal(tab: BrowserTab) -> Text { tab.texts(css("#refusal")).join("") }
