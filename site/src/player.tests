import random
import test_tabs { BrowserTab, open_tab, wait }
import ./page_helpers { visitors_at }
import ./score_helpers { open_score, walked_beats }
import ./speaker_helpers { Ear, Silence }

with test_tabs

// These follow the first maze's visitor in the top left corner, whose circuit has 24 panels.
test "a visitor passes one panel on each beat, and is first back after as many as there are" {
  tab = open_tab("/")
  for beat in 1..=24 {
    tab.click("Play one beat")
    if beat <= 4 { expect visitors_at(tab, beat * 100 - 50, -25) == 1 }
    expect visitors_at(tab, -25, 50) == Int(beat == 24)
  }
}

test "visitors walk at the tempo, and stand still in a pause" {
  tab = open_tab("/")
  tab.type("Tempo", "60")
  expect tab.is_visible("60 beats a minute")
  tab.click("Play")
  wait(3s)
  tab.click("Pause")
  wait(5s)
  expect visitors_at(tab, 250, -25) == 1
}

test "a new tempo takes over from the next beat, and the music goes on in a hidden tab" {
  tab = open_tab("/")
  tab.type("Tempo", "60")
  tab.click("Play")
  wait(1s)
  tab.type("Tempo", "120")
  tab.hide()
  wait(1750ms)
  tab.show()
  tab.click("Pause")
  expect visitors_at(tab, 350, -25) == 1
}

test "playing one beat pauses the music" {
  tab = open_tab("/")
  tab.type("Tempo", "60")
  tab.click("Play")
  wait(1s)
  tab.click("Play one beat")
  wait(5s)
  expect tab.is_visible("Play") and visitors_at(tab, 150, -25) == 1
}

// Its one tune is cdef gabC, at 200 beats a minute, and its visitor is on the last beat.
fn tab_with_scale() -> BrowserTab {
  tab = open_tab("/#AQAAyAQBAAEIAgIHBAMGBgQFAA")
  open_score(tab, 8)
  tab
}

// In hertz, in the order that they began. No two may begin together.
fn pitches_heard() -> Text {
  notes = Ear.hear.calls.map(call => call.args).sorted_by(heard => heard.start)
  for i in 1..notes.size { expect notes[i - 1].start < notes[i].start }
  notes.map(heard => heard.note.frequency.to_fixed(0)).join(" ")
}

const c_d_e_f = "262 294 330 349"

// The visitor steps onto beat 3 after 750 ms, and its e rings after 900.
test "one beat that's played during the music comes after the note that was due"
    with Speaker = Silence {} {
  tab = tab_with_scale()
  tab.click("Play")
  wait(each(760ms, 890ms))
  expect walked_beats(tab) == "3"
  if each(true, false) { tab.press("b") } else { tab.click("Play one beat") }
  wait(2s)
  expect pitches_heard() == c_d_e_f and tab.is_visible("Play") and walked_beats(tab) == "4"
}

test "one beat that's played just after Pause comes after the note that was due"
    with Speaker = Silence {} {
  tab = tab_with_scale()
  tab.type("Tempo", "60")
  tab.click("Play")
  wait(2550ms)
  tab.click("Pause")
  wait(100ms)
  tab.click("Play one beat")
  wait(2s)
  expect pitches_heard() == c_d_e_f and walked_beats(tab) == "4"
}

fn scale_of(beats: Int) -> Text {
  pitches = ["262", "294", "330", "349", "392", "440", "494", "523"]
  List.filled_by(beats, beat => pitches[beat % 8]).join(" ")
}

// A session takes seconds, which is too long for generated seeds.
test "however the music is played, paused, stepped or hurried, each chime rings once and in order"
    with Speaker = Silence {} {
  set_time_limit(120s)
  var rng = random.new(u32(each(0..8)))
  tab = tab_with_scale()
  tab.set_frame_rate(4)
  for _ in 0..30 {
    match rng.below(3) {
      0 => tab.press("p")
      1 => tab.press("b")
      else => tab.type("Tempo", ["60", "200", "400"][rng.below(3)])
    }

    wait([0ms, 20ms, 110ms, 510ms][rng.below(4)])
  }

  tab.press("b")
  beats = Ear.hear.calls.size
  expect pitches_heard() == scale_of(beats) and walked_beats(tab) == "{(beats - 1) % 8 + 1}"
}

test "holding B down keeps the notes in order, and they fall no further behind"
    with Speaker = Silence {} {
  tab = tab_with_scale()
  tab.type("Tempo", "60")
  tab.click("Play")
  wait(510ms)
  tab.key_down("b")
  for _ in 0..30 {
    wait(30ms)
    tab.key_repeat("b")
  }

  expect pitches_heard() == scale_of(32)
  expect Speaker.play.calls.all(call => call.args.delay <= 600ms)
}
