import test_tabs { open_tab, wait }
import ./page_helpers { click_at, open_maze }
import ./speaker_helpers { Silence, heard }

test "the page plays what the visitors pass, in order" with test_tabs, Speaker = Silence {} {
  tab = open_tab("/")
  wait(2s)
  expect Speaker.play.calls.is_empty()

  // That's 25 beats, which is once round the gongs and one panel more.
  tab.click("Play")
  wait(7500ms)
  tab.click("Pause")
  wait(5s)
  expect heard(:gong) == ["131", "117", "104", "117", "87", "131"]
  expect heard(:glass) == ["1568", "1047", "784", "1568"]
}

test "each note is sent half a beat ahead, from its side of the maze"
    with test_tabs, Speaker = Silence {} {
  tab = open_tab("/")
  tab.click("Play")
  wait(300ms)
  expect Speaker.play.calls.size == 5
  for call in Speaker.play.calls {
    expect 140ms <= call.args.delay <= 150ms
    if call.args.note.material == :gong { expect call.args.note.pan < 0.0 }
    if call.args.note.material == :drum { expect call.args.note.pan > 0.0 }
  }
}

test "a real browser accepts every material's sound" with test_tabs {
  tab = open_tab("/")
  tab.click("Play")
  wait(1s)
  tab.click("Pause")
  tab.click("Play one beat")
  expect tab.is_visible("Play")
}

test "a chime sounds as it's chosen, hung and passed, in the tuning of the moment"
    with test_tabs, Speaker = Silence {} {
  tab = open_tab("/")
  tab.click("Glass")
  tab.click("low A♭")
  click_at(tab, 50, -25)
  tab.type("Tuning", "Ionian, sunny")
  tab.click("Play one beat")
  expect heard(:glass) == ["1047", "831", "831", "880"]
  expect heard(:gong) == []
}

test "visitors who share a panel sound its chime once" with test_tabs, Speaker = Silence {} {
  tab = open_tab("/")
  open_maze(tab, "Frère Jacques, as a round")

  // That puts five visitors on the four panels of the drum's tune, and leaves none empty.
  for _ in 0..4 { tab.click("Invite a visitor to the tune of 4 beats") }
  for beats in 1..=4 {
    tab.click("Play one beat")
    expect heard(:drum).size == beats
  }
}

test "a split while the music plays leaves a visitor ringing only their half, on a shorter lap"
    with test_tabs, Speaker = Silence {} {
  set_time_limit(120s)
  tab = open_tab("/")
  tab.set_frame_rate(4)
  tab.type("Tempo", "60")
  tab.click("Play")
  wait(1s)

  // That splits the gongs' tune of 24 into 18 and 4, and the second gong goes with the wall.
  click_at(tab, 150, 0)
  wait(17s)
  expect heard(:gong) == ["131", "104", "117", "87"]
  wait(1s)
  expect heard(:gong) == ["131", "104", "117", "87", "131"]
}
