import ./helpers { bell, level, upright }
import ./presets { Preset }

// What the minotaur says of an edit to the first maze, before it and after.
fn both(change: Edit) -> (Text, Text) {
  piece = Preset.thread.song().piece
  (describe(change, piece, :aeolian, :coming), describe(change, piece, :aeolian, :done))
}

test "a change of walls is foretold in the present tense, and reported in the past" {
  expect both(:remove(upright(7, 3)))
    == (
      "Removing this wall joins tunes of 6 and 6 beats into 10. 1 visitor moves to the nearest wall.",
      "Removing that wall joined tunes of 6 and 6 beats into 10. 1 visitor moved to the nearest wall.",
    )
  expect both(:move_wall(level(4, 1), level(6, 3)))
    == (
      "Moving the wall here turns tunes of 48 and 6 beats into 34 and 20.",
      "Moving that wall turned tunes of 48 and 6 beats into 34 and 20.",
    )
}

test "so is a change of chimes or visitors" {
  (gong, empty, wood) = (level(0, 0).front(), level(0, 0).back(), level(0, 5).front())
  expect both(:hang(empty, bell))
    == ("The bronze low C goes on this panel.", "The bronze low C went on this panel.")
  expect both(:hang(gong, bell))
    == ("The bronze low C replaces the gong high C.", "The bronze low C replaced the gong high C.")
  expect both(:take_down(gong)) == ("This chime comes down.", "That chime came down.")
  expect both(:move_chime(gong, empty))
    == ("The chime moves to this panel.", "The chime moved to this panel.")
  expect both(:move_chime(gong, wood))
    == ("The two chimes change places.", "The two chimes changed places.")
  expect both(:invite(gong)) == ("A new visitor starts here.", "A new visitor started here.")
  expect both(:dismiss(gong)) == ("This visitor goes home.", "That visitor went home.")
}

test "the minotaur counts the newcomers, and the tunes that a full maze leaves silent" {
  nobody = Outcome { piece: Piece() }
  crowd = Outcome { ..nobody, newcomers: List.filled(3, level(0, 0).front()), shut_out: 2 }
  expect newcomer_news(nobody, :coming) == ""
  expect newcomer_news(crowd, :coming)
    == " 3 new visitors come. My maze is full, so 2 tunes fall silent."
  expect newcomer_news(Outcome { ..nobody, shut_out: 2 }, :done)
    == " My maze is full, so 2 tunes fell silent."
}
