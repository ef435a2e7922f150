expect read_line("cb CB|C'.") == [0, 6, 7, 13, 14, none]
expect read_line("C '") == [14]
expect read_line(" | ") == []

expect read_line("CDH") fails :stray(2)
expect read_line("C♭ H") fails :stray(1)
expect read_line("D'") fails :stray(1)
expect read_line("c'") fails :stray(1)
expect read_line("'C") fails :stray(0)
expect read_line("C''") fails :stray(2)
expect read_line("C.'") fails :stray(2)

// What a silent tune of six beats reads after this line is written.
fn six_beats(line: Str, repeats: Bool = false) -> Text {
  line_of(written(List.filled(6, none), line, :bronze, repeats))
}

expect six_beats("cC'.B") == "cC'.B .."
expect six_beats("cC'.B", repeats: true) == "cC'.B cC'"
expect six_beats("|", repeats: true) == ".... .."
expect six_beats("C'C'C' | C'C'C'") == "C'C'C'C' C'C'"
expect six_beats("cdefga.", repeats: true) fails :too_long(7)
expect six_beats("cdefgabH") fails :stray(7)

test "only a note that's the same in the same octave keeps its material" {
  wood = Chime { material: :wood, pitch: 7 }
  expect written([wood, wood, wood, none], "Cc.C", :gong, false)
    == [wood, Chime { material: :gong, pitch: 0 }, none, Chime { material: :gong, pitch: 7 }]
}
