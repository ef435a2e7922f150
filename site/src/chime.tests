fn hertz(material: Material, pitch: Pitch, mode: Mode) -> Text {
  Chime { material, pitch }.frequency(mode).to_fixed(1)
}

expect hertz(:bronze, 0, :ionian) == "261.6"
expect hertz(:bronze, 5, :ionian) == "440.0"
expect hertz(:bronze, 5, :aeolian) == "415.3"
expect hertz(:bronze, 14, :phrygian) == "1046.5"
expect hertz(:glass, 12, :dorian) == "1760.0"
expect hertz(:gong, 5, :dorian) == "110.0"

fn scale(mode: Mode) -> Text { List.filled_by(7, pitch => mode.letter(pitch)).join(" ") }

expect scale(:ionian) == "C D E F G A B"
expect scale(:dorian) == "C D E♭ F G A B♭"
expect scale(:phrygian) == "C D♭ E♭ F G A♭ B♭"
expect [0, 6, 7, 13, 14].map(pitch => Mode.dorian.spelling(pitch)) == ["c", "b♭", "C", "B♭", "C'"]
expect Mode.dorian.note_name(6) == "low B♭"
expect Mode.dorian.note_name(7) == "high C"

test "each step of every mode is higher than the last" (mode: Mode, material: Material) {
  for pitch in 0..highest_pitch {
    lower = Chime { material, pitch }
    expect lower.frequency(mode) < Chime { material, pitch: pitch + 1 }.frequency(mode)
  }
}
