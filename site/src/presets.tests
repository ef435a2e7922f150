import ./circuits { trace_circuits }

fn lengths(preset: Preset) -> List<Int> {
  trace_circuits(preset.song().piece.maze).map(circuit => circuit.beats()).sorted()
}

expect lengths(:thread) == [6, 6, 12, 14, 20, 24, 48]
expect lengths(:round) == [4, 8, 64]
expect lengths(:seikilos) == [12, 48]
expect lengths(:bull) == [2, 2, 4, 4, 20, 32]
expect lengths(:bare) == []

test "the round's four voices each begin a different line" {
  var piece = Preset.round.song().piece
  piece.step()
  bells = piece.strikes().filter(strike => strike.chime.material == :bronze)
  expect bells.map(strike => Mode.ionian.letter(strike.chime.pitch)) == ["E", "G", "C", "C"]
}
