// The song that's being worked on.
import ./circuits { trace_circuits }
import ./presets { Preset }

pub var song = Preset.thread.song()

pub live maze = @song.piece.maze
pub live visitors = @song.piece.visitors
pub live mode = @song.mode

// The longest comes first.
pub live circuits = trace_circuits(@maze).sorted_by(circuit => -circuit.beats())
