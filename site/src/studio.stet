// The song that's being worked on.
import ./chime { Mode }
import ./circuits { trace_circuits }
import ./piece { Edit }
import ./presets { Preset }
import ./song { Tempo }

pub var song = Preset.thread.song()

pub live maze = @song.piece.maze
pub live visitors = @song.piece.visitors
pub live mode = @song.mode

// The longest comes first.
pub live circuits = trace_circuits(@maze).sorted_by(circuit => -circuit.beats())

// How many beats have been played since the page opened.
pub var beat: Size = 0

pub fn step() {
  @song.piece.step()
  @beat += 1
}

pub fn set_mode(chosen: Mode) { @song.mode = chosen }
pub fn set_tempo(tempo: Tempo) { @song.tempo = tempo }

pub fn apply(change: Edit) { @song.piece.apply(change) }
