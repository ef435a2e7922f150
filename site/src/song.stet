// A song is a piece together with the way that it's played.
import ./chime { Chime, Material, Mode, Pitch }
import ./circuits { circuit_from }
import ./grid { Side }
import ./piece { Piece }

pub const slowest_tempo = 60
pub const fastest_tempo = 400

// In beats, and so panels, a minute.
pub type Tempo = Int where slowest_tempo <= it <= fastest_tempo

pub data Song { piece: Piece = Piece(), mode: Mode = :ionian, tempo: Tempo = 200 }

// A line of music for one circuit, with a note or a rest for each panel from `start` on.
pub data Part { start: Side, material: Material, notes: List<Pitch?>, visitors: Int = 1 }

// The visitors are evenly spaced, and one of them is about to ring the first note.
pub fn Song.add_part(edit self, part: Part) {
  panels = circuit_from(@piece.maze, part.start).panels
  for i, note in part.notes {
    pitch = note else continue
    @piece.apply(:hang(panels[i], Chime { material: part.material, pitch }))
  }

  for i in 1..=part.visitors {
    @piece.apply(:invite(panels[i * panels.size / part.visitors - 1]))
  }
}
