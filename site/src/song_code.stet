// Writes a song as a short text, to save or to put in a link. The text is base64 for these bytes:
// - the format's version, the mode, the tempo in two bytes, and the numbers of walls and visitors
// - for each wall, its place in `all_gaps` and the chimes on its front and back
// - for each visitor, twice their wall's place, plus one if they're on its front
import codec
import ./chime { Chime, Material, Mode, highest_pitch }
import ./grid { Gap, Side, all_gaps }
import ./maze { Maze, Wall }
import ./piece { Piece }
import ./song { Song, Tempo }

const version = 1
const header_size = 6
const pitches = highest_pitch + 1
const last_chime_byte = Material.all.size * pitches

pub fn encode(song: Song) -> Text {
  walls = song.piece.maze.walls
  var bytes: List<u8> = [version, u8(Int(song.mode))]
  bytes.put_be16(u16(song.tempo))
  bytes.extend([u8(walls.size), u8(song.piece.visitors.size)])
  for gap, wall in walls {
    bytes.extend([gap_byte(gap), chime_byte(wall.front), chime_byte(wall.back)])
  }

  for side in song.piece.visitors { bytes.push(gap_byte(side.gap) * 2 + u8(Int(side.is_front))) }

  codec.base64_url(bytes)
}

fn gap_byte(gap: Gap) -> u8 { u8(all_gaps.find(gap) else panic("a gap is off the floor")) }

// Zero stands for no chime.
fn chime_byte(hanging: Chime?) -> u8 {
  chime = hanging else return 0
  u8(1 + Int(chime.material) * pitches + chime.pitch)
}

// Returns none for a text that's cut short, or isn't a song.
pub fn decode(code: Str) -> Song? {
  bytes = try codec.from_base64_exact(code, codec.base64_url_safe)
  if bytes.size < header_size or bytes[0] != version { return none }
  walls_end = header_size + 3 * Int(bytes[4])
  if bytes.size != walls_end + bytes[5] { return none }

  var maze = Maze {}
  for wall in bytes[header_size..walls_end].chunks(3) {
    gap = try all_gaps.get(wall[0])
    if maze.walls.has(gap) or max(wall[1], wall[2]) > last_chime_byte { return none }
    maze.walls[gap] = Wall { front: read_chime(wall[1]), back: read_chime(wall[2]) }
  }

  var visitors = List<Side>()
  for byte in bytes[walls_end..] {
    visitors.push(Side { gap: try all_gaps.get(byte / 2), is_front: byte % 2 == 1 })
  }

  Song {
    piece: try Piece.restore(maze, visitors),
    mode: try Mode.all.get(bytes[1]),
    tempo: try Tempo.of(try bytes.be16(2)),
  }
}

fn read_chime(byte: u8) -> Chime? {
  if byte == 0 { return none }
  Chime { material: Material.all[(byte - 1) / pitches], pitch: (byte - 1) % pitches }
}
