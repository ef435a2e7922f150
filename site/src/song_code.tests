import ./helpers { level, scattered_maze }
import ./piece { Edit }
import ./presets { Preset }

test "a song reads back as it was written" (
  seed: u32,
  edits: List<Edit>,
  mode: Mode,
  tempo: Tempo,
) {
  var song = Song { mode, tempo }
  song.piece.apply(:build(scattered_maze(seed).walls.keys()))
  for change in edits { song.piece.apply(change) }
  expect decode(encode(song)) == song
}

test "visitors who wait on a bare floor read back too" {
  var song = Song {}
  song.piece.apply(:build([level(3, 3)]))
  song.piece.apply(:invite(level(3, 3).front()))
  song.piece.apply(:invite(level(3, 3).back()))
  song.piece.apply(:remove(level(3, 3)))
  expect decode(encode(song)) == song
}

// Links that people have shared depend on this. Its bytes are 1 2 0 120 1 1, 2 0 19 and 5.
test "the format stays the same" {
  var song = Song { mode: :dorian, tempo: 120 }
  song.piece.apply(:build([level(1, 0)]))
  song.piece.apply(:hang(level(1, 0).back(), Chime { material: :glass, pitch: 3 }))
  song.piece.apply(:invite(level(1, 0).front()))
  expect encode(song) == "AQIAeAEBAgATBQ"
}

// The one wall is level(1, 0). A visitor's byte is 5 on its front, and 0 behind level(0, 0).
fn visitors_read_from(visitor_bytes: [u8]) -> List<Side>? {
  start: List<u8> = [1, 0, 0, 120, 1, u8(visitor_bytes.size), 2, 0, 0]
  (try decode(codec.base64_url(start + visitor_bytes))).piece.visitors
}

test "a code may have twelve visitors, but not thirteen" {
  expect visitors_read_from(List.filled(12, u8(5))) == List.filled(12, level(1, 0).front())
  expect visitors_read_from(List.filled(13, u8(5))) is none
}

test "a visitor whose wall isn't in the code goes to the nearest one that is" {
  expect visitors_read_from([0, 5]) == [level(1, 0).back(), level(1, 0).front()]
}

test "a code that's cut short is refused" {
  code = encode(Preset.thread.song())
  for size in 0..code.size { expect decode(code.first_bytes(size)) is none }
}

test "a code with a chime of no known material, or with the same wall twice, is refused" {
  expect decode(codec.base64_url([1, 0, 0, 120, 1, 0, 2, 75, 0])) is not none
  expect decode(codec.base64_url([1, 0, 0, 120, 1, 0, 2, 76, 0])) is none
  expect decode(codec.base64_url([1, 0, 0, 120, 2, 0, 2, 20, 0, 2, 0, 0])) is none
}

fn bytes_of(song: Song) -> List<u8> {
  codec.from_base64(encode(song)) else panic("it isn't base64")
}

test "a damaged code is refused, or gives a song with all that it holds" (at: u8, byte: u8) {
  var bytes = bytes_of(Preset.bull.song())
  bytes[at % bytes.size] = byte
  if decode(codec.base64_url(bytes)) is some(song) {
    expect decode(encode(song)) == song

    // The visitors come last. They may differ, since one with no wall goes to the nearest.
    size = bytes.size - song.piece.visitors.size
    expect bytes_of(song).size == bytes.size and bytes_of(song)[..size] == bytes[..size]
  }
}
