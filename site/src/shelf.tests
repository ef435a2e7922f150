import ./helpers { level }
import ./piece { Edit }

fn bull_after(change: Edit) -> Song {
  var song = Preset.bull.song()
  song.piece.apply(change)
  song
}

test "any change to a preset is work to keep, but listening to it isn't" {
  var heard = Preset.bull.song()
  heard.piece.step()
  expect not would_lose(heard, Song {})

  start = level(2, 1).front()
  changed = each(
    Song { ..heard, tempo: 90 },
    Song { ..heard, mode: :dorian },
    bull_after(:build([level(0, 0)])),
    bull_after(:take_down(start)),
    bull_after(:invite(start)),
  )

  expect would_lose(changed, Song {}) and not is_same_work(changed, heard)
  expect is_same_work(changed, changed) and not would_lose(changed, changed)
}

test "the shelf has the last thirty songs, once each" {
  var shelf = List<Song>()
  for tempo in 61..=100 { shelf = shelved(shelf, Song { tempo }) }
  expect shelf.map(song => Int(song.tempo)) == List.filled_by(30, i => 100 - i)
  shelf = shelved(shelf, Song { tempo: 99 })
  expect shelf.size == 30 and shelf[..3].map(song => Int(song.tempo)) == [99, 100, 98]
}
