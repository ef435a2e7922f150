// The shelf has the songs that others have replaced, so that nothing that you make is lost.
import ./presets { Preset }
import ./song { Song }

pub const shelf_size = 30

// Where the visitors have walked to doesn't count, since just listening changes that.
pub fn is_same_work(a: Song, b: Song) -> Bool {
  a.piece.maze == b.piece.maze
    and (a.mode, a.tempo, a.piece.visitors.size) == (b.mode, b.tempo, b.piece.visitors.size)
}

// Whether it would lose work to save `song` over `saved`. A preset can always be had again.
pub fn would_lose(saved: Song, song: Song) -> Bool {
  not is_same_work(saved, song) and not Preset.all.any(preset => is_same_work(saved, preset.song()))
}

// The newest comes first. A song drops off only when it's the oldest on a full shelf, or when it's
// put there again.
pub fn shelved(shelf: [Song], song: Song) -> List<Song> {
  claim result.first() == song and result.size <= shelf_size
  claim every at, other in shelf {
    result.has(other) or is_same_work(other, song) or at >= shelf_size - 1
  }

  var kept: List<Song> = [song]
  for other in shelf {
    if kept.size < shelf_size and not is_same_work(other, song) { kept.push(other) }
  }

  kept
}
