// Keeps the song that was changed last, in any tab, and those that it replaced.
import json { Json }
import router
import storage
import widgets/toasts
import ./shelf { is_same_work, shelved, would_lose }
import ./song { Song }
import ./song_code { decode, encode }

const storage_key = "song"

var has_warned = false

data SavedShelf { codes: List<Text> = [] }
SavedShelf is Json

fn SavedShelf.songs(self) -> List<Song> { @codes.filter_map(code => decode(code)) }

live saved_shelf = storage.slot("earlier", SavedShelf {}, shows_notice: false)
pub live earlier_songs = @saved_shelf.value.songs()

pub fn saved_song() -> Song? { decode(try Storage.get(:local, storage_key)) }

// An opening sets the saved song aside.
pub fn save_opening(song: Song) { save(song, saved_song()) }

// An edit writes over the song that it was made from. If another is saved, as it is behind a link
// or by another tab, that one is set aside.
pub fn save_edit(before: Song, song: Song) {
  saved = saved_song()
  is_in_place = saved is some(other) and is_same_work(other, before)
  save(song, if is_in_place { none } else { saved })
}

fn save(song: Song, displaced: Song?) {
  has_way = if displaced is some(other) and would_lose(other, song) {
    set_aside(other)
  } else {
    true
  }

  is_saved = has_way and Storage.set(:local, storage_key, encode(song))
  if not is_saved and not @has_warned {
    @has_warned = true
    toasts.show("This browser can't save your maze. To keep it, use Share.", kind: :warning)
  }

  // A shared link that stayed in the address would cover up this song at the next reload.
  if not router.fragment().is_empty() { router.replace("/") }
}

// Returns false if the browser has no room for it on the shelf.
fn set_aside(song: Song) -> Bool {
  @saved_shelf.change(it => it.codes = shelved(it.songs(), song).map(kept => encode(kept)))
  if @saved_shelf.has_failed { return false }
  toasts.show("Your earlier maze is kept under Mazes.")
  true
}
