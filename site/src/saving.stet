// Keeps the song that was changed last, in any tab, and those that it replaced.
import json { Json }
import router
import storage
import widgets/toasts
import ./shelf { shelved, would_lose }
import ./song { Song }
import ./song_code { decode, encode }

const storage_key = "song"

var has_warned = false

data SavedShelf { codes: List<Text> = [] }
SavedShelf is Json

fn SavedShelf.songs(self) -> List<Song> { @codes.filter_map(code => decode(code)) }

live saved_shelf = storage.slot("earlier", SavedShelf {}, shows_notice: false)
pub live earlier_songs = @saved_shelf.value.songs()

pub fn saved_song() -> Song? { decode(try Storage.get(:local, storage_key)) }

// `edited` is the song that was changed to make this one, if there was one.
pub fn save(song: Song, edited: Song?) {
  is_saved = make_way(song, edited) and Storage.set(:local, storage_key, encode(song))
  if not is_saved and not @has_warned {
    @has_warned = true
    toasts.show("This browser can't save your maze. To keep it, use Share.", kind: :warning)
  }

  // A shared link that stayed in the address would cover up this song at the next reload.
  if not router.fragment().is_empty() { router.replace("/") }
}

// Returns false if the saved song needs a place on the shelf, and the browser has no room for it.
fn make_way(song: Song, edited: Song?) -> Bool {
  saved = saved_song() else return true
  if not would_lose(saved, song, edited) { return true }
  @saved_shelf.change(it => it.codes = shelved(it.songs(), saved).map(kept => encode(kept)))
  if @saved_shelf.has_failed { return false }
  toasts.show("Your earlier maze is kept under Mazes.")
  true
}
