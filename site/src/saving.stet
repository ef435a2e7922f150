// Keeps the song in the browser. If several tabs are open, the one that was changed last is kept.
import router
import widgets/toasts
import ./song { Song }
import ./song_code { decode, encode }

const storage_key = "song"

var has_warned = false

pub fn saved_song() -> Song? { decode(try Storage.get(:local, storage_key)) }

pub fn save(song: Song) {
  if not Storage.set(:local, storage_key, encode(song)) and not @has_warned {
    @has_warned = true
    toasts.show("This browser can't save your maze. To keep it, use Share.", kind: :warning)
  }

  // A shared link that stayed in the address would cover up this song at the next reload.
  if not router.fragment().is_empty() { router.replace("/") }
}
