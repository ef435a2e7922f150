// These change the maze under the hand, so it first lets go of whatever it holds.
import ./editor
import ./song { Song }
import ./studio { Source }

pub fn undo() {
  editor.cancel_and_stay()
  studio.undo_change()
}

pub fn redo() {
  editor.cancel_and_stay()
  studio.redo_change()
}

pub fn open(song: Song, source: Source) {
  editor.cancel_and_stay()
  studio.open_song(song, source)
}
