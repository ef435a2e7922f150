// The song that's being worked on, and its history.
import extra/undo { History }
import ./chime { Mode }
import ./circuits { Circuit, circuit_with, trace_circuits }
import ./grid { Side }
import ./melody { Melody }
import ./newcomers { Outcome, outcome_of }
import ./piece { Edit }
import ./presets { Preset }
import ./saving
import ./song { Song, Tempo }

pub var song = own_song()

// Someone else's song isn't saved until it's changed, so listening to it doesn't cost you your own.
pub var is_borrowed = false

pub live maze = @song.piece.maze
pub live visitors = @song.piece.visitors
pub live mode = @song.mode

// The longest comes first.
pub live circuits = trace_circuits(@maze).sorted_by(circuit => -circuit.beats())

// The tune whose score is open. When walls change, it's whichever has the panel that was beat 1.
pub var scored: Circuit? = none

// Whether a change of walls brings newcomers. It's no part of a song, so it isn't saved or undone.
pub var keeps_playing = true

// How many beats have been played since the page opened.
pub var beat: Size = 0

// How many songs were opened on the way to this one. A step of the history that keeps the count is
// a change to one song, and any other puts one song in another's place.
var openings = 0

data Snapshot { song: Song, beat: Size, is_borrowed: Bool, openings: Int }

var history = History<Snapshot>.new(max_steps: 200)

pub live can_undo = @history.can_undo()
pub live can_redo = @history.can_redo()

// The slider sends many tempos in a row, which are undone as one.
var is_changing_tempo = false

pub fn step() {
  @song.piece.step()
  @beat += 1
}

pub fn set_keeps_playing(is_on: Bool) { @keeps_playing = is_on }

pub fn outcome(change: Edit) -> Outcome { outcome_of(@song.piece, change, @keeps_playing) }

pub fn apply(change: Edit) { replace_song(Song { ..@song, piece: outcome(change).piece }) }

pub fn write(start: Side, melody: Melody) {
  var changed = copy @song
  changed.piece.write(start, melody)
  replace_song(changed)
}

pub fn open_score(circuit: Circuit) { @scored = circuit }
pub fn close_score() { @scored = none }

pub fn set_mode(chosen: Mode) { replace_song(Song { ..@song, mode: chosen }) }

pub fn set_tempo(tempo: Tempo) {
  if not @is_changing_tempo { record_change() }
  adopt(Song { ..@song, tempo }, @song)
  @is_changing_tempo = true
}

fn replace_song(changed: Song) {
  if changed == @song { return }
  record_change()
  adopt(changed, @song)
}

pub fn open_song(other: Song) {
  if other == @song { return }
  record_change()
  leave_song()
  adopt(other, none)
}

pub fn borrow_song(shared: Song) {
  @history.record(snapshot())
  leave_song()
  show(shared, true)
}

pub fn give_back_song() {
  @history.record(snapshot())
  leave_song()
  show(own_song(), false)
}

fn leave_song() {
  close_score()
  @openings += 1
}

fn own_song() -> Song { saving.saved_song() else Preset.thread.song() }

pub fn undo_change() {
  var restored = snapshot()
  if @history.undo(edit restored) { return_to(restored) }
}

pub fn redo_change() {
  var restored = snapshot()
  if @history.redo(edit restored) { return_to(restored) }
}

fn snapshot() -> Snapshot {
  Snapshot { song: @song, beat: @beat, is_borrowed: @is_borrowed, openings: @openings }
}

// A change makes a borrowed song your own, and it stays yours if that's undone.
fn record_change() {
  @history.record(Snapshot { ..snapshot(), is_borrowed: false })
}

// The visitors go to where they'd have walked to by now, so that Undo doesn't rewind the music.
fn return_to(take earlier: Snapshot) {
  earlier.song.piece.skip_ahead(@beat - earlier.beat)
  edited = if earlier.openings == @openings { some(@song) } else { none }
  @openings = earlier.openings
  if earlier.is_borrowed { show(earlier.song, true) } else { adopt(earlier.song, edited) }
}

fn adopt(changed: Song, edited: Song?) {
  saving.save(changed, edited)
  show(changed, false)
}

fn show(shown: Song, is_shared: Bool) {
  if @scored is some(circuit) { @scored = circuit_with(shown.piece.maze, circuit.panels[0]) }
  @song = shown
  @is_borrowed = is_shared
  @is_changing_tempo = false
}
