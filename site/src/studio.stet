// The song that's being worked on, and its history.
import extra/undo { History }
import ./chime { Mode }
import ./circuits { trace_circuits }
import ./grid { Side }
import ./melody { Melody }
import ./newcomers { Outcome, outcome_of }
import ./piece { Edit }
import ./presets { Preset }
import ./saving
import ./scribe
import ./song { Song, Tempo }

pub var song = own_song()

// Where a song was opened from.
pub type Source =
  // A preset or an earlier maze. It's saved at once.
  | menu
  // Someone else's song. It isn't saved, so listening to it doesn't cost you your own.
  | link
  // The song that's saved already.
  | own

// Each step of the history is an edit of one song, or puts another in its place.
type Step = edited | opened(Source)

// The step that led to this song.
var last_step = Step.opened(:own)

pub live is_borrowed = @last_step == :opened(:link)

pub live maze = @song.piece.maze
pub live visitors = @song.piece.visitors
pub live mode = @song.mode

// The longest comes first.
pub live circuits = trace_circuits(@maze).sorted_by(circuit => -circuit.beats())

// Whether a change of walls brings newcomers. It's no part of a song, so it isn't saved or undone.
pub var keeps_playing = true

// How many beats have been played since the page opened.
pub var beat: Size = 0

data Snapshot { song: Song, beat: Size, last_step: Step }

var history = History<Snapshot>.new(max_steps: 200)

pub live can_undo = @history.can_undo()
pub live can_redo = @history.can_redo()

// The slider sends many tempos in a row, which are undone as one.
var is_changing_tempo = false

pub fn step() {
  @song.piece.step()
  @beat += 1
}

pub fn set_keeps_playing(is_on: Bool) { @keeps_playing = is_on }

pub fn outcome(change: Edit) -> Outcome { outcome_of(@song.piece, change, @keeps_playing) }

pub fn apply(change: Edit) { edit_song(Song { ..@song, piece: outcome(change).piece }) }

pub fn write(start: Side, melody: Melody) {
  var changed = copy @song
  changed.piece.write(start, melody)
  edit_song(changed)
}

pub fn set_mode(chosen: Mode) { edit_song(Song { ..@song, mode: chosen }) }

pub fn set_tempo(tempo: Tempo) {
  if not @is_changing_tempo { record_as_own() }
  show_edit(Song { ..@song, tempo })
  @is_changing_tempo = true
}

fn edit_song(changed: Song) {
  if changed == @song { return }
  record_as_own()
  show_edit(changed)
}

fn show_edit(changed: Song) {
  saving.save_edit(@song, changed)
  show(changed, :edited)
}

pub fn open_song(other: Song, source: Source) {
  if source == :menu {
    if other == @song { return }
    record_as_own()
    saving.save_opening(other)
  } else {
    @history.record(snapshot())
  }

  scribe.close()
  show(other, :opened(source))
}

pub fn own_song() -> Song { saving.saved_song() else Preset.thread.song() }

pub fn undo_change() {
  var earlier = snapshot()
  if @history.undo(edit earlier) { return_to(earlier, @last_step) }
}

pub fn redo_change() {
  var later = snapshot()
  if @history.redo(edit later) { return_to(later, later.last_step) }
}

fn snapshot() -> Snapshot { Snapshot { song: @song, beat: @beat, last_step: @last_step } }

// A step that saves makes a borrowed song your own, and it stays yours if that's undone.
fn record_as_own() {
  if @is_borrowed { @last_step = :opened(:own) }
  @history.record(snapshot())
}

// Going across a step, either way, counts as a step of the same kind.
fn return_to(take restored: Snapshot, across: Step) {
  // The visitors go to where they'd have walked to by now, so that Undo doesn't rewind the music.
  restored.song.piece.skip_ahead(@beat - restored.beat)
  if across == :edited {
    saving.save_edit(@song, restored.song)
  } else if restored.last_step != :opened(:link) {
    saving.save_opening(restored.song)
  }

  show(restored.song, restored.last_step)
}

fn show(shown: Song, reached_by: Step) {
  scribe.follow_walls(shown.piece.maze)
  @song = shown
  @last_step = reached_by
  @is_changing_tempo = false
}
