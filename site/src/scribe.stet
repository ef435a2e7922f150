// Keeps the open score, and writes its changes to the song. The studio tells it of each new song at
// once, so that a score is never drawn for walls that have gone.
import ./chime { Chime, Pitch }
import ./circuits { Circuit, circuit_with }
import ./editor
import ./grid { Side }
import ./line { line_of, written }
import ./maze { Maze }
import ./melody { Melody, Variation, melody_from, toggled, varied }
import ./player
import ./studio
import ./words { line_refusal, range_refusal }

// The tune whose score is open.
pub var scored: Circuit? = none

pub live melody: Melody = match @scored {
  some(circuit) => melody_from(studio.maze, circuit.panels[0])
  none => []
}

// The column that's under the pointer, or has the focus. Like every beat here, it counts from 0.
pub var pointed: Int? = none

pub live lit_panel: Side? = match (@scored, @pointed) {
  (some(circuit), some(beat)) => circuit.panels.get(beat)
  else => none
}

// Counts the scores that have been opened, so that the page can start each one afresh.
pub var scores_opened = 0

// What has been typed, and not yet written. Without it, the line follows the tune.
var draft: Text? = none
pub live line = @draft else line_of(@melody)
pub var repeats = false

// Why the last change wasn't made, or else "". It goes when the line or the tune changes.
pub var refusal = ""

task drop_refusal {
  restart on @melody

  @refusal = ""
}

pub fn open(circuit: Circuit) {
  if @scored != circuit {
    @scored = circuit
    @scores_opened += 1
    @pointed = none
    set_draft(none)
  }

  Window.focus("score")
  Window.scroll_into_view("score-top")
}

pub fn close() { @scored = none }

// The focus lights a tune up, so it only goes back to the list for someone who's using keys.
pub fn close_by_button(is_by_key: Bool) {
  circuit = @scored else return
  close()
  if is_by_key { Window.focus("open-score-{circuit.panels[0].number()}") }
}

// The score goes with the panel that was beat 1, and closes if its wall is gone.
pub fn follow_walls(maze: Maze) {
  if @scored is some(circuit) { @scored = circuit_with(maze, circuit.panels[0]) }
}

pub fn point_at(beat: Int?) { @pointed = beat }

pub fn toggle(beat: Int, pitch: Pitch) {
  chime = Chime { ..editor.chosen_chime, pitch }
  changed = toggled(@melody, beat, chime)
  rewrite(changed)
  if changed[beat] is not none { player.try_out(chime) }
}

// A browser reports some keys as input though they change nothing, as Ctrl+Z may. And a line that's
// been changed back to its tune's has nothing left to write.
pub fn type_line(typed: Str) {
  if typed == @line { return }
  set_draft(if typed == line_of(@melody) { none } else { typed })
}

pub fn set_draft(typed: Text?) {
  @draft = typed
  @refusal = ""
}

pub fn set_repeats(is_on: Bool) { @repeats = is_on }

pub fn write_line() {
  changed = written(@melody, @line, editor.chosen_chime.material, @repeats) catch error {
    @refusal = line_refusal(error, @line, @melody.size)
    return
  }

  @draft = none
  rewrite(changed)
}

pub fn vary(variation: Variation) {
  changed = varied(@melody, variation, editor.chosen_chime.material) catch error {
    @refusal = range_refusal(error)
    return
  }

  rewrite(changed)
}

fn rewrite(changed: Melody) {
  circuit = @scored else panic("no score is open")
  @refusal = ""
  studio.write(circuit.panels[0], changed)
}
