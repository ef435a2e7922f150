// Connects the open score to the song.
import ./chime { Chime, Pitch }
import ./circuits { Circuit }
import ./editor
import ./grid { Side }
import ./melody { Melody, melody_from, toggled }
import ./player
import ./studio

pub live melody: Melody = match studio.scored {
  some(circuit) => melody_from(studio.maze, circuit.panels[0])
  none => []
}

// The column that's under the pointer, or has the focus. Like every beat here, it counts from 0.
pub var pointed: Int? = none

pub live lit_panel: Side? = match (studio.scored, @pointed) {
  (some(circuit), some(beat)) => circuit.panels.get(beat)
  else => none
}

// Counts the scores that have been opened, so that the page can start each one afresh.
pub var openings = 0

pub fn open(circuit: Circuit) {
  if studio.scored != circuit {
    studio.open_score(circuit)
    @openings += 1
    @pointed = none
  }

  Window.scroll_into_view("score")
  Window.focus("score")
}

pub fn close() {
  circuit = studio.scored else return
  studio.close_score()
  Window.focus("open-score-{circuit.panels[0].number()}")
}

pub fn point_at(beat: Int?) { @pointed = beat }

pub fn toggle(beat: Int, pitch: Pitch) {
  chime = Chime { ..editor.chosen_chime, pitch }
  changed = toggled(@melody, beat, chime)
  rewrite(changed)
  if changed[beat] is not none { player.try_out(chime) }
}

fn rewrite(changed: Melody) {
  circuit = studio.scored else panic("no score is open")
  studio.write(circuit.panels[0], changed)
}
