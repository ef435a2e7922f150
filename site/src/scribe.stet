// Connects the open score to the song.
import ./circuits { Circuit }
import ./melody { Melody, melody_from }
import ./studio

pub live melody: Melody = match studio.scored {
  some(circuit) => melody_from(studio.maze, circuit.panels[0])
  none => []
}

pub fn open(circuit: Circuit) {
  if studio.scored != circuit {
    studio.open_score(circuit)
    Window.scroll("staff", 0, 0)
  }

  Window.scroll_into_view("score")
  Window.focus("score")
}

pub fn close() {
  circuit = studio.scored else return
  studio.close_score()
  Window.focus("open-score-{circuit.panels[0].number()}")
}
