// A speaker that makes no sound, and what a test would have heard from it.
import ./chime { Material }
import ./speaker { Note, Speaker }

// A call of Speaker.play doesn't record when it was made, so the speaker tells this port when each
// note begins.
pub port Ear {
  hear(note: Note, start: MonotonicTime)
}

data Listener {}

Listener is Ear {
  fn hear(self, _note: Note, _start: MonotonicTime) {}
}

pub data Silence {}

pub Silence is Speaker {
  fn switch_on(self) {}

  fn play(self, note: Note, delay: Duration) {
    with Ear = Listener {} { Ear.hear(note, Clock.monotonic() + delay) }
  }
}

pub fn heard(material: Material) -> List<Text> {
  notes = Speaker.play.calls.map(call => call.args.note)
  notes.filter(note => note.material == material).map(note => note.frequency.to_fixed(0))
}
