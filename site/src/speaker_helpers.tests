// A speaker that makes no sound, and what a test would have heard from it.
import ./chime { Material }
import ./speaker { Note, Speaker }

pub data Silence {}

pub Silence is Speaker {
  fn switch_on(self) {}
  fn play(self, _note: Note, _delay: Duration) {}
}

pub fn heard(material: Material) -> List<Text> {
  notes = Speaker.play.calls.map(call => call.args.note)
  notes.filter(note => note.material == material).map(note => note.frequency.to_fixed(0))
}

// A test reads this port's calls to learn when each note began.
pub port Ear {
  hear(note: Note, start: MonotonicTime)
}

pub data Listener {}

pub Listener is Ear {
  fn hear(self, _note: Note, _start: MonotonicTime) {}
}

pub data TimedSilence {}

pub TimedSilence is Speaker {
  fn switch_on(self) {}
  fn play(self, note: Note, delay: Duration) { Ear.hear(note, Clock.monotonic() + delay) }
}
