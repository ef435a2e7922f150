// Two things could put notes out of order, and each has its own guard.
//
// - A beat is sent ahead of its time, so a press of Play or Play one beat could overtake it. The
//   player's `BeatQueue` prevents that, by the page's clock.
// - The audio has a clock of its own, and lining the two up could move a note ahead of one that was
//   sent already. The speaker's `AudioClock` prevents that, and only keeps the order that it's
//   given.

// The ear can tell the order of notes that are this far apart.
const audible_gap = 100ms

// Even two presses at the same moment ring this far apart.
const least_gap = 10ms

// `last_ring` is when the latest beat rings, which even in a pause may be still to come.
// `last_press` is when a beat was last played by hand.
pub type BeatQueue { last_ring: MonotonicTime, last_press: MonotonicTime }

pub fn BeatQueue.new(now: MonotonicTime) -> BeatQueue {
  BeatQueue { last_ring: now, last_press: now }
}

// These two add a beat, and return when it rings.
pub fn BeatQueue.add_timed(edit self, wanted: MonotonicTime) -> MonotonicTime {
  @add(wanted, audible_gap)
}

// Presses that come faster than the gap keep their own pace, or a held key would pile up notes.
pub fn BeatQueue.add_pressed(edit self, now: MonotonicTime) -> MonotonicTime {
  gap = min(max(now - @last_press, least_gap), audible_gap)
  @last_press = now
  @add(now, gap)
}

fn BeatQueue.add(edit self, wanted: MonotonicTime, gap: Duration) -> MonotonicTime {
  @last_ring = max(wanted, @last_ring + gap)
  @last_ring
}

// Turns the page's times into the audio's, which are the F64s here, in seconds.
pub type AudioClock {
  // The moment when the audio's clock was at zero.
  origin: MonotonicTime,
  // When the note that comes last is due, and when it starts.
  last_due: MonotonicTime,
  last_start: F64 = 0.0,
}

pub fn AudioClock.new(now: MonotonicTime) -> AudioClock {
  AudioClock { origin: now, last_due: now }
}

// The audio's clock moves in jumps, which would make the rhythm uneven. So notes are timed by the
// page's clock, and the two are only lined up again once they've drifted further apart than this.
const most_drift_ms = 30

// The audio needs this much notice of a note.
const notice = 10ms

pub fn AudioClock.line_up(edit self, now: MonotonicTime, audio_now: F64) {
  origin = now - Duration.from_ms((audio_now * 1000.0).to_int() else panic("no time"))
  if (origin - @origin).ms().abs() > most_drift_ms { @origin = origin }
}

// Adds a note, and returns when it starts. It stays behind one that was due before it, by as much
// of the gap between them as the ear needs.
pub fn AudioClock.add(edit self, due: MonotonicTime, audio_now: F64) -> F64 {
  start = max(seconds(due - @origin), audio_now + seconds(notice))

  // A chime that's tried out rings at once, even if a beat is waiting.
  if due < @last_due { return start }

  @last_start = max(start, @last_start + seconds(min(due - @last_due, audible_gap)))
  @last_due = due
  @last_start
}

fn seconds(time: Duration) -> F64 { F64(time.ms()) / 1000.0 }
