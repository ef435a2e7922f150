// Keeps time. A beat begins as the visitors reach a new panel, and sounds as they pass its middle.
// That gives each note half a beat's notice, so that a busy page doesn't make it late.
import ./chime { Chime }
import ./grid { Side }
import ./shapes { side_point }
import ./speaker { Note, Speaker }
import ./studio

pub var is_playing = false

// How far the visitors are past the middle of their panels, from -0.5 to 0.5 of a beat.
pub var progress = 0.0

var ring_time = Clock.monotonic()
var beat_length = 1s

// When the last beat that was sent to the speaker rings. Even in a pause, that may be still to
// come.
var last_ring = Clock.monotonic()

// A beat rings at least this long after the one before it, so that the ear can tell their order.
const beat_gap = 100ms

// When a beat was last played by hand.
var last_press = Clock.monotonic()

// The ring that spreads from a chime when it's struck.
pub data Ripple { beat: Int, side: Side, delay: Duration }

pub var ripples: List<Ripple> = []

// Even at the fastest tempo, a ripple has faded after this many beats.
const ripple_beats = 6

pub fn play_or_pause() {
  Speaker.switch_on()
  @is_playing = not @is_playing
  @ring_time = Clock.monotonic()
  @beat_length = 1m / studio.song.tempo
  @progress = 0.0
}

pub fn play_one_beat() {
  if @is_playing { play_or_pause() }
  Speaker.switch_on()

  // Presses that come faster than the gap keep their own pace, or a held key would pile up notes.
  now = Clock.monotonic()
  gap = min(max(now - @last_press, 10ms), beat_gap)
  @last_press = now
  begin_beat(max(now, @last_ring + gap))
}

// Rings a chime by hand.
pub fn try_out(chime: Chime) {
  Speaker.switch_on()
  Speaker.play(note_of(chime, 0.0), 0s)
}

fn begin_beat(ring: MonotonicTime) {
  @last_ring = ring
  delay = max(ring - Clock.monotonic(), 0s)
  studio.step()
  beat = studio.beat
  @ripples.retain(ripple => ripple.beat > beat - ripple_beats)
  for strike in studio.song.piece.strikes() {
    Speaker.play(note_of(strike.chime, pan_of(strike.side)), delay)
    @ripples.push(Ripple { beat, side: strike.side, delay })
  }
}

fn note_of(chime: Chime, pan: F64) -> Note {
  Note { material: chime.material, frequency: chime.frequency(studio.mode), pan }
}

// A chime is heard from where it hangs, though never in one ear alone.
fn pan_of(side: Side) -> F64 {
  (side_point(side).x + shapes.margin) / shapes.picture_width - 0.5
}

// This sleeps between beats, and doesn't count frames, so the music goes on in a hidden tab.
task keep_time {
  run while @is_playing

  loop {
    beat_start = @ring_time + @beat_length / 2
    await sleep(max(beat_start - Clock.monotonic(), 0s))

    // After a stall the music carries on from where it was, and doesn't rush to catch up.
    earliest = max(Clock.monotonic(), @last_ring + beat_gap)
    @beat_length = 1m / studio.song.tempo
    @ring_time = max(beat_start + @beat_length / 2, earliest)
    begin_beat(@ring_time)
  }
}

task walk {
  run while @is_playing

  loop {
    _ = await Window.next_frame()
    since_ring = Clock.monotonic() - @ring_time
    @progress = (F64(since_ring.ms()) / F64(@beat_length.ms())).clamp(-0.5, 0.5)
  }
}
