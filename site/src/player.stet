// Keeps time. A beat begins as the visitors reach a new panel, and sounds as they pass its middle.
// That gives each note half a beat's notice, so that a busy page doesn't make it late.
import ./chime { Chime }
import ./grid { Side }
import ./shapes { side_point }
import ./speaker { Note, Speaker }
import ./studio
import ./timing { BeatQueue }

pub var is_playing = false

// How far the visitors are past the middle of their panels, from -0.5 to 0.5 of a beat.
pub var progress = 0.0

// When the visitors pass the middle of their panels. As the music starts, they're there already.
var middle_time = Clock.monotonic()
var beat_length = 1s

var beat_queue = BeatQueue(Clock.monotonic())

// The ring that spreads from a chime when it's struck.
pub data Ripple { beat: Int, side: Side, delay: Duration }

pub var ripples: List<Ripple> = []

// Even at the fastest tempo, a ripple has faded after this many beats.
const ripple_beats = 6

pub fn play_or_pause() {
  Speaker.switch_on()
  @is_playing = not @is_playing
  @middle_time = Clock.monotonic()
  @beat_length = 1m / studio.song.tempo
  @progress = 0.0
}

pub fn play_one_beat() {
  if @is_playing { play_or_pause() }
  Speaker.switch_on()
  begin_beat(@beat_queue.add_pressed(Clock.monotonic()))
}

// Rings a chime by hand.
pub fn try_out(chime: Chime) {
  Speaker.switch_on()
  Speaker.play(note_of(chime, 0.0), 0s)
}

fn begin_beat(ring: MonotonicTime) {
  delay = max(ring - Clock.monotonic(), 0s)
  studio.step()
  beat = studio.beat
  @ripples.retain(ripple => ripple.beat > beat - ripple_beats)
  for strike in studio.song.piece.strikes() {
    Speaker.play(note_of(strike.chime, pan_of(strike.side)), delay)
    @ripples.push(Ripple { beat, side: strike.side, delay })
  }
}

fn note_of(chime: Chime, pan: F64) -> Note {
  Note { material: chime.material, frequency: chime.frequency(studio.mode), pan }
}

// A chime is heard from where it hangs, though never in one ear alone.
fn pan_of(side: Side) -> F64 {
  (side_point(side).x + shapes.margin) / shapes.picture_width - 0.5
}

// This sleeps between beats, and doesn't count frames, so the music goes on in a hidden tab.
task keep_time {
  run while @is_playing

  loop {
    beat_start = @middle_time + @beat_length / 2
    await sleep(max(beat_start - Clock.monotonic(), 0s))

    // After a stall the music carries on from where it was, and doesn't rush to catch up.
    @beat_length = 1m / studio.song.tempo
    @middle_time = @beat_queue.add_timed(max(beat_start + @beat_length / 2, Clock.monotonic()))
    begin_beat(@middle_time)
  }
}

task walk {
  run while @is_playing

  loop {
    _ = await Window.next_frame()
    since_middle = Clock.monotonic() - @middle_time
    @progress = (F64(since_middle.ms()) / F64(@beat_length.ms())).clamp(-0.5, 0.5)
  }
}
