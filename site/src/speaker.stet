// Synthesizes the chimes with Web Audio. It's behind a port, so that tests can hear what's played.
import browser
import random
import ./chime { Material }
import ./timing { AudioClock }
import ./voices { Partial, Voice, voice_of }

// `pan` runs from -1 on the left to 1 on the right.
pub data Note { material: Material, frequency: F64, pan: F64 }

pub port Speaker {
  // A browser allows sound only after a click or a key press, so call this from one.
  switch_on()
  play(note: Note, delay: Duration)
}

pub data WebAudio {}

pub WebAudio is Speaker {
  fn switch_on(self) { open_output() }
  fn play(self, note: Note, delay: Duration) { sound(note, delay) }
}

data Output { context: AudioContext, hall: GainNode }

var output: Output? = none

var clock = AudioClock(Clock.monotonic())

// A note that's still sounding. `end` is by the audio's clock, as are all the F64 times here.
data Ringing { waves: List<OscillatorNode>, damper: GainNode, end: F64 }

// The oldest comes first.
var ringing: List<Ringing> = []

// A browser falls behind with many more than this, and the music breaks up.
const most_ringing = 48

// The sound takes a moment to start, and notes may wait for it until then.
var waking_until = Clock.monotonic()

fn open_output() {
  if @output is some(output) {
    if output.context.state != :running { wake(output.context) }
  } else if window.supports("AudioContext") {
    context = AudioContext()
    @output = Output { context, hall: build_hall(context) }
  }

  @waking_until = Clock.monotonic() + 500ms
}

fn sound(note: Note, delay: Duration) {
  Output { context, hall } = @output else return

  // The audio's clock stands still in an interruption, so its notes would all sound as it ended.
  if context.state != :running and Clock.monotonic() > @waking_until { return }

  now = Clock.monotonic()
  @clock.line_up(now, context.current_time)
  start = @clock.add(now + delay, context.current_time)
  @ringing.retain(other => other.end > start)
  if @ringing.size == most_ringing { damp(@ringing.remove(0), start) }

  damper = GainNode(context)
  panner = StereoPannerNode(context, pan: note.pan)
  damper.connect(panner)
  panner.connect(hall)
  voice = voice_of(note.material)
  var waves = List<OscillatorNode>(), end = start
  for partial in voice.partials {
    waves.push(sine_wave(context, note.frequency, voice, partial, start, damper))
    end = max(end, start + partial.seconds)
  }

  @ringing.push(Ringing { waves, damper, end })
}

// It fades the note out, since a sudden stop would click.
fn damp(note: Ringing, time: F64) {
  end = time + 0.05
  note.damper.gain.set_value_at_time(1, time)
  note.damper.gain.linear_ramp_to_value_at_time(0, end)
  for wave in note.waves { wave.stop(end) }
}

action wake(context: AudioContext) {
  overlap if running

  await context.resume()
}

fn sine_wave(
  context: AudioContext,
  pitch: F64,
  voice: Voice,
  partial: Partial,
  start: F64,
  into: GainNode,
) -> OscillatorNode {
  frequency = pitch * partial.ratio
  wave = OscillatorNode(context)
  wave.frequency.set_value_at_time(frequency * voice.bend, start)
  wave.frequency.exponential_ramp_to_value_at_time(frequency, start + 0.05)

  envelope = GainNode(context, gain: 0)
  envelope.gain.set_value_at_time(0, start)
  envelope.gain.linear_ramp_to_value_at_time(partial.volume, start + voice.attack)
  envelope.gain.exponential_ramp_to_value_at_time(0.0003, start + partial.seconds)

  wave.connect(envelope)
  envelope.connect(into)
  wave.start(start)
  wave.stop(start + partial.seconds)
  wave
}

// Everything is played into a stone hall, and then through a limiter for when many chimes ring at
// once.
fn build_hall(context: AudioContext) -> GainNode {
  hall = GainNode(context, gain: 0.6)
  echo = ConvolverNode(context, buffer: fading_noise(context.sample_rate))
  echo_volume = GainNode(context, gain: 0.35)
  limiter = DynamicsCompressorNode(context, threshold: -10, knee: 6, ratio: 20, attack: 0.002)
  hall.connect(limiter)
  hall.connect(echo)
  echo.connect(echo_volume)
  echo_volume.connect(limiter)
  limiter.connect(context.destination)
  hall
}

// About two seconds of this is how a hall answers a clap.
fn fading_noise(sample_rate: F64) -> AudioBuffer {
  length = 100_000
  buffer = AudioBuffer(length: length, number_of_channels: 2, sample_rate: sample_rate)
  var rng = random.new(1)
  for channel in 0..2 {
    samples =
      List.filled_by(length, i => F32((rng.float() - 0.5) * (1.0 - F64(i) / F64(length)).pow(3.0)))
    buffer.copy_to_channel(samples, channel)
  }

  buffer
}
