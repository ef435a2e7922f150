// What can hang on a wall, and the note that it sounds.

// A step of the scale. There are two octaves, from C to C, and 7 is the C in the middle.
pub type Pitch = Int where 0 <= it <= highest_pitch

pub const highest_pitch = 14

// `lowest_key` is the MIDI number of the material's lowest C. Middle C is 60.
pub table Material | label: Str | lowest_key: Int {
  bronze           | "Bronze"   | 60
  glass            | "Glass"    | 72
  wood             | "Wood"     | 48
  gong             | "Gong"     | 36
  drum             | "Drum"     | 36
}

pub data Chime { material: Material, pitch: Pitch }

// Each mode flattens some notes of the scale of C major.
pub table Mode | label: Str         | flats: Str {
  ionian       | "Ionian, sunny"    | ""
  mixolydian   | "Mixolydian, easy" | "B"
  dorian       | "Dorian, wistful"  | "BE"
  aeolian      | "Aeolian, sad"     | "BEA"
  phrygian     | "Phrygian, dark"   | "BEAD"
}

const letters = ["C", "D", "E", "F", "G", "A", "B"]
const semitones = [0, 2, 4, 5, 7, 9, 11]

fn Mode.flattens(self, pitch: Pitch) -> Bool { @flats.contains(letters[pitch % 7]) }

// The note without its octave, such as "E♭".
pub fn Mode.letter(self, pitch: Pitch) -> Text {
  letters[pitch % 7] + if @flattens(pitch) { "♭" } else { "" }
}

// The note as a line spells it, with its flat: "e♭" is low, "E♭" is high, and "C'" is the top.
pub fn Mode.spelling(self, pitch: Pitch) -> Text {
  letter = @letter(pitch)
  if is_low(pitch) { return letter.lower_ascii() }
  if pitch == highest_pitch { "{letter}'" } else { letter }
}

pub fn is_low(pitch: Pitch) -> Bool { pitch < 7 }

// A name that tells the octaves apart, such as "low E♭".
pub fn Mode.note_name(self, pitch: Pitch) -> Text {
  octave = ["low", "high", "top"][pitch / 7]
  "{octave} {@letter(pitch)}"
}

// In hertz, with the A above middle C at 440.
pub fn Chime.frequency(self, mode: Mode) -> F64 {
  natural = @material.lowest_key + 12 * (@pitch / 7) + semitones[@pitch % 7]
  key = natural - Int(mode.flattens(@pitch))
  440.0 * 2.0.pow(F64(key - 69) / 12.0)
}
