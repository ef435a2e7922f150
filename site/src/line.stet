// A tune's notes as a line of text, such as "CDE | g.C'".
import ./chime { Chime, Material, Pitch, highest_pitch }
import ./melody { Melody }

// A note or a rest for each beat.
pub type Notes = List<Pitch?>

const letters = "cdefgabCDEFGAB"
const high_c = 7

// A space after each group of this many beats helps the eye to count.
const group_beats = 4

// A stray character is `at` that many bytes into the line.
pub type LineError = stray(at: Size) | too_long(beats: Size)

// What the sign after these notes makes of them. It's none if the sign doesn't belong there.
spec fn with_sign(notes: [Pitch?], sign: u8) -> [Pitch?]? {
  match sign {
    ' ' | '|' => notes
    '.' => notes + [none]
    'c'..='g' => notes + [some(Int(sign) - Int('c'))]
    'a' | 'b' => notes + [some(Int(sign) - Int('a') + 5)]
    'C'..='G' => notes + [some(Int(sign) - Int('C') + 7)]
    'A' | 'B' => notes + [some(Int(sign) - Int('A') + 12)]
    '\'' if notes.last() == some(some(7)) => notes[..notes.size - 1] + [some(14)]
    else => none
  }
}

// The notes that a line stands for, if it stands for any.
pub spec fn meaning(line: [u8]) -> [Pitch?]? {
  last = line.last() else return some([])
  with_sign(try meaning(line[..line.size - 1]), last)
}

pub fn read_line(line: Str) -> Notes {
  claim never fails :too_long(_)
  claim if succeeds { meaning(line.bytes) == some(result) }

  // It fails at the first sign that doesn't belong.
  claim if fails :stray(at) {
    at < line.size
      and meaning(line.bytes[..at]) is not none
      and meaning(line.bytes[..at + 1]) is none
  }

  var notes: Notes = []
  for at, sign in line.bytes {
    invariant meaning(line.bytes[..at]) == some(notes)

    match sign {
      ' ' | '|' => {}
      '.' => notes.push(none)
      '\'' if notes.last() == some(some(high_c)) => notes[notes.size - 1] = highest_pitch
      else => notes.push(letters.bytes.find(sign) else fail LineError.stray(at))
    }
  }

  notes
}

pub fn line_of(melody: Melody) -> Text {
  claim meaning(result.bytes) == some(melody.map(hanging => hanging?.pitch))

  var line = ""
  for beat, hanging in melody {
    invariant meaning(line.bytes) == some(melody[..beat].map(earlier => earlier?.pitch))

    if beat > 0 and beat % group_beats == 0 { line.push(' ') }
    match hanging?.pitch {
      none => line.push('.')
      some(chime.highest_pitch) => line.add("C'")
      some(pitch) => line.push(letters[pitch])
    }
  }

  line
}

// The melody that takes this one's place when a line is written.
pub fn written(melody: Melody, line: Str, material: Material, repeats: Bool) -> Melody {
  claim match meaning(line.bytes) {
    none => fails :stray(_)
    some(notes) if notes.size > melody.size => fails :too_long(beats) and beats == notes.size
    some(notes) => succeeds and result.size == melody.size and every beat, hanging in result {
      hanging?.pitch
        == if beat < notes.size or (repeats and notes.size > 0) {
          notes[beat % notes.size]
        } else {
          none
        }
    }
  }

  // A note that's unchanged keeps its material, and any other takes the chosen one.
  claim if succeeds {
    every beat, hanging in result {
      if hanging is some(chime) {
        if melody[beat]?.pitch == chime.pitch {
          hanging == melody[beat]
        } else {
          chime.material == material
        }
      }
    }
  }

  notes = read_line(line)
  if notes.size > melody.size { fail LineError.too_long(notes.size) }
  List.filled_by(melody.size, beat => {
    at = if repeats and not notes.is_empty() { beat % notes.size } else { beat }
    pitch = try try notes.get(at)
    if melody[beat]?.pitch == pitch { melody[beat] } else { Chime { material, pitch } }
  })
}

pub proof fn a_tunes_own_line_changes_nothing(melody: Melody, material: Material, repeats: Bool) {
  claim written(melody, line_of(melody), material, repeats) returns after and after == melody
}
