// A melody is what hangs along one circuit: a chime or a rest for each beat.
import ./chime { Chime, Material, highest_pitch }
import ./circuits { circuit_from }
import ./grid { Side }
import ./maze { Maze }
import ./visitors { walked }

pub type Melody = List<Chime?>

// What a visitor rings in one lap, if they begin at `start`.
pub fn melody_from(maze: Maze, start: Side) -> Melody {
  require maze.has(start)
  claim result.size == circuit_from(maze, start).beats()
  claim every beat, hanging in result { hanging == maze.chime_on(walked(maze, start, beat)) }

  lap = circuit_from(maze, start).panels
  prove every beat in 0..lap.size { lap[beat] == walked(maze, start, beat) }

  lap.map(side => maze.chime_on(side))
}

// Hangs a chime on one beat, or takes it down if that very chime is there.
pub fn toggled(melody: Melody, beat: Int, chime: Chime) -> Melody {
  require 0 <= beat < melody.size
  claim result.size == melody.size
  claim if melody[beat] == chime { result[beat] is none } else { result[beat] == chime }
  claim every other in 0..melody.size { other == beat or result[other] == melody[other] }

  var changed = melody
  changed[beat] = if melody[beat] == chime { none } else { chime }
  changed
}

// What can be done to a whole tune at once.
pub table Variation | label: Str | tip: Str {
  earlier           | "Earlier"  | "Move every chime a beat earlier"
  later             | "Later"    | "Move every chime a beat later"
  backward          | "Backward" | "Reverse the beats"
  higher            | "Higher"   | "Move every note up a row"
  lower             | "Lower"    | "Move every note down a row"
  recast            | "Recast"   | "Give every chime the chosen material"
}

// The first beat whose note would leave the rows.
pub type RangeError = too_high(beat: Size) | too_low(beat: Size)

// Where a variation takes the chime on this beat, in a tune of that many.
spec fn beat_after(variation: Variation, beat: Int, beats: Int) -> Int {
  match variation {
    :earlier => if beat == 0 { beats - 1 } else { beat - 1 }
    :later => if beat == beats - 1 { 0 } else { beat + 1 }
    :backward => beats - 1 - beat
    :higher | :lower | :recast => beat
  }
}

spec fn has_note(melody: Melody, pitch: Int) -> Bool {
  melody.any(hanging => hanging is some(chime) and chime.pitch == pitch)
}

pub fn varied(melody: Melody, variation: Variation, material: Material) -> Melody {
  require not melody.is_empty()
  claim fails
    == ((variation == :higher and has_note(melody, 14))
      or (variation == :lower and has_note(melody, 0)))
  claim if succeeds {
    result.size == melody.size and every beat, hanging in melody {
      match (hanging, result[beat_after(variation, beat, melody.size)]) {
        (some(was), some(now)) => now.pitch
            == was.pitch + Int(variation == :higher) - Int(variation == :lower)
          and now.material == if variation == :recast { material } else { was.material }
        (none, none) => true
        else => false
      }
    }
  }

  // No chime is lost or added.
  claim if succeeds {
    result.count(hanging => hanging is not none) == melody.count(hanging => hanging is not none)
  }

  last = melody.size - 1
  match variation {
    :earlier => melody[1..] + melody[..1]
    :later => melody[last..] + melody[..last]
    :backward => melody.reversed()
    :higher => {
      if beat_of(melody, highest_pitch) is some(beat) { fail RangeError.too_high(beat) }
      transposed(melody, 1)
    }
    :lower => {
      if beat_of(melody, 0) is some(beat) { fail RangeError.too_low(beat) }
      transposed(melody, -1)
    }
    :recast => melody.map(hanging => hanging.map(chime => Chime { ..chime, material }))
  }
}

fn beat_of(melody: Melody, pitch: Int) -> Size? {
  melody.find_where(hanging => hanging is some(chime) and chime.pitch == pitch)
}

fn transposed(melody: Melody, rows: Int) -> Melody {
  melody.map(hanging => hanging.map(chime => Chime { ..chime, pitch: chime.pitch + rows }))
}
