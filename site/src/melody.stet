// A melody is what hangs along one circuit: a chime or a rest for each beat.
import ./chime { Chime }
import ./circuits { circuit_from }
import ./grid { Side }
import ./maze { Maze }
import ./visitors { walked }

pub type Melody = List<Chime?>

// What a visitor rings in one lap, if they begin at `start`.
pub fn melody_from(maze: Maze, start: Side) -> Melody {
  require maze.has(start)
  claim result.size == circuit_from(maze, start).beats()
  claim every beat, hanging in result { hanging == maze.chime_on(walked(maze, start, beat)) }

  lap = circuit_from(maze, start).panels
  prove every beat in 0..lap.size { lap[beat] == walked(maze, start, beat) } by {
    visitors.laps_repeat(maze, lap, beat)
  }

  lap.map(side => maze.chime_on(side))
}

// Hangs a chime on one beat, or takes it down if that very chime is there.
pub fn toggled(melody: Melody, beat: Int, chime: Chime) -> Melody {
  require 0 <= beat < melody.size
  claim result.size == melody.size
  claim if melody[beat] == chime { result[beat] is none } else { result[beat] == chime }
  claim every other in 0..melody.size { other == beat or result[other] == melody[other] }

  var changed = melody
  changed[beat] = if melody[beat] == chime { none } else { chime }
  changed
}
