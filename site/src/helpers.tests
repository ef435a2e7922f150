// Short ways for tests to write chimes, gaps and mazes.
import random
import ./chime { Chime }
import ./grid { Column, Gap, Row }
import ./maze { Maze, Wall }

pub const bell = Chime { material: :bronze, pitch: 0 }
pub const drum = Chime { material: :drum, pitch: 4 }

pub fn level(x: Column, y: Row) -> Gap { Gap { x, y, is_upright: false } }
pub fn upright(x: Column, y: Row) -> Gap { Gap { x, y, is_upright: true } }

pub fn maze_of(gaps: [Gap]) -> Maze { Maze { walls: Map.of(gaps, gap => (gap, Wall {})) } }

// The four walls round one square of the floor.
pub fn room(x: Column, y: Row) -> List<Gap> {
  [level(x, y), upright(x + 1, y), level(x, y + 1), upright(x, y)]
}

// A generated list of gaps is too sparse to close any rooms. This gives anything from a bare floor
// to a full one.
pub fn scattered_maze(seed: u32) -> Maze {
  var rng = random.new(seed)
  tenths = rng.below(11)
  maze_of(grid.all_gaps.filter(_ => rng.below(10) < tenths))
}
