// Where a visitor goes as beats pass, and when their wall is taken away. A visitor is known only by
// the side that they're on.
import ./circuits { is_circuit }
import ./grid { Gap, Side }
import ./maze { Maze }

// A place on the floor in quarters of a panel, which keeps distances exact.
data Spot { x: i16, y: i16 }

// A visitor stands by the middle of a panel, a quarter of its length away from it.
fn spot_by(side: Side) -> Spot {
  (x, y) = (i16(side.gap.x * 4), i16(side.gap.y * 4))
  match side.heading() {
    :east => Spot { x: x + 2, y: y - 1 }
    :west => Spot { x: x + 2, y: y + 1 }
    :south => Spot { x: x + 1, y: y + 2 }
    :north => Spot { x: x - 1, y: y + 2 }
  }
}

fn squared_distance(a: Spot, b: Spot) -> Int {
  (across, down) = (Int(a.x) - b.x, Int(a.y) - b.y)
  across * across + down * down
}

// How far a visitor is from the closest point of a wall, squared.
pub fn distance_to_wall(visitor: Side, wall: Gap) -> Int {
  spot = spot_by(visitor)
  (from, to) = (wall.front().start(), wall.front().end())
  closest = Spot {
    x: spot.x.clamp(i16(from.x * 4), i16(to.x * 4)),
    y: spot.y.clamp(i16(from.y * 4), i16(to.y * 4)),
  }

  squared_distance(spot, closest)
}

pub spec fn is_nearest(maze: Maze, visitor: Side, side: Side) -> Bool {
  maze.has(side) and every wall: Gap {
    if maze.has(wall.front()) {
      distance_to_wall(visitor, side.gap) <= distance_to_wall(visitor, wall)
    }
  }
}

// Among the sides of the nearest walls, this picks the one that takes the shortest step.
pub fn nearest_side(maze: Maze, visitor: Side) -> Side? {
  claim match result {
    some(side) => is_nearest(maze, visitor, side)
    none => every side: Side { not maze.has(side) }
  }

  maze.sides().min_by(
    side => (distance_to_wall(visitor, side.gap), squared_distance(spot_by(visitor), spot_by(side)))
  )
}

// Where a visitor gets to by passing one panel on each beat.
pub spec fn walked(maze: Maze, visitor: Side, beats: Int) -> Side {
  if beats <= 0 { visitor } else { maze.next(walked(maze, visitor, beats - 1)) }
}

// Wherever a visitor starts, they're first back there after as many beats as the circuit has
// panels.
pub proof fn a_lap_takes_a_beat_for_each_panel(maze: Maze, panels: [Side], at: Int, beats: Int) {
  require is_circuit(maze, panels), 0 <= at < panels.size, 1 <= beats <= panels.size
  claim (walked(maze, panels[at], beats) == panels[at]) == (beats == panels.size)

  follows_circuit(maze, panels, at, beats)
}

proof fn follows_circuit(maze: Maze, panels: [Side], at: Int, beats: Int) {
  require is_circuit(maze, panels), 0 <= at < panels.size, 0 <= beats <= panels.size

  spec reached = if at + beats < panels.size { at + beats } else { at + beats - panels.size }
  claim walked(maze, panels[at], beats) == panels[reached]

  if beats > 0 { follows_circuit(maze, panels, at, beats - 1) }
}
