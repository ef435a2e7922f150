// Where a visitor goes as beats pass, and when their wall is taken away. A visitor is known only by
// the side that they're on.
import ./circuits { is_circuit }
import ./grid { Gap, Side, Square, square_by }
import ./maze { Maze, is_walled_in }

part proofs/visitors

// A place on the floor in quarters of a panel, which keeps distances exact.
data Spot { x: i16, y: i16 }

// A visitor stands by the middle of a panel, a quarter of its length away from it.
fn spot_by(side: Side) -> Spot {
  claim Place { x: result.x, y: result.y } == standing_place(side)

  (x, y) = (i16(side.gap.x * 4), i16(side.gap.y * 4))
  match side.heading() {
    :east => Spot { x: x + 2, y: y - 1 }
    :west => Spot { x: x + 2, y: y + 1 }
    :south => Spot { x: x + 1, y: y + 2 }
    :north => Spot { x: x - 1, y: y + 2 }
  }
}

fn squared_distance(a: Spot, b: Spot) -> Int {
  (across, down) = (Int(a.x) - b.x, Int(a.y) - b.y)
  across * across + down * down
}

// How far a visitor is from the closest point of a wall, squared.
pub fn distance_to_wall(visitor: Side, wall: Gap) -> Int {
  claim result == reach_to_wall(visitor, wall)

  spot = spot_by(visitor)
  (from, to) = (wall.front().start(), wall.front().end())
  closest = Spot {
    x: spot.x.clamp(i16(from.x * 4), i16(to.x * 4)),
    y: spot.y.clamp(i16(from.y * 4), i16(to.y * 4)),
  }

  squared_distance(spot, closest)
}

// The claims do their own measuring, from here to `is_nearest`, so that a slip in the functions
// above can't change what "nearest" means. They count in quarters too, and lengths are squared.
spec data Place { x: Int, y: Int }

spec fn along(wall: Gap, quarters: Int) -> Place {
  if wall.is_upright {
    Place { x: 4 * wall.x, y: 4 * wall.y + quarters }
  } else {
    Place { x: 4 * wall.x + quarters, y: 4 * wall.y }
  }
}

// It's halfway from the middle of the wall to the middle of the square.
spec fn standing_place(side: Side) -> Place {
  (middle, square) = (along(side.gap, 2), square_by(side))
  Place { x: (middle.x + 4 * square.x + 2) / 2, y: (middle.y + 4 * square.y + 2) / 2 }
}

spec fn reach(visitor: Side, to: Place) -> Int {
  from = standing_place(visitor)
  (from.x - to.x) * (from.x - to.x) + (from.y - to.y) * (from.y - to.y)
}

// A visitor stands at a whole number of quarters, so a wall's closest point is one of these five.
spec fn reach_to_wall(visitor: Side, wall: Gap) -> Int {
  [0, 1, 2, 3, 4].map(quarters => reach(visitor, along(wall, quarters))).min() else 0
}

// Whether the visitor and this panel are on the same side of the line that its wall stands in.
spec fn faces(side: Side, visitor: Side) -> Bool {
  (there, here) = (square_by(side), square_by(visitor))
  if side.gap.is_upright {
    (there.x < side.gap.x) == (here.x < side.gap.x)
  } else {
    (there.y < side.gap.y) == (here.y < side.gap.y)
  }
}

// This panel faces the visitor, and no wall is nearer. If some are as near, none of their panels
// is a shorter step away, or as short a step and earlier in reading order.
pub spec fn is_nearest(maze: Maze, visitor: Side, side: Side) -> Bool {
  maze.has(side) and faces(side, visitor) and every other: Side {
    if maze.has(other) {
      (near, far) = (reach_to_wall(visitor, side.gap), reach_to_wall(visitor, other.gap))
      (step, other_step) =
        (reach(visitor, standing_place(side)), reach(visitor, standing_place(other)))
      near <= far
        and (if near == far { step <= other_step })
        and if near == far and step == other_step { side.number() <= other.number() }
    }
  }
}

// Among the sides of the nearest walls, this picks the one that takes the shortest step.
pub fn nearest_side(maze: Maze, visitor: Side) -> Side? {
  claim match result {
    some(side) => is_nearest(maze, visitor, side)
    none => every side: Side { not maze.has(side) }
  }

  nearest = try maze.sides().min_by(side => remoteness(visitor, side))
  proof the_nearer_side_faces(visitor, nearest)
  prove remoteness(visitor, nearest) <= remoteness(visitor, nearest.opposite())
  nearest
}

fn remoteness(visitor: Side, side: Side) -> (Int, Int, Int) {
  claim result
    == (reach_to_wall(visitor, side.gap), reach(visitor, standing_place(side)), side.number())

  step = squared_distance(spot_by(visitor), spot_by(side))
  (distance_to_wall(visitor, side.gap), step, side.number())
}

// So where a visitor goes depends only on which walls stand, and not on the order they were built.
pub proof fn only_one_side_is_nearest(maze: Maze, visitor: Side, a: Side, b: Side) {
  require is_nearest(maze, visitor, a), is_nearest(maze, visitor, b)
  claim a == b
}

// Going to the nearest wall never takes a visitor into a closed room, or out of one.
pub proof fn no_move_goes_through_a_wall(maze: Maze, room: [Square], visitor: Side, side: Side) {
  require is_walled_in(maze, room), is_nearest(maze, visitor, side)
  claim room.has(square_by(side)) == room.has(square_by(visitor))

  the_way_is_open(maze, room, visitor, side, square_by(side))
}

// Where a visitor gets to by passing one panel on each beat.
pub spec fn walked(maze: Maze, visitor: Side, beats: Int) -> Side {
  if beats <= 0 { visitor } else { maze.next(walked(maze, visitor, beats - 1)) }
}

// Wherever a visitor starts, they're first back there after as many beats as the circuit has
// panels.
pub proof fn a_lap_takes_a_beat_for_each_panel(maze: Maze, panels: [Side], at: Int, beats: Int) {
  require is_circuit(maze, panels), 0 <= at < panels.size, 1 <= beats <= panels.size
  claim (walked(maze, panels[at], beats) == panels[at]) == (beats == panels.size)

  follows_circuit(maze, panels, at, beats)
}

// However long a visitor walks, only the beats since their last whole lap count.
pub proof fn laps_repeat(maze: Maze, panels: [Side], beats: Int) {
  require is_circuit(maze, panels), beats >= 0
  claim walked(maze, panels[0], beats) == panels[beats % panels.size]

  if beats > 0 { laps_repeat(maze, panels, beats - 1) }
}

proof fn follows_circuit(maze: Maze, panels: [Side], at: Int, beats: Int) {
  require is_circuit(maze, panels), 0 <= at < panels.size, 0 <= beats <= panels.size

  spec reached = if at + beats < panels.size { at + beats } else { at + beats - panels.size }
  claim walked(maze, panels[at], beats) == panels[reached]

  if beats > 0 { follows_circuit(maze, panels, at, beats - 1) }
}
