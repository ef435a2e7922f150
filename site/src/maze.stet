// The walls, what hangs on them, and the way that a hand on a wall leads.
import ./chime { Chime }
import ./grid { Gap, Heading, Post, Side, Square, hour_from, square_by }

// Chimes are part of their wall, so they move with it and can't be left hanging in the air.
pub data Wall { front: Chime? = none, back: Chime? = none }

pub data Maze { walls: Map<Gap, Wall> = Map() }

pub fn Maze.has(self, side: Side) -> Bool { @walls.has(side.gap) }

// Both sides of every wall, in reading order.
pub fn Maze.sides(self) -> List<Side> {
  claim every side: Side { result.has(side) == @has(side) }

  gaps = @walls.keys()
  var sides = gaps.map(gap => gap.front()) + gaps.map(gap => gap.back())
  sides.sort_by(side => side.number())
  sides
}

pub fn Maze.chime_on(self, side: Side) -> Chime? {
  wall = try @walls.get(side.gap)
  if side.is_front { wall.front } else { wall.back }
}

// How many chimes like this one hang in the maze.
pub spec fn copies(maze: Maze, chime: Chime) -> Int {
  maze.walls.values().sum(wall => Int(wall.front == chime) + Int(wall.back == chime))
}

// Hangs a chime, or takes one down if it's given none. It does nothing where there's no wall.
pub fn Maze.hang(edit self, side: Side, chime: Chime?) {
  claim every gap: Gap { @walls.has(gap) == (old @walls).has(gap) }
  claim if @has(side) { @chime_on(side) == chime }
  claim every other: Side {
    other == side or @chime_on(other) == (old self).chime_on(other)
  }

  claim every kind: Chime {
    copies(self, kind) - copies(old self, kind)
      == Int(@chime_on(side) == kind) - Int((old self).chime_on(side) == kind)
  }

  if edit @walls.get(side.gap) is some(wall) {
    if side.is_front { wall.front = chime } else { wall.back = chime }
  }
}

fn Maze.way_from(self, post: Post, heading: Heading) -> Side? {
  side = try post.leaving(heading)
  if @has(side) { side } else { none }
}

// How far it is clockwise, round the post where a side ends, to a gap at that post. It's a whole
// turn of 12 hours back to the side's own wall.
spec fn hours_round(side: Side, gap: Gap) -> Int? {
  (from, to) = (try hour_from(side.end(), side.gap), try hour_from(side.end(), gap))
  if to > from { to - from } else { to - from + 12 }
}

// The panel that a visitor passes after this one. Their right hand is on the wall, so a wall to the
// left is in their way and comes first. At a wall's free end, they go round to its other side.
pub fn Maze.next(self, side: Side) -> Side {
  claim result.start() == side.end()
  claim if @has(side) { @has(result) }

  // The hand goes clockwise round the post, and stays on the first wall that it meets.
  claim match hours_round(side, result.gap) {
    some(hours) => every wall: Gap {
      if @walls.has(wall) and hours_round(side, wall) is some(other) { hours <= other }
    }
    none => false
  }

  (post, heading) = (side.end(), side.heading())
  if @way_from(post, heading.left()) is some(left) { return left }
  if @way_from(post, heading) is some(ahead) { return ahead }
  @way_from(post, heading.right()) else side.opposite()
}

// Two panels never lead to the same one. That's why every walk comes back to where it began.
pub proof fn paths_never_merge(maze: Maze, a: Side, b: Side) {
  require maze.has(a), maze.has(b)
  claim if maze.next(a) == maze.next(b) { a == b }
}

// These squares are on the floor, and a wall stands wherever they border any other square.
pub spec fn is_walled_in(maze: Maze, room: [Square]) -> Bool {
  is_on_floor = room.all(square => 0 <= square.x < grid.columns and 0 <= square.y < grid.rows)
  is_on_floor and every gap: Gap {
    maze.walls.has(gap) or room.has(square_by(gap.front())) == room.has(square_by(gap.back()))
  }
}

// Whatever a closed room's shape, no step leads into it or out of it.
pub proof fn no_step_goes_through_a_wall(maze: Maze, room: [Square], side: Side) {
  require is_walled_in(maze, room)
  claim room.has(square_by(maze.next(side))) == room.has(square_by(side))
}
