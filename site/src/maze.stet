// The walls, what hangs on them, and the way that a hand on a wall leads.
import ./chime { Chime }
import ./grid { Gap, Heading, Post, Side }

// Chimes are part of their wall, so they move with it and can't be left hanging in the air.
pub data Wall { front: Chime? = none, back: Chime? = none }

pub data Maze { walls: Map<Gap, Wall> = Map() }

pub fn Maze.has(self, side: Side) -> Bool { @walls.has(side.gap) }

// Both sides of every wall, in reading order.
pub fn Maze.sides(self) -> List<Side> {
  claim every side: Side { result.has(side) == @has(side) }

  gaps = @walls.keys()
  var sides = gaps.map(gap => gap.front()) + gaps.map(gap => gap.back())
  sides.sort_by(side => side.number())
  sides
}

pub fn Maze.chime_on(self, side: Side) -> Chime? {
  wall = try @walls.get(side.gap)
  if side.is_front { wall.front } else { wall.back }
}

// How many chimes like this one hang in the maze.
pub spec fn copies(maze: Maze, chime: Chime) -> Int {
  maze.walls.values().sum(wall => Int(wall.front == chime) + Int(wall.back == chime))
}

// Hangs a chime, or takes one down if it's given none. It does nothing where there's no wall.
pub fn Maze.hang(edit self, side: Side, chime: Chime?) {
  claim every gap: Gap { @walls.has(gap) == (old @walls).has(gap) }
  claim if @has(side) { @chime_on(side) == chime }
  claim every other: Side {
    other == side or @chime_on(other) == (old self).chime_on(other)
  }

  claim every kind: Chime {
    copies(self, kind) - copies(old self, kind)
      == Int(@chime_on(side) == kind) - Int((old self).chime_on(side) == kind)
  }

  if edit @walls.get(side.gap) is some(wall) {
    if side.is_front { wall.front = chime } else { wall.back = chime }
  }
}

fn Maze.way_from(self, post: Post, heading: Heading) -> Side? {
  side = try post.leaving(heading)
  if @has(side) { side } else { none }
}

// The panel that a visitor passes after this one. Their right hand is on the wall, so a wall to the
// left is in their way and comes first. At a wall's free end, they go round to its other side.
pub fn Maze.next(self, side: Side) -> Side {
  claim result.start() == side.end()
  claim if @has(side) { @has(result) }

  (post, heading) = (side.end(), side.heading())
  if @way_from(post, heading.left()) is some(left) { return left }
  if @way_from(post, heading) is some(ahead) { return ahead }
  @way_from(post, heading.right()) else side.opposite()
}

// Two panels never lead to the same one. That's why every walk comes back to where it began.
pub proof fn paths_never_merge(maze: Maze, a: Side, b: Side) {
  require maze.has(a), maze.has(b)
  claim if maze.next(a) == maze.next(b) { a == b }
}
