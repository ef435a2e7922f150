// The geometry behind the claims about the nearest wall.
part of visitors

proof fn the_nearer_side_faces(visitor: Side, side: Side) {
  claim faces(side, visitor)
    == (reach(visitor, standing_place(side)) <= reach(visitor, standing_place(side.opposite())))
}

// Whether a square is in the rectangle that has these two sides' squares at its corners.
spec fn is_between(square: Square, a: Side, b: Side) -> Bool {
  (from, to) = (square_by(a), square_by(b))
  min(from.x, to.x) <= square.x <= max(from.x, to.x)
    and min(from.y, to.y) <= square.y <= max(from.y, to.y)
}

// This goes back to the visitor a square at a time, and finds no wall in the way.
proof fn the_way_is_open(maze: Maze, room: [Square], visitor: Side, side: Side, to: Square) {
  require is_walled_in(maze, room), is_nearest(maze, visitor, side), is_between(to, visitor, side)

  spec from = square_by(visitor)
  claim room.has(to) == room.has(from)

  decreases (to.x - from.x).abs() + (to.y - from.y).abs()

  if to != from {
    spec closer = if to.x != from.x {
      Square { x: if to.x < from.x { to.x + 1 } else { to.x - 1 }, y: to.y }
    } else {
      Square { x: to.x, y: if to.y < from.y { to.y + 1 } else { to.y - 1 } }
    }

    the_way_is_open(maze, room, visitor, side, closer)
    if grid.gap_at(max(to.x, closer.x), max(to.y, closer.y), to.x != closer.x) is some(gap) {
      a_wall_in_the_way_is_nearer(visitor, side, gap)

      // No wall is nearer than the nearest, so this gap is open.
      prove not maze.has(gap.front())
    }
  }
}

proof fn a_wall_in_the_way_is_nearer(visitor: Side, side: Side, wall: Gap) {
  require faces(side, visitor)
  require is_between(square_by(wall.front()), visitor, side)
  require is_between(square_by(wall.back()), visitor, side)
  claim reach_to_wall(visitor, wall) < reach_to_wall(visitor, side.gap)

  spec near = offset_to(visitor, wall)
  spec far = offset_to(visitor, side.gap)
  less_each_way_is_shorter(near, far)
}

// How far a visitor is from a wall's closest point, across the floor and down it.
spec fn offset_to(visitor: Side, wall: Gap) -> Place {
  claim result.x * result.x + result.y * result.y == distance_to_wall(visitor, wall)

  (here, first, last) = (standing_place(visitor), along(wall, 0), along(wall, 4))
  Place {
    x: (here.x - here.x.clamp(first.x, last.x)).abs(),
    y: (here.y - here.y.clamp(first.y, last.y)).abs(),
  }
}

proof fn less_each_way_is_shorter(near: Place, far: Place) {
  require 0 <= near.x <= far.x, 0 <= near.y <= far.y, near != far
  claim near.x * near.x + near.y * near.y < far.x * far.x + far.y * far.y
}
