import ./helpers { level, maze_of, upright }

fn nearest(visitor: Side, walls: [Gap]) -> Side? { nearest_side(maze_of(walls), visitor) }

expect nearest(level(4, 3).front(), []) is none

test "a visitor crosses the corridor that they're in, to the side that faces them" {
  walls = [level(4, 2), level(4, 4)]
  expect nearest(level(4, 3).front(), walls) == level(4, 2).back()
  expect nearest(level(4, 3).back(), walls) == level(4, 4).front()

  upright_walls = [upright(3, 3), upright(5, 3)]
  expect nearest(upright(4, 3).front(), upright_walls) == upright(5, 3).back()
  expect nearest(upright(4, 3).back(), upright_walls) == upright(3, 3).front()
}

test "distance is to a wall's closest point, and not to its middle" {
  // The next wall in line ends 0.56 away, and the one across the corridor is 0.75 away.
  expect nearest(level(4, 3).front(), [level(4, 2), level(5, 3)]) == level(5, 3).front()
  expect distance_to_wall(level(4, 3).front(), level(5, 3)) == 2 * 2 + 1 * 1
  expect distance_to_wall(level(4, 3).front(), level(4, 2)) == 3 * 3
}

test "a visitor crosses the whole floor if they have to" {
  expect nearest(level(0, 0).front(), [upright(9, 5)]) == upright(9, 5).back()
  expect distance_to_wall(level(0, 0).front(), upright(9, 5)) == 34 * 34 + 21 * 21
}

test "of two walls that are equally near, a visitor takes the one that's a shorter step away" {
  expect nearest(level(4, 3).front(), [level(5, 3), upright(5, 3)]) == upright(5, 3).back()
}

test "a tie goes to the wall that's first in reading order, whichever was built first" {
  expect nearest(level(4, 3).front(), [level(3, 3), level(5, 3)]) == level(3, 3).front()
  expect nearest(level(4, 3).front(), [level(5, 3), level(3, 3)]) == level(3, 3).front()
}
