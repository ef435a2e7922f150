import ./helpers { level, maze_of, upright }

test "a visitor turns left, or else goes on, or else turns right, or else goes round the end" {
  (here, left, ahead, right) = (level(1, 1), upright(2, 0), level(2, 1), upright(2, 1))
  expect maze_of([here, left, ahead, right]).next(here.front()) == left.back()
  expect maze_of([here, ahead, right]).next(here.front()) == ahead.front()
  expect maze_of([here, right]).next(here.front()) == right.front()
  expect maze_of([here]).next(here.front()) == here.back()
}

test "a chime hangs on one side of a wall, and never in the air" {
  bell = Chime { material: :bronze, pitch: 3 }
  var maze = maze_of([level(0, 0)])
  maze.hang(level(0, 0).back(), bell)
  maze.hang(level(1, 0).back(), bell)
  expect maze.sides().map(side => maze.chime_on(side)) == [none, bell]
}
