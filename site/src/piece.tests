import ./helpers { bell, drum, level, room, scattered_maze, upright }

fn after(edits: [Edit]) -> Piece {
  var piece = Piece()
  for change in edits { piece.apply(change) }
  piece
}

test "a wall that's moved takes its chimes along, but not its visitor" {
  (from, near, far) = (level(0, 0), level(0, 2), upright(8, 4))
  piece = after([
    :build([from, near]),
    :hang(from.back(), bell),
    :invite(from.back()),
    :move_wall(from, far),
  ])
  expect piece.maze.walls.get(far) == Wall { back: bell }
  expect not piece.maze.walls.has(from)
  expect piece.visitors == [near.front()]
}

test "building or moving a wall where one stands changes nothing" {
  (a, b) = (level(0, 0), level(0, 2))
  start: List<Edit> = [:build([a, b]), :hang(b.front(), bell)]
  expect after(start + [:move_wall(a, b), :build([b]), :move_wall(b, b)]) == after(start)
}

test "a chime that's moved onto another changes places with it" {
  wall = level(0, 0)
  var piece = after([:build([wall]), :hang(wall.front(), bell), :hang(wall.back(), drum)])
  piece.apply(:move_chime(wall.front(), wall.back()))
  piece.apply(:move_chime(wall.front(), level(5, 5).back()))
  expect piece.maze.walls.get(wall) == Wall { front: drum, back: bell }
}

test "on a bare floor a visitor waits, and then goes to the first wall that's built" {
  var piece = after([:build([level(0, 0)]), :invite(level(0, 0).front()), :remove(level(0, 0))])
  piece.step()
  expect piece.visitors == [level(0, 0).front()]
  piece.apply(:build([upright(5, 5)]))
  expect piece.visitors == [upright(5, 5).back()]
}

test "visitors come up to the limit, leave one at a time, and ring a shared chime once" {
  side = level(1, 1).front()
  var piece = after([:build(room(1, 1)), :hang(side, bell), :invite(level(5, 5).front())])
  for _ in 0..20 { piece.apply(:invite(side)) }
  expect piece.visitors == List.filled(12, side)
  expect piece.strikes() == [Strike { side, chime: bell }]
  piece.apply(:dismiss(side))
  expect piece.visitors.size == 11
}

test "skipping ahead is the same as stepping" (seed: u32, sides: List<Side>, beats: u8) {
  var stepped = after([:build(scattered_maze(seed).walls.keys())])
  for side in sides { stepped.apply(:invite(side)) }
  var skipped = copy stepped
  skipped.skip_ahead(beats)
  for _ in 0..beats { stepped.step() }
  expect skipped == stepped
}
