import ./helpers { bell, drum, level, maze_of, room, upright }
import ./piece { Piece }

test "a melody is written in the order that it's walked, and not on the walls' other sides" {
  (inside, outside) = (level(1, 1).back(), level(1, 1).front())
  var piece = Piece.restore(maze_of(room(1, 1)), [inside]) else panic("it has one visitor")
  piece.write(outside, [drum, drum, drum, drum])
  piece.write(inside, [none, bell, none, drum])
  expect piece.maze.chime_on(upright(1, 1).front()) == bell
  expect melody_from(piece.maze, inside) == [none, bell, none, drum]
  expect melody_from(piece.maze, outside) == [drum, drum, drum, drum]

  piece.step()
  expect piece.strikes().map(strike => strike.chime) == [bell]
}
