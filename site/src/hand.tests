import ./helpers { bell, level, room, upright }
import ./shapes { margin, picture_width, side_point }

// With the picture drawn like this, a place on the screen is the same as the point under it.
const in_place = Frame {
  corner: Point { x: -margin, y: -margin },
  width: picture_width,
  pixel_ratio: 1.0,
}

// What it would do to press at the first point, drag through the rest and let go. There are walls
// from 100,100 to 300,100, with a bell and a visitor above the first.
fn intent_of(tool: Tool, path: [(Int, Int)]) -> Edit? {
  var piece = Piece()
  piece.apply(:build([level(1, 1), level(2, 1)]))
  piece.apply(:hang(level(1, 1).front(), bell))
  piece.apply(:invite(level(1, 1).front()))

  points = path.map(((x, y)) => Point { x: F64(x), y: F64(y) })
  var hand = Hand(tool)
  hand.press(1, points[0], points[0], piece)
  for point in points[1..] { hand.move_to(point, in_place, piece) }
  hand.intent(piece, bell)
}

test "a click builds or removes a wall, even if it slips a little toward another gap" {
  expect intent_of(:walls, [(450, 410)]) == :build([level(4, 4)])
  expect intent_of(:walls, [(115, 105), (105, 115)]) == :remove(level(1, 1))
}

test "a press is a drag only once the pointer is far from both where it went down and its point" {
  at = Point { x: 450.0, y: 400.0 }

  // The maze shifts down by 70 after the press, which puts that point under 470 on the screen.
  shifted = Frame { ..in_place, corner: in_place.corner + Point { y: 70.0 } }
  (y, has_moved, is_drag) = each((419.0, false, false), (420.0, true, true), (451.0, true, false))
  var hand = Hand(:walls)
  hand.press(1, at, at, Piece())
  expect hand.move_to(Point { ..at, y }, shifted, Piece()) == has_moved
  expect hand.is_dragging() == is_drag
}

test "a wall can be dropped in a gap, but not where it was, on a wall or off the floor" {
  expect intent_of(:walls, [(150, 100), (500, 350)]) == :move_wall(level(1, 1), upright(5, 3))
  expect intent_of(:walls, [(150, 100), (500, 350), each((150, 100), (250, 100), (-90, 350))])
    is none
}

test "a drag from a gap lays walls along the grid, and backing up takes them away" {
  run = [level(4, 4), level(5, 4), upright(6, 3), upright(6, 2)]
  expect intent_of(:walls, [(440, 410), (610, 430), (590, 200)]) == :build(run)
  expect intent_of(:walls, [(440, 410), (610, 430), (590, 200), (600, 400)]) == :build(run[..2])
}

test "a chime is hung, taken down or moved, and only on a wall" {
  (above, below) = (level(1, 1).front(), level(1, 1).back())
  expect intent_of(:chimes, [(150, 125)]) == :hang(below, bell)
  expect intent_of(:chimes, [(150, 75)]) == :take_down(above)
  expect intent_of(:chimes, [(150, 75), (150, 125)]) == :move_chime(above, below)
  expect intent_of(:chimes, [(150, 75), (150, 125), each((150, 75), (550, 425))]) is none
}

test "a visitor is invited to an empty panel, and sent home from their own" {
  expect intent_of(:visitors, [(150, 125)]) == :invite(level(1, 1).back())
  expect intent_of(:visitors, [(150, 75)]) == :dismiss(level(1, 1).front())
  expect intent_of(:visitors, [(550, 425)]) is none
}

test "a click does what it promised, however far the visitors walk while the button is down" (
  tool: Tool,
  places: List<u8>,
  target: u8,
) {
  var piece = Piece()
  piece.apply(:build(room(1, 1)))
  sides = piece.maze.sides()
  for place in places { piece.apply(:invite(sides[place % sides.size])) }

  var hand = Hand(tool)
  at = side_point(sides[target % sides.size])
  hand.press(1, at, at, piece)
  var promised = hand.intent(piece, bell)
  for _ in 0..4 {
    piece.step()
    if promised is some(:dismiss(side)) { promised = :dismiss(piece.maze.next(side)) }
    expect hand.intent(piece, bell) == promised
  }
}
