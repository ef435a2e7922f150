// The floor is a grid of posts. A wall can stand in the gap between two neighboring posts, and has
// two sides. x grows to the east and y to the south, as on a screen.

pub const columns = 9
pub const rows = 6

pub type Column = Int where 0 <= it <= columns
pub type Row = Int where 0 <= it <= rows

pub data Post { x: Column, y: Row }

pub type Heading = east | south | west | north

pub fn Heading.left(self) -> Heading {
  match self {
    :east => :north
    :north => :west
    :west => :south
    :south => :east
  }
}

pub fn Heading.right(self) -> Heading {
  match self {
    :east => :south
    :south => :west
    :west => :north
    :north => :east
  }
}

// A gap runs east from the post at x and y, or south if it's upright.
pub data Gap { x: Column, y: Row, is_upright: Bool }
  where if is_upright { y < rows } else { x < columns }

// Returns none for a gap that would be off the floor.
pub fn gap_at(x: Int, y: Int, is_upright: Bool) -> Gap? {
  if not (0 <= x <= columns and 0 <= y <= rows) { return none }
  if (is_upright and y == rows) or (not is_upright and x == columns) { return none }
  Gap { x, y, is_upright }
}

// One side of a wall, which the page calls a panel. The front faces north or east.
pub data Side { gap: Gap, is_front: Bool }

pub fn Gap.front(self) -> Side { Side { gap: self, is_front: true } }
pub fn Gap.back(self) -> Side { Side { gap: self, is_front: false } }
pub fn Side.opposite(self) -> Side { Side { gap: @gap, is_front: not @is_front } }

// Visitors keep their right hand on the wall, so each side is only ever walked one way.
pub fn Side.heading(self) -> Heading {
  match (@gap.is_upright, @is_front) {
    (false, true) => :east
    (false, false) => :west
    (true, true) => :south
    (true, false) => :north
  }
}

// The post that a visitor on this side is walking toward.
pub fn Side.end(self) -> Post {
  match @heading() {
    :east => Post { x: @gap.x + 1, y: @gap.y }
    :south => Post { x: @gap.x, y: @gap.y + 1 }
    :west | :north => Post { x: @gap.x, y: @gap.y }
  }
}

pub fn Side.start(self) -> Post { @opposite().end() }

// A square of the floor, or of the ground around it, by the post at its top left.
pub spec data Square { x: Int, y: Int }

// The square that a visitor on this side is in.
pub spec fn square_by(side: Side) -> Square {
  (x, y) = (side.gap.x, side.gap.y)
  if side.gap.is_upright {
    Square { x: if side.is_front { x } else { x - 1 }, y }
  } else {
    Square { x, y: if side.is_front { y - 1 } else { y } }
  }
}

// Which way a gap points from a post, as an hour on a clock. It's none if they don't touch.
pub spec fn hour_from(post: Post, gap: Gap) -> Int? {
  match (gap.x - post.x, gap.y - post.y, gap.is_upright) {
    (0, 0, false) => 3
    (0, 0, true) => 6
    (-1, 0, false) => 9
    (0, -1, true) => 12
    else => none
  }
}

// A visitor walks from one end of their wall to the other, and has it on their right.
pub proof fn the_wall_is_on_the_right(side: Side) {
  spec here = square_by(side)
  spec across = side.end().x - side.start().x
  spec down = side.end().y - side.start().y
  claim every post in [side.start(), side.end()] { hour_from(post, side.gap) is not none }
  claim square_by(side.opposite()) == Square { x: here.x - down, y: here.y + across }
}

// The side that leads away from this post, or none at the edge of the floor.
pub fn Post.leaving(self, heading: Heading) -> Side? {
  claim every side: Side {
    (result == side) == (side.start() == self and side.heading() == heading)
  }

  match heading {
    :east => (try gap_at(@x, @y, false)).front()
    :south => (try gap_at(@x, @y, true)).front()
    :west => (try gap_at(@x - 1, @y, false)).back()
    :north => (try gap_at(@x, @y - 1, true)).back()
  }
}

pub const side_numbers = (columns + 1) * (rows + 1) * 4

// Each side has a number of its own, in reading order.
pub fn Side.number(self) -> Int {
  claim 0 <= result < side_numbers

  (@gap.y * (columns + 1) + @gap.x) * 4 + Int(@gap.is_upright) * 2 + Int(not @is_front)
}

// The picture tells its walls, chimes and circuits apart by these numbers.
pub proof fn no_two_sides_share_a_number(a: Side, b: Side) {
  claim if a.number() == b.number() { a == b }
}

pub const all_gaps: List<Gap> = list_gaps()

fn list_gaps() -> List<Gap> {
  var gaps = List<Gap>()
  for y in 0..=rows {
    for x in 0..=columns {
      gaps.append([false, true].filter_map(is_upright => gap_at(x, y, is_upright)))
    }
  }

  gaps
}
