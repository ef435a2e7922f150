// The minotaur's hand: what it's over, what it holds, and the edit that letting go would make. The
// preview and the release both ask `intent`, so they can't mean different things.
import ./chime { Chime }
import ./grid { Gap, Heading, Post, Side }
import ./piece { Edit, Piece }
import ./shapes { Frame, Point, is_in_picture, post_near, side_near }

pub type Tool = walls | chimes | visitors

// A press that's still a click. It's on the point `at` of the picture, and the pointer went down at
// `place` on the screen. `visitor` is the index in the piece's list of whoever was there, since
// they may walk on.
data Press { at: Point, place: Point, visitor: Int? }

type Grip =
  | open
  | pressing(Press)
  // `tip` is the post that the run of new walls has reached.
  | laying(gaps: List<Gap>, tip: Post)
  | carrying(from: Side)

pub type Hand {
  pub readonly tool: Tool,
  pub readonly over: Side? = none,
  // The id of the pointer that's down, through a click or a drag.
  pub readonly held_by: Int? = none,
  grip: Grip = :open,
}

pub fn Hand.new(tool: Tool, over: Side? = none) -> Hand { Hand { tool, over } }

pub fn Hand.is_dragging(self) -> Bool { @grip is :laying(_, _) | :carrying(_) }

pub fn Hand.press(edit self, pointer: Int, place: Point, at: Point, piece: Piece) {
  claim @over == side_near(at)

  // Whatever the hand holds, a click where it's pointing means the edit that was being previewed.
  claim if @over == old @over {
    every chime: Chime { @intent(piece, chime) == (old self).intent(piece, chime) }
  }

  side = side_near(at)
  @over = side
  @held_by = pointer
  match @grip {
    :open => @grip = :pressing(Press { at, place, visitor: piece.visitors.find(side) })
    // The browser never reported the end of that press, so it carries on from here.
    :pressing(earlier) => @grip = :pressing(Press { ..earlier, place })
    :laying(_, _) | :carrying(_) => {}
  }
}

// In the picture's units.
const drag_threshold = 20.0

// Follows the pointer, and alone decides that a press has become a drag. For that, the pointer has
// to be `drag_threshold` both from where it went down and from the point that it pressed on. Those
// differ if the maze has shifted since, or if the keys had put the hand somewhere else.
//
// Returns false if the pointer has only slipped from where it went down, which is no move at all.
pub fn Hand.move_to(edit self, place: Point, frame: Frame, piece: Piece) -> ignorable Bool {
  point = frame.point_under(place)
  if @grip is :pressing(press) {
    has_traveled = point.distance_to(frame.point_under(press.place)) >= drag_threshold
    if not has_traveled or point.distance_to(press.at) < drag_threshold { return has_traveled }
    @grip = @drag_from(press.at, piece)
  }

  @over = if is_in_picture(point) { side_near(point) } else { none }
  if @grip is :laying(gaps, tip) { @grip = lay(gaps, tip, post_near(point)) }
  true
}

fn Hand.drag_from(self, start: Point, piece: Piece) -> Grip {
  side = side_near(start)
  if @can_carry(side, piece) { return :carrying(side) }
  if @tool == :walls { :laying([side.gap], post_near(start)) } else { :open }
}

fn Hand.can_carry(self, side: Side, piece: Piece) -> Bool {
  match @tool {
    :walls => piece.maze.has(side)
    :chimes => piece.maze.chime_on(side) is not none
    :visitors => false
  }
}

// The run follows the grid from post to post, however fast the pointer moves. Going back over its
// last wall takes that one up again.
fn lay(take gaps: List<Gap>, from: Post, to: Post) -> Grip {
  var tip = from
  while tip != to {
    side = tip.leaving(toward(tip, to)) else panic("a post is off the floor")
    if not gaps.has(side.gap) {
      gaps.push(side.gap)
    } else if gaps.size > 1 and gaps.last() == side.gap {
      _ = gaps.pop()
    }

    tip = side.end()
  }

  :laying(gaps, tip)
}

fn toward(from: Post, to: Post) -> Heading {
  (across, down) = (to.x - from.x, to.y - from.y)
  if across.abs() >= down.abs() {
    return if across > 0 { :east } else { :west }
  }

  if down > 0 { :south } else { :north }
}

// What the keyboard can ask of the hand.
pub type Steer = shift(across: Int, down: Int) | turn | flip | pick_up

// The first key only brings the hand to the middle of the floor.
pub fn Hand.steer(edit self, steer: Steer, piece: Piece) {
  side = @over else {
    @over = gap_within_floor(grid.columns / 2, grid.rows / 2, false).front()
    return
  }

  Gap { x, y, is_upright } = side.gap
  match steer {
    :shift(across, down) => @over = Side {
      ..side,
      gap: gap_within_floor(x + across, y + down, is_upright),
    }
    :turn => @over = Side { ..side, gap: gap_within_floor(x, y, not is_upright) }
    :flip => @over = side.opposite()
    :pick_up => if @can_carry(side, piece) { @grip = :carrying(side) }
  }
}

fn gap_within_floor(x: Int, y: Int, is_upright: Bool) -> Gap {
  Gap {
    x: x.clamp(0, grid.columns - Int(not is_upright)),
    y: y.clamp(0, grid.rows - Int(is_upright)),
    is_upright,
  }
}

pub fn Hand.intent(self, piece: Piece, chime: Chime) -> Edit? {
  side = try @over
  match @tool {
    :walls => @wall_intent(side.gap, piece.maze.has(side))
    _ if not piece.maze.has(side) => none
    :chimes => @chime_intent(side, piece.maze.chime_on(side), chime)
    :visitors => @visitor_intent(side, piece)
  }
}

fn Hand.wall_intent(self, gap: Gap, has_wall: Bool) -> Edit? {
  match @grip {
    :laying(gaps, _) => :build(gaps)
    :carrying(from) => if has_wall { none } else { :move_wall(from.gap, gap) }
    :open | :pressing(_) => if has_wall { :remove(gap) } else { :build([gap]) }
  }
}

fn Hand.visitor_intent(self, side: Side, piece: Piece) -> Edit? {
  visitor = if @grip is :pressing(press) { press.visitor } else { piece.visitors.find(side) }
  if visitor is some(at) { return :dismiss(try piece.visitors.get(at)) }
  if piece.is_full() { none } else { :invite(side) }
}

fn Hand.chime_intent(self, side: Side, hanging: Chime?, chosen: Chime) -> Edit? {
  if @grip is :carrying(from) {
    return if from == side { none } else { :move_chime(from, side) }
  }

  if hanging == chosen { :take_down(side) } else { :hang(side, chosen) }
}
