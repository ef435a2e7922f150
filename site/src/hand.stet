// The minotaur's hand: what it's over, what it holds, and the edit that letting go would make. The
// preview and the release both ask `intent`, so they can't mean different things.
import ./chime { Chime }
import ./grid { Gap, Heading, Post, Side }
import ./piece { Edit, Piece }
import ./shapes { Point, is_in_picture, post_near, side_near }

pub type Tool = walls | chimes | visitors

type Grip =
  | open
  // `visitor` is the place in the piece's list of whoever was there, since they may walk on.
  | pressing(at: Point, visitor: Int?)
  // `tip` is the post that the run of new walls has reached.
  | laying(gaps: List<Gap>, tip: Post)
  | carrying(from: Side)

pub type Hand { pub readonly tool: Tool, pub readonly over: Side? = none, grip: Grip = :open }

pub fn Hand.new(tool: Tool, over: Side? = none) -> Hand { Hand { tool, over } }

pub fn Hand.is_pressing(self) -> Bool { @grip is :pressing(_, _) }
pub fn Hand.is_dragging(self) -> Bool { @grip is :laying(_, _) | :carrying(_) }

// A press that strays less than this is still a click.
pub const drag_threshold = 20.0

pub fn Hand.press(edit self, at: Point, piece: Piece) {
  claim @over == side_near(at)

  // Whatever the hand holds, a click where it's pointing means the edit that was being previewed.
  claim if @over == old @over {
    every chime: Chime { @intent(piece, chime) == (old self).intent(piece, chime) }
  }

  side = side_near(at)
  @over = side
  if @grip is :open { @grip = :pressing(at, piece.visitors.find(side)) }
}

pub fn Hand.move_to(edit self, point: Point, piece: Piece) {
  if @grip is :pressing(start, _) {
    if point.distance_to(start) < drag_threshold { return }
    @grip = @drag_from(start, piece)
  }

  @over = if is_in_picture(point) { side_near(point) } else { none }
  if @grip is :laying(gaps, tip) { @grip = lay(gaps, tip, post_near(point)) }
}

fn Hand.drag_from(self, start: Point, piece: Piece) -> Grip {
  side = side_near(start)
  if @can_carry(side, piece) { return :carrying(side) }
  if @tool == :walls { :laying([side.gap], post_near(start)) } else { :open }
}

fn Hand.can_carry(self, side: Side, piece: Piece) -> Bool {
  match @tool {
    :walls => piece.maze.has(side)
    :chimes => piece.maze.chime_on(side) is not none
    :visitors => false
  }
}

// The run follows the grid from post to post, however fast the pointer moves. Going back over its
// last wall takes that one up again.
fn lay(take gaps: List<Gap>, from: Post, to: Post) -> Grip {
  var tip = from
  while tip != to {
    side = tip.leaving(toward(tip, to)) else panic("a post is off the floor")
    if not gaps.has(side.gap) {
      gaps.push(side.gap)
    } else if gaps.size > 1 and gaps.last() == side.gap {
      _ = gaps.pop()
    }

    tip = side.end()
  }

  :laying(gaps, tip)
}

fn toward(from: Post, to: Post) -> Heading {
  (across, down) = (to.x - from.x, to.y - from.y)
  if across.abs() >= down.abs() {
    return if across > 0 { :east } else { :west }
  }

  if down > 0 { :south } else { :north }
}

// What the keyboard can ask of the hand.
pub type Steer = shift(across: Int, down: Int) | turn | flip | pick_up

// The first key only brings the hand to the middle of the floor.
pub fn Hand.steer(edit self, steer: Steer, piece: Piece) {
  side = @over else {
    @over = gap_within_floor(grid.columns / 2, grid.rows / 2, false).front()
    return
  }

  Gap { x, y, is_upright } = side.gap
  match steer {
    :shift(across, down) => @over = Side {
      ..side,
      gap: gap_within_floor(x + across, y + down, is_upright),
    }
    :turn => @over = Side { ..side, gap: gap_within_floor(x, y, not is_upright) }
    :flip => @over = side.opposite()
    :pick_up => if @can_carry(side, piece) { @grip = :carrying(side) }
  }
}

fn gap_within_floor(x: Int, y: Int, is_upright: Bool) -> Gap {
  Gap {
    x: x.clamp(0, grid.columns - Int(not is_upright)),
    y: y.clamp(0, grid.rows - Int(is_upright)),
    is_upright,
  }
}

pub fn Hand.intent(self, piece: Piece, chime: Chime) -> Edit? {
  side = try @over
  match @tool {
    :walls => @wall_intent(side.gap, piece.maze.has(side))
    _ if not piece.maze.has(side) => none
    :chimes => @chime_intent(side, piece.maze.chime_on(side), chime)
    :visitors => @visitor_intent(side, piece)
  }
}

fn Hand.wall_intent(self, gap: Gap, has_wall: Bool) -> Edit? {
  match @grip {
    :laying(gaps, _) => :build(gaps)
    :carrying(from) => if has_wall { none } else { :move_wall(from.gap, gap) }
    :open | :pressing(_, _) => if has_wall { :remove(gap) } else { :build([gap]) }
  }
}

fn Hand.visitor_intent(self, side: Side, piece: Piece) -> Edit? {
  visitor = if @grip is :pressing(_, pressed) { pressed } else { piece.visitors.find(side) }
  if visitor is some(at) { return :dismiss(try piece.visitors.get(at)) }
  if piece.is_full() { none } else { :invite(side) }
}

fn Hand.chime_intent(self, side: Side, hanging: Chime?, chosen: Chime) -> Edit? {
  if @grip is :carrying(from) {
    return if from == side { none } else { :move_chime(from, side) }
  }

  if hanging == chosen { :take_down(side) } else { :hang(side, chosen) }
}
