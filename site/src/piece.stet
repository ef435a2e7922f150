// A piece of music is a maze and the visitors who walk it. Every change to either is made here.
import ./chime { Chime }
import ./circuits { circuit_from }
import ./forecast { Forecast, compare }
import ./grid { Gap, Side }
import ./maze { Maze, Wall, copies }
import ./melody { Melody, melody_from }
import ./visitors { is_nearest, nearest_side, walked }

// More than this would drown each other out.
pub const max_visitors = 12

pub type Edit =
  | build(gaps: List<Gap>)
  | remove(gap: Gap)
  | move_wall(from: Gap, to: Gap)
  | hang(side: Side, chime: Chime)
  | take_down(side: Side)
  | move_chime(from: Side, to: Side)
  | invite(side: Side)
  | dismiss(side: Side)

// A wall can only be moved from where one stands to where none does.
spec fn can_move_wall(maze: Maze, from: Gap, to: Gap) -> Bool {
  maze.walls.has(from) and not maze.walls.has(to)
}

// Whether a wall should stand in this gap after an edit.
spec fn stands_after(maze: Maze, change: Edit, gap: Gap) -> Bool {
  stood = maze.walls.has(gap)
  match change {
    :build(gaps) => stood or gaps.has(gap)
    :remove(removed) => stood and gap != removed
    :move_wall(from, to) if can_move_wall(maze, from, to) => gap == to or (stood and gap != from)
    else => stood
  }
}

// What should hang on this side after an edit.
spec fn hangs_after(maze: Maze, change: Edit, side: Side) -> Chime? {
  if not stands_after(maze, change, side.gap) { return none }
  match change {
    :move_wall(from, to) if side.gap == to and can_move_wall(maze, from, to) =>
      maze.chime_on(Side { ..side, gap: from })
    :hang(hook, chime) if side == hook => chime
    :take_down(hook) if side == hook => none
    :move_chime(from, to) if side == to and maze.has(from) => maze.chime_on(from)
    :move_chime(from, to) if side == from and maze.has(to) => maze.chime_on(to)
    else => maze.chime_on(side)
  }
}

// The maze that an edit leaves. Both the preview and the edit itself come from this.
pub fn edited(maze: Maze, change: Edit) -> Maze {
  claim every gap: Gap { result.walls.has(gap) == stands_after(maze, change, gap) }
  claim every side: Side { result.chime_on(side) == hangs_after(maze, change, side) }

  // Building a wall, or moving a wall or a chime, never costs the player a chime.
  claim if change is :build(_) | :move_wall(_, _) | :move_chime(_, _) {
    every chime: Chime { copies(result, chime) == copies(maze, chime) }
  }

  var after = maze
  match change {
    :build(gaps) => for gap in gaps {
      if not after.walls.has(gap) { after.walls[gap] = Wall {} }
    }
    :remove(gap) => after.walls.swap_remove(gap)
    :move_wall(from, to) => if not after.walls.has(to)
        and after.walls.swap_remove(from) is some(wall) {
      after.walls[to] = wall
    }
    :hang(side, chime) => after.hang(side, chime)
    :take_down(side) => after.hang(side, none)
    :move_chime(from, to) => if maze.has(from) and maze.has(to) {
      after.hang(to, maze.chime_on(from))
      after.hang(from, maze.chime_on(to))
    }
    :invite(_) | :dismiss(_) => {}
  }

  after
}

pub type Piece { pub readonly maze: Maze, pub readonly visitors: List<Side> }
  // Every visitor has a hand on a wall. Only on a bare floor do they wait where they are.
  claim (every visitor in @visitors { @maze.has(visitor) }) or is_bare(@maze)
  claim @visitors.size <= max_visitors

spec fn is_bare(maze: Maze) -> Bool {
  every side: Side { not maze.has(side) }
}

// A visitor stays put if their wall stands, or if none does, and otherwise goes to the nearest.
spec fn has_settled(maze: Maze, was: Side, now: Side) -> Bool {
  if maze.has(was) or is_bare(maze) { now == was } else { is_nearest(maze, was, now) }
}

spec fn have_settled(maze: Maze, before: [Side], after: [Side]) -> Bool {
  after.size == before.size and every i, was in before { has_settled(maze, was, after[i]) }
}

pub fn Piece.new() -> Piece { Piece { maze: Maze {}, visitors: [] } }

// Puts a saved piece back together, unless it has too many visitors.
pub fn Piece.restore(maze: Maze, visitors: [Side]) -> Piece? {
  claim (result is none) == (visitors.size > max_visitors)
  claim if result is some(piece) {
    identical(piece.maze, maze) and have_settled(maze, visitors, piece.visitors)
  }

  if visitors.size > max_visitors { return none }
  Piece { maze, visitors: visitors.map(visitor => foothold(maze, visitor)) }
}

pub fn Piece.is_full(self) -> Bool { @visitors.size == max_visitors }

pub fn Piece.apply(edit self, change: Edit) {
  // The preview is what really happens.
  claim identical(@maze, edited(old @maze, change))
  claim preview(old @maze, change) == compare(old @maze, @maze)

  // Nobody comes or goes but the one who's invited or dismissed, and that moves nobody else.
  spec before = old @visitors
  claim match change {
    :invite(side) if @maze.has(side) and before.size < max_visitors => @visitors == before + [side]
    :dismiss(side) if before.find(side) is some(at) => @visitors == before[..at] + before[at + 1..]
    :invite(_) | :dismiss(_) => @visitors == before
    else => have_settled(@maze, before, @visitors)
  }

  maze = edited(@maze, change)
  var visitors = @visitors.map(visitor => foothold(maze, visitor))
  if change is :invite(side) and maze.has(side) and not @is_full() { visitors.push(side) }
  if change is :dismiss(side) and visitors.find(side) is some(at) { _ = visitors.remove(at) }
  self = Piece { maze, visitors }
}

// Invites several visitors at once.
pub fn Piece.welcome(edit self, newcomers: [Side]) {
  proved require every side in newcomers { @maze.has(side) }
  proved require @visitors.size + newcomers.size <= max_visitors
  claim identical(@maze, old @maze) and @visitors == old @visitors + newcomers

  @visitors.extend(newcomers)
}

// Replaces all that hangs along the circuit that begins at `start`.
pub fn Piece.write(edit self, start: Side, melody: Melody) {
  require @maze.has(start), melody.size == circuit_from(@maze, start).beats()
  spec lap = circuit_from(old @maze, start).panels
  claim every beat, side in lap { @maze.chime_on(side) == melody[beat] }

  // It never touches a wall, a visitor or another tune's chime.
  claim every gap: Gap { @maze.walls.has(gap) == (old @maze).walls.has(gap) }
  claim @visitors == old @visitors
  claim every side: Side {
    lap.has(side) or @maze.chime_on(side) == (old @maze).chime_on(side)
  }

  // A tune's own melody changes nothing, and so makes no step of Undo.
  claim if melody == melody_from(old @maze, start) { identical(self, old self) }

  var maze = @maze
  for beat, side in circuit_from(@maze, start).panels {
    invariant if melody == melody_from(@maze, start) { identical(maze, @maze) }

    maze.hang(side, melody[beat])
  }

  self = Piece { maze, visitors: @visitors }
}

fn foothold(maze: Maze, visitor: Side) -> Side {
  if maze.has(visitor) { visitor } else { nearest_side(maze, visitor) else visitor }
}

pub fn preview(maze: Maze, change: Edit) -> Forecast { compare(maze, edited(maze, change)) }

// One beat: each visitor passes on to the next panel.
pub fn Piece.step(edit self) {
  claim identical(@maze, old @maze) and @visitors.size == old @visitors.size
  claim every i, was in old @visitors {
    @visitors[i] == if @maze.has(was) { @maze.next(was) } else { was }
  }

  @visitors =
    @visitors.map(visitor => if @maze.has(visitor) { @maze.next(visitor) } else { visitor })
}

// The same as this many steps, but an hour's worth takes no longer than a lap's.
pub fn Piece.skip_ahead(edit self, beats: Size) {
  claim identical(@maze, old @maze) and @visitors.size == old @visitors.size
  claim every i, was in old @visitors {
    @visitors[i] == if @maze.has(was) { walked(@maze, was, beats) } else { was }
  }

  @visitors = @visitors.map(visitor => further_on(@maze, visitor, beats))
}

fn further_on(maze: Maze, visitor: Side, beats: Size) -> Side {
  claim maze.has(result) == maze.has(visitor)
  claim result == if maze.has(visitor) { walked(maze, visitor, beats) } else { visitor }

  if not maze.has(visitor) { return visitor }
  lap = circuit_from(maze, visitor).panels
  proof visitors.laps_repeat(maze, lap, beats)
  lap[beats % lap.size]
}

pub data Strike { side: Side, chime: Chime }

// What sounds on this beat. Visitors who share a panel ring its chime once between them.
pub fn Piece.strikes(self) -> List<Strike> {
  claim every strike: Strike {
    result.has(strike)
      == (@visitors.has(strike.side) and @maze.chime_on(strike.side) == strike.chime)
  }

  // No chime is struck twice.
  claim every side: Side { result.count(strike => strike.side == side) <= 1 }

  var strikes = List<Strike>()
  for side in @visitors {
    strike = Strike { side, chime: @maze.chime_on(side) else continue }
    if not strikes.has(strike) { strikes.push(strike) }
  }

  strikes
}
