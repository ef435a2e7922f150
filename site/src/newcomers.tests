import random
import ./helpers { bell, level, scattered_maze, upright }
import ./presets { Preset }

fn first_piece() -> Piece { Preset.thread.song().piece }

// The extra visitors join the tune of 24, which these tests leave alone.
fn first_piece_with(visitors: Int) -> Piece {
  var piece = first_piece()
  while piece.visitors.size < visitors { piece.apply(:invite(level(0, 0).front())) }
  piece
}

test "a newcomer starts on the last beat of the half that has no visitor" {
  outcome = outcome_of(first_piece(), :build([level(3, 3)]), true)
  expect outcome.newcomers == [level(4, 2).back()] and outcome.shut_out == 0
  expect outcome.piece.visitors == first_piece().visitors + [level(4, 2).back()]
  expect outcome_of(first_piece(), :build([level(3, 3)]), false).newcomers.is_empty()
}

test "a chime on a dragged wall counts by the tune that its own side came from" {
  (from, to) = (level(0, 0), level(7, 5))
  var piece = Piece()
  piece.apply(:build(helpers.room(0, 0)))
  piece.apply(:invite(upright(0, 0).back()))
  is_outside = each(false, true)
  piece.apply(:hang(Side { gap: from, is_front: is_outside }, bell))
  expect outcome_of(piece, :move_wall(from, to), true).newcomers
    == if is_outside { [to.back()] } else { [] }
}

test "sending a tune's only visitor home, or moving a chime to a silent tune, invites nobody" {
  change = each(
    Edit.dismiss(first_piece().visitors[2]),
    Edit.move_chime(level(0, 0).front(), level(7, 6).front()),
    Edit.hang(level(7, 6).front(), bell),
  )
  expect outcome_of(first_piece(), change, true) == outcome_of(first_piece(), change, false)
}

test "newcomers come only while the maze has room" {
  // This splits 48 into 36, 6 and 6, and the two of 6 are listed in reading order.
  change = Edit.move_wall(upright(3, 3), level(3, 3))
  room = each(0..=2)
  outcome = outcome_of(first_piece_with(12 - room), change, true)
  expect outcome.newcomers == [upright(3, 2).back(), level(4, 2).back()][..room]
  expect outcome.shut_out == 2 - room and outcome.piece.is_full()
}

test "the last place goes to the longer tune, though the shorter is first in reading order" {
  // Two walls close rooms of one square and of two, and all eleven visitors are outside them.
  (small, large) = (upright(1, 0), upright(2, 3))
  var piece = Piece()
  piece.apply(:build([level(0, 0), upright(0, 0), level(0, 1)]))
  piece.apply(:build([level(0, 3), level(1, 3), upright(0, 3), level(0, 4), level(1, 4)]))
  for gap in [level(0, 0), level(0, 3)] { piece.apply(:hang(gap.back(), bell)) }
  piece.apply(:invite(level(0, 3).front()))
  for _ in 0..10 { piece.apply(:invite(level(0, 0).front())) }

  outcome = outcome_of(piece, :build([small, large]), true)
  expect outcome.newcomers == [level(1, 3).back()] and outcome.shut_out == 1
}

// A slow model, which plays the music to find out what's heard, and traces no circuits.

fn lap_from(maze: Maze, start: Side) -> List<Side> {
  var lap: List<Side> = [start]
  while maze.next(lap[lap.size - 1]) != start { lap.push(maze.next(lap[lap.size - 1])) }
  lap
}

// Takes down each chime that isn't struck in as many beats as the maze has panels.
fn with_only_heard_chimes(piece: Piece) -> Maze {
  var playing = copy piece, struck = Set<Side>(), maze = piece.maze
  for _ in 0..2 * piece.maze.walls.size {
    playing.step()
    for strike in playing.strikes() { struck.add(strike.side) }
  }

  for side in piece.maze.sides() {
    if not struck.has(side) { maze.hang(side, none) }
  }

  maze
}

// Everyone who should come, if there were room for them all.
fn model_newcomers(before: Piece, change: Edit, after: Piece) -> List<Side> {
  heard = piece.edited(with_only_heard_chimes(before), change)
  laps = heard.sides()
    .map(side => lap_from(heard, side))
    .filter(
      lap => lap.all(side => side.number() >= lap[0].number() and not after.visitors.has(side))
        and lap.any(side => heard.chime_on(side) is not none)
    )
  laps.sorted_by(lap => (-lap.size, lap[0].number())).map(lap => lap[lap.size - 1])
}

// Half of the panels have a chime, and there's any number of visitors.
fn scattered_piece(seed: u32) -> Piece {
  var rng = random.new(seed), maze = scattered_maze(seed)
  sides = maze.sides()
  if sides.is_empty() { return Piece() }
  for side in sides {
    if rng.below(2) == 0 { maze.hang(side, bell) }
  }

  visitors = List.filled_by(rng.below(13), _ => sides[rng.below(sides.size)])
  Piece.restore(maze, visitors) else panic("too many visitors")
}

test "the newcomers are those that a slow model finds, through a run of changes" (seed: u32) {
  var rng = random.new(seed), before = scattered_piece(seed)
  for _ in 0..6 {
    gaps = List.filled_by(8, _ => grid.all_gaps[rng.below(grid.all_gaps.size)])
    change =
      [Edit.build(gaps), Edit.remove(gaps[0]), Edit.move_wall(gaps[0], gaps[1])][rng.below(3)]
    var plain = copy before
    plain.apply(change)
    wanted = model_newcomers(before, change, plain)

    outcome = outcome_of(before, change, true)
    expect outcome.piece.maze == plain.maze
    expect outcome.newcomers == wanted[..min(wanted.size, 12 - plain.visitors.size)]
    expect outcome.piece.visitors == plain.visitors + outcome.newcomers
    expect outcome.shut_out == wanted.size - outcome.newcomers.size
    before = outcome.piece
    before.step()
  }
}
