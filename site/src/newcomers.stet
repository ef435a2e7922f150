// Finds the tunes that a change of walls would silence, and the new visitors who keep them playing.
import ./circuits { Circuit, only_one_owner, owners, trace_circuits }
import ./grid { Side }
import ./maze { Maze }
import ./piece { Edit, Piece, max_visitors }

// What an edit comes to. `piece` has the newcomers in it, and `shut_out` counts those who would
// have come too if the maze had had room.
pub data Outcome { piece: Piece, newcomers: List<Side> = [], shut_out: Int = 0 }

// The piece that an edit leaves if nobody comes.
fn unaided(before: Piece, change: Edit) -> Piece {
  var piece = before
  piece.apply(change)
  piece
}

spec fn has_visitor(piece: Piece, tune: Circuit) -> Bool {
  any visitor in piece.visitors { tune.panels.has(visitor) }
}

// A chime hangs here, and its tune has a visitor.
spec fn is_heard(piece: Piece, side: Side) -> Bool {
  piece.maze.chime_on(side) is not none and any tune in trace_circuits(piece.maze) {
    tune.panels.has(side) and has_visitor(piece, tune)
  }
}

// Where a panel is after an edit.
spec fn destination(before: Maze, change: Edit, side: Side) -> Side {
  :move_wall(from, to) = change else return side
  if side.gap == from and not before.walls.has(to) { Side { ..side, gap: to } } else { side }
}

// Once the edit has moved whoever lost their wall, this tune has no visitor. Yet it has a chime
// that was being heard.
spec fn is_silenced(before: Piece, change: Edit, after: Piece, tune: Circuit) -> Bool {
  not has_visitor(after, tune) and any side: Side {
    is_heard(before, side) and tune.panels.has(destination(before.maze, change, side))
  }
}

// The preview, the minotaur's words and the edit itself all come from this.
pub fn outcome_of(before: Piece, change: Edit, keeps_playing: Bool) -> Outcome {
  spec plain = unaided(before, change)
  spec tunes = trace_circuits(plain.maze)
  spec invites = keeps_playing and change is :build(_) | :remove(_) | :move_wall(_, _)

  // The walls, the chimes and the old visitors end up just as they would if nobody came.
  claim identical(result.piece.maze, plain.maze)
  claim result.piece.visitors == plain.visitors + result.newcomers
  claim invites or result.newcomers.is_empty()

  // A newcomer comes only to a silenced tune, alone, and to its last beat.
  claim every side in result.newcomers { plain.maze.has(side) }
  claim every side in result.newcomers {
    every tune in tunes {
      if tune.panels.has(side) {
        is_silenced(before, change, plain, tune) and tune.panels.last() == side
      }
    }
  }

  claim every side: Side { result.newcomers.count(other => other == side) <= 1 }

  // Unless the maze is full, no chime that was being heard stops, except with its wall.
  claim if invites and not result.piece.is_full() {
    every side: Side {
      now = destination(before.maze, change, side)
      if is_heard(before, side) and plain.maze.has(now) { is_heard(result.piece, now) }
    }
  }

  var piece = unaided(before, change)
  if not keeps_playing or change is not :build(_) | :remove(_) | :move_wall(_, _) {
    return Outcome { piece }
  }

  silenced = silenced_tunes(before, change, piece)
  starts = silenced.map(tune => tune.panels[tune.beats() - 1])

  // Each start is in its own tune and no other, so no two are the same.
  prove every i, side in starts {
    silenced[i].panels.has(side) and silenced[i].panels.last() == side
  }

  prove every i, side in starts {
    every tune in tunes {
      if tune.panels.has(side) { tune == silenced[i] }
    }
  } by {
    only_one_owner(tunes, side, tune, silenced[i])
  }

  prove every side: Side {
    starts.count(other => other == side) <= owners(silenced, side)
  }

  room = max_visitors - piece.visitors.size
  newcomers = starts[..min(starts.size, room)]
  piece.welcome(newcomers)

  // A chime that was heard still hangs in some tune, which has an old visitor or else a new one.
  prove trace_circuits(piece.maze) == tunes
  prove if not piece.is_full() {
    every tune in silenced { has_visitor(piece, tune) }
  }

  prove every tune in tunes {
    if has_visitor(plain, tune) { has_visitor(piece, tune) }
  }

  prove every side: Side {
    now = destination(before.maze, change, side)
    if is_heard(before, side) and plain.maze.has(now) { piece.maze.chime_on(now) is not none }
  }

  prove every side: Side {
    if plain.maze.has(side) {
      any tune in tunes { tune.panels.has(side) }
    }
  }

  Outcome { piece, newcomers, shut_out: starts.size - newcomers.size }
}

// The tunes that have a chime that was being heard, and nobody to ring it. The longest comes first.
fn silenced_tunes(before: Piece, change: Edit, after: Piece) -> List<Circuit> {
  claim every tune: Circuit {
    result.has(tune)
      == (trace_circuits(after.maze).has(tune) and is_silenced(before, change, after, tune))
  }

  claim every side: Side { owners(result, side) <= 1 }

  heard = heard_panels(before)
  var silenced = trace_circuits(after.maze)
    .filter(tune => not tune.has_any(after.visitors) and inherits(before.maze, change, tune, heard))
  silenced.sort_by(tune => -tune.beats())
  silenced
}

fn heard_panels(piece: Piece) -> List<Side> {
  claim every side: Side { result.has(side) == is_heard(piece, side) }

  playing = trace_circuits(piece.maze).filter(tune => tune.has_any(piece.visitors))
  piece.maze.sides().filter(
    side => piece.maze.chime_on(side) is not none and playing.any(tune => tune.panels.has(side))
  )
}

// Whether a tune that an edit leaves has one of these old panels, which a dragged wall takes along.
fn inherits(before: Maze, change: Edit, tune: Circuit, panels: [Side]) -> Bool {
  claim result == any side in panels { tune.panels.has(destination(before, change, side)) }

  if change is :move_wall(from, to) and not before.walls.has(to) {
    moved = panels.map(side => Side { ..side, gap: if side.gap == from { to } else { side.gap } })
    return tune.has_any(moved)
  }

  tune.has_any(panels)
}
